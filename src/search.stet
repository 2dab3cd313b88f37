// Finds the cheapest way through a circuit's sections that's within their resistance limits.
//
// The cheapest way into a cabinet may have too much resistance to finish from, so the search also
// follows each dearer way in that has less.
import ./design { CabinetId, Design, Microohms }
import ./effort { Effort, lookup }
import ./hops { Cost, Hop, path_of }
import ./sections { Section, long_clash }
import ./stops { Stops }

// A route as far as one cabinet.
data Arrival {
  cabinet: CabinetId,
  section: Size = 0,  // the one that it goes on in, which is how many taps it has passed
  cost: Cost = Cost {},
  resistance: Microohms = 0,
  band: Int = 0,                 // roughly how much of the circuit's margin it has used
  terminals_left: Int,           // in this cabinet, for the cable that leads on
  passed: List<CabinetId> = [],  // the cabinets that it remembers, and won't go back to
  // the arrival that it continues, and which of the hops from there
  via: (ArrivalId, Size)? = none,
}

type ArrivalId = Size

// Every mix of thick and thin cable is a different trade of cost for resistance, so their number
// can double at each cabinet. Once a cabinet has `exact_arrivals`, resistances in one band count as
// equal there. That may miss a cheaper route, or even the only one.
const exact_arrivals = 24
const bands = 128

// At each cabinet, the others that a route goes on remembering, if it has been to them.
type Watched = Map<CabinetId, Set<CabinetId>>

// A search for a sure route only asks of a cost what gaps it has, and whether it adds to the cable
// order. So it needs no bands, and never misses a route, nor orders cable for a circuit that could
// do without.
pub type Aim = cheap | sure

fn Aim.weigh(self, cost: Cost) -> Cost {
  match self {
    :cheap => cost
    :sure => Cost {
      gaps: cost.gaps,
      new_metres: cost.new_metres.sign(),
      new_copper: min(cost.new_copper, 1),
    }
  }
}

type Search {
  aim: Aim,
  sections: [Section],
  margins: [Microohms],  // how far the route of least resistance is under each section's limit
  largest_cable: Int,
  watched: Watched,
  arrivals: List<Arrival> = [],
  best_at: Map<(Size, CabinetId), List<ArrivalId>> = Map(),  // those that no other is as good as
  waiting: Heap<(Cost, Microohms, ArrivalId)> = Heap(),
}

// `free` has the number of free terminals in each cabinet.
//
// A route can't come back to a cabinet, since it would count the free terminals there twice. But to
// remember every cabinet would double the work at each one. So the search starts by remembering
// none, and if its route has a loop, it's run again, remembering that cabinet while it's near.
// But a route is returned as it is if two sections have a long clash, for the caller to settle.
pub fn route_through(
  stops: Stops,
  sections: [Section],
  design: Design,
  free: [Int],
  aim: Aim,
  edit effort: Effort,
) -> List<Hop>? {
  if not stops.has(sections[0].from) { return none }

  var margins = List<Microohms>(), least: Microohms = 0
  for section in sections {
    least += section.least()
    margins.push(section.limit - least)
  }

  var watched: Watched = Map()
  loop {
    var search = Search {
      aim,
      sections,
      margins,
      largest_cable: design.sizes.max_by(size => size.cores)?.cores else 0,
      watched,
    }

    hops = try search.run(stops, free, edit effort)
    path = path_of(sections[0].from, hops)
    loops = outer_loops(path)
    if loops.is_empty() or long_clash(sections, path) is not none { return hops }

    // That reaches twice as far as the loop did, so that ever longer loops don't take a run each.
    for (cabinet, length) in loops {
      nearby = cabinets_near(stops, cabinet, hops: length)
      effort.spend(length * nearby.size * lookup)
      for near in nearby { watched.get_or_insert(near, Set()).add(cabinet) }
    }
  }
}

// Where each of the path's loops begins, and how many hops it has, unless it's inside another.
fn outer_loops(path: [CabinetId]) -> List<(CabinetId, Int)> {
  var loops = List<(CabinetId, Int)>(), step = 0
  while path.get(step) is some(here) {
    last = path.find_last_where(cabinet => cabinet == here) else panic("it's on the path")
    if last > step { loops.push((here, last - step)) }
    step = last + 1
  }

  loops
}

fn cabinets_near(stops: Stops, middle: CabinetId, hops: Int) -> Set<CabinetId> {
  var found = Set.of([middle])
  for _ in 0..hops {
    for cabinet in found.keys() {
      stop = stops.get(cabinet) else continue
      for hop in stop.hops { found.add(hop.to) }
    }
  }

  found
}

fn Search.run(edit self, stops: Stops, free: [Int], edit effort: Effort) -> List<Hop>? {
  start = @sections[0].from
  @offer(Arrival { cabinet: start, terminals_left: free[start] }, edit effort)
  while @waiting.pop((a, b) => a < b) is some((_, _, id)) {
    if @arrivals[id].section == @sections.size { return @hops_to(id, stops) }
    if @is_still_best(id) { @follow(id, stops, free, edit effort) }
  }

  none
}

fn Search.is_still_best(self, id: ArrivalId) -> Bool {
  @best_at.get((@arrivals[id].section, @arrivals[id].cabinet)) is some(best) and best.has(id)
}

fn Search.follow(edit self, id: ArrivalId, stops: Stops, free: [Int], edit effort: Effort) {
  arrival = @arrivals[id]
  here = stops.get(arrival.cabinet) else panic("every arrival is at a stop")
  section = @sections[arrival.section]
  margin = @margins[arrival.section]
  effort.spend(here.hops.size * lookup)
  for choice, hop in here.hops {
    if arrival.passed.has(hop.to) { continue }
    to_goal = section.to_goal.get(hop.to) else continue
    resistance = arrival.resistance + hop.resistance
    margin_left = section.limit - resistance - to_goal
    if margin_left < 0 or hop.terminals > arrival.terminals_left { continue }

    @offer(
      Arrival {
        cabinet: hop.to,
        section: arrival.section + if hop.to == section.to { 1 } else { 0 },
        cost: @aim.weigh(arrival.cost.plus(hop.cost)),
        resistance,
        band: Int((margin - margin_left) * bands / (margin + 1)),
        // To leave more than any cable needs is no advantage.
        terminals_left: min(free[hop.to] - hop.terminals, @largest_cable),
        passed: @remembered(arrival, hop.to),
        via: (id, choice),
      },
      edit effort,
    )
  }
}

// Once there has been any loop, a route remembers the cabinet that it has just left too. That rules
// out turning round in a siding, however long it is.
fn Search.remembered(self, arrival: Arrival, next: CabinetId) -> List<CabinetId> {
  if @watched.is_empty() { return [] }
  arrival.passed.filter(cabinet => @watched.get(next) is some(near) and near.has(cabinet))
    + [arrival.cabinet]
}

fn Search.offer(edit self, arrival: Arrival, edit effort: Effort) {
  edit best = @best_at.get_or_insert((arrival.section, arrival.cabinet), [])
  effort.spend(lookup * (1 + arrival.passed.size) + best.size)
  is_exact = @aim == :sure or best.size < exact_arrivals
  if best.any(id => @arrivals[id].is_as_good_as(arrival, is_exact)) { return }
  best.retain(id => not arrival.is_as_good_as(@arrivals[id], is_exact))
  best.push(@arrivals.size)
  @waiting.push((arrival.cost, arrival.resistance, @arrivals.size), (a, b) => a < b)
  @arrivals.push(arrival)
}

fn Arrival.is_as_good_as(self, other: Arrival, is_exact: Bool) -> Bool {
  is_as_low = if is_exact { @resistance <= other.resistance } else { @band <= other.band }
  is_as_low
    and @cost <= other.cost
    and @terminals_left >= other.terminals_left
    and @passed.all(cabinet => other.passed.has(cabinet))
}

fn Search.hops_to(self, end: ArrivalId, stops: Stops) -> List<Hop> {
  var hops = List<Hop>(), via = @arrivals[end].via
  while via is some((previous, choice)) {
    stop = stops.get(@arrivals[previous].cabinet) else panic("every arrival is at a stop")
    hops.push(stop.hops[choice])
    via = @arrivals[previous].via
  }

  hops.reverse()
  hops
}
