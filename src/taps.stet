// Finds a route through a circuit's taps, or says why there's none.
import ./design { CabinetId, Circuit, Design, Microohms }
import ./effort { Effort, lookup }
import ./hops { Cost, Hop, cost_of }
import ./network { Network }
import ./offers { hops_from }
import ./plan { Obstacle }
import ./search { Aim, Stop, Stops }
import ./sections { Section, long_clash, narrowed, settlements, split }

// What all of the searches for one circuit's route share.
data Terrain { design: read Design, stops: Stops, free: [Int] }

// About a second's work.
const steps_for_route = 300_000_000

// The work that's left for one circuit, however many more times it's routed. Each purpose has its
// own, so that one which is hopeless can't starve the next.
pub data Allowance {
  without_laying: Effort = Effort { steps: steps_for_route },
  anywhere: Effort = Effort { steps: steps_for_route },
  cheaper_route: Effort = Effort { steps: 2 * steps_for_route },
  reason: Effort = Effort { steps: steps_for_route },
  rivals: Effort = Effort { steps: steps_for_route },  // to rule out those whose place is no use
  // Each try in a rival's place has some work that it can't give up on. Once that has used this up,
  // there are no more tries.
  places: Effort = Effort { steps: steps_for_route },
  last_path: List<CabinetId> = [],  // of the route that was last found, to fall back on
}

// Each try is a search that lets the sections clash. It takes as many as its effort allows to find
// a route, but only this many to look for a cheaper one, or for the best one that a reason can
// quote.
const tries_for_cheapest = 40
const tries_for_reason = 500

// About what it takes to survey the stops, split them into sections and retrace a path.
pub fn steps_to_set_out(circuit: Circuit, stops: Stops) -> Size {
  stops.map((_, stop) => 2 * circuit.taps.size + 20 * lookup * (1 + stop.hops.size)).sum()
}

// Never misses a route, but may give up.
fn Terrain.route(self, whole: [Section], edit effort: Effort) -> List<Hop>? {
  var tries = Int.max_value()
  @explore(whole, :sure, edit tries, edit effort)
}

// Settles one clash after another, until it has no `tries` left. If the aim is a sure route, it
// stops at the first. If its effort runs out, it only fails if it has no route to show for it.
fn Terrain.explore(
  self,
  whole: [Section],
  aim: Aim,
  edit tries: Int,
  edit effort: Effort,
) -> List<Hop>? {
  var waiting: List<List<Section>> = [copy whole], best: List<Hop>? = none
  {
    while tries > 0 and waiting.pop() is some(next) {
      sections = narrowed(next, @stops, edit effort) else continue
      tries -= 1
      hops = search.route_through(@stops, sections, @design, @free, aim, edit effort) else continue
      if best is some(kept) and cost_of(kept) <= cost_of(hops) { continue }
      match long_clash(sections, [sections[0].from] + hops.map(hop => hop.to)) {
        some(clash) => waiting.append(settlements(sections, clash, edit effort))
        none if aim == :sure => return hops
        none => best = hops
      }
    }
  } catch gave_up {
    if best is none { fail gave_up }
  }

  best
}

// `free` has the number of free terminals in each cabinet.
pub fn has_route(
  design: Design,
  take stops: Stops,
  circuit: Circuit,
  free: [Int],
  edit effort: Effort,
) -> Bool {
  whole = split(circuit, stops)
  Terrain { design, stops, free }.route(whole, edit effort) is not none
}

// The first route that's found may have cable laid needlessly, so it tries without any first.
// Returns none if there's no route, or if it gives up.
pub fn find_route(
  design: Design,
  take stops: Stops,
  circuit: Circuit,
  free: [Int],
  edit allowance: Allowance,
) -> List<Hop>? {
  whole = split(circuit, stops)
  anywhere = Terrain { design, stops, free }
  laid = anywhere.with_only((_, hop) => hop.cost.new_metres == 0)
  hops = laid.cheapest(whole, edit allowance.without_laying, edit allowance.cheaper_route)
    else anywhere.cheapest(whole, edit allowance.anywhere, edit allowance.cheaper_route)
    else anywhere.retrace(whole, edit allowance)
    else return none

  allowance.last_path = [circuit.from] + hops.map(hop => hop.to)
  hops
}

// Keeps the hops that are wanted, given the cabinet that each leaves.
fn Terrain.with_only(self, is_wanted: fn(CabinetId, Hop) -> Bool) -> Terrain {
  var stops = copy @stops
  for cabinet, edit stop in stops { stop.hops.retain(hop => is_wanted(cabinet, hop)) }
  Terrain { design: @design, stops, free: @free }
}

// A circuit doesn't lose a route that it has found just because there's no work left to find it
// again. A single path has no clashes to settle, so it needs no limit.
fn Terrain.retrace(self, whole: [Section], edit allowance: Allowance) -> List<Hop>? {
  path = allowance.last_path
  if path.is_empty() or not allowance.anywhere.is_spent() { return none }

  legs = Set.of(List.filled_by(path.size - 1, step => (path[step], path[step + 1])))
  along = @with_only((from, hop) => legs.has((from, hop.to)) or legs.has((hop.to, from)))
  var effort = Effort.unlimited()
  along.cheapest(whole, edit effort, edit allowance.cheaper_route)
}

fn Terrain.cheapest(
  self,
  whole: [Section],
  edit to_find: Effort,
  edit to_improve: Effort,
) -> List<Hop>? {
  sure = try (@route(whole, edit to_find) catch _ { none })
  var tries = tries_for_cheapest
  cheap = (@explore(whole, :cheap, edit tries, edit to_improve) catch _ { none }) else return sure
  if cost_of(sure) < cost_of(cheap) { sure } else { cheap }
}

// It's more than any route has.
const no_limit: Microohms = 1 << 100

// The sections, with only the limits of those in `first..end`.
fn limited(whole: [Section], first: Size, end: Size) -> List<Section> {
  var sections = copy whole
  for index, edit section in sections {
    if not first <= index < end { section.limit = no_limit }
  }

  sections
}

// Says why there's no route, even though every cabinet is `roomy`.
pub fn obstacle(
  design: Design,
  network: Network,
  circuit: Circuit,
  roomy: [Int],
  edit effort: Effort,
) -> Obstacle {
  stops = search.survey(design, network, circuit, roomy, no_limit)
  whole = split(circuit, stops)
  terrain = Terrain { design, stops, free: roomy }
  loose = terrain.route(limited(whole, 0, 0), edit effort)
    else return missing_link(design, network, circuit, roomy, edit effort)

  (index, tried) = terrain.first_unmet(whole, loose, edit effort)
  least = terrain.least_resistance(tried, index, edit effort)
  if index == circuit.taps.size { :over_limit(least) } else { :over_tap_limit(index, least) }
}

// The first section whose limit no route meets, or if each can be met, the first that can't be
// along with those before it. Also returns the sections with just those limits. `loose` is any
// route.
fn Terrain.first_unmet(
  self,
  whole: [Section],
  loose: [Hop],
  edit effort: Effort,
) -> (Size, List<Section>) {
  for index, section in whole {
    if resistance_to(loose, section.to) <= section.limit { continue }
    tried = limited(whole, index, index + 1)
    if @route(tried, edit effort) is none { return (index, tried) }
  }

  index = List
    .filled_by(whole.size, index => index + 1)
    .partition_point(end => @route(limited(whole, 0, end), edit effort) is not none)
  (index, limited(whole, 0, index + 1))
}

// The least that any route has by the end of a section whose limit none meets. If that takes too
// long to find, it's a figure over the limit that no route is under.
fn Terrain.least_resistance(
  self,
  take sections: List<Section>,
  index: Size,
  edit effort: Effort,
) -> Microohms {
  unmet = replace(edit sections[index].limit, no_limit)
  open = narrowed(sections, @stops, edit effort) else panic("there's a route without that limit")
  floor = max(open[..index + 1].sum(section => section.least()), unmet + 1)
  var tries = tries_for_reason
  loop {
    hops = (@explore(sections, :sure, edit tries, edit effort) catch _ { return floor }) else break
    sections[index].limit = resistance_to(hops, sections[index].to) - 1
  }

  if tries > 0 { sections[index].limit + 1 } else { floor }
}

fn resistance_to(hops: [Hop], cabinet: CabinetId) -> Microohms {
  last = hops.find_where(hop => hop.to == cabinet) else panic("the route passes it")
  hops[..last + 1].sum(hop => hop.resistance)
}

// Looks for a path along any cables and stretches, with few that can't take the circuit.
fn missing_link(
  design: Design,
  network: Network,
  circuit: Circuit,
  roomy: [Int],
  edit effort: Effort,
) -> Obstacle {
  var stops: Stops = Map()
  for cabinet in 0..design.cabinets.size {
    usable = Set.of(hops_from(design, network, circuit, cabinet, roomy).map(hop => hop.to))

    // These are never wired, so their way means nothing, and their resistance just counts the gaps.
    hops = network.neighbors(cabinet).map(to => {
      Hop { to, way: :existing(0), resistance: if usable.has(to) { 0 } else { 1 }, cost: Cost {} }
    })

    stops[cabinet] = Stop { to_goal: 0, hops }
  }

  whole = limited(split(circuit, stops), 0, 0)
  path =
    Terrain { design, stops, free: roomy }.route(whole, edit effort) else return :no_way_past_taps
  gap = path.find_where(hop => hop.resistance > 0) else panic("there's no route without a gap")
  :no_suitable_cable(if gap == 0 { circuit.from } else { path[gap - 1].to }, path[gap].to)
}
