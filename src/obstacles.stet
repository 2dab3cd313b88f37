// Works out why a circuit that was left out has no route.
import graph
import ./design { CabinetId, Circuit, Design, Microohms }
import ./effort { Effort, tries_for_reason }
import ./hops { Cost, Hop }
import ./network { Network }
import ./offers { hops_from }
import ./plan { Obstacle }
import ./sections { Section, narrowed, split }
import ./stops { Stop, Stops, survey }
import ./terrain { Terrain }

// Enough terminals for any cable in and any cable out.
const plenty = 2 * 999_999

// It's more than any route has.
const no_limit: Microohms = 1 << 100

data Inquiry {
  design: read Design,
  network: read Network,
  circuit: read Circuit,
  roomy: List<Int>,  // plenty of terminals for each cabinet
}

// Terminals are only blamed if more of them would help.
pub fn obstacle(
  design: Design,
  network: Network,
  circuit: Circuit,
  edit effort: Effort,
) -> Obstacle {
  inquiry = Inquiry { design, network, circuit, roomy: List.filled(design.cabinets.size, plenty) }
  {
    if circuit.taps.is_empty() {
      inquiry.end_to_end(edit effort)
    } else {
      inquiry.through_taps(edit effort)
    }
  } catch _ {
    :gave_up
  }
}

fn Inquiry.survey(self, free: [Int], reach: Microohms) -> Stops {
  survey(@design, @network, @circuit, free, reach)
}

fn Inquiry.has_route(self, free: [Int], edit effort: Effort) -> Bool {
  stops = @survey(free, @circuit.limit())
  Terrain { design: @design, stops, free }.has_route(@circuit, edit effort)
}

// With no taps to pass, the survey's way of least resistance is a route. So it takes no search to
// tell whether there would be one with plenty of terminals.
fn Inquiry.end_to_end(self, edit effort: Effort) -> Obstacle {
  in_reach = @survey(@roomy, @circuit.limit())
  if in_reach.has(@circuit.from) {
    return :no_terminals(@crowded_cabinet(in_reach.keys(), edit effort))
  }

  layout = graph.Graph.filled_by(@design.cabinets.size, (edit edges, cabinet) => {
    for neighbor in @network.neighbors(cabinet) { edges.add(neighbor) }
  })

  direct =
    layout.shortest_path(@circuit.from, cabinet => cabinet == @circuit.to) else return :not_joined
  stops = @survey(@roomy, no_limit)
  if stops.get(@circuit.from) is some(start) { return :over_limit(start.to_goal) }

  reached = direct.find_where(cabinet => stops.has(cabinet)) else panic("the far end is a stop")
  :no_suitable_cable(direct[reached - 1], direct[reached])
}

fn Inquiry.through_taps(self, edit effort: Effort) -> Obstacle {
  in_reach = @survey(@roomy, @circuit.limit())
  if in_reach.has(@circuit.from) and @has_route(@roomy, edit effort) {
    // If it has a route as things are, then its search ran out of work before it came to that.
    if @has_route(@network.free_terminals, edit effort) { return :gave_up }
    return :no_terminals(@crowded_cabinet(in_reach.keys(), edit effort))
  }

  stops = @survey(@roomy, no_limit)
  whole = split(@circuit, stops)
  terrain = Terrain { design: @design, stops, free: @roomy }
  loose = terrain.route(limited(whole, 0, 0), edit effort) else return @missing_link(edit effort)

  (index, tried) = first_unmet(terrain, whole, loose, edit effort)
  least = least_resistance(terrain, tried, index, edit effort)
  if index == @circuit.taps.size { :over_limit(least) } else { :over_tap_limit(index, least) }
}

// There would be a route if all of the suspects were enlarged. Returns the one that makes the
// difference, if they're enlarged one after another.
fn Inquiry.crowded_cabinet(self, suspects: [CabinetId], edit effort: Effort) -> CabinetId {
  var too_few = 0, enough = suspects.size
  while enough - too_few > 1 {
    count = (too_few + enough) / 2
    var free = copy @network.free_terminals
    for cabinet in suspects[..count] { free[cabinet] = plenty }
    if @has_route(free, edit effort) { enough = count } else { too_few = count }
  }

  suspects[too_few]
}

// Supposes that the circuit could go along any cable or stretch, and blames the first gap on a
// route that has few.
fn Inquiry.missing_link(self, edit effort: Effort) -> Obstacle {
  var stops: Stops = Map()
  for cabinet in 0..@design.cabinets.size {
    usable = Set.of(hops_from(@design, @network, @circuit, cabinet, @roomy).map(hop => hop.to))
    hops = @network.neighbors(cabinet).map(to => {
      Hop {
        to,
        way: :supposed,
        resistance: 0,
        cost: Cost { gaps: if usable.has(to) { 0 } else { 1 } },
      }
    })

    stops[cabinet] = Stop { to_goal: 0, hops }
  }

  whole = limited(split(@circuit, stops), 0, 0)
  terrain = Terrain { design: @design, stops, free: @roomy }
  path = terrain.route(whole, edit effort) else return :no_way_past_taps
  gap = path.find_where(hop => hop.cost.gaps > 0) else panic("there's no route without a gap")
  :no_suitable_cable(if gap == 0 { @circuit.from } else { path[gap - 1].to }, path[gap].to)
}

// The sections, with only the limits of those in `first..end`.
fn limited(whole: [Section], first: Size, end: Size) -> List<Section> {
  var sections = copy whole
  for index, edit section in sections {
    if not first <= index < end { section.limit = no_limit }
  }

  sections
}

// The first section whose limit no route meets, or if each can be met, the first that can't be
// along with those before it. Also returns the sections with just those limits. `loose` is any
// route.
fn first_unmet(
  terrain: Terrain,
  whole: [Section],
  loose: [Hop],
  edit effort: Effort,
) -> (Size, List<Section>) {
  for index, section in whole {
    if resistance_to(loose, section.to) <= section.limit { continue }
    tried = limited(whole, index, index + 1)
    if terrain.route(tried, edit effort) is none { return (index, tried) }
  }

  index = List
    .filled_by(whole.size, index => index + 1)
    .partition_point(end => terrain.route(limited(whole, 0, end), edit effort) is not none)
  (index, limited(whole, 0, index + 1))
}

// The least that any route has by the end of a section whose limit none meets. If that takes too
// long to find, it's a figure over the limit that no route is under.
fn least_resistance(
  terrain: Terrain,
  take sections: List<Section>,
  index: Size,
  edit effort: Effort,
) -> Microohms {
  unmet = replace(edit sections[index].limit, no_limit)
  open =
    narrowed(sections, terrain.stops, edit effort) else panic("there's a route without that limit")
  floor = max(open[..index + 1].sum(section => section.least()), unmet + 1)
  var tries = tries_for_reason
  loop {
    hops = (terrain.explore(sections, :sure, edit tries, edit effort) catch _ { return floor })
      else break
    sections[index].limit = resistance_to(hops, sections[index].to) - 1
  }

  if tries > 0 { sections[index].limit + 1 } else { floor }
}

fn resistance_to(hops: [Hop], cabinet: CabinetId) -> Microohms {
  last = hops.find_where(hop => hop.to == cabinet) else panic("the route passes it")
  hops[..last + 1].sum(hop => hop.resistance)
}
