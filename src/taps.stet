// Finds a route through a circuit's taps, or says why there's none.
import ./design { CabinetId, Circuit, Design, Microohms }
import ./network { Cost, Hop, Network }
import ./plan { Obstacle }
import ./search { Aim, Stop, Stops, cost_of }
import ./sections { Section, narrowed, split }

// What all of the searches for one circuit's route share.
data Terrain { design: read Design, stops: Stops, free: [Int] }

fn Terrain.route(self, sections: [Section], aim: Aim) -> List<Hop>? {
  search.route_through(@stops, try narrowed(sections, @stops), @design, @free, aim)
}

// `free` has the number of free terminals in each cabinet.
pub fn has_route(design: Design, take stops: Stops, circuit: Circuit, free: [Int]) -> Bool {
  whole = split(circuit, stops)
  Terrain { design, stops, free }.route(whole, :sure) is not none
}

pub fn find_route(design: Design, take stops: Stops, circuit: Circuit, free: [Int]) -> List<Hop>? {
  whole = split(circuit, stops)
  terrain = Terrain { design, stops, free }
  sure = try terrain.route(whole, :sure)
  cheap = terrain.route(whole, :cheap) else return sure
  if cost_of(sure) < cost_of(cheap) { sure } else { cheap }
}

// It's more than any route has.
const no_limit: Microohms = 1 << 100

// The sections, with only the limits of those in `first..end`.
fn limited(whole: [Section], first: Size, end: Size) -> List<Section> {
  var sections = copy whole
  for index, edit section in sections {
    if not first <= index < end { section.limit = no_limit }
  }

  sections
}

// Says why there's no route, even though every cabinet is `roomy`.
pub fn obstacle(design: Design, network: Network, circuit: Circuit, roomy: [Int]) -> Obstacle {
  stops = search.survey(design, network, circuit, roomy, no_limit)
  whole = split(circuit, stops)
  terrain = Terrain { design, stops, free: roomy }
  loose = terrain.route(limited(whole, 0, 0), :sure)
    else return missing_link(design, network, circuit, roomy)

  (index, tried) = terrain.first_unmet(whole, loose)
  least = terrain.least_resistance(tried, index)
  if index == circuit.taps.size { :over_limit(least) } else { :over_tap_limit(index, least) }
}

// The first section whose limit no route meets, or if each can be met, the first that can't be
// along with those before it. Also returns the sections with just those limits. `loose` is any
// route.
fn Terrain.first_unmet(self, whole: [Section], loose: [Hop]) -> (Size, List<Section>) {
  for index, section in whole {
    if resistance_to(loose, section.to) <= section.limit { continue }
    tried = limited(whole, index, index + 1)
    if @route(tried, :sure) is none { return (index, tried) }
  }

  index = List
    .filled_by(whole.size, index => index + 1)
    .partition_point(end => @route(limited(whole, 0, end), :sure) is not none)
  (index, limited(whole, 0, index + 1))
}

// The least that any route has by the end of one section, whatever its limit there.
fn Terrain.least_resistance(self, take sections: List<Section>, index: Size) -> Microohms {
  sections[index].limit = no_limit
  while @route(sections, :sure) is some(hops) {
    sections[index].limit = resistance_to(hops, sections[index].to) - 1
  }

  sections[index].limit + 1
}

fn resistance_to(hops: [Hop], cabinet: CabinetId) -> Microohms {
  last = hops.find_where(hop => hop.to == cabinet) else panic("the route passes it")
  hops[..last + 1].sum(hop => hop.resistance)
}

// Looks for a path along any cables and stretches, with few that can't take the circuit.
fn missing_link(design: Design, network: Network, circuit: Circuit, roomy: [Int]) -> Obstacle {
  var stops: Stops = Map()
  for cabinet in 0..design.cabinets.size {
    usable = Set.of(network.hops_from(design, circuit, cabinet, roomy).map(hop => hop.to))

    // These are never wired, so their way means nothing, and their resistance just counts the gaps.
    hops = network.neighbors(cabinet).map(to => {
      Hop { to, way: :existing(0), resistance: if usable.has(to) { 0 } else { 1 }, cost: Cost {} }
    })

    stops[cabinet] = Stop { to_goal: 0, hops }
  }

  whole = limited(split(circuit, stops), 0, 0)
  path = Terrain { design, stops, free: roomy }.route(whole, :sure) else return :no_way_past_taps
  gap = path.find_where(hop => hop.resistance > 0) else panic("there's no route without a gap")
  :no_suitable_cable(if gap == 0 { circuit.from } else { path[gap - 1].to }, path[gap].to)
}
