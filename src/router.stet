// Routes one circuit, as many times as the planner asks.
import ./design { CabinetId, Circuit, Design }
import ./effort { Allowance, Effort }
import ./hops { Hop, path_of }
import ./network { Network }
import ./sections { Section, split }
import ./stops { survey }
import ./terrain { Terrain }

pub type Router {
  pub allowance: Allowance,         // what's left of it
  last_path: List<CabinetId> = [],  // of the route that was last found, to fall back on
}

// Only a circuit that has taps is held to the allowance.
pub fn Router.new(circuit: Circuit, allowance: Allowance) -> Router {
  Router { allowance: if circuit.taps.is_empty() { Allowance.without_taps() } else { allowance } }
}

// Returns none if there's no route, or if it gives up.
pub fn Router.find_route(
  edit self,
  design: Design,
  network: Network,
  circuit: Circuit,
) -> List<Hop>? {
  free = network.free_terminals
  stops = survey(design, network, circuit, free, circuit.limit())
  @find_route_in(Terrain { design, stops, free }, circuit)
}

pub fn Router.find_route_in(edit self, terrain: Terrain, circuit: Circuit) -> List<Hop>? {
  whole = split(circuit, terrain.stops)
  hops = @without_laying(terrain, whole)
    else terrain.cheapest(whole, edit @allowance.anywhere, edit @allowance.cheaper_route)
    else @retrace(terrain, whole)
    else return none

  @last_path = path_of(circuit.from, hops)
  hops
}

// The first route that's found through taps may have cable laid needlessly, so this comes first.
fn Router.without_laying(edit self, terrain: Terrain, whole: [Section]) -> List<Hop>? {
  edit to_find = @allowance.without_laying else return none
  terrain
    .with_only((_, hop) => hop.cost.new_metres == 0)
    .cheapest(whole, edit to_find, edit @allowance.cheaper_route)
}

// A circuit doesn't lose a route that it has found just because there's no work left to find it
// again. A single path has no clashes to settle, so it needs no limit.
fn Router.retrace(edit self, terrain: Terrain, whole: [Section]) -> List<Hop>? {
  path = @last_path
  if path.is_empty() or not @allowance.anywhere.is_spent() { return none }

  legs = Set.of(List.filled_by(path.size - 1, step => (path[step], path[step + 1])))
  along = terrain.with_only((from, hop) => legs.has((from, hop.to)) or legs.has((hop.to, from)))
  var to_find = Effort.unlimited()
  along.cheapest(whole, edit to_find, edit @allowance.cheaper_route)
}
