// Which circuits are worth taking out, to see whether one that was left out could have their place.
// Each try is a whole search, so it pays to rule most of them out first.
import ./design { CabinetId, Circuit, CircuitId, Design }
import ./effort { Effort, steps_to_set_out, steps_to_size }
import ./hops { Hop }
import ./network { Network }
import ./offers { hops_from }
import ./router { Router }
import ./stops { survey, survey_by }
import ./terrain { Terrain }

// A circuit that was left out, and the network as it was before any new circuit had a route.
pub data Contest { design: read Design, untouched: read Network, id: CircuitId }

fn Contest.circuit(self) -> read Circuit { @design.circuits[@id] }

// A new circuit that may be all that's in the way.
pub data Rival {
  id: CircuitId,
  cabinets: List<CabinetId> = [],  // where it passes the bottleneck, if one was found
}

// Those that are listed after the circuit, in order. If the effort runs out, fewer are ruled out.
pub fn Contest.rivals(self, network: Network, edit effort: Effort) -> List<Rival> {
  circuit = @circuit()
  turned = Circuit { ..circuit, from: circuit.to, to: circuit.from }
  near = @circuits_near(network, circuit).intersection(@circuits_near(network, turned))
  later = near.keys().filter(id => id > @id).sorted()
  if later.is_empty() { return [] }

  var found = Map.of(later, id => (id, Rival { id }))
  bottleneck = @bottleneck(network, edit effort) else return found.values()
  for cabinet in bottleneck {
    for id in network.circuits_at(cabinet) {
      if edit found.get(id) is some(rival) { rival.cabinets.push_unique(cabinet) }
    }
  }

  found.values().filter(rival => not rival.cabinets.is_empty())
}

// The free terminals of some cabinets, and the ways out of them.
pub type Openings = List<(Int, List<Hop>)>

pub fn Contest.openings(self, network: Network, rival: Rival) -> Openings {
  roomy = @untouched.free_terminals
  rival.cabinets.map(cabinet => {
    (network.free_terminals[cabinet], hops_from(@design, network, @circuit(), cabinet, roomy))
  })
}

// Whether taking the rival out has left the bottleneck as it was, so that there's no use in
// searching.
pub fn Contest.is_as_blocked(self, network: Network, rival: Rival, had: Openings) -> Bool {
  not had.is_empty() and @openings(network, rival) == had
}

// The circuit's route, with no cable laid that's longer than all that its rival has saved.
pub fn Contest.route(self, network: Network, saved_metres: Int, edit router: Router) -> List<Hop>? {
  circuit = @circuit()
  free = network.free_terminals
  stops = survey_by(circuit, circuit.limit(), cabinet => {
    hops_from(@design, network, circuit, cabinet, free)
      .filter(hop => hop.cost.new_metres <= saved_metres)
  })

  terrain = Terrain { design: @design, stops, free }
  hops = router.find_route_in(terrain, circuit)

  // This try stands even if it uses up the effort. That only stops the next rival from being tried.
  steps = steps_to_set_out(circuit, terrain.stops) + steps_to_size(cables: hops?.size else 0)
  router.allowance.places.spend(steps) catch _ {}
  hops
}

// Those that touch a cabinet that can be reached from the far end, or is next to one.
fn Contest.circuits_near(self, network: Network, circuit: Circuit) -> Set<CircuitId> {
  reached = survey(@design, network, circuit, network.free_terminals, circuit.limit()).keys()
  cabinets = Set.of(reached + reached.flat_map(cabinet => network.neighbors(cabinet)))
  Set.of(cabinets.keys().flat_map(cabinet => network.circuits_at(cabinet)))
}

// Cabinets that would keep the circuit out even if all the others were cleared of new work. So a
// route that passes none of them can't make way for it. There are none if it may have a route
// already.
fn Contest.bottleneck(self, network: Network, edit effort: Effort) -> List<CabinetId>? {
  var cleared = Set<CabinetId>()
  if (@has_route(network, cleared, edit effort) catch _ { true }) { return none }

  circuit = @circuit()
  in_reach = survey(@design, @untouched, circuit, @untouched.free_terminals, circuit.limit()).keys()
  @clear_most(network, in_reach, edit cleared, edit effort) catch _ {}
  in_reach.filter(cabinet => not cleared.has(cabinet))
}

// Clearing all of these cabinets too would give the circuit a route. Clears as many as don't.
fn Contest.clear_most(
  self,
  network: Network,
  cabinets: [CabinetId],
  edit cleared: Set<CabinetId>,
  edit effort: Effort,
) {
  if cabinets.size < 2 { return }

  middle = cabinets.size / 2
  for half in [cabinets[..middle], cabinets[middle..]] {
    more = cleared.union(Set.of(half))
    if @has_route(network, more, edit effort) {
      @clear_most(network, half, edit cleared, edit effort)
    } else {
      cleared = more
    }
  }
}

// A cleared cabinet has its terminals back, and a cable between two of them has its cores.
fn Contest.has_route(self, network: Network, cleared: Set<CabinetId>, edit effort: Effort) -> Bool {
  circuit = @circuit()
  var free = copy network.free_terminals
  for cabinet in cleared { free[cabinet] = @untouched.free_terminals[cabinet] }
  stops = survey_by(circuit, circuit.limit(), cabinet => {
    hops = hops_from(@design, network, circuit, cabinet, free)
    if not cleared.has(cabinet) { return hops }
    hops + hops_from(@design, @untouched, circuit, cabinet, free).filter(hop => cleared.has(hop.to))
  })

  effort.spend(steps_to_set_out(circuit, stops))
  Terrain { design: @design, stops, free }.has_route(circuit, edit effort)
}
