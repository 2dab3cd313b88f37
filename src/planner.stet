// Routes all of a design's new circuits.
import ./audit
import ./design { CircuitId, Design }
import ./network { Network }
import ./plan { Obstacle, Plan }
import ./search
import ./wiring

// Fails if the existing wiring breaks a rule, since no plan could mend that without moving it.
pub fn make_plan(design: Design) -> Plan {
  claim if succeeds { identical(result.before, design) }

  audit.check_wiring(design)
  var network = Network(design), unrouted = Map<CircuitId, Obstacle>()
  for id, circuit in design.circuits {
    if circuit.is_wired() { continue }
    network.add_route(design, id, search.find_route(design, network, circuit)) catch obstacle {
      unrouted[id] = obstacle
    }
  }

  Plan.checked(design, wiring.wire_up(design, network), unrouted) catch e {
    panic("the plan failed its check: {e.message}")
  }
}
