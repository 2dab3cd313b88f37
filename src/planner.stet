// Routes all of a design's new circuits.
//
// They're routed one at a time, so an early one may take room that a later one needed more. Each
// further attempt therefore starts with the circuits that have fared worst, and the best is kept.
import ./audit
import ./design { CircuitId, Design }
import ./network { Cost, Network }
import ./plan { Obstacle, Plan }
import ./search
import ./wiring

const max_attempts = 8

data Attempt { network: Network, unrouted: Map<CircuitId, Obstacle> = Map() }

// Over the attempts so far, how often a circuit had no route, and how much cable it had laid.
data Setbacks { unrouted: Int = 0, new_metres: Int = 0 }

// Fails if the existing wiring breaks a rule, since no plan could mend that without moving it.
pub fn make_plan(design: Design) -> Plan {
  claim if succeeds { identical(result.before, design) }

  audit.check_wiring(design)
  best = best_attempt(design)
  Plan.checked(design, wiring.wire_up(design, best.network), best.unrouted) catch e {
    panic("the plan failed its check: {e.message}")
  }
}

fn best_attempt(design: Design) -> Attempt {
  var order = List<CircuitId>(), best: Attempt? = none
  for id, circuit in design.circuits {
    if not circuit.is_wired() { order.push(id) }
  }

  untouched = Network(design)
  var setbacks = List.filled(design.circuits.size, Setbacks {})
  for _ in 0..max_attempts {
    attempt = route_in_order(design, untouched, order, edit setbacks)
    if not (best is some(kept) and kept.score(design) <= attempt.score(design)) { best = attempt }
    next = order.sorted_by(id => (-setbacks[id].unrouted, -setbacks[id].new_metres))
    if next == order { break }
    order = next
  }

  best else panic("there was at least one attempt")
}

fn route_in_order(
  design: Design,
  take network: Network,
  order: [CircuitId],
  edit setbacks: [Setbacks],
) -> Attempt {
  var attempt = Attempt { network }
  for id in order {
    hops = search.find_route(design, attempt.network, design.circuits[id]) catch obstacle {
      attempt.unrouted[id] = obstacle
      setbacks[id].unrouted += 1
      continue
    }

    setbacks[id].new_metres += hops.sum(hop => hop.cost.new_metres)
    attempt.network.add_route(design, id, hops)
  }

  attempt.network.lighten(design)
  attempt
}

// Lower is better.
fn Attempt.score(self, design: Design) -> (Int, Cost) {
  (@unrouted.size, @network.order_cost(design))
}
