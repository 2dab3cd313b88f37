// The part of the network that a circuit can reach, which is all that a search looks at.
import ./design { CabinetId, Circuit, Design, Microohms }
import ./hops { Hop }
import ./network { Network }
import ./offers { hops_from }

// A cabinet from which the circuit's far end can be reached, and the least resistance that takes.
pub data Stop { to_goal: Microohms, hops: List<Hop> }

pub type Stops = Map<CabinetId, Stop>

// Works back from the circuit's far end, as far as the resistance `reach`.
pub fn survey(
  design: Design,
  network: Network,
  circuit: Circuit,
  free: [Int],
  reach: Microohms,
) -> Stops {
  survey_by(circuit, reach, cabinet => hops_from(design, network, circuit, cabinet, free))
}

pub fn survey_by(
  circuit: Circuit,
  reach: Microohms,
  ways_out: fn(CabinetId) -> List<Hop>,
) -> Stops {
  var stops = Map<CabinetId, Stop>(), waiting = Heap<(Microohms, CabinetId)>()
  waiting.push((0, circuit.to), (a, b) => a < b)
  while waiting.pop((a, b) => a < b) is some((to_goal, cabinet)) and to_goal <= reach {
    if stops.has(cabinet) { continue }
    hops = best_hops(ways_out(cabinet))
    for hop in hops {
      if not stops.has(hop.to) {
        waiting.push((to_goal + hop.resistance, hop.to), (a, b) => a < b)
      }
    }

    stops[cabinet] = Stop { to_goal, hops }
  }

  stops
}

// Few cabinets keep more than this.
const usual_hops = 8

// Leaves out each hop that another to the same cabinet is as good as.
inline fn best_hops(hops: [Hop]) -> List<Hop> {
  var best = List<Hop>()
  best.reserve(min(hops.size, usual_hops))
  for hop in hops {
    if best.any(other => other.is_as_good_as(hop)) { continue }
    best.retain(other => not hop.is_as_good_as(other))
    best.push(hop)
  }

  best
}
