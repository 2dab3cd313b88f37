// Finds one circuit's cheapest route that's within its resistance limit.
//
// The cheapest way into a cabinet may have too much resistance to finish from, so the search also
// follows each dearer way in that has less.
import graph
import ./design { CabinetId, Circuit, Design, Microohms }
import ./network { Cost, Hop, Network }
import ./plan { Obstacle }

// A cabinet from which the circuit's far end can be reached, and the least resistance that takes.
data Stop { to_goal: Microohms, hops: List<Hop> }

// A route as far as one cabinet. `via` is the arrival that it continues, and the hop from there.
data Arrival { cabinet: CabinetId, cost: Cost, resistance: Microohms, via: (Size, Hop)? }

pub fn find_route(design: Design, network: Network, circuit: Circuit) -> List<Hop>? {
  stops = survey(design, network, circuit, circuit.limit())
  var waiting = Heap<Arrival>(), arrivals = List<Arrival>(), lowest = Map<CabinetId, Microohms>()
  waiting.push(
    Arrival { cabinet: circuit.from, cost: Cost {}, resistance: 0, via: none },
    is_cheaper,
  )
  while waiting.pop(is_cheaper) is some(arrival) {
    if arrival.cabinet == circuit.to { return hops_to(arrivals, arrival) }
    if lowest.get(arrival.cabinet) is some(best) and best <= arrival.resistance { continue }

    lowest[arrival.cabinet] = arrival.resistance
    arrivals.push(arrival)
    here = try stops.get(arrival.cabinet)
    for hop in here.hops {
      there = stops.get(hop.to) else continue
      next = arrival.after(hop, arrivals.size - 1)
      if next.resistance + there.to_goal <= circuit.limit() { waiting.push(next, is_cheaper) }
    }
  }

  none
}

fn is_cheaper(one: Arrival, other: Arrival) -> Bool {
  (one.cost, one.resistance) < (other.cost, other.resistance)
}

fn Arrival.after(self, hop: Hop, position: Size) -> Arrival {
  Arrival {
    cabinet: hop.to,
    cost: @cost.plus(hop.cost),
    resistance: @resistance + hop.resistance,
    via: (position, hop),
  }
}

fn hops_to(arrivals: [Arrival], end: Arrival) -> List<Hop> {
  var hops = List<Hop>(), via = end.via
  while via is some((previous, hop)) {
    hops.push(hop)
    via = arrivals[previous].via
  }

  hops.reverse()
  hops
}

// Works back from the circuit's far end, as far as the resistance `reach`.
fn survey(
  design: Design,
  network: Network,
  circuit: Circuit,
  reach: Microohms,
) -> Map<CabinetId, Stop> {
  var stops = Map<CabinetId, Stop>(), waiting = Heap<(Microohms, CabinetId)>()
  waiting.push((0, circuit.to), (a, b) => a < b)
  while waiting.pop((a, b) => a < b) is some((to_goal, cabinet)) and to_goal <= reach {
    if stops.has(cabinet) { continue }
    hops = network.hops_from(design, circuit, cabinet)
    for hop in hops {
      if not stops.has(hop.to) {
        waiting.push((to_goal + hop.resistance, hop.to), (a, b) => a < b)
      }
    }

    stops[cabinet] = Stop { to_goal, hops }
  }

  stops
}

// Says why `find_route` found nothing.
pub fn obstacle(design: Design, network: Network, circuit: Circuit) -> Obstacle {
  layout = graph.Graph.filled_by(design.cabinets.size, (edit edges, cabinet) => {
    for neighbor in network.neighbors(cabinet) { edges.add(neighbor) }
  })

  direct =
    layout.shortest_path(circuit.from, cabinet => cabinet == circuit.to) else return :not_joined
  stops = survey(design, network, circuit, i128.max_value())
  if stops.get(circuit.from) is some(start) { return :over_limit(start.to_goal) }

  reached = direct.find_where(cabinet => stops.has(cabinet)) else panic("the far end is a stop")
  :no_suitable_cable(direct[reached - 1], direct[reached])
}
