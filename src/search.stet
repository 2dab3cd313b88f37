// Finds one circuit's cheapest route that's within its resistance limit.
//
// The cheapest way into a cabinet may have too much resistance to finish from, so the search also
// follows each dearer way in that has less.
import graph
import ./design { CabinetId, Circuit, Design, Microohms }
import ./network { Cost, Hop, Network }
import ./plan { Obstacle }
import ./sizing { Demand }

// A cabinet from which the circuit's far end can be reached, and the least resistance that takes.
data Stop { to_goal: Microohms, hops: List<Hop> }

// A route as far as one cabinet.
data Arrival {
  cabinet: CabinetId,
  cost: Cost = Cost {},
  resistance: Microohms = 0,
  terminals_left: Int,       // in this cabinet, for the cable that leads on
  via: (Size, Hop)? = none,  // the arrival that it continues, and the hop from there
}

// Fails with an Obstacle if there's no route.
pub fn find_route(design: Design, network: Network, circuit: Circuit) -> List<Hop> {
  stops = survey(design, network, circuit, circuit.limit())
  if not stops.has(circuit.from) { fail obstacle(design, network, circuit) }

  var search = Search {
    limit: circuit.limit(),
    largest_cable: design.sizes.map(size => Int(size.cores)).max() else 0,
  }

  start = Arrival { cabinet: circuit.from, terminals_left: network.free_terminals[circuit.from] }
  search.waiting.push(start, is_cheaper)
  while search.waiting.pop(is_cheaper) is some(arrival) {
    if arrival.cabinet == circuit.to { return search.hops_to(arrival) }
    if search.is_worth_following(arrival) and not search.doubles_back(arrival) {
      search.follow(arrival, stops, network)
    }
  }

  fail Obstacle.no_terminals(search.crowded else panic("only terminals can block a surveyed route"))
}

type Search {
  limit: Microohms,
  largest_cable: Int,
  waiting: Heap<Arrival> = Heap(),
  followed: List<Arrival> = [],
  followed_at: Map<CabinetId, List<Size>> = Map(),
  // the last that had terminals for a cable in, but not for one out too
  crowded: CabinetId? = none,
}

// Arrivals are followed from the cheapest up, so a later one has to be better in some other way.
fn Search.is_worth_following(self, arrival: Arrival) -> Bool {
  earlier = @followed_at.get(arrival.cabinet) else return true
  earlier.all(index => {
    other = @followed[index]
    arrival.resistance < other.resistance or arrival.terminals_left > other.terminals_left
  })
}

// A route that came back to a cabinet would count its free terminals twice.
fn Search.doubles_back(self, arrival: Arrival) -> Bool {
  var via = arrival.via
  while via is some((previous, _)) {
    if @followed[previous].cabinet == arrival.cabinet { return true }
    via = @followed[previous].via
  }

  false
}

fn Search.follow(edit self, arrival: Arrival, stops: Map<CabinetId, Stop>, network: Network) {
  index = @followed.size
  @followed.push(arrival)
  @followed_at.get_or_insert(arrival.cabinet, []).push(index)
  here = stops.get(arrival.cabinet) else panic("every arrival is at a stop")
  for hop in here.hops {
    there = stops.get(hop.to) else continue
    resistance = arrival.resistance + hop.resistance
    if resistance + there.to_goal > @limit { continue }
    if hop.terminals > arrival.terminals_left {
      @crowded = arrival.cabinet
      continue
    }

    next = Arrival {
      cabinet: hop.to,
      cost: arrival.cost.plus(hop.cost),
      resistance,
      // To leave more than any cable needs is no advantage.
      terminals_left: min(network.free_terminals[hop.to] - hop.terminals, @largest_cable),
      via: (index, hop),
    }

    if @is_worth_following(next) { @waiting.push(next, is_cheaper) }
  }
}

fn is_cheaper(one: Arrival, other: Arrival) -> Bool {
  (one.cost, one.resistance) < (other.cost, other.resistance)
}

fn Search.hops_to(self, end: Arrival) -> List<Hop> {
  var hops = List<Hop>(), via = end.via
  while via is some((previous, hop)) {
    hops.push(hop)
    via = @followed[previous].via
  }

  hops.reverse()
  hops
}

// Works back from the circuit's far end, as far as the resistance `reach`.
fn survey(
  design: Design,
  network: Network,
  circuit: Circuit,
  reach: Microohms,
) -> Map<CabinetId, Stop> {
  var stops = Map<CabinetId, Stop>(), waiting = Heap<(Microohms, CabinetId)>()
  waiting.push((0, circuit.to), (a, b) => a < b)
  while waiting.pop((a, b) => a < b) is some((to_goal, cabinet)) and to_goal <= reach {
    if stops.has(cabinet) { continue }
    hops = network.hops_from(design, circuit, cabinet)
    for hop in hops {
      if not stops.has(hop.to) {
        waiting.push((to_goal + hop.resistance, hop.to), (a, b) => a < b)
      }
    }

    stops[cabinet] = Stop { to_goal, hops }
  }

  stops
}

// Says why the survey didn't reach the circuit's near end.
fn obstacle(design: Design, network: Network, circuit: Circuit) -> Obstacle {
  layout = graph.Graph.filled_by(design.cabinets.size, (edit edges, cabinet) => {
    for neighbor in network.neighbors(cabinet) { edges.add(neighbor) }
  })

  direct =
    layout.shortest_path(circuit.from, cabinet => cabinet == circuit.to) else return :not_joined
  stops = survey(design, network, circuit, i128.max_value())
  if stops.get(circuit.from) is some(start) { return :over_limit(start.to_goal) }

  reached = direct.find_where(cabinet => stops.has(cabinet)) else panic("the far end is a stop")
  (near, far) = (direct[reached - 1], direct[reached])
  demand = Demand {}.plus(design, circuit)
  if not design.sizes.any(size => demand.is_met_by(size, design.spares)) {
    return :no_suitable_cable(near, far)
  }

  :no_terminals(
    if network.free_terminals[near] <= network.free_terminals[far] { near } else { far }
  )
}
