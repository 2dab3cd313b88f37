// Routes all of a design's new circuits.
//
// They're routed one at a time, so an early one may take room that a later one needed more. Each
// further attempt therefore starts with the circuits that have fared worst, and the best is kept.
import ./audit
import ./design { CircuitId, Design }
import ./effort { Allowance }
import ./hops { Cost, Hop, cost_of }
import ./network { Network }
import ./obstacles { obstacle }
import ./plan { Obstacle, Plan }
import ./rivals { Contest }
import ./router { Router }
import ./swaps { try_swap }
import ./trimming { trim_cable_order }
import ./wiring

const max_attempts = 8

data Attempt { network: Network, unrouted: Set<CircuitId> = Set() }

// Over the attempts so far, how often a circuit had no route, and how much cable it had laid.
data Setbacks { unrouted: Int = 0, new_metres: Int = 0 }

// Fails if the existing wiring breaks a rule, since no plan could mend that without moving it.
// Each circuit that has taps gets the `allowance` once, for all of the searches below.
pub fn make_plan(design: Design, allowance: Allowance = Allowance {}) -> Plan {
  claim if succeeds { identical(result.before, design) }

  audit.check_wiring(design)
  var routers = design.circuits.map(circuit => Router(circuit, allowance))
  var best = best_attempt(design, edit routers)
  best.retry_unrouted(design, edit routers)
  while best.favor_first_listed(design, edit routers) { best.retry_unrouted(design, edit routers) }

  var unrouted = Map<CircuitId, Obstacle>()
  for id in best.unrouted {
    unrouted[id] =
      obstacle(design, best.network, design.circuits[id], edit routers[id].allowance.reason)
  }

  Plan.checked(design, wiring.wire_up(design, best.network), unrouted) catch e {
    panic("the plan failed its check: {e.message}")
  }
}

fn best_attempt(design: Design, edit routers: [Router]) -> Attempt {
  var sequence = List<CircuitId>(), best: Attempt? = none
  for id, circuit in design.circuits {
    if not circuit.is_wired() { sequence.push(id) }
  }

  untouched = Network(design)
  var setbacks = List.filled(design.circuits.size, Setbacks {})
  for _ in 0..max_attempts {
    attempt = route_in_sequence(design, untouched, sequence, edit setbacks, edit routers)
    if not (best is some(kept) and kept.score(design) <= attempt.score(design)) { best = attempt }
    next = sequence.sorted_by(id => (-setbacks[id].unrouted, -setbacks[id].new_metres))
    if next == sequence { break }
    sequence = next
  }

  best else panic("there was at least one attempt")
}

fn route_in_sequence(
  design: Design,
  take network: Network,
  sequence: [CircuitId],
  edit setbacks: [Setbacks],
  edit routers: [Router],
) -> Attempt {
  var attempt = Attempt { network }
  for id in sequence {
    match attempt.route(design, id, edit routers[id]) {
      some(new_metres) => setbacks[id].new_metres += new_metres
      none => setbacks[id].unrouted += 1
    }
  }

  trim_cable_order(design, edit attempt.network)
  attempt
}

// Returns the length of cable that the circuit had laid, or none if it has no route.
fn Attempt.route(edit self, design: Design, id: CircuitId, edit router: Router) -> Int? {
  hops = router.find_route(design, @network, design.circuits[id]) else {
    @unrouted.add(id)
    return none
  }

  _ = @unrouted.swap_remove(id)
  @network.add_route(design, id, hops)
  hops.sum(hop => hop.cost.new_metres)
}

// Cables change size after a circuit has been left out, which may make room for it. The last round
// here changes nothing, so what's still left out has no route in the plan that's printed,
// unless its search has given up.
fn Attempt.retry_unrouted(edit self, design: Design, edit routers: [Router]) {
  loop {
    left_out = @unrouted.keys().sorted()
    for id in left_out { _ = @route(design, id, edit routers[id]) }
    if @unrouted.size == left_out.size { return }
    trim_cable_order(design, edit @network)
  }
}

// An attempt that was kept for its gains in one place may have let a circuit jump the queue in
// another. Returns whether any circuit got its place back.
fn Attempt.favor_first_listed(edit self, design: Design, edit routers: [Router]) -> Bool {
  if @unrouted.is_empty() { return false }

  untouched = Network(design)
  var has_changed = false
  for id, circuit in design.circuits {
    // If it has no route with the site to itself, there's no use in trying its rivals.
    if @unrouted.has(id) and routers[id].find_route(design, untouched, circuit) is not none {
      if @displace_later(Contest { design, untouched, id }, edit routers[id]) { has_changed = true }
    }
  }

  if not has_changed { return false }

  while @reroute_to_save_cable(design, edit routers) {}
  trim_cable_order(design, edit @network)
  true
}

// Routes a circuit instead of the last listed one that can make way without adding to the cable
// order.
fn Attempt.displace_later(edit self, contest: Contest, edit router: Router) -> Bool {
  design = contest.design
  for rival in reverse contest.rivals(@network, edit router.allowance.rivals) {
    if router.allowance.places.is_spent() { break }
    openings = contest.openings(@network, rival)
    is_swapped = try_swap(design, edit @network, contest.id, rival.id, (vacated, saved_metres) => {
      if contest.is_as_blocked(vacated, rival, openings) { return none }
      contest.route(vacated, saved_metres, edit router)
    })

    if is_swapped {
      _ = @unrouted.swap_remove(contest.id)
      @unrouted.add(rival.id)
      return true
    }
  }

  false
}

// A displaced circuit leaves cores free, which may save another from having cable laid. Returns
// whether any circuit moved.
fn Attempt.reroute_to_save_cable(edit self, design: Design, edit routers: [Router]) -> Bool {
  var has_moved = false
  for id in @network.routes.keys().sorted() {
    removal = @network.remove_route(design, id)
    if removal.saving.new_metres > 0
        and routers[id].find_route(design, @network, design.circuits[id]) is some(hops)
        and ordered(hops) < removal.saving {
      @network.add_route(design, id, hops)
      has_moved = true
    } else {
      @network.restore_route(design, removal)
    }
  }

  has_moved
}

// What a route adds to the cable order.
fn ordered(hops: [Hop]) -> Cost { Cost { ..cost_of(hops), metres: 0, narrowed: 0 } }

// Lower is better.
fn Attempt.score(self, design: Design) -> (Int, Cost) {
  (@unrouted.size, @network.order_cost(design))
}
