// Whether what's said of a circuit that's left out is true of the plan as it's printed.
import random
import ./design { CabinetId, Circuit }
import ./model { Ground, is_within_limit, limits, readings }
import ./plan { Obstacle }
import ./planner { make_plan }
import ./sites { Sites }

// Some set of cabinets would let the circuit through if they were enlarged, but not without this
// one.
fn is_in_the_way(ground: Ground, circuit: Circuit, cabinet: CabinetId) -> Bool {
  routes = ground.routes(circuit).filter(route => is_within_limit(circuit, route))
  shortages = Set.of(routes.map(route => ground.overfilled(route)))
  shortages.any(short => {
    short.has(cabinet)
      and not shortages.any(other => other.all(id => id != cabinet and short.has(id)))
  })
}

// The limit to blame, as a position among the taps and then the far end, and the best reading
// there.
pub fn limit_to_blame(ground: Ground, circuit: Circuit) -> (Int, Int)? {
  allowed = limits(circuit)
  for must_keep_earlier in [false, true] {
    var left = ground.routes(circuit).map(route => readings(circuit, route))
    for index, limit in allowed {
      least = try left.map(found => found[index]).min()
      if least > limit { return (index, least) }
      if must_keep_earlier { left.retain(found => found[index] <= limit) }
    }
  }

  none
}

pub fn is_true(ground: Ground, circuit: Circuit, obstacle: Obstacle) -> Bool {
  match obstacle {
    :not_joined => circuit.taps.is_empty() and ground.paths(circuit).is_empty()
    :no_way_past_taps => not circuit.taps.is_empty() and ground.paths(circuit).is_empty()
    :no_suitable_cable(from, to) => ground.routes(circuit).is_empty()
      and ground.legs(circuit, from, to).is_empty()
      and ground.paths(circuit).any(path => path.find(from) is some(at) and path.get(at + 1) == to)
    :no_terminals(cabinet) => is_in_the_way(ground, circuit, cabinet)
    :over_limit(least) => limit_to_blame(ground, circuit) == (circuit.taps.size, Int(least))
    :over_tap_limit(tap, least) =>
      tap < circuit.taps.size and limit_to_blame(ground, circuit) == (tap, Int(least))
    :gave_up => false  // No site that the model can cope with takes that much work.
  }
}

test "a circuit that's left out has no route in the finished plan, for the reason given" {
  set_time_limit(120s)
  sites = each(Sites.all)
  var seen = Map<Text, Int>()
  for seed in 0..3000 {
    var rng = random.new(u64(seed))
    made = make_plan(sites.draw(edit rng, cabinets: 4 + seed % 2, new_circuits: 8))
    ground = Ground(made.after, first_ordered: made.before.cables.size)
    for id, obstacle in made.unrouted {
      circuit = made.after.circuits[id]
      expect ground.lawful_routes(circuit).is_empty()
      expect is_true(ground, circuit, obstacle)
      seen.increment("{obstacle}".cut('(').0)
    }
  }

  expect seen.size == (if sites == :tapped { 6 } else { 4 }) and seen.all((_, count) => count > 300)
}
