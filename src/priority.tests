// Whether a circuit is ever left out for one that's listed after it, when it could have had its
// place.
import random
import ./design { CircuitId }
import ./model { Ground, Leg, copper }
import ./plan { Plan }
import ./planner { make_plan }
import ./rough_sites { Sites }

// The finished plan without one circuit, and the metres and copper of the cables that only it
// needed.
fn without(made: Plan, id: CircuitId) -> (Ground, (Int, Int)) {
  var site = copy made.after
  site.circuits[id].wires = []
  var ground = Ground(site, first_ordered: made.before.cables.size), saved = (0, 0)
  for position in reverse ground.first_ordered..ground.ducts.size {
    if not ground.ducts[position].circuits.is_empty() { continue }
    duct = ground.ducts.remove(position)
    ground.free[duct.way.from] += duct.size.cores
    ground.free[duct.way.to] += duct.size.cores
    saved = (saved.0 + duct.way.metres, saved.1 + copper(duct.size, duct.way.metres))
  }

  (ground, saved)
}

// The metres and the copper that a route adds to the order.
fn added_by(ground: Ground, route: [Leg]) -> (Int, Int) {
  (
    route.filter(leg => leg.position is none).sum(leg => Int(leg.duct.way.metres)),
    route.sum(leg => {
      metres = leg.duct.way.metres
      had = if leg.position is some(at) { copper(ground.ducts[at].size, metres) } else { 0 }
      max(copper(leg.duct.size, metres) - had, 0)
    }),
  )
}

test "a circuit that's left out could only take a later one's place by adding to the order" {
  set_time_limit(120s)
  sites = each(Sites.all)
  var rng = random.new(1), dearer = 0
  for _ in 0..2000 {
    made = make_plan(sites.draw(edit rng, cabinets: 4, new_circuits: 8))
    for later, rival in made.after.circuits {
      if not made.is_new_circuit(later) or not rival.is_wired() { continue }
      (ground, saved) = without(made, later)
      for id in made.unrouted.keys().filter(id => id < later) {
        routes = ground.lawful_routes(made.after.circuits[id])
        least = routes.map(route => added_by(ground, route)).min() else continue
        expect least > saved
        dearer += 1
      }
    }
  }

  expect dearer > 50
}
