// Whether a circuit is ever left out for one that's listed after it, when it could have had its
// place.
import random { Rng }
import ./design { CircuitId, Design }
import ./model { Ground, Leg, copper, in_other_sizes, is_within_limit }
import ./plan { Plan }
import ./planner { make_plan }
import ./reader { read_design }
import ./sites { Sites }

// The finished plan without one circuit, in every choice of sizes for the new cables that it
// shared.
fn without(made: Plan, id: CircuitId) -> List<Ground> {
  var site = copy made.after
  left = replace(edit site.circuits[id].wires, [])[0].map(core => core.cable)
  var grounds: List<Ground> = [Ground(site, first_ordered: made.before.cables.size)]
  for position in left.filter(cable => made.is_new_cable(cable)) {
    if grounds[0].ducts[position].circuits.is_empty() { continue }
    grounds = grounds.flat_map(ground => in_each_size(ground, position))
  }

  grounds.retain(keeps_limits)
  for edit ground in grounds { drop_empty(edit ground) }
  grounds.filter(ground => ground.free.all(free => free >= 0))
}

fn in_each_size(ground: Ground, position: Size) -> List<Ground> {
  had = ground.ducts[position]
  in_other_sizes(ground.site, had).map(duct => {
    var resized = copy ground
    resized.ducts[position] = duct
    resized.free[duct.way.from] += had.size.cores - duct.size.cores
    resized.free[duct.way.to] += had.size.cores - duct.size.cores
    resized
  })
}

fn keeps_limits(ground: Ground) -> Bool {
  ground.ducts[ground.first_ordered..].all(duct => duct.circuits.all(circuit => {
    route = circuit.wires[0].map(core => {
      Leg { duct: ground.ducts[core.cable], position: core.cable, terminals: 0 }
    })

    is_within_limit(circuit, route)
  }))
}

fn drop_empty(edit ground: Ground) {
  for position in reverse ground.first_ordered..ground.ducts.size {
    if not ground.ducts[position].circuits.is_empty() { continue }
    duct = ground.ducts.remove(position)
    ground.free[duct.way.from] += duct.size.cores
    ground.free[duct.way.to] += duct.size.cores
  }
}

// The metres and the copper of the whole order, with one more route.
fn order_with(ground: Ground, route: [Leg]) -> (Int, Int) {
  var ducts = copy ground.ducts
  for leg in route {
    if leg.position is some(at) { ducts[at] = leg.duct } else { ducts.push(leg.duct) }
  }

  ordered = ducts[ground.first_ordered..]
  (
    ordered.sum(duct => Int(duct.way.metres)),
    ordered.sum(duct => copper(duct.size, duct.way.metres)),
  )
}

// Returns how often a circuit could have had a later one's place, but for adding to the order.
fn check_places(made: Plan) -> Int {
  order = order_with(Ground(made.after, first_ordered: made.before.cables.size), [])
  var dearer = 0
  for later, rival in made.after.circuits {
    earlier = made.unrouted.keys().filter(id => id < later)
    if earlier.is_empty() or not made.is_new_circuit(later) or not rival.is_wired() { continue }
    grounds = without(made, later)
    for id in earlier {
      orders = grounds.flat_map(ground => {
        ground.lawful_routes(made.after.circuits[id]).map(route => order_with(ground, route))
      })

      least = orders.min() else continue
      expect least > order
      dearer += 1
    }
  }

  dearer
}

test "on a small site, a circuit that's left out could only take a later one's place by adding to the order" {
  set_time_limit(120s)
  sites = each(Sites.all)
  var rng = random.new(1), dearer = 0
  for _ in 0..2000 {
    dearer += check_places(make_plan(sites.draw(edit rng, cabinets: 4, new_circuits: 8)))
  }

  expect dearer > 50
}

// Four cabinets in a line, with no cables and few terminals. Most circuits can share a cable, whose
// size depends on who's in it, and some limits call for thick ones.
fn crowded_line(edit rng: Rng) -> Design {
  var text = "spares {rng.below(25)}%\nkind signal\nkind power alone\n"
  for id in 0..5 {
    ohms = ["7.41", "14.82", "14.82", "29.64"][rng.below(4)]
    text.add("size Z{id} {rng.between(2 + 2 * id, 5 + 2 * id)} cores {ohms} ohm/km\n")
  }

  for id in 0..4 {
    text.add("cabinet L{id} {rng.between(8, 30)} terminals\n")
    if id > 0 {
      text.add("stretch L{id - 1} L{id} {100 * rng.between(1, 5)} m\n")
    }
  }

  for id in 0..6 {
    from = rng.below(4)
    kind = if rng.chance(0.7) { "signal" } else { "power" }
    text.add("circuit S{id} {kind} L{from} L{(from + rng.between(1, 3)) % 4}")
    text.add(" {rng.between(1, 5)} wires {rng.between(8, 60)} ohm\n")
  }

  read_design(text)
}

test "on a crowded line, a circuit that's left out could only take a later one's place by adding to the order" {
  set_time_limit(120s)
  var rng = random.new(1), dearer = 0
  for _ in 0..2000 { dearer += check_places(make_plan(crowded_line(edit rng))) }
  expect dearer > 100
}
