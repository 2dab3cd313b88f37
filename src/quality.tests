// How the planner's plans compare with the best possible ones.
import random
import ./audit
import ./design { CableSize, Design }
import ./model { Score, best_score, circuits_in, copper, free_terminals }
import ./plan { Plan }
import ./planner { make_plan }
import ./sites { Sites }

fn score(made: Plan) -> Score {
  cables = made.new_cables()
  (
    made.unrouted.size,
    cables.sum(cable => Int(cable.metres)),
    cables.sum(cable => copper(cable.size, cable.metres)),
  )
}

// How far a batch of plans falls short of the best.
data Shortfall {
  left_out: Int = 0,  // circuits
  metres: Int = 0,    // in plans that route as many circuits as the best
  plans: Int = 0,     // that are worse in any way, even if only in copper
}

fn shortfall(sites: Size, circuits: Size) -> Shortfall {
  var rng = random.new(u64(circuits)), found = Shortfall {}, routed = 0
  for _ in 0..sites {
    site = Sites.rough.draw(edit rng, cabinets: 4, new_circuits: circuits)
    (planned, best) = (score(make_plan(site)), best_score(site))
    expect planned >= best  // Or else the planner has broken a rule that the model keeps.
    found.left_out += planned.0 - best.0
    if planned.0 == best.0 { found.metres += planned.1 - best.1 }
    if planned != best { found.plans += 1 }
    routed += circuits - planned.0
  }

  expect routed * 3 > sites * circuits
  found
}

test "one circuit gets the best plan there is" {
  set_time_limit(120s)
  sort = each(Sites.all)
  cabinets = if sort == :built { 5 } else { 4 }
  var rng = random.new(1), with_new_cable = 0, without_new_cable = 0
  for _ in 0..3000 {
    site = sort.draw(edit rng, cabinets, new_circuits: 1)
    planned = score(make_plan(site))
    expect planned == best_score(site)
    (left_out, metres, _) = planned
    if metres > 0 { with_new_cable += 1 } else if left_out == 0 { without_new_cable += 1 }
  }

  expect with_new_cable > 200 and without_new_cable > 20
  expect with_new_cable + without_new_cable > 1000
}

// The planner is a heuristic, so these are just its results today. Lower them when it improves. If
// one goes up, plans have got worse.
test "plans for three circuits are no further from the best than they were" {
  set_time_limit(120s)
  expect shortfall(sites: 2000, circuits: 3) == Shortfall { left_out: 12, metres: 1500, plans: 40 }
}

test "plans for five circuits are no further from the best than they were" {
  set_time_limit(120s)
  expect shortfall(sites: 500, circuits: 5) == Shortfall { left_out: 5, metres: 1450, plans: 20 }
}

// Whether a cable's circuits would still keep every rule if it were of this size.
fn could_be(site: Design, id: Size, size: CableSize) -> Bool {
  cable = site.cables[id]
  circuits = circuits_in(site, id)
  spare = size.cores - circuits.sum(circuit => size.cores_for(circuit.wire_count))
  var changed = copy site
  changed.cables[id].size = size
  not size.is_obsolete
    and spare >= site.spares.required(size.cores)
    and cable.ends.all(
      end => free_terminals(site, end.cabinet).size >= size.cores - cable.size.cores
    )
    and circuits.all(circuit => {
      (size.is_paired or not site.kinds[circuit.kind].needs_twisted_pairs)
        and audit.resistance(changed, circuit) <= circuit.limit()
        and circuit.taps.all(
          tap => audit.resistance_to(changed, circuit, tap.cabinet) <= tap.limit()
        )
    })
}

test "no cable that's ordered could simply be a lighter size" {
  set_time_limit(120s)
  var rng = random.new(u64(each(0..1000)))
  made = make_plan(each(Sites.rough, Sites.tapped).draw(edit rng, cabinets: 5, new_circuits: 12))
  for id in made.before.cables.size..made.after.cables.size {
    lighter =
      made.after.sizes.filter(size => copper(size, 1) < copper(made.after.cables[id].size, 1))
    expect not lighter.any(size => could_be(made.after, id, size))
  }
}
