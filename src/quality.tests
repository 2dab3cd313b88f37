// How the planner's plans compare with the best possible ones.
import random
import ./model { Score, best_score, copper }
import ./plan { Plan }
import ./planner { make_plan }
import ./rough_sites { rough_site }

fn score(made: Plan) -> Score {
  cables = made.new_cables()
  (
    made.unrouted.size,
    cables.sum(cable => Int(cable.metres)),
    cables.sum(cable => copper(cable.size, cable.metres)),
  )
}

// How far a batch of plans falls short of the best.
data Shortfall {
  left_out: Int = 0,  // circuits
  metres: Int = 0,    // in plans that route as many circuits as the best
  plans: Int = 0,     // that are worse in any way, even if only in copper
}

fn shortfall(sites: Size, circuits: Size) -> Shortfall {
  var rng = random.new(u64(circuits)), found = Shortfall {}, routed = 0
  for _ in 0..sites {
    site = rough_site(edit rng, cabinets: 4, new_circuits: circuits)
    (planned, best) = (score(make_plan(site)), best_score(site))
    expect planned >= best  // Or else the planner has broken a rule that the model keeps.
    found.left_out += planned.0 - best.0
    if planned.0 == best.0 { found.metres += planned.1 - best.1 }
    if planned != best { found.plans += 1 }
    routed += circuits - planned.0
  }

  expect routed * 3 > sites * circuits
  found
}

test "one circuit gets the best plan there is" {
  expect shortfall(sites: 3000, circuits: 1) == Shortfall {}
}

// The planner is a heuristic, so these are just its results today. Lower them when it improves. If
// one goes up, plans have got worse.
test "plans for three circuits are no further from the best than they were" {
  set_time_limit(120s)
  expect shortfall(sites: 2000, circuits: 3) == Shortfall { left_out: 12, metres: 1500, plans: 40 }
}

test "plans for five circuits are no further from the best than they were" {
  set_time_limit(120s)
  expect shortfall(sites: 500, circuits: 5) == Shortfall { left_out: 5, metres: 1450, plans: 20 }
}
