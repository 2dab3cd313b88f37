// Lines that are long enough for the search's shortcuts to come into play, which a rough site never
// is. Each has one circuit, from end to end.
import random { Rng }
import ./design { CabinetId, Circuit, Design, Thousandths }
import ./model { Ground, Leg, microohms }
import ./planner { make_plan }
import ./reader { read_design }

const cabinets = 24
const ohms_per_km: List<Text> = ["4.61", "7.41", "12.1", "18.1", "24.5"]

// Each cabinet has room for one or two new cables. A few can be bypassed, and a few have a cable to
// a siding. Some cables are already laid from each cabinet to the next.
fn long_line(edit rng: Rng, fewest_cables: Size, most_cables: Size) -> Design {
  var text = "spares 0%\nkind signal\n"
  for id, ohms in ohms_per_km {
    text.add("size old{id} 1 core {ohms} ohm/km obsolete\n")
    text.add("size new{id} {rng.between(4, 8)} cores {ohms} ohm/km\n")
  }

  for id in 0..cabinets {
    text.add("cabinet L{id} {rng.between(7, 14) + most_cables} terminals\n")
    if id >= 2 and rng.chance(0.1) {
      text.add("stretch L{id - 2} L{id} {rng.between(500, 2000)} m\n")
    }

    if id == 0 { continue }
    text.add("stretch L{id - 1} L{id} {rng.between(100, 900)} m\n")
    if rng.chance(0.2) {
      text.add("cabinet siding{id} 20 terminals\nstretch L{id - 1} siding{id} 950 m\n")
      text.add("cable C{id} old0 50 m siding{id}:1 L{id}:1\n")
    }

    for cable in 1..=rng.between(fewest_cables, most_cables) {
      text.add("cable C{id}-{cable} old{rng.below(ohms_per_km.size)} {rng.between(100, 900)} m")
      text.add(" L{id - 1}:{2 * cable} L{id}:{2 * cable + 1}\n")
    }
  }

  read_design(text + "circuit S signal L0 L{cabinets - 1} 1 wire 999 ohm")
}

// The least resistance of any route that the cabinets have terminals for.
fn least_microohms(site: Design) -> Int? {
  ground = Ground(site, first_ordered: site.cables.size)
  circuit = site.circuits[0]
  ground.paths(circuit).filter_map(path => least_along(ground, circuit, path)).min()
}

fn least_along(ground: Ground, circuit: Circuit, path: [CabinetId]) -> Int? {
  // For each cable into the cabinet that has been reached, its terminals and the least resistance.
  var ways_in: List<(Int, Int)> = [(0, 0)]
  for step in 1..path.size {
    (here, next) = (path[step - 1], path[step])
    ways_in = ground.legs(circuit, here, next).filter_map(leg => {
      if leg.terminals > ground.free[next] { return none }
      fitting = ways_in.filter(way => way.0 + leg.terminals <= ground.free[here])
      fitting
        .map(way => way.1)
        .min()
        .map(so_far => (leg.terminals, so_far + microohms(circuit, [leg])))
    })
  }

  ways_in.map(way => way.1).min()
}

test "on a long line, a circuit with a loose limit is routed if it can be" {
  set_time_limit(120s)
  var rng = random.new(1), routed = 0
  for _ in 0..300 {
    site = long_line(edit rng, fewest_cables: 0, most_cables: 1)
    has_route = least_microohms(site) is not none
    expect make_plan(site).unrouted.is_empty() == has_route
    if has_route { routed += 1 }
  }

  expect 100 < routed < 300
}

fn with_limit(take site: Design, milliohms: Int) -> Design {
  site.circuits[0].limit_ohms = Thousandths.units(milliohms)
  site
}

test "on a long line, a circuit is routed at the lowest limit that any route meets" {
  set_time_limit(120s)
  var rng = random.new(2), routed = 0
  for _ in 0..1000 {
    site = long_line(edit rng, fewest_cables: 0, most_cables: 1)
    milliohms = (least_microohms(site) else continue).ceil_div(1000)
    expect make_plan(with_limit(site, milliohms)).unrouted.is_empty()
    expect not make_plan(with_limit(site, milliohms - 1)).unrouted.is_empty()
    routed += 1
  }

  expect routed > 300
}

test "on a long line, nothing is ordered at the lowest limit that the existing cables meet" {
  set_time_limit(120s)
  var rng = random.new(3)
  for _ in 0..300 {
    site = long_line(edit rng, fewest_cables: 2, most_cables: 3)
    least = least_microohms(Design { ..site, sizes: [] }) else panic("every leg has a cable")
    made = make_plan(with_limit(site, least.ceil_div(1000)))
    expect made.unrouted.is_empty() and made.new_cables().is_empty()
  }
}
