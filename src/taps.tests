// Routes through taps, the reasons when there are none, and giving up.
import random
import ./additions { additions }
import ./design { Design }
import ./effort { Allowance, Effort }
import ./network { Network }
import ./planner { make_plan }
import ./report { unrouted_lines }
import ./router { Router }
import ./samples { line_with }
import ./sites { tapped_site }

// The cabinets that circuit S visits after its first, or why it isn't routed.
fn outcome(statements: [Str], allowance: Allowance = Allowance {}) -> Text {
  made = make_plan(line_with(statements), allowance)
  circuit = made.after.circuits[0]
  wire = circuit.wires.first() else return unrouted_lines(made)[0].trim_prefix("S: ")
  made.after.cabinets_along(circuit.from, wire)[1..]
    .map(id => made.after.cabinets[id].name)
    .join(" ")
}

// The line A, B, C, D, at 1 ohm for each stretch.
const line = """
  size 4C 4 cores 10 ohm/km
  cabinet D 40 terminals
  cabinet X 40 terminals
  stretch A B 100 m
  stretch B C 100 m
  stretch C D 100 m
  circuit S signal A D 1 wire 20 ohm
  """

const no_way = "no route passes its taps in order without visiting a cabinet twice"

test "a route passes its taps in their listed order, however short another is" {
  crossed = "{line}\nstretch A C 500 m\nstretch B D 500 m\nstretch A D 100 m"
  expect outcome([crossed]) == "D"
  expect outcome([crossed, each("tap S B", "tap S C", "tap S B\ntap S C")]) == "B C D"
  expect outcome([crossed, "tap S C", "tap S B"]) == "C B D"
  expect outcome([line, "tap S C", "tap S B"]) == no_way
}

test "a route doesn't go up a dead end and back, or through its own far end" {
  expect outcome([line, "tap S X", each("", "stretch B X 1 m", "stretch D X 1 m")]) == no_way
  expect outcome([line, "tap S X", "stretch B X 1 m", "stretch X D 900 m"]) == "B X D"
}

test "ends that aren't joined have no route through a tap either" {
  expect outcome(["circuit S signal A C 1 wire 9 ohm", "tap S B"]) == no_way
}

test "the first tap whose limit can't be met is named, ahead of the far end" {
  tight = line.replace("20 ohm", "2.5 ohm")
  expect outcome([tight, "tap S B 0.999 ohm", "tap S C 1 ohm"])
    == "its best route to B is at least 1.000 ohm, and its limit there is 0.999 ohm"
  expect outcome([tight, "tap S B 1 ohm", "tap S C 1 ohm"])
    == "its best route to C is at least 2.000 ohm, and its limit there is 1.000 ohm"
  expect outcome([tight, "tap S B 1 ohm", "tap S C 9 ohm"])
    == "its best route is at least 3.000 ohm, and its limit is 2.500 ohm"
  expect outcome([line.replace("20 ohm", "1.5 ohm"), "tap S C"])
    == "its best route to C is at least 2.000 ohm, and its limit there is 1.500 ohm"
}

test "the best route to a tap is one that can go on from there" {
  expect outcome([line, "stretch B X 100 m", "stretch A X 500 m", "tap S X 2 ohm"])
    == "its best route to X is at least 5.000 ohm, and its limit there is 2.000 ohm"
}

test "limits that can each be met, but not together, name the later one" {
  // The short way to X uses B, and so does the short way on from it.
  fork = "{line}\nstretch B X 100 m\nstretch A X 300 m\nstretch X C 900 m"
  expect outcome([fork, "tap S X 2 ohm", "tap S C"]) == "B X C D"
  expect outcome([fork, "tap S X", "tap S C 5 ohm"]) == "X B C D"
  expect outcome([fork, "tap S X 2 ohm", "tap S C 5 ohm"])
    == "its best route to C is at least 11.000 ohm, and its limit there is 5.000 ohm"
}

test "a tapped circuit is only told of a full cabinet or a missing cable that's on its way" {
  direct = "{line}\nstretch A D 100 m\ntap S B"
  expect outcome([direct, "reserved C 1-33"])
    == "C has too few free terminals for the cable that it needs"
  expect outcome([
    "cable AB old3P 100 m A:1-6 B:1-6",
    "cable AC old3P 100 m A:7-12 C:1-6",
    "cable BC old4 100 m B:7-10 C:7-10",
    "circuit S track A C 2 wires 9 ohm",
    "tap S B",
  ]) == "no cable between B and C can take it, and nor can any standard size"
}

const spent = Effort(0)
const gave_up = "the search for a route through its taps gave up, so check their order"

test "a circuit that has no route when its work runs out isn't routed, but one without taps is" {
  nothing = Allowance { anywhere: spent, reason: each(spent, Effort.unlimited()) }
  expect outcome([line, "tap S B"], nothing) == gave_up
  expect outcome([line], nothing) == "B C D"
}

test "a reason is given if it can be worked out, even after the search has given up" {
  backward = "{line}\ntap S C\ntap S B"
  expect outcome([backward], Allowance { anywhere: spent }) == no_way
  expect outcome([backward], Allowance { reason: spent }) == gave_up
}

test "a route is kept if the search for a cheaper one gives up" {
  expect outcome([line, "tap S B"], Allowance { cheaper_route: spent }) == "B C D"
}

test "the searches with and without new cable don't use up each other's work" {
  cables = "cable AC old4 900 m A:1-4 C:1-4\ncable CD old4 100 m C:5-8 D:1-4"
  expect outcome([line, "tap S C", cables], Allowance { anywhere: spent }) == "C D"
  expect outcome([line, "tap S C"], Allowance { without_laying: spent }) == "B C D"
}

fn hop_count(site: Design, edit router: Router) -> Int? {
  router.find_route(site, Network(site), site.circuits[0])?.size
}

test "one allowance has to do for all of a circuit's searches, and then it can only go the way it went" {
  (statements, shortcut) = ("{line}\ntap S B", "stretch B D 1 m")
  (site, shorter) = (line_with([statements]), line_with([statements, shortcut]))
  var router = Router(site.circuits[0], Allowance { anywhere: Effort(10_000) })
  expect hop_count(shorter, edit router) == 2
  for _ in 0..100 { expect hop_count(site, edit router) == 3 }
  expect hop_count(shorter, edit router) == 3
  expect hop_count(line_with([statements, shortcut, "reserved C 1-40"]), edit router) is none
}

test "the other circuits are planned as if those that were given up on weren't there" {
  var rng = random.new(1), given_up = 0
  for _ in 0..500 {
    var site = tapped_site(edit rng, cabinets: 4, new_circuits: 6)

    // Old wires would be in the others' way, whether or not their circuit is routed.
    site.circuits.retain(circuit => circuit.old_wires.is_empty())
    made = make_plan(site, Allowance { without_laying: spent, anywhere: spent })
    var others = copy site
    others.circuits.retain(circuit => circuit.is_wired() or circuit.taps.is_empty())
    expect additions(made) == additions(make_plan(others))
    given_up += made.unrouted.count((_, obstacle) => obstacle == :gave_up)
  }

  expect given_up > 100
}

test "ruling out a left-out circuit's rivals changes no plan, wherever that work runs out" {
  set_time_limit(120s)
  var rng = random.new(1)
  for _ in 0..1000 {
    site = tapped_site(edit rng, cabinets: 5, new_circuits: 8)
    rivals = Effort(rng.below(1 << rng.between(1, 16)))
    expect additions(make_plan(site, Allowance { rivals })) == additions(make_plan(site))
  }
}
