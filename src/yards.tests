// Grids of cabinets, where the sections of a tapped route have room to clash far apart, as they
// never can on a rough site. Each has one circuit.
import random { Rng }
import ./design { Circuit, Design, Microohms }
import ./effort { Allowance, Effort }
import ./model { Ground, limits }
import ./planner { make_plan }
import ./reader { read_design }
import ./reasons { is_true, limit_to_blame }

// Cabinets are numbered across the yard, and then along it. `link` joins each to the two before it.
fn grid(width: Int, length: Int, link: fn(Int, Int) -> Text) -> Text {
  var text = "spares 0%\nkind signal\nsize 2C 2 cores 7.41 ohm/km\n"
  text.add("size old 1 core 14.82 ohm/km obsolete\n")
  for id in 0..width * length {
    text.add("cabinet L{id} 8 terminals\n")
    if id % width > 0 { text.add(link(id - 1, id)) }
    if id >= width { text.add(link(id - width, id)) }
  }

  text
}

// Some cables are already laid, and a few cabinets only have room for one more.
fn yard(edit rng: Rng) -> Design {
  (width, length) = if rng.chance(0.5) { (3, 5) } else { (2, 8) }
  laid = if rng.chance(0.3) { 0.8 } else { 0.1 }
  var text = grid(width, length, (from, to) => {
    metres = 100 * rng.between(1, 9)
    if not rng.chance(laid) { return "stretch L{from} L{to} {metres} m\n" }
    terminal = if to == from + 1 { 1 } else { 3 }
    "cable C{from}-{to} old {metres} m L{from}:{terminal} L{to}:{terminal + 1}\n"
  })

  var places = List.filled_by(width * length, id => id)
  text.add("reserved L{rng.below(places.size)} 5-8\n")
  rng.shuffle(edit places)
  text.add("circuit S signal L{places[0]} L{places[1]} 1 wire {rng.between(20, 90)} ohm\n")
  for place in places[2..rng.between(3, 5)] {
    text.add("tap S L{place} {rng.between(5, 60)} ohm\n")
  }

  read_design(text)
}

test "in a yard, a tapped circuit has as little cable laid as it can, or a reason that's true" {
  set_time_limit(120s)
  var rng = random.new(1), seen = Map<Text, Int>()
  for _ in 0..600 {
    site = yard(edit rng)
    made = make_plan(site)
    (ground, circuit) = (Ground(site, first_ordered: site.cables.size), site.circuits[0])
    least = ground.lawful_routes(circuit)
      .map(route => route.filter(leg => leg.position is none).sum(leg => Int(leg.duct.way.metres)))
      .min()
    if made.unrouted.get(0) is some(obstacle) {
      expect least is none and is_true(ground, circuit, obstacle)
      seen.increment("{obstacle}".cut('(').0)
    } else {
      expect least == made.new_cables().sum(cable => Int(cable.metres))
      seen.increment(if least == 0 { "existing" } else { "new" })
    }
  }

  expect seen.size == 6 and seen.all((_, count) => count > 5)
}

// It's over that limit, which is the one to blame, and no route is under it.
fn is_fair_figure(ground: Ground, circuit: Circuit, limit: Size, figure: Microohms) -> Bool {
  limit_to_blame(ground, circuit) is some((blamed, least))
    and blamed == limit
    and limits(circuit)[limit] < figure <= least
}

fn some_effort(edit rng: Rng) -> Effort { Effort(rng.below(1 << rng.between(12, 20))) }

// `make_plan` panics if its plan breaks one of the rules in NOTES.md.
test "wherever its work runs out, a search gives a lawful route, a true reason, or says that it gave up" {
  set_time_limit(120s)
  var rng = random.new(2), seen = Map<Text, Int>()
  for _ in 0..600 {
    site = yard(edit rng)
    made = make_plan(site, Allowance {
      without_laying: some_effort(edit rng),
      anywhere: some_effort(edit rng),
      cheaper_route: some_effort(edit rng),
      reason: some_effort(edit rng),
    })

    obstacle = made.unrouted.get(0) else {
      seen.increment("routed")
      continue
    }

    (ground, circuit) = (Ground(site, first_ordered: site.cables.size), site.circuits[0])
    expect match obstacle {
      :gave_up => true
      :over_limit(least) => is_fair_figure(ground, circuit, circuit.taps.size, least)
      :over_tap_limit(tap, least) => is_fair_figure(ground, circuit, tap, least)
      else => ground.lawful_routes(circuit).is_empty() and is_true(ground, circuit, obstacle)
    }

    seen.increment("{obstacle}".cut('(').0)
  }

  expect seen.size == 6 and seen.all((_, count) => count > 2)
}

// The first line is the shortest, so every section would like to take it.
fn long_yard(width: Int, circuit: Str) -> Design {
  text = grid(width, 40, (from, to) => "stretch L{from} L{to} {100 + 50 * (to % width)} m\n")
  read_design(text + circuit)
}

test "a feed goes out along one line and back along another" {
  width = each(2, 3)
  circuit = "circuit S signal L{width * 3} L{width * 4} 1 wire 999 ohm\ntap S L{width * 36}"
  expect make_plan(long_yard(width, circuit)).unrouted.is_empty()
}

test "taps that are listed backward along a double line don't take an age to refuse" {
  made = make_plan(long_yard(2, "circuit S signal L0 L78 1 wire 999 ohm\ntap S L60\ntap S L20"))
  expect made.unrouted.get(0) == :no_way_past_taps
}

test "where the best route is too hard to find, a reason quotes a figure that no route is under" {
  set_time_limit(120s)
  site = long_yard(3, "circuit S signal L9 L12 1 wire 1 ohm\ntap S L108 99 ohm")

  // The first line is 6.5 km there and back, and a route is 8.6 km if it comes back by the second.
  expect make_plan(site).unrouted.get(0) is some(:over_limit(least))
    and 6500 * 7410 <= least <= 8600 * 7410
}
