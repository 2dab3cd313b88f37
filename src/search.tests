import ./effort { Allowance }
import ./network { Network }
import ./obstacles { obstacle }
import ./plan { Obstacle }
import ./router { Router }
import ./samples { cable_ab, cable_bc, line_with }

type Outcome = through(List<CabinetId>) | blocked(Obstacle)

// Routes the design's first circuit.
fn first_route(line: Design) -> List<Hop>? {
  var router = Router(line.circuits[0], Allowance {})
  router.find_route(line, Network(line), line.circuits[0])
}

fn outcome(statements: [Str], spares: Str = "0%") -> Outcome {
  line = line_with(statements, spares)
  var effort = Effort.unlimited()
  hops = first_route(line)
    else return :blocked(obstacle(line, Network(line), line.circuits[0], edit effort))
  :through(hops.map(hop => hop.to))
}

const thin_shortcut = "size thin 4 cores 40 ohm/km obsolete\ncable AC thin 250 m A:5-8 C:7-10"

test "the shortest route is taken, unless it has too much resistance" {
  cables = [cable_ab, cable_bc, thin_shortcut].join("\n")
  expect outcome([cables, "circuit S signal A C 2 wires 20 ohm"]) == :through([2])
  expect outcome([cables, "circuit S signal A C 2 wires 19.999 ohm"]) == :through([1, 2])
  expect outcome([cables, "circuit S signal C A 2 wires 6 ohm"]) == :through([1, 0])
  expect outcome([cables, "circuit S signal A C 2 wires 5.999 ohm"])
    == :blocked(:over_limit(6_000_000))
}

test "a cable is passed over for its spares, its kinds or its lack of pairs" {
  cables = [cable_ab, cable_bc].join("\n")
  lamp = "circuit S lamp A C 2 wires 99 ohm"
  no_way = Outcome.blocked(:no_suitable_cable(0, 1))
  expect outcome([cables, lamp], "50%") == :through([1, 2])
  expect outcome([cables, lamp], "51%") == no_way
  expect outcome([cables, lamp, "circuit P points A B 1 wire 9 ohm", "wire P 1 AB:1"]) == no_way
  expect outcome([cables, "circuit T track A C 2 wires 99 ohm"]) == no_way
}

test "cabinets may not be joined at all" {
  expect outcome([cable_ab, "circuit S signal A C 1 wire 9 ohm"]) == :blocked(:not_joined)
}

test "a new cable needs terminals at both ends, and two need them together" {
  bare = "size 4C 4 cores 10 ohm/km\nstretch A B 100 m\nstretch B C 100 m\ncircuit S signal A C 2 wires 9 ohm"
  expect outcome([bare, "reserved A 1-36", "reserved B 1-32"]) == :through([1, 2])
  expect outcome([bare, "reserved A 1-37"]) == :blocked(:no_terminals(0))
  expect outcome([bare, "reserved B 1-33"]) == :blocked(:no_terminals(1))
  expect outcome([bare, "reserved C 1-37"]) == :blocked(:no_terminals(2))

  // Going out to D and back doesn't make room in B.
  spur = "cabinet D 4 terminals\ncable BD old4 1 m B:1-4 D:1-4"
  expect outcome([bare, spur, "reserved B 5-33"]) == :blocked(:no_terminals(1))
}

// B has terminals for one new cable, which has to be the one to C. The cheapest way to D passes
// through B, and mustn't hide the direct one.
const dearer_way_in = """
  size 4C 4 cores 10 ohm/km
  cabinet D 40 terminals
  cable BD old4 10 m B:1-4 D:1-4
  reserved B 5-36
  stretch A B 100 m
  stretch A D 200 m
  stretch B C 100 m
  circuit S signal A C 2 wires 99 ohm
  """

test "a dearer way in is found if the cheap one fills a cabinet that the route needs" {
  expect outcome([dearer_way_in]) == :through([3, 1, 2])
}

test "a dearer way into a cabinet is found however many other cabinets are nearly full" {
  // Each siding's first cabinet has terminals for one new cable too, and is nearer than B.
  sidings = List.filled_by(each(6, 20), id => {
    "cabinet X{id} 8 terminals\ncabinet Y{id} 4 terminals\nstretch A X{id} 20 m\n"
      + "cable XY{id} old4 10 m X{id}:1-4 Y{id}:1-4"
  })

  expect outcome([dearer_way_in, sidings.join("\n")]) == :through([3, 1, 2])
}

test "the cabinet that's blamed is the one in the way, and not a full one off to the side" {
  expect outcome([
    "size 4C 4 cores 10 ohm/km",
    "cabinet D 4 terminals",
    "reserved B 1-33",
    "stretch A B 100 m",
    "stretch B C 100 m",
    "stretch A D 200 m",
    "circuit S signal A C 2 wires 99 ohm",
  ]) == :blocked(:no_terminals(1))
}

test "terminals are blamed for keeping out a thick cable, but not if none would do" {
  sizes = "size thin 2 cores 40 ohm/km\nsize thick 8 cores 10 ohm/km\nstretch A B 100 m"
  expect outcome([sizes, "reserved B 1-33", "circuit S signal A B 2 wires 2 ohm"])
    == :blocked(:no_terminals(1))
  expect outcome([
    sizes,
    each("reserved B 1-33", "reserved B 1-40"),
    "circuit S signal A B 2 wires 1 ohm",
  ]) == :blocked(:over_limit(2_000_000))
}

test "a cabinet isn't blamed if enlarging the next would be enough" {
  // C has no room for a thick cable, nor for two thin ones. So that's why B would need a thick one.
  expect outcome([
    "size thin 5 cores 30 ohm/km",
    "size thick 8 cores 10 ohm/km",
    "cabinet D 40 terminals",
    "reserved B 1-29",
    "reserved C 1-33",
    "stretch A B 100 m",
    "stretch B C 100 m",
    "stretch C D 100 m",
    "circuit S signal A D 1 wire 7 ohm",
  ]) == :blocked(:no_terminals(2))
}

test "a long route is found at its very limit, among more mixes of cable than are kept" {
  var statements: List<Text> = [
    "size thin 2 cores 20 ohm/km",
    "size thick 2 cores 10 ohm/km",
    "cabinet L0 4 terminals",
  ]
  var total = 0
  for id in 1..=16 {
    metres = 100 + id * id * 7
    statements.push("cabinet L{id} 4 terminals\nstretch L{id - 1} L{id} {metres} m")
    total += metres
  }

  // From a limit that needs thick cable all the way, to one that needs none.
  milliohms = total * each(10..=20)
  limit = "{milliohms / 1000}.{(milliohms % 1000).zero_pad(3)}"
  line = line_with([statements.join("\n"), "circuit S signal L0 L16 1 wire {limit} ohm"])
  hops = first_route(line) else panic("there's a route")
  resistance = hops.sum(hop => hop.resistance)

  // It's no thicker than it has to be, to within 2% of the limit.
  expect milliohms * 980 <= resistance <= milliohms * 1000
}

// Every cabinet has room for one new cable, so turning round in its siding always looks tempting.
test "a double line of nearly full cabinets with long sidings doesn't take an age" {
  var statements: List<Text> = ["size 4C 4 cores 10 ohm/km"]
  for id in 0..120 {
    statements.push("cabinet L{id}-0 15 terminals")
    for depth in 1..=9 {
      statements.push("cabinet L{id}-{depth} 8 terminals")
      statements.push("cable S{id}-{depth} old4 9 m L{id}-{depth - 1}:1-4 L{id}-{depth}:5-8")
    }

    if id % 2 == 1 {
      statements.push("cable X{id} old4 500 m L{id - 1}-0:5-8 L{id}-0:5-8")
    }

    if id >= 2 {
      statements.push("stretch L{id - 2}-0 L{id}-0 {100 + id * id % 97} m")
    }
  }

  found = outcome([statements.join("\n"), "circuit S signal L0-0 L119-0 1 wire 999 ohm"])
  expect found is :through(cabinets) and cabinets.size == 59 + 58 + 1
}

// A line from L0 to L16. `leg` gives the statements that join each cabinet to the one before.
fn sixteen_legs(leg: fn(Int) -> Text) -> Text {
  legs = List.filled_by(16, id => "cabinet L{id + 1} 40 terminals\n{leg(id + 1)}")
  "cabinet L0 40 terminals\n" + legs.join("\n")
}

test "a route at its very limit is found, though a cabinet further on can't take two thick cables" {
  // The 296 m to L16 have to be thick. So does one of the 5 km after that, but both can't be.
  found = outcome([
    "size thin 2 cores 20 ohm/km",
    "size thick 4 cores 10 ohm/km",
    sixteen_legs(id => "stretch L{id - 1} L{id} {10 + id} m"),
    "stretch L16 A 5000 m",
    "stretch A B 5000 m",
    "reserved A 1-34",
    "circuit S signal L0 B 1 wire 152.96 ohm",
  ])
  expect found is :through(_)
}

test "no cable is laid for a long route that's just within its limit in existing cables" {
  // Only the longer cable of each leg is thick enough.
  line = line_with([
    "size thin 1 core 12 ohm/km obsolete",
    "size thick 1 core 10 ohm/km obsolete",
    "size thicker 1 core 1 ohm/km",
    sixteen_legs(id => {
      "cable X{id} thin {100 + id} m L{id - 1}:1 L{id}:2\n"
        + "cable Y{id} thick {102 + 2 * id} m L{id - 1}:3 L{id}:4"
    }),
    "circuit S signal L0 L16 1 wire 19.04 ohm",
  ])
  hops = first_route(line) else panic("there's a route")
  expect hops.all(hop => hop.way is :existing(_))
}
