import random
import ./model { free_terminals }
import ./samples { cable_ab, cable_bc, line_with }
import ./sites { rough_site }

// The cores of each circuit, with a comma between its wires.
fn Plan.wires(self) -> List<Text> {
  @after.circuits.map(circuit => {
    circuit.wires.map(wire => wire.map(core => @after.core_name(core)).join(" ")).join(", ")
  })
}

fn routers_for(site: Design) -> List<Router> {
  site.circuits.map(circuit => Router(circuit, Allowance {}))
}

test "new circuits take the lowest cores that are free and working" {
  made = make_plan(line_with([
    cable_ab,
    "faulty AB 1",
    "circuit new signal A B 2 wires 9 ohm",
    "circuit old signal A B 1 wire 9 ohm",
    "wire old 1 AB:3",
  ]))
  expect made.wires() == ["AB:2, AB:4", "AB:3"]
}

test "a pair isn't split by the odd wire before it" {
  made = make_plan(line_with([
    cable_ab,
    cable_bc,
    "circuit one signal A C 1 wire 9 ohm",
    "circuit two signal C A 2 wires 9 ohm",
  ]))
  expect made.wires() == ["AB:1 BC:1", "BC:3 AB:2, BC:4 AB:3"]
}

test "a cable is filled as far as its spares" {
  made = make_plan(
    line_with(
      [
        cable_ab,
        "circuit X signal A B 2 wires 9 ohm",
        "circuit Y signal A B 2 wires 9 ohm",
        "circuit Z signal A B 1 wire 9 ohm",
      ],
      "25%",
    )
  )
  expect made.wires() == ["AB:1, AB:2", "", "AB:3"]
  expect made.unrouted.keys() == [1]
}

test "a new circuit has to suit every other in its cable" {
  made = make_plan(line_with([
    cable_ab,
    "circuit X points A B 1 wire 9 ohm",
    "circuit Y signal A B 1 wire 9 ohm",
    "circuit Z lamp A B 1 wire 9 ohm",
  ]))
  expect made.wires() == ["AB:1", "AB:2", ""]
}

fn Plan.ordered(self) -> List<Text> {
  @new_cables().map(cable => "{cable.name} {cable.size.name} {cable.metres} m")
}

const catalog = """
  size 12C 12 cores 10 ohm/km
  size 4C 4 cores 10 ohm/km
  size 4C-thick 4 cores 5 ohm/km
  size 3P 3 pairs 10 ohm/km
  """

fn plan_with_catalog(statements: [Str]) -> Plan {
  make_plan(line_with([catalog, statements.join("\n")], "25%"))
}

test "a new cable is as long as the longest beside it, unless its stretch is listed" {
  cables = "{cable_ab}\ncable N1 old4 120 m A:5-8 B:5-8"
  expect plan_with_catalog([cables, "circuit S signal A B 3 wires 9 ohm"]).ordered() == []
  track = "circuit T track A B 2 wires 9 ohm"
  expect plan_with_catalog([cables, track]).ordered() == ["N2 3P 120 m"]
  expect plan_with_catalog([cables, track, "stretch B A 90 m"]).ordered() == ["N2 3P 90 m"]
}

test "compatible circuits share one larger cable" {
  first = "stretch A B 100 m\ncircuit S points A B 3 wires 9 ohm"
  expect plan_with_catalog([first]).ordered() == ["N1 4C 100 m"]
  expect plan_with_catalog([first, "circuit T signal A B 1 wire 9 ohm"]).ordered()
    == ["N1 12C 100 m"]
  expect plan_with_catalog([first, "circuit T lamp A B 1 wire 9 ohm"]).ordered()
    == ["N1 4C 100 m", "N2 4C 100 m"]
}

test "thick cable goes only where the limit needs it" {
  stretches = "stretch A B 100 m\nstretch B C 300 m"
  expect plan_with_catalog([stretches, "circuit S signal A C 2 wires 7 ohm"]).ordered()
    == ["N1 4C-thick 100 m", "N2 4C 300 m"]
  expect plan_with_catalog([stretches, "circuit S signal A C 2 wires 6 ohm"]).ordered()
    == ["N1 4C 100 m", "N2 4C-thick 300 m"]
}

test "slack counts toward a circuit's resistance" {
  site = "stretch A B 100 m\ncircuit S signal A B 2 wires 2 ohm"
  expect plan_with_catalog([site]).ordered() == ["N1 4C 100 m"]
  expect plan_with_catalog([site, "slack 1%"]).ordered() == ["N1 4C-thick 101 m"]
  expect plan_with_catalog([site, "slack 100% plus 1 m"]).unrouted.get(0) == :over_limit(2_010_000)
}

test "a cable has its slack once, however many circuits it carries" {
  circuits = "circuit S signal A B 3 wires 9 ohm\ncircuit T signal A B 1 wire 9 ohm"
  expect plan_with_catalog(["slack 5% plus 6 m", "stretch A B 100 m", circuits]).ordered()
    == ["N1 12C 111 m"]
}

test "a cable doesn't grow into a size that's too thin for a circuit in it" {
  made = plan_with_catalog([
    "stretch A B 100 m",
    "circuit S signal A B 2 wires 1.999 ohm",
    "circuit T signal A B 2 wires 9 ohm",
  ])
  expect made.ordered() == ["N1 4C-thick 100 m", "N2 4C 100 m"]
}

test "a circuit that can go round leaves the short way for one that can't" {
  made = make_plan(line_with([
    each("", catalog),
    cable_ab,
    "cable long old4 400 m A:5-8 B:5-8",
    "circuit easy signal A B 3 wires 9 ohm",
    "circuit tight signal A B 2 wires 2 ohm",
  ]))
  expect made.wires() == ["long:1, long:2, long:3", "AB:1, AB:2"]
}

test "of two circuits that want the same cores, the first listed gets them" {
  made = make_plan(line_with([
    cable_ab,
    "circuit X signal A B 3 wires 9 ohm",
    "circuit Y signal A B 3 wires 9 ohm",
  ]))
  expect made.unrouted.keys() == [1]
}

test "the first listed circuit gets the cores that another wants, even if circuits elsewhere do better in another sequence" {
  made = make_plan(line_with([
    "cabinet D 40 terminals",
    cable_ab,
    "cable short old4 100 m C:1-4 D:1-4",
    "cable long old4 400 m C:5-8 D:5-8",
    "circuit X signal A B 3 wires 9 ohm",
    "circuit Y signal A B 3 wires 9 ohm",
    "circuit easy signal C D 3 wires 9 ohm",
    "circuit tight signal C D 2 wires 2 ohm",
  ]))
  expect made.unrouted.keys() == [1]
}

test "a cable isn't ordered if the circuit that made way has left room in an existing one" {
  site = line_with([
    "size 4C 4 cores 10 ohm/km",
    cable_ab,
    cable_bc,
    "reserved A 5-40",
    "circuit X signal A B 4 wires 9 ohm",
    "circuit Y signal A C 4 wires 9 ohm",
    "circuit Z signal B C 4 wires 9 ohm",
  ])
  var setbacks = List.filled(3, Setbacks {}), routers = routers_for(site)
  var attempt = route_in_sequence(site, Network(site), [1, 0, 2], edit setbacks, edit routers)
  expect attempt.unrouted.keys() == [0] and attempt.network.proposals.size == 1
  expect attempt.favor_first_listed(site, edit routers)
  expect attempt.unrouted.keys() == [1] and attempt.network.proposals.is_empty()
}

test "a cable goes back to a thin size if another had to be thick anyway" {
  made = plan_with_catalog([
    "stretch A B 100 m",
    "stretch B C 300 m",
    "circuit S signal A C 2 wires 7 ohm",
    "circuit T signal B C 1 wire 2 ohm",
  ])
  expect made.ordered() == ["N1 4C 100 m", "N2 4C-thick 300 m"]
}

test "a circuit that was left out gets the terminals that a cable gives back by changing size" {
  made = make_plan(
    line_with(
      [
        "size 5C 5 cores 7.41 ohm/km",
        "size 3P 3 pairs 14.82 ohm/km",
        "size 2C 2 cores 7.41 ohm/km",
        "cabinet hub 21 terminals",
        "stretch A hub 150 m",
        "stretch B hub 200 m",
        "stretch C hub 50 m",
        "circuit P power hub A 2 wires 10.374 ohm",
        "circuit S signal hub B 2 wires 3.705 ohm",
        "circuit T signal C hub 3 wires 2.964 ohm",
        "circuit Q power hub C 2 wires 17.784 ohm",
        "circuit L lamp C B 1 wire 15.561 ohm",
      ],
      "8%",
    )
  )
  expect made.unrouted.is_empty()
}

// Without that last trim, N2 would be an 8C, which has more than twice the copper.
test "a cable is lightened after a left-out circuit's second try" {
  made = make_plan(
    line_with(
      [
        "size 10C 10 cores 22.23 ohm/km",
        "size 8C 8 cores 7.41 ohm/km",
        "size 5C 5 cores 14.82 ohm/km",
        "cabinet D 92 terminals",
        "reserved A 30-40",
        "reserved B 20-40",
        "reserved C 26-40",
        "stretch B C 50 m",
        "stretch A D 200 m",
        "stretch C D 300 m",
        "circuit P power B D 1 wire 21.489 ohm",
        "circuit L lamp B A 2 wires 22.23 ohm",
        "circuit M lamp D C 3 wires 19.266 ohm",
        "circuit Q power D C 4 wires 18.525 ohm",
        "circuit S signal A B 4 wires 20.748 ohm",
      ],
      "8%",
    )
  )
  expect made.ordered() == ["N1 5C 300 m", "N2 10C 50 m", "N3 10C 300 m", "N4 8C 200 m"]
}

test "a circuit joins its own kind, and leaves an empty cable open to others" {
  made = make_plan(line_with([
    cable_ab,
    "cable X old4 100 m A:5-8 B:5-8",
    "circuit old signal A B 1 wire 9 ohm",
    "wire old 1 X:1",
    "circuit new signal A B 1 wire 9 ohm",
  ]))
  expect made.wires() == ["X:1", "X:2"]
}

// The circuits that were left out are tried again in this network.
test "a lightened network knows its free terminals, and lets no cable get thinner" {
  var rng = random.new(1)
  for _ in 0..2000 {
    site = rough_site(edit rng, cabinets: 4, new_circuits: 8)
    var routers = routers_for(site)
    network = best_attempt(site, edit routers).network
    wired = wiring.wire_up(site, network)
    for cabinet, free in network.free_terminals {
      expect free == free_terminals(wired, cabinet).size
    }

    for proposal in network.proposals {
      thinner = site.sizes.filter(size => size.ohms_per_km > site.sizes[proposal.size].ohms_per_km)
      expect not thinner.any(size => proposal.load.demand.is_met_by(size, site.spares))
    }
  }
}

test "a cable that's lightened to fewer cores gives its terminals back" {
  site = line_with([
    "size thin 4 cores 10 ohm/km",
    "size thick 6 cores 5 ohm/km",
    "stretch A B 100 m",
    "stretch B C 300 m",
    "circuit S signal A C 2 wires 7 ohm",
    "circuit T signal B C 1 wire 2 ohm",
  ])
  var setbacks = List.filled(2, Setbacks {}), routers = routers_for(site)
  expect route_in_sequence(
    site,
    Network(site),
    [0, 1],
    edit setbacks,
    edit routers,
  ).network.free_terminals == [36, 30, 34]
}

test "a circuit with only old wires is routed in its listed place, on other cores" {
  moved = "circuit S signal A B 2 wires 9 ohm\nold S 1 AB:1\nold S 2 AB:3"
  other = "circuit T signal A B 2 wires 9 ohm"
  expect make_plan(line_with([cable_ab, moved, other])).wires() == ["AB:2, AB:4", ""]
  expect make_plan(line_with([cable_ab, other, moved])).wires() == ["AB:2, AB:4", ""]
  expect make_plan(line_with([cable_ab, moved], "25%")).unrouted.keys() == [0]
}

test "only its own circuit may join an old wire of a kind that's alone" {
  made = make_plan(line_with([
    cable_ab,
    "circuit first {each("signal", "power")} A B 1 wire 9 ohm",
    "circuit P power A B 1 wire 9 ohm",
    "old P 1 AB:1",
  ]))
  expect made.wires() == ["", "AB:2"]
}

test "an old wire keeps other kinds out of its cable, wherever its circuit goes" {
  made = make_plan(line_with([
    cable_ab,
    "cable long old4 400 m A:5-8 B:5-8",
    "circuit P points A B 1 wire 1 ohm",
    "old P 1 long:1",
    "circuit L lamp A B 1 wire 9 ohm",
    "circuit S signal A B 1 wire 9 ohm",
  ]))
  expect made.wires() == ["AB:1", "", "AB:2"]
}

test "a circuit's old wires don't make way for one that's listed before it" {
  made = make_plan(line_with([
    cable_ab,
    "cable X old4 100 m A:5-8 B:5-8",
    "circuit S signal A B 4 wires 9 ohm",
    "circuit L lamp A B 1 wire 9 ohm",
    "circuit P points A B 1 wire 9 ohm",
    "old P 1 AB:1",
  ]))
  expect made.wires() == ["X:1, X:2, X:3, X:4", "", "AB:2"]
}

const thin_or_thick = """
  size thin 8 cores 20 ohm/km
  size thick 4 cores 10 ohm/km
  size thicker 8 cores 8 ohm/km
  size thinner 4 cores 20 ohm/km
  stretch A B 500 m
  stretch B C 500 m
  circuit S signal A C 2 wires 50 ohm
  """

test "a cable isn't lightened past a tap's limit, but one beyond the tap is" {
  expect make_plan(line_with([thin_or_thick, "tap S B 20 ohm"])).ordered()
    == ["N1 thinner 500 m", "N2 thinner 500 m"]
  expect make_plan(line_with([thin_or_thick, "tap S B 19.999 ohm"])).ordered()
    == ["N1 thick 500 m", "N2 thinner 500 m"]
}

test "a cable doesn't grow into a size that's too thin for a tap" {
  later = "circuit T signal A C 4 wires 99 ohm"
  expect make_plan(line_with([thin_or_thick, "tap S B 19.999 ohm", later])).ordered()
    == ["N1 thicker 500 m", "N2 thin 500 m"]
}

// The circuits that are left out, and the cable order, if they're routed in this sequence and the
// first listed then get their places back.
fn favored(statements: [Str], sequence: [CircuitId]) -> (List<CircuitId>, List<Text>) {
  site = line_with(statements)
  var setbacks = List.filled(sequence.size, Setbacks {})
  var routers = routers_for(site)
  var attempt = route_in_sequence(site, Network(site), sequence, edit setbacks, edit routers)
  expect attempt.unrouted.keys() == [0]
  _ = attempt.favor_first_listed(site, edit routers)
  (
    attempt.unrouted.keys(),
    attempt.network.proposals.map(cable => copy site.sizes[cable.size].name),
  )
}

// A has 8 terminals, which FAR and NEAR fill with one cable.
const feed_or_far = """
  size 8C 8 cores 20 ohm/km
  reserved A 9-40
  stretch A B 100 m
  stretch B C 900 m
  circuit FEED power A B 2 wires 99 ohm
  circuit FAR signal A C 4 wires 99 ohm
  circuit NEAR signal A B 4 wires 4 ohm
  """

test "a cable that a rival leaves gets fewer cores to make room, even if it's then heavier" {
  expect favored([feed_or_far, "size 4C 4 cores 5 ohm/km"], [2, 1, 0]) == ([1], ["4C", "4C"])
}

test "a cable that a rival leaves doesn't get too thin for a circuit that's still in it" {
  expect favored([feed_or_far, "size 4C 4 cores 20.001 ohm/km"], [2, 1, 0]) == ([0], ["8C", "4C"])
}

test "the first listed circuit may use the copper that a smaller cable saves, but no more" {
  site = """
    size 4C 4 cores 12.1 ohm/km
    size 8C 8 cores 12.1 ohm/km
    size 12C 12 cores 12.1 ohm/km
    size 12T 12 cores 12.09 ohm/km
    reserved B 17-40
    stretch A B 100 m
    stretch B C 100 m
    circuit FIRST power B C 12 wires 2.42 ohm
    circuit LONG signal A C 5 wires 99 ohm
    circuit SHORT signal A B 3 wires 99 ohm
    """
  expect favored([site], [2, 1, 0]) == ([1], ["4C", "12C"])
  expect favored([site.replace("2.42", "2.419")], [2, 1, 0]) == ([0], ["8C", "8C"])
}
