import ./samples { cable_ab, cable_bc, line_with }

fn verdict(statements: [Str]) -> Text {
  wiring = line_with([cable_ab, cable_bc, statements.join("\n")])
  check_wiring(wiring) catch e { return e.message }
  "safe"
}

const single = "circuit S signal A C 1 wire 99 ohm"

test "a terminal holds one core" {
  expect verdict(["cable X old4 9 m C:7-10 B:11-14"]) == "safe"
  expect verdict(["cable X old4 9 m C:7-10 B:10-13"])
    == "terminal B:10 holds cores of both BC and X"
  expect verdict(["reserved C 6"]) == "terminal C:6 is reserved, but holds a core of BC"
}

// The reader refuses such a cable, so only a mistake in a plan could make one.
fn verdict_on_end(end: CableEnd) -> Text {
  var wiring = line_with([cable_ab])
  wiring.cables[0].ends[1] = end
  check_wiring(wiring) catch e { return e.message }
  "safe"
}

test "each core has a terminal at each end, inside the cabinet" {
  expect verdict_on_end(CableEnd { cabinet: 1, terminals: [40, 1, 7, 3] }) == "safe"
  expect verdict_on_end(CableEnd { cabinet: 1, terminals: [each(0, 41), 1, 7, 3] })
    == "AB is on a terminal that B doesn't have"
  expect verdict_on_end(CableEnd { cabinet: 1, terminals: List.filled_by(each(3, 5), i => i + 1) })
    == "AB doesn't have one terminal for each core in B"
  expect verdict_on_end(CableEnd { cabinet: 0, terminals: [5, 6, 7, 8] })
    == "AB has both ends in one cabinet"
}

test "a core carries one wire, once" {
  expect verdict([
    single,
    "wire S 1 AB:1 BC:2",
    "circuit T signal B C 1 wire 9 ohm",
    "wire T 1 BC:2",
  ]) == "core BC:2 carries both wire 1 of S and wire 1 of T"
  expect verdict([single, "wire S 1 AB:1 AB:2 AB:1 BC:2"])
    == "core AB:1 carries both wire 1 of S and wire 1 of S"
}

test "a wire is traced from end to end" {
  expect verdict([single]) == "safe"
  expect verdict([single, "wire S 1 AB:1 BC:1"]) == "safe"
  expect verdict(["circuit S signal C A 1 wire 99 ohm", "wire S 1 BC:1 AB:1"]) == "safe"
  expect verdict([single, "wire S 1 AB:1"]) == "wire 1 of S ends at B, not C"
  expect verdict([single, "wire S 1 BC:1 AB:1"]) == "wire 1 of S breaks at A, where BC doesn't end"
  expect verdict([single, "wire S 1 AB:1 BC:1", "faulty BC 1"])
    == "wire 1 of S uses BC:1, which isn't a working core"
  expect verdict(["circuit S signal A B 2 wires 9 ohm", "wire S 1 AB:1"])
    == "S has 1 of its 2 wires connected"
}

test "the limit is on one wire, or else on the worst loop" {
  expect verdict(["circuit S signal A C 1 wire 3 ohm", "wire S 1 AB:1 BC:1"]) == "safe"
  expect verdict(["circuit S signal A C 1 wire 2.999 ohm", "wire S 1 AB:1 BC:1"])
    == "S is 3.000 ohm, over its limit of 2.999 ohm"

  long = "cable AC old4 500 m A:5-8 C:7-10"
  wires = "wire S 1 AB:1 BC:1\nwire S 2 AB:2 BC:2\nwire S 3 AC:1"
  expect verdict([long, "circuit S signal A C 3 wires 8 ohm", wires]) == "safe"
  expect verdict([long, "circuit S signal A C 3 wires 7.999 ohm", wires])
    == "S is 8.000 ohm, over its limit of 7.999 ohm"
}

fn verdict_on_sharing(one: Str, other: Str) -> Text {
  verdict([
    "circuit S {one} A C 1 wire 9 ohm",
    "wire S 1 AB:1 BC:1",
    "circuit T {other} B C 1 wire 9 ohm",
    "wire T 1 BC:3",
  ])
}

test "kinds share a cable only if the rules say so" {
  refusal = "S and T may not share cable BC"
  expect verdict_on_sharing("signal", each("signal", "points", "lamp")) == "safe"
  expect verdict_on_sharing("points", "signal") == "safe"
  expect verdict_on_sharing("points", each("lamp", "track", "power")) == refusal
  expect verdict_on_sharing("power", "power") == refusal
}

test "an old wire is traced from end to end too" {
  expect verdict([single, "old S 1 AB:1 BC:1"]) == "safe"
  expect verdict([single, "old S 1 AB:1"]) == "old wire 1 of S ends at B, not C"
  expect verdict([single, "old S 1 BC:1 AB:1"])
    == "old wire 1 of S breaks at A, where BC doesn't end"

  pair = "circuit S signal A B 2 wires 9 ohm"
  expect verdict([pair, "old S 1 AB:1", each("", "wire S 1 AB:2\nwire S 2 AB:3")])
    == "S has 1 of its 2 wires listed as old"
  expect verdict([pair, "old S 1 AB:1", "old S 2 AB:2", "wire S 1 AB:3"])
    == "S has 1 of its 2 wires connected"
}

test "only an old wire may be on a faulty core or over the limit" {
  expect verdict([single, "old S 1 AB:1 BC:1", "faulty BC 1"]) == "safe"
  expect verdict([single, "old S 1 AB:1 BC:1", "wire S 1 AB:2 BC:3", "faulty BC 1,3"])
    == "wire 1 of S uses BC:3, which isn't a working core"

  tight = "circuit S signal A C 1 wire 2 ohm\nold S 1 AB:1 BC:1"
  expect verdict([tight]) == "safe"
  expect verdict([tight, "wire S 1 AB:2 BC:3"]) == "S is 3.000 ohm, over its limit of 2.000 ohm"
}

test "an old wire has its cores to itself" {
  taken_out = "{single}\nold S 1 AB:1 BC:1"
  other = "circuit T signal B C 1 wire 9 ohm"
  expect verdict([taken_out, "wire S 1 AB:2 BC:2"]) == "safe"
  expect verdict([taken_out, "wire S 1 AB:2 BC:1"])
    == "core BC:1 carries both wire 1 of S and old wire 1 of S"
  expect verdict([taken_out, other, "wire T 1 BC:1"])
    == "core BC:1 carries both old wire 1 of S and wire 1 of T"
  expect verdict([taken_out, other, "old T 1 BC:1"])
    == "core BC:1 carries both old wire 1 of S and old wire 1 of T"
}

test "a circuit is still in a cable that holds its old wire" {
  power = "circuit S power B C 1 wire 9 ohm\nold S 1 BC:1"
  expect verdict([power, "wire S 1 BC:3"]) == "safe"

  other = "circuit T {each("signal", "power")} B C 1 wire 9 ohm"
  expect verdict([power, other, "old T 1 BC:3"]) == "S and T may not share cable BC"
  expect verdict([power, other, "wire T 1 BC:3"]) == "T and S may not share cable BC"
}

test "every wire passes every tap, whether or not it's connected yet" {
  site = "cable AC old4 9 m A:5-8 C:7-10\ncircuit S signal A C 2 wires 99 ohm"
  tap = each("tap S B", "tap S B\ntapped S B")
  expect verdict([site, tap, "wire S 1 AB:1 BC:1", "wire S 2 AB:2 BC:2"]) == "safe"
  expect verdict([site, tap, "wire S 1 AB:1 BC:1", "wire S 2 AC:1"])
    == "wire 2 of S misses its tap at B"
}

test "a tap's limit is on the worst loop, as far as where each wire first arrives" {
  // Wire 1 is 1 ohm when it first reaches B. The others go round by C, and are 2.09 ohm.
  wires = """
    cable AC old4 9 m A:5-8 C:7-10
    cable X old4 200 m B:11-14 C:11-14
    circuit S signal A C 3 wires 99 ohm
    wire S 1 AB:1 BC:1 BC:2 X:1
    wire S 2 AC:1 BC:3 X:2
    wire S 3 AC:2 BC:4 X:3
    """
  expect verdict([wires, "tap S B 4.18 ohm"]) == "safe"
  expect verdict([wires, "tap S B 4.179 ohm"])
    == "S is 4.180 ohm at B, over its limit there of 4.179 ohm"

  lone = "{single}\nwire S 1 AB:1 BC:1 BC:2 BC:3"
  expect verdict([lone, "tap S B 1 ohm"]) == "safe"
  expect verdict([lone.replace("99", "0.9"), "tap S B"])
    == "S is 1.000 ohm at B, over its limit there of 0.900 ohm"
}

test "a connected tap needs the wires that it's on, and an old one has no limit" {
  (live, taken_out) = ("wire S 1 AB:2 BC:3", "old S 1 AB:1 BC:1")
  expect verdict([single, "tap S B"]) == "safe"
  expect verdict([single, "tap S B", "tapped S B", each("", taken_out)])
    == "S is tapped at B, on wires that aren't listed"
  expect verdict([single, "tapped S B old", each("", live)])
    == "S is tapped at B, on old wires that aren't listed"
  expect verdict([single, "tap S B 0.001 ohm", "tapped S B old", taken_out]) == "safe"
  expect verdict([single, "cable AC old4 9 m A:5-8 C:7-10", live, "old S 1 AC:1", "tapped S B old"])
    == "old wire 1 of S misses its tap at B"
}
