import ./samples { cable_ab, cable_bc, line_with }

const pair = "circuit S signal A C 2 wires 9 ohm"
const good_wires = "wire S 1 AB:1 BC:1\nwire S 2 AB:2 BC:2"

fn verdict(was: [Str], now: [Str], spare_rule: Str = "0%", unrouted: [CircuitId] = []) -> Text {
  before = line_with([cable_ab, cable_bc, was.join("\n")], spare_rule)
  after = line_with([cable_ab, cable_bc, now.join("\n")], spare_rule)
  _ = Plan.checked(before, after, Map.of(unrouted, id => (id, Obstacle.not_joined))) catch e {
    return e.message
  }

  "fair"
}

test "a plan may add wires and cables" {
  site = "size 4C 4 cores 10 ohm/km\nstretch A C 9 m\n{pair}"
  cable = "cable X 4C 9 m A:5-8 C:7-10"
  expect verdict([site], [site, good_wires]) == "fair"
  expect verdict([site], [site, cable, "wire S 1 X:1", "wire S 2 X:2"]) == "fair"
}

test "a plan can't meet a limit by making a cable shorter than its stretch" {
  site = "size 4C 4 cores 10 ohm/km\nstretch A C 451 m\n{pair}"
  wired = "cable X 4C 450 m A:5-8 C:7-10\nwire S 1 X:1\nwire S 2 X:2"
  expect verdict([site], [site, wired]) == "X is 450 m, not 451 m"
}

test "a plan may change nothing but by adding wires and cables" {
  changed = "something that exists was changed"
  expect verdict([pair, good_wires], [pair, good_wires.replace("AB:2", "AB:3")]) == changed
  expect verdict([pair, good_wires], [pair], unrouted: [0]) == changed
  expect verdict([pair], [pair.replace("9", "99"), good_wires]) == changed
  expect verdict([each(pair, "faulty AB 1", "reserved A 9", "cable X old4 9 m A:5-8 C:7-10")], [])
    == changed
  expect verdict([], [each("share points lamp", "slack 1%")]) == changed
}

test "a plan may not move a cable to other terminals, or swap two wires" {
  changed = "something that exists was changed"
  cable = "cable X old4 9 m A:5-8 C:7-10"
  expect verdict([cable], [cable.replace("C:7-10", each("C:8-11", "C:8,7,9-10"))]) == changed
  expect verdict([pair, good_wires], [pair, "wire S 1 AB:2 BC:2", "wire S 2 AB:1 BC:1"]) == changed
}

test "a plan's wiring is audited" {
  expect verdict([pair], [pair, "wire S 1 AB:1", "wire S 2 AB:2"]) == "wire 1 of S ends at B, not C"
}

test "a circuit is either wired or reported" {
  expect verdict([pair], [pair], unrouted: [0]) == "fair"
  expect verdict([pair], [pair]) == "a circuit isn't accounted for"
  expect verdict([pair], [pair, "wire S 1 AB:1 BC:1"]) == "a circuit isn't accounted for"
  expect verdict([pair], [pair, good_wires], unrouted: [0]) == "a circuit isn't accounted for"
}

test "only an existing pair may be split" {
  split = "a new circuit's pair is split"
  across_pairs = "wire S 1 AB:1 BC:2\nwire S 2 AB:2 BC:3"
  expect verdict([pair], [pair, across_pairs]) == split
  expect verdict([pair, across_pairs], [pair, across_pairs]) == "fair"

  second = "cable X old4 100 m A:5-8 B:11-14"
  expect verdict([second, pair], [second, pair, good_wires.replace("AB:2", "X:2")]) == split

  twisted = pair.replace("signal", "track")
  expect verdict([twisted], [twisted, good_wires]) == split
}

test "wires 3 and 4 are a pair too" {
  four = "circuit S signal B C 4 wires 9 ohm"
  start = "{four}\nwire S 1 BC:1\nwire S 2 BC:2\nwire S 3 BC:4"
  expect verdict([four], [start, "wire S 4 BC:3"]) == "fair"
  expect verdict([four], [start, "wire S 4 BC:5"]) == "a new circuit's pair is split"
}

test "a new circuit has its twisted pairs to itself" {
  shared = "a new circuit doesn't have the pair of BC:1 to itself"
  (one, other) = ("circuit S signal B C 1 wire 9 ohm", "circuit T signal B C 1 wire 9 ohm")
  wired = "{one}\nwire S 1 BC:1"
  expect verdict([one, other], [wired, other, "wire T 1 BC:3"]) == "fair"
  expect verdict([one, other], [wired, other, "wire T 1 BC:2"]) == shared
  expect verdict([one, other, "wire T 1 BC:2"], [wired, other, "wire T 1 BC:2"]) == shared
  expect verdict([one, "faulty BC 2"], [wired, "faulty BC 2"]) == shared

  // Two existing circuits may already share one.
  expect verdict([wired, other, "wire T 1 BC:2"], [wired, other, "wire T 1 BC:2"]) == "fair"
}

test "an odd wire doesn't leave half its pair to another circuit" {
  (three, single) = ("circuit S signal B C 3 wires 9 ohm", "circuit T signal B C 1 wire 9 ohm")
  wired = "{three}\nwire S 1 BC:1\nwire S 2 BC:2\nwire S 3 BC:4\n{single}"
  expect verdict([three, single], [wired, "wire T 1 BC:5"]) == "fair"
  expect verdict([three, single], [wired, "wire T 1 BC:3"])
    == "a new circuit doesn't have the pair of BC:4 to itself"
}

test "only existing circuits may have used the spares" {
  short = "a new circuit uses the spares of AB"
  expect verdict([pair], [pair, good_wires], "50% min 2") == "fair"
  expect verdict([pair], [pair, good_wires], each("51%", "0% min 3")) == short
  expect verdict([pair, "faulty AB 4"], [pair, "faulty AB 4", good_wires], "50%") == short
  expect verdict([pair, good_wires], [pair, good_wires], "100%") == "fair"
}

test "half a pair isn't a spare" {
  single = "circuit S signal B C 1 wire 9 ohm"
  expect verdict([single], [single, "wire S 1 BC:1"], "0% min 4") == "fair"
  expect verdict([single], [single, "wire S 1 BC:1"], "0% min 5")
    == "a new circuit uses the spares of BC"
}

test "a plan may not move, drop or invent an old wire" {
  changed = "something that exists was changed"
  taken_out = "old S 1 AB:3 BC:3\nold S 2 AB:4 BC:4"
  expect verdict([pair, taken_out], [pair, taken_out, good_wires]) == "fair"
  expect verdict([pair, taken_out], [pair, taken_out.replace("BC:4", "BC:5"), good_wires])
    == changed
  expect verdict([pair, taken_out], [pair, good_wires]) == changed
  expect verdict([pair], [pair, taken_out, good_wires]) == changed
}

test "a new wire keeps off the pair of an old one, even in its own circuit" {
  moved = "circuit S signal B C 1 wire 9 ohm\nold S 1 BC:1"
  expect verdict([moved], [moved, "wire S 1 BC:3"]) == "fair"
  expect verdict([moved], [moved, "wire S 1 BC:1"])
    == "core BC:1 carries both wire 1 of S and old wire 1 of S"
  expect verdict([moved], [moved, "wire S 1 BC:2"])
    == "a new circuit doesn't have the pair of BC:2 to itself"
}

test "old wires aren't spares, and only new ones have to leave any" {
  moved = "circuit S signal B C 1 wire 9 ohm\nold S 1 BC:1"
  expect verdict([moved], [moved, "wire S 1 BC:3"], "0% min 2") == "fair"
  expect verdict([moved], [moved, "wire S 1 BC:3"], "0% min 3")
    == "a new circuit uses the spares of BC"
  expect verdict([moved], [moved], "100%", unrouted: [0]) == "fair"
}

test "a plan connects the taps of every wired circuit, and changes nothing else about them" {
  changed = "something that exists was changed"
  (tap, connected) = ("tap S B 2 ohm", "tap S B 2 ohm\ntapped S B")
  was = each("", good_wires)
  expect verdict([pair, tap, was], [pair, connected, good_wires]) == "fair"
  expect verdict([pair, tap, was], [pair, each("", tap, connected.replace("2", "3")), good_wires])
    == changed
  expect verdict([pair, tap], [pair, tap], unrouted: [0]) == "fair"
  expect verdict([pair, tap], [pair, connected], unrouted: [0]) == changed

  taken_out = "old S 1 AB:3 BC:3\nold S 2 AB:4 BC:4"
  expect verdict([pair, taken_out, "tapped S B old"], [pair, taken_out, good_wires]) == changed
}

test "only existing wires may pass their taps out of order, or visit a cabinet twice" {
  site = "cabinet D 9 terminals\ncable CD old4 9 m C:7-10 D:1-4\ncircuit S signal A D 1 wire 9 ohm"
  (forward, backward) = ("{site}\ntap S B\ntap S C", "{site}\ntap S C\ntap S B")
  straight = "wire S 1 AB:1 BC:1 CD:1\ntapped S B\ntapped S C"
  expect verdict([forward], [forward, straight]) == "fair"

  (taps, wired) = each((backward, straight), (forward, straight.replace("AB:1", "AB:1 AB:2 AB:3")))
  expect verdict([taps], [taps, wired])
    == "S passes its taps out of order, or visits a cabinet twice"
  expect verdict([taps, wired], [taps, wired]) == "fair"
}
