import ./planner { make_plan }
import ./report { report }

const sample = """
  spares 20% min 2  # a comment
  kind signal
  kind track twisted
  kind power alone
  share signal track
  size 2P 2 pairs 27.5 ohm/km obsolete

  cabinet A 20 terminals
  cabinet B 10 terminals
  reserved A 19-20
  stretch A B 400 m
  cable C1 2P 450 m A:1-4 B:7-8,1-2
  faulty C1 4
  circuit T1 track B A 2 wires 30.5 ohm
  wire T1 1 C1:1
  """

test "every statement is read" {
  found = read_design(sample)
  size = CableSize { name: "2P", cores: 4, is_paired: true, ohms_per_km: 27.5, is_obsolete: true }
  expect found.spares == SpareRule { percent: 20, minimum: 2 }
  expect found.kinds == [
    Kind { name: "signal" },
    Kind { name: "track", needs_twisted_pairs: true },
    Kind { name: "power", needs_own_cable: true },
  ]
  expect found.sharing.keys() == [(0, 1), (1, 0)]
  expect found.sizes == [size]
  expect found.cabinets[0] == Cabinet { name: "A", terminals: 20, reserved: Set.of([19, 20]) }
  expect found.stretches == [Stretch { from: 0, to: 1, metres: 400 }]
  ends = [
    CableEnd { cabinet: 0, terminals: [1, 2, 3, 4] },
    CableEnd { cabinet: 1, terminals: [7, 8, 1, 2] },
  ]
  expect found.cables == [Cable { name: "C1", size, metres: 450, ends, faulty: Set.of([4]) }]
  expect found.circuits == [
    Circuit {
      name: "T1",
      kind: 1,
      from: 1,
      to: 0,
      wire_count: 2,
      limit_ohms: 30.5,
      wires: [[Core { cable: 0, number: 1 }]],
    },
  ]
}

test "a file from Windows reads the same" {
  expect read_design("\u{feff}" + sample.replace("\n", "\r\n")) == read_design(sample)
}

test "the rule for spares has no default" {
  expect read_design("") fails fields.Mistake {
    message: "a rule for spares is missing, such as: spares 20%",
  }

  expect read_design(each("spares 0%", "spares 0% min 0")) == Design {}
}

// What the reader says of this line, if it's added to the sample.
fn complaint(line: Str) -> Text {
  _ = read_design("{sample}\n{line}") catch e {
    return e.message.strip_prefix("line 16: ") else "wrong line"
  }

  "accepted"
}

test "a mistake is reported with its line" {
  expect complaint("cabnet C").starts_with("cabnet isn't one of: spares, kind,")
  expect complaint("cabinet C 10") == "expected: cabinet NAME COUNT terminals"
  expect complaint("cabinet A 10 terminals") == "there is already a cabinet named A"
  expect complaint("spares 10%") == "there is already a rule for spares"
  expect complaint("kind points twsted") == "expected: kind NAME [twisted] [alone]"
  expect complaint("share signal power") == "power is declared alone, so it can't share"
  expect complaint("share signal points") == "no kind named points is declared above this line"
  expect complaint("size X 500000 pairs 1 ohm/km") == "a cable can't have more than 999999 cores"
  expect complaint("stretch B A 9 m") == "there is already a stretch between B and A"
  expect complaint("stretch A B 9 km") == "expected: stretch CABINET CABINET LENGTH m"
  expect complaint("cable C2 2P 9 m A:5-7 B:3-6")
    == "A:5-7 has to list 4 terminals, one for each core"
  expect complaint("cable C2 2P 9 m A:5-8 B:8-11") == "there is no terminal 11: the last is 10"
  expect complaint("cable C2 2P 9 m A:5-8 A:9-12")
    == "the two ends have to be in different cabinets"
  expect complaint("circuit S signal A A 1 wire 1 ohm")
    == "the two ends have to be in different cabinets"
  expect complaint("wire T1 1 C1:2") == "T1 already has a wire 1"
  expect complaint("wire T1 3 C1:2") == "there is no wire 3: the last is 2"
  expect complaint("wire T1 2 C1:5") == "there is no core 5: the last is 4"
  expect complaint("wire T1 2 C1:2") == "accepted"
}

test "old wires are numbered apart from the others, and either sort may come first" {
  (second, taken_out) = ("wire T1 2 C1:2", "old T1 1 C1:3\nold T1 2 C1:4")
  text = each(
    "{sample}\n{second}\n{taken_out}",
    "{sample}\n{taken_out}\n{second}",
    sample.replace("wire T1 1", "{taken_out}\nwire T1 1") + "\n{second}",
  )
  circuit = read_design(text).circuits[0]
  expect circuit.wires == [[Core { cable: 0, number: 1 }], [Core { cable: 0, number: 2 }]]
  expect circuit.old_wires == [[Core { cable: 0, number: 3 }], [Core { cable: 0, number: 4 }]]
}

test "an old line has the form of a wire line" {
  expect complaint(each("old T1 1", "old T1 1 C1")) == "expected: old CIRCUIT NUMBER CABLE:CORE..."
  expect complaint("old T1 2 C1:2") == "old wire 1 of T1 has to come first"
  expect complaint("old T1 3 C1:2") == "there is no wire 3: the last is 2"
  expect complaint("old T1 1 C1:5") == "there is no core 5: the last is 4"
  expect read_design("{sample}\nold T1 1 C1:2\nold T1 1 C1:3") fails fields.Mistake {
    message: "line 17: T1 already has an old wire 1",
  }
}

test "a comment doesn't hide the statement after an odd line break" {
  expect complaint("# from the megger test\rfaulty C1 3")
    == "there's a line break in it that isn't LF or CR LF"
}

// These are all of the characters that Unicode says end a line.
test "however a line ends, the design is read in full or refused" {
  ending = each("\n", "\r\n", "\r", "\u{b}", "\u{c}", "\u{85}", "\u{2028}", "\u{2029}")
  lines = sample.lines()
  cut = each(1..lines.size)
  text = lines[..cut].join("\n") + each("", " # a note") + ending + lines[cut..].join("\n")
  found = read_design(text) catch _ { return }
  expect found == read_design(sample)
}

test "a name can't pass for another by a character that doesn't show" {
  unseen = each("\u{a0}", "\u{3000}", "\u{200b}", "\u{ad}", "\u{feff}")
  expect complaint("circuit T1{unseen} track B A 2 wires 30.5 ohm")
    == "a name can't have a no-break space or an invisible character in it"
  expect complaint("circuit Süd-信号1 track B A 2 wires 30.5 ohm") == "accepted"
}

// The sample, with two more cabinets for T1 to be tapped at.
fn with_taps(lines: Str) -> Design {
  read_design("{sample}\ncabinet C 9 terminals\ncabinet old 9 terminals\n{lines}")
}

test "taps are kept as listed, with the circuit's limit unless they have their own" {
  circuit = with_taps("tap T1 old\ntap T1 C 2.5 ohm\ntapped T1 old\ntapped T1 C old").circuits[0]
  expect circuit.taps == [
    Tap { cabinet: 3, limit_ohms: 30.5, is_connected: true },
    Tap { cabinet: 2, limit_ohms: 2.5 },
  ]
  expect circuit.old_taps == [2]
}

fn tap_complaint(lines: Str) -> Text {
  _ = with_taps(lines) catch e { return e.message.cut_text(": ").1 else "no line" }
  "accepted"
}

test "a tap that's malformed, at an end or repeated is refused" {
  expect tap_complaint(each("tap T1", "tap T1 C 2", "tap T1 C 2 m", "tap T1 C old"))
    == "expected: tap CIRCUIT CABINET [LIMIT ohm]"
  expect tap_complaint(each("tapped T1", "tapped T1 C 2 ohm", "tapped T1 C new"))
    == "expected: tapped CIRCUIT CABINET [old]"
  expect tap_complaint("tap T1 C 0 ohm")
    == "expected a number from 0.001 to 999999.999, but found 0"

  end = each("A", "B")
  expect tap_complaint(each("tap T1 {end}", "tapped T1 {end}", "tapped T1 {end} old"))
    == "T1 ends at {end}, so it can't be tapped there"
  expect tap_complaint("tap T1 C\ntap T1 C 2 ohm") == "T1 already has a tap at C"
  expect tap_complaint("tap T1 C\ntapped T1 C\ntapped T1 C") == "T1 is already tapped at C"
  expect tap_complaint("tapped T1 C old\ntapped T1 C old") == "T1 already has an old tap at C"
}

test "only an old tap needs no tap line above it, and it counts apart" {
  expect tap_complaint("tapped T1 C\ntap T1 C") == "T1 has no tap at C above this line"
  expect tap_complaint("tapped T1 C old\ntap T1 C\ntapped T1 C") == "accepted"
}

test "the rule for slack may come anywhere, and its fixed metres are optional" {
  line = "slack 5% plus 6 m"
  found = read_design(each("{line}\n{sample}", "{sample}\n{line}"))
  expect found == Design { ..read_design(sample), slack: SlackRule { percent: 5, metres: 6 } }
  expect read_design("{sample}\nslack 100%").slack == SlackRule { percent: 100, metres: 0 }
  expect read_design("{sample}\nslack 0% plus 0 m") == read_design(sample)
}

test "a rule for slack that's malformed or repeated is refused" {
  expect complaint(
    each("slack", "slack plus 6 m", "slack 5% 6 m", "slack 5% plus 6", "slack 5% plus 6 km")
  ) == "expected: slack PERCENT% [plus LENGTH m]"
  share = each("5", "101%", "-1%", "2.5%")
  expect complaint("slack {share}") == "expected 0% to 100%, but found {share}"
  length = each("-1", "0.5", "1000000")
  expect complaint("slack 5% plus {length} m")
    == "expected a whole number from 0 to 999999, but found {length}"
  expect read_design("slack 0%\n\nslack 0%") fails fields.Mistake {
    message: "line 3: there is already a rule for slack",
  }
}

test "a stretch may come to 999999 m with its slack, but no more" {
  long = sample.replace("400 m", "990000 m")
  expect read_design("{long}\nslack 1% plus 99 m").stretches[0].metres == 990_000

  line = "slack 1% plus 100 m"
  expect read_design(each("{line}\n{long}", "{long}\n{line}")) fails fields.Mistake {
    message: "the stretch between A and B comes to 1000000 m with slack, which is over 999999 m",
  }
}

test "an existing cable isn't too long for the rule for slack" {
  expect read_design(sample.replace("450 m", "999999 m") + "\nslack 100%").cables[0].metres
    == 999_999
}

const junction: [u8] = embed "../examples/junction.txt"

test "a damaged design is planned or refused, without a panic" (position: u16, new_byte: u8?) {
  var input = copy junction
  index = Int(position) % input.size
  if new_byte is some(byte) { input[index] = byte } else { _ = input.remove(index) }
  _ = report(make_plan(read_design(input.utf8_lossy()))) catch _ {}
}
