// Writes a random site out as a designer would, and checks that it's read back the same.
import random
import ./additions { additions }
import ./design { Design, SlackRule, Wire }
import ./planner { make_plan }
import ./reader { read_design }
import ./report { report }
import ./sites { Sites }

fn commas(numbers: [Int]) -> Text { numbers.map(number => "{number}").join(",") }

// Every random site has these kinds, and cabinets named L0, L1 and so on.
fn design_text(site: Design) -> Text {
  var text = "spares {site.spares.percent}% min {site.spares.minimum}\n"
  text.add("kind signal\nkind points\nkind lamp\nkind track twisted\nkind power alone\n")
  text.add("share signal points\nshare lamp signal\n")
  for size in site.sizes {
    cores = if size.is_paired { "{size.cores / 2} pairs" } else { "{size.cores} cores" }
    option = if size.is_obsolete { "obsolete" } else { "" }
    text.add("size {size.name} {cores} {size.ohms_per_km} ohm/km {option}\n")
  }

  for cabinet in site.cabinets {
    text.add("cabinet {cabinet.name} {cabinet.terminals} terminals\n")
    for terminal in cabinet.reserved { text.add("reserved {cabinet.name} {terminal}\n") }
  }

  for way in site.stretches { text.add("stretch L{way.from} L{way.to} {way.metres} m\n") }
  if site.slack != (SlackRule {}) {
    text.add("slack {site.slack.percent}% plus {site.slack.metres} m\n")
  }

  for cable in site.cables {
    ends = cable.ends.map(end => "L{end.cabinet}:{commas(end.terminals)}").join(" ")
    text.add("cable {cable.name} {cable.size.name} {cable.metres} m {ends}\n")
    for number in cable.faulty { text.add("faulty {cable.name} {number}\n") }
  }

  for circuit in site.circuits {
    text.add("circuit {circuit.name} {site.kinds[circuit.kind].name} L{circuit.from} L{circuit.to}")
    text.add(" {circuit.wire_count} wires {circuit.limit_ohms} ohm\n")
    text.add(wire_lines(site, "wire {circuit.name}", circuit.wires))
    text.add(wire_lines(site, "old {circuit.name}", circuit.old_wires))
    for cabinet in circuit.old_taps { text.add("tapped {circuit.name} L{cabinet} old\n") }
    for tap in circuit.taps {
      limit = if tap.limit_ohms == circuit.limit_ohms { "" } else { "{tap.limit_ohms} ohm" }
      text.add("tap {circuit.name} L{tap.cabinet} {limit}\n")
      if tap.is_connected { text.add("tapped {circuit.name} L{tap.cabinet}\n") }
    }
  }

  text
}

fn wire_lines(site: Design, start: Str, wires: [Wire]) -> Text {
  var text = ""
  for index, wire in wires {
    cores = wire.map(core => "{site.cables[core.cable].name}:{core.number}").join(" ")
    text.add("{start} {index + 1} {cores}\n")
  }

  text
}

test "a random site is read as it was written, and so is its plan once that's added" (seed: u64) {
  var rng = random.new(seed)
  site = each(Sites.all).draw(edit rng, cabinets: 4, new_circuits: 6)
  expect read_design(design_text(site)) == site

  made = make_plan(site)
  expect read_design(design_text(site) + additions(made)) == made.after
}

// `make_plan` panics if its plan breaks one of the rules in NOTES.md.
test "a crowded site's plan passes its checks, and reads back once it's added to the design" {
  var rng = random.new(1), unrouted = 0, ordered = 0
  for _ in 0..300 {
    text = design_text(Sites.built.draw(edit rng, cabinets: 5, new_circuits: 13))
    made = make_plan(read_design(text))
    expect read_design(text + additions(made)) == made.after
    expect report(made).starts_with("NOT ROUTED") != made.unrouted.is_empty()
    unrouted += made.unrouted.size
    ordered += made.new_cables().size
  }

  // About half of the 3,900 circuits meet an obstacle, so both outcomes are well tried.
  expect 1625 < unrouted < 2275 and ordered > 300
}
