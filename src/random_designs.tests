// Small, crowded designs, in which spares, terminals and limits all run out.
import random { Rng }
import ./additions
import ./design { CabinetId, CableSize, Core, Design }
import ./planner { make_plan }
import ./reader { read_design }
import ./report

const cabinets = 5
const kinds: List<Text> = ["signal", "signal", "points", "lamp", "track", "power"]

fn two_cabinets(edit rng: Rng) -> Text {
  first = rng.below(cabinets)
  "L{first} L{(first + 1 + rng.below(cabinets - 1)) % cabinets}"
}

fn bare_site(edit rng: Rng) -> Text {
  var text = "spares {rng.below(40)}% min {rng.below(3)}\n"
  text.add("kind signal\nkind points\nkind lamp\nkind track twisted\nkind power alone\n")
  text.add("share signal points\nshare signal lamp\n")
  for id in 0..5 {
    cores = if rng.below(3) == 0 { "{1 + rng.below(6)} pairs" } else { "{2 + rng.below(12)} cores" }
    text.add("size Z{id} {cores} {1 + rng.below(4)}0 ohm/km\n")
  }

  more_terminals = if rng.below(2) == 0 { 50 } else { 500 }
  for id in 0..cabinets {
    text.add("cabinet L{id} {10 + rng.below(more_terminals)} terminals\n")
    text.add("reserved L{id} {1 + rng.below(10)}\n")
    for other in 0..id {
      if rng.below(2) == 0 { text.add("stretch L{other} L{id} {1 + rng.below(4)}00 m\n") }
    }
  }

  text
}

fn circuits(edit rng: Rng, prefix: Str, count: Size) -> Text {
  var text = ""
  for id in 0..count {
    text.add("circuit {prefix}{id} {kinds[rng.below(kinds.size)]} {two_cabinets(edit rng)}")
    text.add(" {1 + rng.below(4)} wires {1 + rng.below(30)} ohm\n")
  }

  text
}

// A site whose first circuits have been planned and built.
fn built_site(edit rng: Rng) -> Text {
  text = bare_site(edit rng) + circuits(edit rng, "old", 6)
  text + additions.additions(make_plan(read_design(text)))
}

// `make_plan` panics if its plan breaks one of the rules in NOTES.md.
test "every plan passes its checks, and reads back once it's added to the design" {
  var rng = random.new(1), unrouted = 0, ordered = 0
  for _ in 0..300 {
    text = built_site(edit rng) + circuits(edit rng, "new", 10)
    made = make_plan(read_design(text))
    expect read_design(text + additions.additions(made)) == made.after
    expect report.report(made).starts_with("NOT ROUTED") != made.unrouted.is_empty()
    unrouted += made.unrouted.size
    ordered += made.new_cables().size
  }

  // About half of the 4,800 circuits meet an obstacle, so both outcomes are well tried.
  expect 2000 < unrouted < 2800 and ordered > 300
}

// A cable that the design's last circuit could use or have laid, for the model below.
data Link { from: CabinetId, to: CabinetId, microohms: Int, new_metres: Int, terminals: Int }

fn has_room(site: Design, size: CableSize, wire_counts: [Int]) -> Bool {
  left =
    size.cores - wire_counts.sum(count => if size.is_paired { count + count % 2 } else { count })
  left >= site.spares.minimum and left * 100 >= size.cores * site.spares.percent
}

fn links(site: Design) -> List<Link> {
  wanted = site.circuits[site.circuits.size - 1]
  kind = site.kinds[wanted.kind]
  var found = List<Link>()
  for id, cable in site.cables {
    others =
      site.circuits.filter(other => other.wires.any(wire => wire.any(core => core.cable == id)))
    is_welcome = others.all(other => {
      site.sharing.has((other.kind, wanted.kind))
        or (other.kind == wanted.kind and not kind.needs_own_cable)
    })

    if not is_welcome or (kind.needs_twisted_pairs and not cable.size.is_paired) { continue }
    if not has_room(site, cable.size, (others + [wanted]).map(other => Int(other.wire_count))) {
      continue
    }

    microohms = cable.size.ohms_per_km.units * cable.metres
    found.push(Link {
      from: cable.ends[0].cabinet,
      to: cable.ends[1].cabinet,
      microohms,
      new_metres: 0,
      terminals: 0,
    })
  }

  for size in site.sizes {
    if kind.needs_twisted_pairs and not size.is_paired { continue }
    if not has_room(site, size, [wanted.wire_count]) { continue }
    for way in site.stretches {
      microohms = size.ohms_per_km.units * way.metres
      found.push(Link {
        from: way.from,
        to: way.to,
        microohms,
        new_metres: way.metres,
        terminals: size.cores,
      })
    }
  }

  found + found.map(link => Link { ..link, from: link.to, to: link.from })
}

// Tries every path. `free` has each cabinet's free terminals, or -1 if the path has been there.
fn least_new_metres(
  choices: [Link],
  here: CabinetId,
  goal: CabinetId,
  microohms: Int,
  free: [Int],
) -> Int? {
  if here == goal { return 0 }
  totals = choices.filter_map(link => {
    if link.from != here or link.microohms > microohms { return none }
    if link.terminals > min(free[here], free[link.to]) { return none }
    var left = copy free
    left[here] = -1
    left[link.to] -= link.terminals
    least_new_metres(choices, link.to, goal, microohms - link.microohms, left)
      .map(rest => link.new_metres + rest)
  })

  totals.min()
}

fn model(site: Design) -> Int? {
  wanted = site.circuits[site.circuits.size - 1]
  var free = site.cabinets.map(cabinet => cabinet.terminals - cabinet.reserved.size)
  for cable in site.cables {
    for end in cable.ends { free[end.cabinet] -= cable.size.cores }
  }

  one_way = wanted.limit_ohms.units * if wanted.wire_count == 1 { 1000 } else { 500 }
  least_new_metres(links(site), wanted.from, wanted.to, one_way, free)
}

test "one more circuit gets as little new cable as trying every path would find" {
  var rng = random.new(2), without_new_cable = 0, with_new_cable = 0
  for _ in 0..3000 {
    var site = read_design(built_site(edit rng) + circuits(edit rng, "new", 1))
    site.circuits.retain(circuit => circuit.is_wired() or circuit.name == "new0")
    made = make_plan(site)
    metres = made.new_cables().sum(cable => Int(cable.metres))
    expect model(site) == if made.unrouted.is_empty() { metres } else { none }
    if metres > 0 {
      with_new_cable += 1
    } else if made.unrouted.is_empty() {
      without_new_cable += 1
    }
  }

  expect with_new_cable > 200 and without_new_cable > 20
}

const example: [u8] = embed "../examples/junction.txt"

test "a damaged design is planned or refused, without a panic" (position: u16, new_byte: u8?) {
  var input = copy example
  index = Int(position) % input.size
  if new_byte is some(byte) { input[index] = byte } else { _ = input.remove(index) }
  _ = report.report(make_plan(read_design(input.utf8_lossy()))) catch _ {}
}
