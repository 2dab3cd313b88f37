// Rebuilds a plan from the printed report alone, as a wirer would, and compares the two.
import random
import ./design { Cable, CableEnd, CabinetId, Circuit, Core, Design, Tap, Wire }
import ./fields { Mistake }
import ./model { free_terminals, is_used }
import ./planner { make_plan }
import ./reader { read_design }
import ./report { report }
import ./samples { line_text }
import ./sites { Sites }

type Cells = List<Text>

// The rows of the table whose title starts like this. Its cells are two or more spaces apart.
fn rows_under(printed: Str, title: Str) -> List<Cells> {
  section = printed.split_text("\n\n").first_where(section => section.starts_with(title))
    else panic("no section is titled {title}")
  lines = section.lines()
  lines[min(2, lines.size)..].map(line => {
    line.split_text("  ").map(cell => "{cell.trim()}").filter(cell => not cell.is_empty())
  })
}

fn number(text: Str) -> Int {
  text.trim_suffix(" m").to_int() else panic("{text} isn't a number")
}

// A rough site's cabinets are named L0, L1 and so on.
fn cabinet_id(name: Str) -> CabinetId { number(name.trim_prefix("L")) }

// For each cabinet and terminal, the cells from Core to Work that aren't blank.
type Sheets = Map<(CabinetId, Int), Cells>

fn read_sheets(printed: Str, site: Design) -> Sheets {
  var sheets: Sheets = Map()
  for id, cabinet in site.cabinets {
    var previous = 0
    for row in rows_under(printed, "CABINET {cabinet.name}:") {
      expect number(row[0]) > previous
      previous = number(row[0])
      sheets[(id, previous)] = copy row[1..]
    }
  }

  sheets
}

fn cells_at(sheets: Sheets, cabinet: CabinetId, terminal: Int) -> Cells {
  sheets.get((cabinet, terminal)) else panic("L{cabinet}:{terminal} isn't in its schedule")
}

// The one terminal of a cabinet whose row is wanted.
fn only_terminal(sheets: Sheets, cabinet: CabinetId, is_wanted: fn(Cells) -> Bool) -> Int {
  found =
    sheets.keys().filter(key => key.0 == cabinet and is_wanted(cells_at(sheets, key.0, key.1)))
  expect found.size == 1
  found[0].1
}

fn lay(site: Design, sheets: Sheets, order: Cells) -> Cable {
  size = site.sizes.first_where(size => size.name == order[1]) else panic("no such size")
  ends = [cabinet_id(order[2]), cabinet_id(order[3])].map(cabinet => CableEnd {
    cabinet,
    terminals: List.filled_by(size.cores, index => {
      only_terminal(sheets, cabinet, cells => cells[0] == "{order[0]}:{index + 1}")
    }),
  })

  Cable { name: order[0], size, metres: number(order[4]), ends: [ends[0], ends[1]] }
}

// Follows the far ends and the jumpers, from the equipment at one end to that at the other. On the
// way, there's equipment just where it first arrives in each of the `tapped` cabinets.
fn follow(
  site: Design,
  sheets: Sheets,
  circuit: Circuit,
  wire_cell: Str,
  tapped: [CabinetId],
) -> Wire {
  label: Cells = [circuit.name, wire_cell]
  var wire = List<Core>(), here = circuit.from, unfed = copy tapped
  var starts = sheets.keys().filter(key => {
    cells = cells_at(sheets, key.0, key.1)
    key.0 == here and cells.size >= 5 and cells[2..4] == label and cells[4] == "equipment"
  })

  expect starts.size == 1

  var terminal = starts[0].1
  loop {
    near = cells_at(sheets, here, terminal)
    (name, some(core_number)) = near[0].cut(':') else panic("{near[0]} isn't a core")
    cable = site.cables.find_where(cable => cable.name == name) else panic("no such cable")
    core = Core { cable, number: number(core_number) }
    expect not wire.has(core)
    wire.push(core)

    (far_cabinet, some(far_terminal)) = near[1].cut(':') else panic("{near[1]} isn't a terminal")
    here = cabinet_id(far_cabinet)
    far = cells_at(sheets, here, number(far_terminal))
    expect near[2..4] == label and far[2..4] == label and far[0] == near[0]
    if far[4] == "equipment" { break }

    expect far[4].starts_with("equipment, ") == unfed.has(here)
    unfed.retain(cabinet => cabinet != here)
    terminal = number(far[4].trim_prefix("equipment, ").trim_prefix("jumper to "))
    expect cells_at(sheets, here, terminal)[4] == "jumper to {far_terminal}"
  }

  expect here == circuit.to and unfed.is_empty()
  wire
}

// Lays the cables that are ordered, and traces every circuit that's listed, new or not.
fn build(site: Design, printed: Str) -> Design {
  sheets = read_sheets(printed, site)
  var built = copy site
  for order in rows_under(printed, "CABLE ORDER") { built.cables.push(lay(site, sheets, order)) }

  listed = rows_under(printed, "CIRCUITS").map(row => copy row[0])
  left_out = if printed.starts_with("NOT ROUTED\n") { printed.cut_text("\n\n").0 } else { "" }
  for id, circuit in site.circuits {
    expect listed.has(circuit.name) != left_out.contains("\n{circuit.name}: ")
    count = if listed.has(circuit.name) { circuit.wire_count } else { 0 }
    tapped = circuit.taps.map(tap => tap.cabinet)
    built.circuits[id].wires =
      List.filled_by(count, wire => follow(built, sheets, circuit, "{wire + 1}", tapped))
    for edit tap in built.circuits[id].taps { tap.is_connected = count > 0 }
    built.circuits[id].old_wires = List.filled_by(
      circuit.old_wires.size,
      wire => follow(built, sheets, circuit, "old {wire + 1}", circuit.old_taps),
    )
  }

  built
}

fn is_free(built: Design, cable: Size, number: Int) -> Bool {
  not built.cables[cable].faulty.has(number) and not is_used(built, Core { cable, number })
}

// What the Circuit column should say of a core, or none if it's in use.
fn unused_label(built: Design, core: Core) -> Text? {
  cable = built.cables[core.cable]
  if is_used(built, core) { return none }
  if cable.faulty.has(core.number) { return "(faulty)" }
  twin = ((core.number - 1) ^ 1) + 1
  if cable.size.is_paired and not is_free(built, core.cable, twin) {
    "(unpaired)"
  } else {
    "(spare)"
  }
}

// It's in an old wire of a circuit that has all of its other wires.
fn is_replaced(built: Design, core: Core) -> Bool {
  built.circuits.any(circuit => {
    circuit.wires.size == circuit.wire_count and circuit.old_wires.any(wire => wire.has(core))
  })
}

// The row shows a tap, on a wire that isn't old, and the design didn't say that it's connected.
fn is_new_tap(site: Design, cabinet: CabinetId, cells: Cells) -> Bool {
  cells.get(4)?.starts_with("equipment, ") == true
    and not cells[3].starts_with("old")
    and site.circuits.any(circuit => {
      circuit.name == cells[2]
        and circuit.taps.any(tap => tap.cabinet == cabinet and not tap.is_connected)
    })
}

fn check_sheets(site: Design, built: Design, printed: Str) {
  sheets = read_sheets(printed, site)
  for id, cabinet in built.cabinets {
    free = free_terminals(built, id).size
    expect printed.contains(
      "CABINET {cabinet.name}: {free} of {cabinet.terminals} terminals free\n"
    )
    expect sheets.keys().count(key => key.0 == id) == cabinet.terminals - free
    for terminal in cabinet.reserved {
      expect cells_at(sheets, id, terminal) == ["-", "-", "(reserved)"]
    }
  }

  for id, cable in built.cables {
    for side, near in cable.ends {
      far = cable.ends[1 - side]
      for index, terminal in near.terminals {
        core = Core { cable: id, number: index + 1 }
        cells = cells_at(sheets, near.cabinet, terminal)
        expect cells[0] == "{cable.name}:{core.number}"
        expect cells[1] == "L{far.cabinet}:{far.terminals[index]}"

        var work = List<Text>()
        if id >= site.cables.size { work.push("terminate") }
        if is_used(built, core) and not is_used(site, core) { work.push("connect") }
        if is_new_tap(site, near.cabinet, cells) { work.push("tap") }
        if is_replaced(built, core) { work.push("disconnect") }
        if unused_label(built, core) is some(label) {
          expect cells[2..] == [label] + work
        } else {
          expect cells[5..].join(", ") == work.join(", ")
        }
      }
    }
  }
}

fn ohms(microohms: Int) -> Text {
  milliohms = microohms.ceil_div(1000)
  "{milliohms / 1000}.{(milliohms % 1000).zero_pad(3)} ohm"
}

fn path(built: Design, start: CabinetId, wire: Wire) -> Text {
  var text = "L{start}", here = start
  for core in wire {
    cable = built.cables[core.cable]
    here = cable.ends[0].cabinet + cable.ends[1].cabinet - here
    text.add(" ({cable.name}) L{here}")
  }

  text
}

fn check_circuit_table(site: Design, built: Design, printed: Str) {
  var rows = List<Cells>()
  for id, circuit in built.circuits {
    if circuit.wires.is_empty() { continue }
    microohms = circuit.wires.map(wire => wire.sum(core => {
      built.cables[core.cable].size.ohms_per_km.units * built.cables[core.cable].metres
    }))

    rows.push([
      circuit.name,
      if site.circuits[id].wires.is_empty() { "new" } else { "existing" },
      site.kinds[circuit.kind].name,
      "{circuit.wire_count}",
      ohms(microohms.sorted().last_items(2).sum()),
      ohms(circuit.limit_ohms.units * 1000),
      Set.of(circuit.wires.map(wire => path(built, circuit.from, wire))).keys().join(", and "),
    ])
  }

  expect rows_under(printed, "CIRCUITS") == rows
}

fn check_tap_table(site: Design, built: Design, printed: Str) {
  var rows = List<Cells>()
  for id, circuit in built.circuits {
    if circuit.wires.is_empty() { continue }
    for tap in site.circuits[id].taps {
      microohms = circuit.wires.map(wire => {
        cables = wire.map(core => built.cables[core.cable])
        last = cables.find_where(cable => cable.ends.any(end => end.cabinet == tap.cabinet))
          else panic("the wire passes its tap")
        cables[..last + 1].sum(cable => cable.size.ohms_per_km.units * cable.metres)
      })

      rows.push([
        circuit.name,
        "L{tap.cabinet}",
        if tap.is_connected { "existing" } else { "new" },
        ohms(microohms.sorted().last_items(2).sum()),
        ohms(tap.limit_ohms.units * 1000),
      ])
    }
  }

  expect printed.contains("\nTAPS\n") != rows.is_empty()
  expect rows.is_empty() or rows_under(printed, "TAPS") == rows
}

fn check_cable_table(site: Design, built: Design, printed: Str) {
  var rows = List<Cells>()
  for id, cable in built.cables {
    cores = List.filled_by(cable.size.cores, index => Core { cable: id, number: index + 1 })
    spare = cores.count(core => unused_label(built, core) == "(spare)")
    required = max(site.spares.minimum, (cores.size * site.spares.percent + 99) / 100)
    warning = "\n{cable.name} is already short of spares: it has {spare}, and needs {required}\n"
    expect printed.contains(warning) == (spare < required)

    rows.push([
      cable.name,
      cable.size.name,
      "L{cable.ends[0].cabinet}",
      "L{cable.ends[1].cabinet}",
      "{cable.metres} m",
      if id < site.cables.size { "existing" } else { "new" },
      "{cores.size}",
      "{spare}",
      "{required}",
    ])
  }

  expect rows_under(printed, "CABLES") == rows
}

fn check_totals(ordered: [Cable], printed: Str) {
  if ordered.is_empty() { return }

  // This table has no title of its own, so it's given one.
  rows = rows_under(printed.replace("\n\nSize ", "\n\nTOTALS\nSize "), "TOTALS")
  expect rows.size == Set.of(ordered.map(cable => cable.size.name)).size
  for row in rows {
    metres = ordered.filter(cable => cable.size.name == row[0]).map(cable => Int(cable.metres))
    expect number(row[1]) == metres.size and number(row[2]) == metres.sum()
  }
}

test "a wirer who follows the printed report builds the plan that was checked" {
  sites = each(Sites.all)
  var rng = random.new(1), jumpers = 0
  for _ in 0..500 {
    site = sites.draw(edit rng, cabinets: 4, new_circuits: 6)
    made = make_plan(site)
    printed = report(made)
    built = build(site, printed)
    expect built == made.after
    for id, was in site.circuits {
      taps = was.taps.map(tap => Tap { ..tap, is_connected: true })
      expect was.wires.is_empty() or built.circuits[id] == Circuit { ..copy was, taps }
    }

    check_sheets(site, built, printed)
    check_circuit_table(site, built, printed)
    check_tap_table(site, built, printed)
    check_cable_table(site, built, printed)
    check_totals(built.cables[site.cables.size..], printed)
    jumpers += printed.count("jumper to")
  }

  expect jumpers > 2000
}

// Whether the circuit has a tap in this cabinet's schedule that's to be disconnected, or else kept.
fn shows_tap(sheets: Sheets, cabinet: CabinetId, circuit: Circuit, is_cut: Bool) -> Bool {
  sheets.any((key, cells) => {
    key.0 == cabinet
      and cells[2] == circuit.name
      and cells.get(4)?.starts_with("equipment, ") == true
      and cells[5..].has("disconnect") == is_cut
  })
}

test "a wirer is warned of just the equipment that the schedules cut off for good" {
  var rng = random.new(1), lost = 0, fed_again = 0
  for _ in 0..2000 {
    site = Sites.tapped.draw(edit rng, cabinets: 4, new_circuits: 6)
    if site.circuits.all(circuit => circuit.old_taps.is_empty()) { continue }
    printed = report(make_plan(site))
    sheets = read_sheets(printed, site)
    var lines = ""
    for circuit in site.circuits {
      for cabinet in circuit.old_taps {
        if not shows_tap(sheets, cabinet, circuit, is_cut: true) { continue }
        if shows_tap(sheets, cabinet, circuit, is_cut: false) {
          fed_again += 1
          continue
        }

        lines.add("{circuit.name}: the equipment in L{cabinet} loses its feed")
        lines.add(" when the old wires come out\n")
        lost += 1
      }
    }

    expect printed.contains("{lines}\nCABLE ORDER") or lines.is_empty()
    expect printed.count("loses its feed") == lines.count("loses its feed")
  }

  expect lost > 50 and fed_again > 20
}

test "whatever a schedule calls a terminal that has no wire, no circuit can be called that" {
  var rng = random.new(1), labels = Set<Text>()
  for _ in 0..100 {
    site = Sites.changing.draw(edit rng, cabinets: 4, new_circuits: 6)
    for _, cells in read_sheets(report(make_plan(site)), site) {
      if not site.circuits.any(circuit => circuit.name == cells[2]) { labels.add(cells[2]) }
    }
  }

  expect labels.size >= 4
  for label in labels {
    for capitals in 0..=label.size {
      name = label[..capitals].upper_ascii() + label[capitals..]
      expect read_design(line_text(["circuit {name} signal A B 1 wire 9 ohm"])) fails Mistake { .. }
    }
  }
}
