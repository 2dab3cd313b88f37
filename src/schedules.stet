// Terminal schedules: what a wirer should find on each terminal of each cabinet.
import unicode
import ./audit { CoreUses }
import ./design { Cabinet, CabinetId, Cable, Core, Design }
import ./plan { Plan }
import ./spares

// A terminal that holds a core, and the terminal at that core's other end.
data Termination { terminal: Int, core: Core, far_cabinet: CabinetId, far_terminal: Int }

// For a terminal of a cabinet, the terminal that its jumper leads to.
type Jumpers = Map<(CabinetId, Int), Int>

pub fn schedules(plan: Plan) -> List<Text> {
  design = plan.after
  carried = audit.core_uses(design)
  links = jumpers(design)
  var sheets = List<Text>()
  for cabinet, held in terminations(design) {
    rows = held.map(
      end => (end.terminal, core_cells(plan, end, carried, links.get((cabinet, end.terminal))))
    )
    sheets.push(schedule(design.cabinets[cabinet], rows))
  }

  sheets
}

fn schedule(cabinet: Cabinet, take rows: List<(Int, List<Text>)>) -> Text {
  for terminal in cabinet.reserved { rows.push((terminal, ["-", "-", "(reserved)"])) }
  title = "CABINET {cabinet.name}: {cabinet.terminals - rows.size} of {cabinet.terminals} terminals free\n"
  if rows.is_empty() { return title }

  rows.sort_by_int(row => row.0)
  var lines: List<List<Text>> = [["Terminal", "Core", "Far end", "Circuit", "Wire", "Link", "Work"]]
  for (terminal, cells) in rows { lines.push(["{terminal}"] + cells) }
  title + unicode.format_table(lines, [:right])
}

fn core_cells(plan: Plan, held: Termination, carried: CoreUses, jumper: Int?) -> List<Text> {
  design = plan.after
  far_end = "{design.cabinets[held.far_cabinet].name}:{held.far_terminal}"
  var cells: List<Text> = [design.core_name(held.core), far_end]
  var work = List<Text>()
  if plan.is_new_cable(held.core.cable) { work.push("terminate") }
  if carried.get(held.core) is some(use) {
    link = if jumper is some(terminal) { "jumper to {terminal}" } else { "equipment" }
    cells.append([design.circuits[use.circuit].name, "{use.wire + 1}", link])
    if plan.is_new_circuit(use.circuit) { work.push("connect") }
  } else {
    cells.append([unused_label(design.cables[held.core.cable], held.core, carried), "", ""])
  }

  cells + [work.join(", ")]
}

fn unused_label(cable: Cable, core: Core, carried: CoreUses) -> Text {
  if cable.faulty.has(core.number) { return "(faulty)" }
  if spares.is_spare(cable, core, carried) { "(spare)" } else { "(unpaired)" }
}

// The terminations in each cabinet.
fn terminations(design: Design) -> List<List<Termination>> {
  var found = List.filled(design.cabinets.size, List<Termination>())
  for id, cable in design.cables {
    for side, near in cable.ends {
      far = cable.ends[1 - side]
      for index, terminal in near.terminals {
        found[near.cabinet].push(Termination {
          terminal,
          core: Core { cable: id, number: index + 1 },
          far_cabinet: far.cabinet,
          far_terminal: far.terminals[index],
        })
      }
    }
  }

  found
}

fn jumpers(design: Design) -> Jumpers {
  var found: Jumpers = Map()
  for circuit in design.circuits {
    for wire in circuit.wires {
      cabinets = design.cabinets_along(circuit.from, wire)
      for step in 1..wire.size {
        here = cabinets[step]
        arrival = design.terminal_of(wire[step - 1], here)
        departure = design.terminal_of(wire[step], here)
        found[(here, arrival)] = departure
        found[(here, departure)] = arrival
      }
    }
  }

  found
}
