// Terminal schedules: what a wirer should find on each terminal of each cabinet.
import unicode
import ./audit { CoreUses }
import ./design { Cabinet, CabinetId, Cable, Core, Label }
import ./plan { Plan }
import ./spares
import ./terminations { Connection, Termination, terminations }

pub fn schedules(plan: Plan) -> List<Text> {
  design = plan.after
  carried = audit.core_uses(design)
  var sheets = List<Text>()
  for cabinet, held in terminations(plan) {
    rows = held.map(end => (end.terminal, core_cells(plan, cabinet, end, carried)))
    sheets.push(schedule(design.cabinets[cabinet], rows))
  }

  sheets
}

fn schedule(cabinet: Cabinet, take rows: List<(Int, List<Text>)>) -> Text {
  for terminal in cabinet.reserved { rows.push((terminal, ["-", "-", Label.reserved.text])) }
  title = "CABINET {cabinet.name}: {cabinet.terminals - rows.size} of {cabinet.terminals} terminals free\n"
  if rows.is_empty() { return title }

  rows.sort_by_int(row => row.0)
  var lines: List<List<Text>> = [["Terminal", "Core", "Far end", "Circuit", "Wire", "Link", "Work"]]
  for (terminal, cells) in rows { lines.push(["{terminal}"] + cells) }
  title + unicode.format_table(lines, [:right])
}

fn core_cells(plan: Plan, cabinet: CabinetId, held: Termination, carried: CoreUses) -> List<Text> {
  design = plan.after
  far_end = "{design.cabinets[held.far_cabinet].name}:{held.far_terminal}"
  var cells: List<Text> = [design.core_name(held.core), far_end]
  var work = List<Text>()
  if plan.is_new_cable(held.core.cable) { work.push("terminate") }
  if held.connection is some(Connection { use, jumper, is_tap, must_disconnect }) {
    link = match jumper {
      some(terminal) if is_tap => "equipment, jumper to {terminal}"
      some(terminal) => "jumper to {terminal}"
      none => "equipment"
    }

    wire = if use.is_old { "old {use.wire + 1}" } else { "{use.wire + 1}" }
    cells.append([design.circuits[use.circuit].name, wire, link])
    if plan.is_new_circuit(use.circuit) and not use.is_old { work.push("connect") }
    if is_tap and not use.is_old and plan.is_new_tap(use.circuit, cabinet) { work.push("tap") }
    if must_disconnect { work.push("disconnect") }
  } else {
    cells.append([unused_label(design.cables[held.core.cable], held.core, carried).text, "", ""])
  }

  cells + [work.join(", ")]
}

fn unused_label(cable: Cable, core: Core, carried: CoreUses) -> Label {
  if cable.faulty.has(core.number) { return :faulty }
  if spares.is_spare(cable, core, carried) { :spare } else { :unpaired }
}
