// What's on each terminal of each cabinet. The wirer works from these, so they're proved to match
// the plan that was checked, and the schedules only have to print them.
import ./audit { CoreUse, CoreUses }
import ./design { CabinetId, CableEnd, CableId, Circuit, Core, Design, Wire }
import ./plan { Plan }
import ./safety

// A terminal that holds a core.
pub data Termination {
  terminal: Int,
  core: Core,
  far_cabinet: CabinetId,
  far_terminal: Int,
  connection: Connection?,  // none if no circuit uses the core
}

// If there's no jumper to another terminal, the wire ends here, at its equipment. A tap feeds
// equipment too.
pub data Connection { use: CoreUse, jumper: Int?, is_tap: Bool, must_disconnect: Bool }

pub spec fn is_true(design: Design, cabinet: CabinetId, held: Termination) -> Bool {
  safety.terminal_at(design.cables, held.core, cabinet) == held.terminal
    and held.far_cabinet != cabinet
    and safety.terminal_at(design.cables, held.core, held.far_cabinet) == held.far_terminal
    and is_connected_by(design, cabinet, held.core, held.connection)
}

pub spec fn is_connected_by(
  design: Design,
  cabinet: CabinetId,
  core: Core,
  connection: Connection?,
) -> Bool {
  found = connection else return every circuit in design.circuits {
    safety.keeps_off(circuit.wires, core.cable, core.number)
      and safety.keeps_off(circuit.old_wires, core.cable, core.number)
  }

  audit.is_use_of(design.circuits, found.use, core)
    and design.circuits.get(found.use.circuit) is some(circuit)
    and safety.wires_of(circuit, found.use.is_old).get(found.use.wire) is some(wire)
    and is_linked_by(design, circuit.from, wire, found.use.step, cabinet, found.jumper)
    and found.must_disconnect == (found.use.is_old and circuit.wires.size > 0)
    and found.is_tap
      == (has_tap(circuit, found.use.is_old, cabinet)
        and safety.first_arrives(design.cables, circuit.from, wire, found.use.step + 1, cabinet))
}

pub spec fn has_tap(circuit: Circuit, is_old: Bool, cabinet: CabinetId) -> Bool {
  if is_old {
    any tapped in circuit.old_taps { tapped == cabinet }
  } else {
    any tap in circuit.taps { tap.cabinet == cabinet and tap.is_connected }
  }
}

// Where the wire enters this core, the jumper leads to the core before it, and where it leaves, to
// the core after. There's none only before the first core and after the last.
pub spec fn is_linked_by(
  design: Design,
  start: CabinetId,
  wire: [Core],
  step: Size,
  cabinet: CabinetId,
  jumper: Int?,
) -> Bool {
  if step >= wire.size { return false }
  enters = safety.leads_to(design.cables, start, wire[..step]) == cabinet
  neighbor = wire.get(if enters { step - 1 } else { step + 1 }) else return jumper is none
  jumper is some(terminal) and safety.terminal_at(design.cables, neighbor, cabinet) == terminal
}

// The terminations in each cabinet.
pub fn terminations(plan: Plan) -> List<List<Termination>> {
  claim result.size == plan.after.cabinets.size
  claim every cabinet, sheet in result {
    every held in sheet { is_true(plan.after, cabinet, held) }
  }

  claim every id, cable in plan.after.cables {
    lists_end(result, id, cable.ends[0]) and lists_end(result, id, cable.ends[1])
  }

  design = plan.after
  traces = trace_wires(design)
  var found = List.filled(design.cabinets.size, List<Termination>())
  for id, cable in design.cables {
    invariant every done in 0..id {
      lists_end(found, done, design.cables[done].ends[0])
        and lists_end(found, done, design.cables[done].ends[1])
    }

    found[cable.ends[0].cabinet].append(end_terminations(design, traces, id, 0))
    found[cable.ends[1].cabinet].append(end_terminations(design, traces, id, 1))
  }

  found
}

// None of the cable's terminals at this end is missing.
pub spec fn lists_end(sheets: [List<Termination>], id: CableId, end: CableEnd) -> Bool {
  sheets.get(end.cabinet) is some(sheet) and every index, terminal in end.terminals {
    any held in sheet {
      held.terminal == terminal and held.core.cable == id and held.core.number == index + 1
    }
  }
}

// Which wire each core carries, and the cabinets along each wire of each circuit.
data Traces { carried: CoreUses, paths: List<Paths>, old_paths: List<Paths> }

type Paths = List<List<CabinetId>>

spec fn are_true(design: Design, traces: Traces) -> Bool {
  audit.lists_every_use(design.circuits, traces.carried)
    and audit.lists_only_uses(design.circuits, traces.carried)
    and traces.paths.size == design.circuits.size
    and traces.old_paths.size == design.circuits.size
    and every id, circuit in design.circuits {
      are_paths_of(design, circuit, circuit.wires, traces.paths[id])
        and are_paths_of(design, circuit, circuit.old_wires, traces.old_paths[id])
    }
}

spec fn are_paths_of(
  design: Design,
  circuit: Circuit,
  wires: [Wire],
  paths: [List<CabinetId>],
) -> Bool {
  paths.size == wires.size and every index, wire in wires {
    paths[index].size == wire.size + 1 and every step, cabinet in paths[index] {
      safety.leads_to(design.cables, circuit.from, wire[..step]) == cabinet
    }
  }
}

fn trace_wires(design: Design) -> Traces {
  proved require safety.is_safe(design)
  claim are_true(design, result)

  Traces {
    carried: audit.core_uses(design),
    paths: design.circuits.map(circuit => paths_of(design, circuit, circuit.wires)),
    old_paths: design.circuits.map(circuit => paths_of(design, circuit, circuit.old_wires)),
  }
}

fn paths_of(design: Design, circuit: Circuit, wires: [Wire]) -> Paths {
  proved require safety.is_unbroken(design, circuit, wires)
  claim are_paths_of(design, circuit, wires, result)

  wires.map(wire => design.cabinets_along(circuit.from, wire))
}

fn end_terminations(design: Design, traces: Traces, id: CableId, side: Size) -> List<Termination> {
  proved require id < design.cables.size and side < 2
  proved require safety.is_terminated(design, design.cables[id]) and are_true(design, traces)
  claim result.size == design.cables[id].ends[side].terminals.size
  claim every index, held in result {
    held.terminal == design.cables[id].ends[side].terminals[index]
      and held.core.cable == id
      and held.core.number == index + 1
      and is_true(design, design.cables[id].ends[side].cabinet, held)
  }

  near = design.cables[id].ends[side]
  far = design.cables[id].ends[1 - side]
  List.filled_by(near.terminals.size, index => {
    core = Core { cable: id, number: index + 1 }
    Termination {
      terminal: near.terminals[index],
      core,
      far_cabinet: far.cabinet,
      far_terminal: far.terminals[index],
      connection: connection(design, traces, core, near.cabinet),
    }
  })
}

fn connection(design: Design, traces: Traces, core: Core, cabinet: CabinetId) -> Connection? {
  proved require are_true(design, traces)
  claim is_connected_by(design, cabinet, core, result)

  use = try traces.carried.get(core)
  circuit = design.circuits[use.circuit]
  must_disconnect = use.is_old and circuit.is_wired()
  wire = circuit.wires_of(use.is_old)[use.wire]
  paths = if use.is_old { traces.old_paths } else { traces.paths }
  is_tap = circuit.is_tapped_at(use.is_old, cabinet)
    and design.cores_to(circuit.from, wire, cabinet) == use.step + 1
  enters = paths[use.circuit][use.wire][use.step] == cabinet
  neighbor = wire.get(if enters { use.step - 1 } else { use.step + 1 })
    else return Connection { use, jumper: none, is_tap, must_disconnect }
  Connection { use, jumper: design.terminal_of(neighbor, cabinet), is_tap, must_disconnect }
}
