// What must never happen to the people who work from a plan. These are worded from their side and
// not as the checks are, so a hole in one of safety.stet's rules would show up here. None of it
// runs.
import ./design { CabinetId, Cable, Core, Design, Stretch, Wire }
import ./plan { Plan }
import ./report
import ./safety
import ./terminations { Connection, Termination }

spec fn lands_on(design: Design, wires: [Wire], cabinet: CabinetId, terminal: Int) -> Bool {
  any wire in wires {
    any core in wire { safety.terminal_at(design.cables, core, cabinet) == terminal }
  }
}

// One of the circuit's cores lands on this terminal, even if it's an old wire's.
spec fn is_on_terminal(design: Design, id: Int, cabinet: CabinetId, terminal: Int) -> Bool {
  design.circuits.get(id) is some(circuit)
    and (lands_on(design, circuit.wires, cabinet, terminal)
      or lands_on(design, circuit.old_wires, cabinet, terminal))
}

spec fn has_old_wire_on(design: Design, id: Int, cabinet: CabinetId, terminal: Int) -> Bool {
  design.circuits.get(id) is some(circuit)
    and lands_on(design, circuit.old_wires, cabinet, terminal)
}

pub proof fn no_terminal_joins_two_circuits(
  plan: Plan,
  one: Int,
  other: Int,
  cabinet: CabinetId,
  terminal: Int,
) {
  require is_on_terminal(plan.after, one, cabinet, terminal)
  require is_on_terminal(plan.after, other, cabinet, terminal)
  claim one == other
}

// With the claim above, a terminal that's in service keeps its circuit and gets no other.
pub proof fn no_circuit_leaves_its_terminal(
  plan: Plan,
  id: Int,
  cabinet: CabinetId,
  terminal: Int,
) {
  require is_on_terminal(plan.before, id, cabinet, terminal)
  claim is_on_terminal(plan.after, id, cabinet, terminal)
}

// Whoever connects a wire never finds an old one on its terminal, even of the same circuit. And
// whoever takes out an old one cuts no other.
pub proof fn no_wire_lands_on_an_old_one(plan: Plan, id: Int, cabinet: CabinetId, terminal: Int) {
  require has_old_wire_on(plan.before, id, cabinet, terminal)
  claim every circuit in plan.after.circuits {
    not lands_on(plan.after, circuit.wires, cabinet, terminal)
  }
}

// A circuit that's being moved is still kept from the others, wherever its new route goes.
pub proof fn no_old_wire_has_a_forbidden_neighbor(plan: Plan, one: Size, other: Size, cable: Size) {
  require one != other and one < plan.before.circuits.size and other < plan.before.circuits.size
  require cable < plan.before.cables.size
  require safety.runs_in(plan.before.circuits[one].old_wires, cable)
  require safety.is_live_in(plan.after.circuits[other], cable)
  claim safety.are_compatible(plan.before, plan.before.circuits[one], plan.before.circuits[other])
}

// Only an old wire is disconnected, and only if its circuit has all of its other wires.
pub proof fn no_circuit_is_cut_off(plan: Plan, cabinet: CabinetId, held: Termination) {
  require terminations.is_true(plan.after, cabinet, held)
  claim if held.connection is some(found) and found.must_disconnect {
    has_old_wire_on(plan.after, found.use.circuit, cabinet, held.terminal)
      and is_wired_in_full(plan.after, found.use.circuit)
  }
}

// Where a row says to disconnect a tap, the circuit's other wires are tapped in that cabinet too,
// or else a warning names the circuit and the cabinet.
pub proof fn no_feed_is_lost_silently(plan: Plan, cabinet: CabinetId, held: Termination) {
  require terminations.is_true(plan.after, cabinet, held)
  claim if report.warnings(plan) returns lines {
    if held.connection is some(found) and found.is_tap and found.must_disconnect {
      circuit = plan.after.circuits[found.use.circuit]
      terminations.has_tap(circuit, false, cabinet)
        or lines.has(report.lost_feed(plan.after, circuit, cabinet))
    }
  }
}

pub proof fn no_old_wire_is_forgotten(plan: Plan, id: Int, cabinet: CabinetId, held: Termination) {
  require terminations.is_true(plan.after, cabinet, held)
  require has_old_wire_on(plan.after, id, cabinet, held.terminal)
  require is_wired_in_full(plan.after, id)
  claim held.connection is some(found) and found.must_disconnect
}

spec fn is_wired_in_full(design: Design, id: Int) -> Bool {
  design.circuits.get(id) is some(circuit) and circuit.wires.size == circuit.wire_count
}

// The row shows equipment, whether or not it has a jumper too.
spec fn shows_equipment(found: Connection) -> Bool { found.jumper is none or found.is_tap }

// A wirer is never sent to connect equipment in a cabinet that the design doesn't name for that
// wire.
pub proof fn no_stray_equipment(plan: Plan, cabinet: CabinetId, held: Termination) {
  require terminations.is_true(plan.after, cabinet, held)
  claim if held.connection is some(found) and shows_equipment(found) {
    asked = plan.before.circuits[found.use.circuit]
    cabinet == asked.from
      or cabinet == asked.to
      or (found.use.is_old and asked.old_taps.has(cabinet))
      or (not found.use.is_old and asked.taps.any(tap => tap.cabinet == cabinet))
  }

  if held.connection is some(found) {
    circuit = plan.after.circuits[found.use.circuit]
    wire = safety.wires_of(circuit, found.use.is_old)[found.use.wire]
    crosses_cable(plan.after.cables, circuit.from, wire, found.use.step)
  }
}

// Even if a wire doubles back, it has just one row that's marked as a tap in each cabinet.
pub proof fn no_wire_is_tapped_twice(
  plan: Plan,
  cabinet: CabinetId,
  one: Termination,
  other: Termination,
) {
  require terminations.is_true(plan.after, cabinet, one)
  require terminations.is_true(plan.after, cabinet, other)
  claim if one.connection is some(a) and other.connection is some(b) and a.is_tap and b.is_tap {
    if a.use.circuit == b.use.circuit
        and a.use.is_old == b.use.is_old
        and a.use.wire == b.use.wire {
      one.terminal == other.terminal
    }
  }
}

// Wherever the design asks for a tap, each of the circuit's wires has a core that lands there, and
// whose row is marked as a tap. The reader refuses one in the circuit's first cabinet.
pub proof fn no_tap_is_left_unfed(plan: Plan, id: Size, tap: Size, wire: Size) {
  require id < plan.before.circuits.size and tap < plan.before.circuits[id].taps.size
  require wire < plan.after.circuits[id].wires.size

  spec cabinet = plan.before.circuits[id].taps[tap].cabinet
  claim cabinet == plan.before.circuits[id].from
    or any core in plan.after.circuits[id].wires[wire] {
      safety.terminal_at(plan.after.cables, core, cabinet) is not none
        and is_marked_as_tap(plan.after, cabinet, core)
    }

  circuit = plan.after.circuits[id]
  prove circuit.taps[tap].cabinet == cabinet and terminations.has_tap(circuit, false, cabinet)
  prove every step, core in circuit.wires[wire] {
    if safety.first_arrives(
      plan.after.cables,
      circuit.from,
      circuit.wires[wire],
      step + 1,
      cabinet,
    ) {
      safety.terminal_at(plan.after.cables, core, cabinet) is not none
        and is_marked_as_tap(plan.after, cabinet, core)
    }
  } by {
    crosses_cable(plan.after.cables, circuit.from, circuit.wires[wire], step)
  }
}

spec fn is_marked_as_tap(design: Design, cabinet: CabinetId, core: Core) -> Bool {
  every connection: Connection? {
    if terminations.is_connected_by(design, cabinet, core, connection) {
      connection is some(found) and found.is_tap
    }
  }
}

// A jumper that's fitted as the schedule says carries one wire on, and touches no other.
pub proof fn no_jumper_crosses_wires(
  plan: Plan,
  cabinet: CabinetId,
  one: Termination,
  other: Termination,
) {
  require terminations.is_true(plan.after, cabinet, one)
  require terminations.is_true(plan.after, cabinet, other)
  claim if one.connection is some(near) and near.jumper == other.terminal {
    other.connection is some(far)
      and far.use.circuit == near.use.circuit
      and far.use.is_old == near.use.is_old
      and far.use.wire == near.use.wire
      and far.jumper == one.terminal
  }

  if one.connection is some(near) {
    circuit = plan.after.circuits[near.use.circuit]
    wire = safety.wires_of(circuit, near.use.is_old)[near.use.wire]
    crosses_cable(plan.after.cables, circuit.from, wire, near.use.step)
    if near.use.step > 0 {
      crosses_cable(plan.after.cables, circuit.from, wire, near.use.step - 1)
    }
  }
}

// Each core of an unbroken wire takes it from one end of a cable to the other.
proof fn crosses_cable(cables: [Cable], start: CabinetId, wire: [Core], step: Int) {
  require 0 <= step < wire.size and safety.leads_to(cables, start, wire) is not none
  claim cables.get(wire[step].cable) is some(cable)
    and safety.leads_to(cables, start, wire[..step]) is some(from)
    and safety.leads_to(cables, start, wire[..step + 1]) is some(to)
    and safety.joins(cable, from, to)
}

// Whoever lays a cable on a listed stretch finds that it reaches, with all of the company's slack,
// and that less than a metre is left over.
pub proof fn no_cable_is_cut_wrong(plan: Plan, id: Size, cable: Cable, way: Stretch) {
  require id >= plan.before.cables.size and plan.after.cables.get(id) == cable
  require plan.before.stretches.has(way) and safety.joins(cable, way.from, way.to)

  // The reader refuses a second stretch between the same cabinets.
  require every other in plan.before.stretches {
    if safety.joins(cable, other.from, other.to) { other == way }
  }

  spec slack = plan.before.slack
  spec centimetres = way.metres * (100 + slack.percent) + slack.metres * 100
  claim cable.metres >= way.metres
  claim centimetres <= cable.metres * 100 < centimetres + 100
}

// A cable that ends up short of spares was there before, and hasn't lost one.
pub proof fn no_cable_is_left_short(plan: Plan, id: Size, cable: Cable, number: Int) {
  require plan.after.cables.get(id) == cable
  require not safety.has_required_spares(plan.after, id, cable)
  claim id < plan.before.cables.size
  claim if safety.is_spare(plan.before, id, cable, number) {
    safety.is_spare(plan.after, id, cable, number)
  }

  // Without this lemma, the proof needs the longer search.
  gets_no_new_circuit(plan.before, plan.after, id, cable)
}

proof fn gets_no_new_circuit(before: Design, after: Design, id: Size, cable: Cable) {
  require safety.keeps_spares(before, after)
  require after.cables.get(id) == cable and not safety.has_required_spares(after, id, cable)
  claim not safety.carries_new_circuit(before, after, id)
}
