// What must never happen to the people who work from a plan. These are worded from their side and
// not as the checks are, so a hole in one of safety.stet's rules would show up here. None of it
// runs.
import ./design { CabinetId, Cable, Core, Design, Wire }
import ./plan { Plan }
import ./safety
import ./terminations { Termination }

spec fn lands_on(design: Design, wires: [Wire], cabinet: CabinetId, terminal: Int) -> Bool {
  any wire in wires {
    any core in wire { safety.terminal_at(design.cables, core, cabinet) == terminal }
  }
}

// One of the circuit's cores lands on this terminal, even if it's an old wire's.
spec fn is_on_terminal(design: Design, id: Int, cabinet: CabinetId, terminal: Int) -> Bool {
  design.circuits.get(id) is some(circuit)
    and (lands_on(design, circuit.wires, cabinet, terminal)
      or lands_on(design, circuit.old_wires, cabinet, terminal))
}

spec fn has_old_wire_on(design: Design, id: Int, cabinet: CabinetId, terminal: Int) -> Bool {
  design.circuits.get(id) is some(circuit)
    and lands_on(design, circuit.old_wires, cabinet, terminal)
}

pub proof fn no_terminal_joins_two_circuits(
  plan: Plan,
  one: Int,
  other: Int,
  cabinet: CabinetId,
  terminal: Int,
) {
  require is_on_terminal(plan.after, one, cabinet, terminal)
  require is_on_terminal(plan.after, other, cabinet, terminal)
  claim one == other
}

// With the claim above, a terminal that's in service keeps its circuit and gets no other.
pub proof fn no_circuit_leaves_its_terminal(
  plan: Plan,
  id: Int,
  cabinet: CabinetId,
  terminal: Int,
) {
  require is_on_terminal(plan.before, id, cabinet, terminal)
  claim is_on_terminal(plan.after, id, cabinet, terminal)
}

// Whoever connects a wire never finds an old one on its terminal, even of the same circuit. And
// whoever takes out an old one cuts no other.
pub proof fn no_wire_lands_on_an_old_one(plan: Plan, id: Int, cabinet: CabinetId, terminal: Int) {
  require has_old_wire_on(plan.before, id, cabinet, terminal)
  claim every circuit in plan.after.circuits {
    not lands_on(plan.after, circuit.wires, cabinet, terminal)
  }
}

// A circuit that's being moved is still kept from the others, wherever its new route goes.
pub proof fn no_old_wire_has_a_forbidden_neighbor(plan: Plan, one: Size, other: Size, cable: Size) {
  require one != other and one < plan.before.circuits.size and other < plan.before.circuits.size
  require cable < plan.before.cables.size
  require safety.runs_in(plan.before.circuits[one].old_wires, cable)
  require safety.is_live_in(plan.after.circuits[other], cable)
  claim safety.are_compatible(plan.before, plan.before.circuits[one], plan.before.circuits[other])
}

// Only an old wire is disconnected, and only if its circuit has all of its other wires.
pub proof fn no_circuit_is_cut_off(plan: Plan, cabinet: CabinetId, held: Termination) {
  require terminations.is_true(plan.after, cabinet, held)
  claim if held.connection is some(found) and found.must_disconnect {
    has_old_wire_on(plan.after, found.use.circuit, cabinet, held.terminal)
      and is_wired_in_full(plan.after, found.use.circuit)
  }
}

pub proof fn no_old_wire_is_forgotten(plan: Plan, id: Int, cabinet: CabinetId, held: Termination) {
  require terminations.is_true(plan.after, cabinet, held)
  require has_old_wire_on(plan.after, id, cabinet, held.terminal)
  require is_wired_in_full(plan.after, id)
  claim held.connection is some(found) and found.must_disconnect
}

spec fn is_wired_in_full(design: Design, id: Int) -> Bool {
  design.circuits.get(id) is some(circuit) and circuit.wires.size == circuit.wire_count
}

// A jumper that's fitted as the schedule says carries one wire on, and touches no other.
pub proof fn no_jumper_crosses_wires(
  plan: Plan,
  cabinet: CabinetId,
  one: Termination,
  other: Termination,
) {
  require terminations.is_true(plan.after, cabinet, one)
  require terminations.is_true(plan.after, cabinet, other)
  claim if one.connection is some(near) and near.jumper == other.terminal {
    other.connection is some(far)
      and far.use.circuit == near.use.circuit
      and far.use.is_old == near.use.is_old
      and far.use.wire == near.use.wire
      and far.jumper == one.terminal
  }

  if one.connection is some(near) {
    circuit = plan.after.circuits[near.use.circuit]
    wire = safety.wires_of(circuit, near.use.is_old)[near.use.wire]
    crosses_cable(plan.after.cables, circuit.from, wire, near.use.step)
    if near.use.step > 0 {
      crosses_cable(plan.after.cables, circuit.from, wire, near.use.step - 1)
    }
  }
}

// Each core of an unbroken wire takes it from one end of a cable to the other.
proof fn crosses_cable(cables: [Cable], start: CabinetId, wire: [Core], step: Int) {
  require 0 <= step < wire.size and safety.leads_to(cables, start, wire) is not none
  claim cables.get(wire[step].cable) is some(cable)
    and safety.leads_to(cables, start, wire[..step]) is some(from)
    and safety.leads_to(cables, start, wire[..step + 1]) is some(to)
    and safety.joins(cable, from, to)
}

// A cable that ends up short of spares was there before, and hasn't lost one.
pub proof fn no_cable_is_left_short(plan: Plan, id: Size, cable: Cable, number: Int) {
  require plan.after.cables.get(id) == cable
  require not safety.has_required_spares(plan.after, id, cable)
  claim id < plan.before.cables.size
  claim if safety.is_spare(plan.before, id, cable, number) {
    safety.is_spare(plan.after, id, cable, number)
  }

  prove not safety.carries_new_circuit(plan.before, plan.after, id)

  stays_free(plan.before, plan.after, id, cable, number)
  stays_free(plan.before, plan.after, id, cable, 2 * ((number + 1) / 2) - 1)
  stays_free(plan.before, plan.after, id, cable, 2 * ((number + 1) / 2))
}

proof fn stays_free(before: Design, after: Design, id: Int, cable: Cable, number: Int) {
  require safety.keeps_existing(before, after)
  require not safety.carries_new_circuit(before, after, id)
  claim if safety.is_free(before, id, cable, number) { safety.is_free(after, id, cable, number) }
}
