// Checks that a design's wiring is safe. It runs on the existing wiring, and again on each plan.
import ./design {
  CabinetId, Cable, CableEnd, CableId, Circuit, CircuitId, Core, Design, Microohms, Tap, Wire,
  ohms_text,
}
import ./safety

pub data Fault { message: Text }

pub fn fault(message: Str) -> Fault { Fault { message } }

pub fn check_wiring(design: Design) {
  claim if succeeds { safety.is_safe(design) }

  for cable in design.cables { check_terminated(design, cable) }
  check_terminals(design)
  check_cores(design)
  for circuit in design.circuits {
    check_continuity(design, circuit, is_old: false)
    check_continuity(design, circuit, is_old: true)
    check_taps(design, circuit)
    check_resistance(design, circuit)
  }

  check_sharing(design)
}

fn check_terminated(design: Design, cable: Cable) {
  claim if succeeds { safety.is_terminated(design, cable) }

  if cable.ends[0].cabinet == cable.ends[1].cabinet {
    fail fault("{cable.name} has both ends in one cabinet")
  }

  for end in cable.ends {
    cabinet = design.cabinets[end.cabinet]
    if end.terminals.size != cable.size.cores {
      fail fault("{cable.name} doesn't have one terminal for each core in {cabinet.name}")
    }

    if not end.terminals.all(terminal => 1 <= terminal <= cabinet.terminals) {
      fail fault("{cable.name} is on a terminal that {cabinet.name} doesn't have")
    }
  }
}

// One end of one core. `side` and `index` count from 0.
data Landing { cable: CableId, side: Size, index: Size }

// The first core that lands on each terminal of each cabinet.
type Landings = Map<(CabinetId, Int), Landing>

fn landings(design: Design) -> Landings {
  var found: Landings = Map()
  for id, cable in design.cables {
    for side, end in cable.ends {
      for index, terminal in end.terminals {
        _ = found.get_or_insert((end.cabinet, terminal), Landing { cable: id, side, index })
      }
    }
  }

  found
}

fn check_terminals(design: Design) {
  claim if succeeds { safety.no_terminal_is_shared(design) }

  firsts = landings(design)
  for id, cable in design.cables {
    check_end(design, firsts, id, 0, cable.ends[0])
    check_end(design, firsts, id, 1, cable.ends[1])
  }
}

spec fn owns_terminals(
  design: Design,
  firsts: Landings,
  cable: CableId,
  side: Size,
  end: CableEnd,
) -> Bool {
  every index, terminal in end.terminals {
    not safety.is_reserved(design, end.cabinet, terminal)
      and firsts.get((end.cabinet, terminal)) == Landing { cable, side, index }
  }
}

fn check_end(design: Design, firsts: Landings, cable: CableId, side: Size, end: CableEnd) {
  claim if succeeds { owns_terminals(design, firsts, cable, side, end) }

  cabinet = design.cabinets[end.cabinet]
  name = design.cables[cable].name
  for index, terminal in end.terminals {
    if cabinet.reserved.has(terminal) {
      fail fault("terminal {cabinet.name}:{terminal} is reserved, but holds a core of {name}")
    }

    first = firsts.get((end.cabinet, terminal)) else panic("every landing is listed")
    if first != (Landing { cable, side, index }) {
      both = "{design.cables[first.cable].name} and {name}"
      fail fault("terminal {cabinet.name}:{terminal} holds cores of both {both}")
    }
  }
}

// A core's place in a circuit. `wire` and `step` count from 0.
pub data CoreUse { circuit: CircuitId, is_old: Bool, wire: Size, step: Size }

// The first use of each core, which in safe wiring is its only one.
pub type CoreUses = Map<Core, CoreUse>

pub spec fn lists_every_use(circuits: [Circuit], found: CoreUses) -> Bool {
  every circuit in circuits {
    lists_cores(circuit.wires, found) and lists_cores(circuit.old_wires, found)
  }
}

pub spec fn lists_cores(wires: [List<Core>], found: CoreUses) -> Bool {
  every wire in wires {
    every core in wire { found.has(core) }
  }
}

pub spec fn lists_only_uses(circuits: [Circuit], found: CoreUses) -> Bool {
  every core, use in found { is_use_of(circuits, use, core) }
}

pub spec fn is_use_of(circuits: [Circuit], use: CoreUse, core: Core) -> Bool {
  circuits.get(use.circuit) is some(circuit)
    and safety.wires_of(circuit, use.is_old).get(use.wire) is some(wire)
    and wire.get(use.step) == core
}

pub fn core_uses(design: Design) -> CoreUses {
  claim lists_every_use(design.circuits, result)
  claim lists_only_uses(design.circuits, result)

  var found: CoreUses = Map()
  for id, circuit in design.circuits {
    add_uses(edit found, id, is_old: false, wires: circuit.wires)
    add_uses(edit found, id, is_old: true, wires: circuit.old_wires)
  }

  found
}

fn add_uses(edit found: CoreUses, circuit: CircuitId, is_old: Bool, wires: [Wire]) {
  claim lists_cores(wires, found)
  claim every core, _ in old found { found.has(core) }
  claim every core, use in found {
    (old found).get(core) == use
      or (use.circuit == circuit
        and use.is_old == is_old
        and wires.get(use.wire) is some(wire)
        and wire.get(use.step) == core)
  }

  for wire, cores in wires {
    for step, core in cores {
      _ = found.get_or_insert(core, CoreUse { circuit, is_old, wire, step })
    }
  }
}

fn check_cores(design: Design) {
  claim if succeeds { safety.no_core_is_shared(design) }

  firsts = core_uses(design)
  for id, circuit in design.circuits {
    invariant every done in 0..id {
      owns_cores(firsts, done, false, design.circuits[done].wires)
        and owns_cores(firsts, done, true, design.circuits[done].old_wires)
    }

    check_wire_cores(design, firsts, id, is_old: false, wires: circuit.wires)
    check_wire_cores(design, firsts, id, is_old: true, wires: circuit.old_wires)
  }
}

spec fn owns_cores(firsts: CoreUses, circuit: CircuitId, is_old: Bool, wires: [Wire]) -> Bool {
  every wire, cores in wires {
    every step, core in cores { firsts.get(core) == CoreUse { circuit, is_old, wire, step } }
  }
}

fn check_wire_cores(
  design: Design,
  firsts: CoreUses,
  circuit: CircuitId,
  is_old: Bool,
  wires: [Wire],
) {
  claim if succeeds { owns_cores(firsts, circuit, is_old, wires) }

  for wire, cores in wires {
    for step, core in cores {
      first = firsts.get(core) else panic("every use is listed")
      if first != (CoreUse { circuit, is_old, wire, step }) {
        one = design.circuits[first.circuit].wire_name(first.is_old, first.wire)
        other = design.circuits[circuit].wire_name(is_old, wire)
        fail fault("core {design.core_name(core)} carries both {one} and {other}")
      }
    }
  }
}

// An old wire may be on a faulty core, since that's often why it's being taken out.
fn check_continuity(design: Design, circuit: Circuit, is_old: Bool) {
  claim if succeeds {
    safety.is_unbroken(design, circuit, safety.wires_of(circuit, is_old))
  }

  claim if succeeds and not is_old {
    every wire in circuit.wires { safety.avoids_faults(design.cables, wire) }
  }

  wires = circuit.wires_of(is_old)
  if not wires.is_empty() and wires.size != circuit.wire_count {
    state = if is_old { "listed as old" } else { "connected" }
    fail fault("{circuit.name} has {wires.size} of its {circuit.wire_count} wires {state}")
  }

  for index, wire in wires {
    label = circuit.wire_name(is_old, index)
    end = follow(design, circuit.from, wire, label, may_be_faulty: is_old)
    if end != circuit.to {
      fail fault(
        "{label} ends at {design.cabinets[end].name}, not {design.cabinets[circuit.to].name}"
      )
    }
  }
}

// Returns the cabinet where the wire ends.
fn follow(
  design: Design,
  start: CabinetId,
  wire: [Core],
  label: Str,
  may_be_faulty: Bool,
) -> CabinetId {
  claim if succeeds { safety.leads_to(design.cables, start, wire) == result }
  claim if succeeds and not may_be_faulty { safety.avoids_faults(design.cables, wire) }

  var here = start
  for step, core in wire {
    invariant safety.leads_to(design.cables, start, wire[..step]) == here

    cable = design.cables[core.cable]
    if core.number > cable.size.cores or (cable.faulty.has(core.number) and not may_be_faulty) {
      fail fault("{label} uses {design.core_name(core)}, which isn't a working core")
    }

    here = cable.far_end(here) else fail fault(
      "{label} breaks at {design.cabinets[here].name}, where {cable.name} doesn't end"
    )
  }

  here
}

fn check_taps(design: Design, circuit: Circuit) {
  proved require safety.is_unbroken(design, circuit, circuit.wires)
  proved require safety.is_unbroken(design, circuit, circuit.old_wires)
  claim if succeeds { safety.has_sound_taps(design, circuit) }

  for tap in circuit.taps {
    if circuit.is_wired() or tap.is_connected { check_tap(design, circuit, tap) }
  }

  for cabinet in circuit.old_taps {
    check_passes(design, circuit, is_old: true, cabinet: cabinet)
  }
}

fn check_tap(design: Design, circuit: Circuit, tap: Tap) {
  proved require safety.is_unbroken(design, circuit, circuit.wires)
  claim if succeeds {
    circuit.wires.size > 0 and safety.feeds(design.cables, circuit, tap)
  }

  check_passes(design, circuit, is_old: false, cabinet: tap.cabinet)
  found = resistance_to(design, circuit, tap.cabinet)
  if found > tap.limit() {
    where_tapped = "{circuit.name} is {ohms_text(found)} at {design.cabinets[tap.cabinet].name}"
    fail fault("{where_tapped}, over its limit there of {ohms_text(tap.limit())}")
  }
}

fn check_passes(design: Design, circuit: Circuit, is_old: Bool, cabinet: CabinetId) {
  proved require safety.is_unbroken(design, circuit, safety.wires_of(circuit, is_old))
  claim if succeeds {
    safety.wires_of(circuit, is_old).size > 0
      and safety.all_pass(design.cables, circuit.from, safety.wires_of(circuit, is_old), cabinet)
  }

  place = design.cabinets[cabinet].name
  wires = circuit.wires_of(is_old)
  if wires.is_empty() {
    noun = if is_old { "old wires" } else { "wires" }
    fail fault("{circuit.name} is tapped at {place}, on {noun} that aren't listed")
  }

  for index, wire in wires {
    if design.cores_to(circuit.from, wire, cabinet) is none {
      fail fault("{circuit.wire_name(is_old, index)} misses its tap at {place}")
    }
  }
}

fn check_resistance(design: Design, circuit: Circuit) {
  claim if succeeds { safety.is_within_limit(design, circuit) }

  found = resistance(design, circuit)
  if found > circuit.limit() {
    fail fault(
      "{circuit.name} is {ohms_text(found)}, over its limit of {ohms_text(circuit.limit())}"
    )
  }
}

pub fn resistance(design: Design, circuit: Circuit) -> Microohms {
  claim safety.is_at_most(design.cables, circuit.wires, result)

  loop_resistance(design, circuit.wires)
}

// From the circuit's first cabinet to one that all of its wires pass.
pub fn resistance_to(design: Design, circuit: Circuit, cabinet: CabinetId) -> Microohms {
  loop_resistance(design, circuit.wires.map(wire => {
    cores = design.cores_to(circuit.from, wire, cabinet) else panic("the wire passes it")
    copy wire[..cores]
  }))
}

// The worst loop, which is the two highest wires together.
fn loop_resistance(design: Design, wires: [Wire]) -> Microohms {
  claim safety.is_at_most(design.cables, wires, result)

  var worst_wire: Microohms = 0, worst_loop: Microohms = 0
  for index, wire in wires {
    invariant worst_wire >= 0
    invariant every v in 0..index { safety.microohms(design.cables, wires[v]) <= worst_wire }

    one_way = wire_resistance(design, wire)
    worst_loop = max(worst_loop, worst_wire + one_way)
    worst_wire = max(worst_wire, one_way)
  }

  worst_loop
}

fn wire_resistance(design: Design, wire: [Core]) -> Microohms {
  claim result == safety.microohms(design.cables, wire) and result >= 0

  var total: Microohms = 0
  for core in wire {
    cable = design.cables[core.cable]
    total += cable.size.resistance(cable.metres)
  }

  total
}

fn check_sharing(design: Design) {
  claim if succeeds { safety.cables_are_compatible(design) }

  leaving = circuits_by_cable(design, is_old: true)
  for cable, circuits in circuits_by_cable(design) {
    check_may_share(design, cable, circuits + leaving[cable])
  }
}

spec fn suits_all(design: Design, a: CircuitId, others: [CircuitId]) -> Bool {
  every b in others {
    if a != b and design.circuits.get(a) is some(one) and design.circuits.get(b) is some(other) {
      safety.are_compatible(design, one, other)
    }
  }
}

fn check_may_share(design: Design, cable: CableId, circuits: [CircuitId]) {
  claim if succeeds {
    every a in circuits { suits_all(design, a, circuits) }
  }

  for a in circuits {
    for b in circuits {
      one = design.circuits[a]
      other = design.circuits[b]
      if a != b and not design.may_share(one.kind, other.kind) {
        fail fault("{one.name} and {other.name} may not share cable {design.cables[cable].name}")
      }
    }
  }
}

// The circuits that have wires in each cable, or with `is_old`, those that have old wires there.
pub fn circuits_by_cable(design: Design, is_old: Bool = false) -> List<List<CircuitId>> {
  claim result.size == design.cables.size
  claim every id, circuit in design.circuits {
    every cable, circuits in result {
      if safety.runs_in(safety.wires_of(circuit, is_old), cable) { circuits.has(id) }
    }
  }

  claim every cable, circuits in result {
    every id in circuits {
      design.circuits.get(id) is some(circuit)
        and safety.runs_in(safety.wires_of(circuit, is_old), cable)
    }
  }

  var found = List.filled(design.cables.size, List<CircuitId>())
  for id, circuit in design.circuits {
    for wire in circuit.wires_of(is_old) {
      for core in wire { found[core.cable].push_unique(id) }
    }
  }

  found
}
