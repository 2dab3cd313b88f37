// A plan that has passed every check. Only this module can make one, and only a Plan is printed, so
// a mistake in the search can't reach a schedule.
import ./audit { CoreUses, fault }
import ./design { CabinetId, Cable, CableId, Circuit, CircuitId, Core, Design, Microohms }
import ./orders
import ./safety
import ./spares

// Why a circuit wasn't routed.
pub type Obstacle =
  | not_joined
  | no_suitable_cable(from: CabinetId, to: CabinetId)
  | no_terminals(CabinetId)
  | over_limit(least: Microohms)
  | no_way_past_taps
  | over_tap_limit(tap: Size, least: Microohms)
  | gave_up

pub type Plan {
  pub readonly before: Design,
  pub readonly after: Design,
  pub readonly unrouted: Map<CircuitId, Obstacle>,
}
  claim safety.is_safe(@after)
  claim safety.keeps_existing(@before, @after)
  claim safety.orders_fairly(@before, @after)
  claim safety.keeps_spares(@before, @after)
  claim safety.keeps_pairs_together(@before, @after)
  claim safety.shares_no_pair(@before, @after)
  claim safety.keeps_taps_in_order(@before, @after)
  claim safety.accounts_for_all(@before, @after, @unrouted)

pub fn Plan.checked(
  take before: Design,
  take after: Design,
  take unrouted: Map<CircuitId, Obstacle>,
) -> Plan {
  claim if succeeds { identical(result.before, old before) }
  claim if succeeds { identical(result.after, old after) }
  claim if succeeds { identical(result.unrouted, old unrouted) }

  if not keeps_existing(before, after) { fail fault("something that exists was changed") }
  if not accounts_for_all(before, after, unrouted) { fail fault("a circuit isn't accounted for") }
  orders.check_new_cables(before, after)
  audit.check_wiring(after)
  if not keeps_pairs_together(before, after) { fail fault("a new circuit's pair is split") }
  check_twins(before, after)
  check_tap_order(before, after)
  check_spares(before, after)
  Plan { before, after, unrouted }
}

pub fn Plan.new_cables(self) -> [Cable] { @after.cables[@before.cables.size..] }

pub fn Plan.is_new_cable(self, id: CableId) -> Bool { id >= @before.cables.size }

pub fn Plan.is_new_circuit(self, id: CircuitId) -> Bool { not @before.circuits[id].is_wired() }

pub fn Plan.is_new_tap(self, id: CircuitId, cabinet: CabinetId) -> Bool {
  @before.circuits[id].taps.any(tap => tap.cabinet == cabinet and not tap.is_connected)
}

// The only changes are more cables, wires for circuits that had none, and connecting the taps of
// those that have wires.
fn keeps_existing(before: Design, after: Design) -> Bool {
  claim if result { safety.keeps_existing(before, after) }

  after == (Design { ..before, cables: after.cables, circuits: after.circuits })
    and after.cables.size >= before.cables.size
    and after.cables[..before.cables.size] == before.cables
    and after.circuits.size == before.circuits.size
    and every id, was in before.circuits {
      now = after.circuits[id]
      now == (Circuit { ..copy was, wires: now.wires, taps: was.taps_on(now.wires) })
        and if was.is_wired() { now.wires == was.wires } else { was.taps == was.taps_on([]) }
    }
}

fn accounts_for_all(before: Design, after: Design, unrouted: Map<CircuitId, Obstacle>) -> Bool {
  claim if result { safety.accounts_for_all(before, after, unrouted) }

  every id, wanted in before.circuits {
    wires = after.circuits[id].wires
    if unrouted.has(id) { wires.is_empty() } else { wires.size == wanted.wire_count }
  }
}

fn keeps_pairs_together(before: Design, after: Design) -> Bool {
  claim if result { safety.keeps_pairs_together(before, after) }

  every id, circuit in after.circuits {
    (before.circuits.get(id) is some(was) and was.is_wired()) or has_pairs_together(after, circuit)
  }
}

// All the wires run in the same cables, and each one lies as it should in each of those.
pub fn has_pairs_together(design: Design, circuit: Circuit) -> Bool {
  claim if result { safety.has_pairs_together(design, circuit) }

  first = circuit.wires.first() else return true
  if not circuit.wires.all(wire => takes_same_cables(wire, first)) { return false }
  every index, wire in circuit.wires {
    leader = circuit.wires[index - index % 2]  // The first wire of this one's pair.
    every step, core in wire { lies_with(design, circuit, core, leader[step]) }
  }
}

fn takes_same_cables(wire: [Core], other: [Core]) -> Bool {
  wire.size == other.size and every step, core in wire { core.cable == other[step].cable }
}

fn lies_with(design: Design, circuit: Circuit, core: Core, leader: Core) -> Bool {
  cable = design.cables.get(core.cable) else return false
  kind = design.kinds.get(circuit.kind) else return false
  if cable.size.is_paired {
    core.number.ceil_div(2) == leader.number.ceil_div(2)
  } else {
    not kind.needs_twisted_pairs
  }
}

fn check_twins(before: Design, after: Design) {
  proved require safety.no_core_is_shared(after)
  claim if succeeds { safety.shares_no_pair(before, after) }

  carried = audit.core_uses(after)
  for id, circuit in after.circuits {
    if before.circuits[id].is_wired() { continue }
    for wire in circuit.wires {
      for core in wire { check_twin(after, carried, id, core) }
    }
  }
}

fn check_twin(design: Design, carried: CoreUses, id: CircuitId, core: Core) {
  proved require safety.no_core_is_shared(design)
  proved require audit.lists_every_use(design.circuits, carried)
  proved require audit.lists_only_uses(design.circuits, carried)
  claim if succeeds and safety.is_paired(design, core.cable) {
    safety.has_pair_to_itself(design, id, core)
  }

  cable = design.cables[core.cable]
  if not cable.size.is_paired { return }

  if not is_kept_for(cable, carried, id, core) or not is_kept_for(cable, carried, id, core.twin()) {
    fail fault("a new circuit doesn't have the pair of {design.core_name(core)} to itself")
  }
}

fn is_kept_for(cable: Cable, carried: CoreUses, id: CircuitId, core: Core) -> Bool {
  not cable.faulty.has(core.number)
    and not (carried.get(core) is some(use) and (use.circuit != id or use.is_old))
}

fn check_tap_order(before: Design, after: Design) {
  proved require safety.is_safe(after)
  claim if succeeds { safety.keeps_taps_in_order(before, after) }

  for id, circuit in after.circuits {
    if before.circuits[id].is_wired() or circuit.taps.is_empty() { continue }
    for wire in circuit.wires {
      if not passes_taps_in_order(after, circuit, wire) {
        fail fault("{circuit.name} passes its taps out of order, or visits a cabinet twice")
      }
    }
  }
}

fn passes_taps_in_order(design: Design, circuit: Circuit, wire: [Core]) -> Bool {
  proved require safety.leads_to(design.cables, circuit.from, wire) is not none
  claim if result { safety.passes_taps_in_order(design.cables, circuit, wire) }

  path = design.cabinets_along(circuit.from, wire)
  (every step, cabinet in path { path.find(cabinet) == step })
    and every index in 1..circuit.taps.size {
      path.find(circuit.taps[index - 1].cabinet) is some(earlier)
        and path.find(circuit.taps[index].cabinet) is some(later)
        and earlier < later
    }
}

fn check_spares(before: Design, after: Design) {
  claim if succeeds { safety.keeps_spares(before, after) }

  left = spares.spare_cores(after)
  carried = audit.circuits_by_cable(after)
  for id, cable in after.cables {
    is_short = left[id].size < after.spares.required(cable.size.cores)
    if is_short and carried[id].any(circuit => not before.circuits[circuit].is_wired()) {
      fail fault("a new circuit uses the spares of {cable.name}")
    }
  }
}
