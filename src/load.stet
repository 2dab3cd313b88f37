// The new circuits that are routed through one cable, whether it exists or is to be ordered.
import ./design { CircuitId, Design, KindId }
import ./sizing { Demand }

pub data Load {
  live_kinds: List<KindId> = [],  // of the wires that are already there, old or not
  circuits: List<CircuitId> = [],
  kinds: List<KindId> = [],  // of both the live wires and the circuits
  demand: Demand = Demand {},
}

pub fn Load.new(live_kinds: [KindId]) -> Load { Load { live_kinds, kinds: live_kinds } }

pub fn Load.add(edit self, design: Design, id: CircuitId) {
  circuit = design.circuits[id]
  @circuits.push(id)
  @kinds.push_unique(circuit.kind)
  @demand = @demand.plus(design, circuit)
}

// Counts the circuits that stay afresh, but doesn't change how thin the cable may get.
pub fn Load.remove(edit self, design: Design, is_leaving: fn(CircuitId) -> Bool) {
  @kinds = @live_kinds
  @demand = Demand { max_milliohms_per_km: @demand.max_milliohms_per_km }
  for id in replace(edit @circuits, []) {
    if not is_leaving(id) { @add(design, id) }
  }
}
