// Which standard sizes would do for a new cable.
import ./design { CableSize, Circuit, Count, Design, SpareRule }

// What a new cable's circuits need of it.
pub data Demand {
  wires: Int = 0,
  pairs: Int = 0,  // what those wires take in a paired cable
  needs_twisted_pairs: Bool = false,
  max_milliohms_per_km: Int? = none,
}

pub fn Demand.plus(self, design: Design, circuit: Circuit) -> Demand {
  Demand {
    ..self,
    wires: @wires + circuit.wire_count,
    pairs: @pairs + circuit.wire_count.ceil_div(2),
    needs_twisted_pairs: @needs_twisted_pairs or design.kinds[circuit.kind].needs_twisted_pairs,
  }
}

pub fn Demand.limit_resistance(edit self, milliohms_per_km: Int) {
  @max_milliohms_per_km = min(@max_milliohms_per_km else milliohms_per_km, milliohms_per_km)
}

pub fn Demand.cores_in(self, size: CableSize) -> Int {
  if size.is_paired { 2 * @pairs } else { @wires }
}

pub fn Demand.is_met_by(self, size: CableSize, spares: SpareRule) -> Bool {
  if size.is_obsolete or (@needs_twisted_pairs and not size.is_paired) { return false }
  if @max_milliohms_per_km is some(limit) and size.ohms_per_km.units > limit { return false }
  @cores_in(size) + spares.required(size.cores) <= size.cores
}

// In proportion to the cable's weight of copper, since a core's area varies inversely with its
// resistance. It stands in for a price.
pub fn copper(size: CableSize, metres: Count) -> i128 {
  i128(size.cores * 1_000_000_000_000 / size.ohms_per_km.units) * metres
}
