// The steps that a route is made of, and what they cost.
import ./design { CabinetId, CableId, Microohms, SizeId }

// What a route costs. Each field only breaks ties in those above it.
pub data Cost {
  gaps: Int = 0,  // hops where no cable would do, which only a route that's supposed can have
  new_metres: Int = 0,
  new_copper: i128 = 0,
  metres: Int = 0,
  narrowed: Int = 0,  // cables that get a kind they didn't carry, and so may be closed to others
}

pub Cost is Ordered

pub fn Cost.plus(self, other: Cost) -> Cost {
  Cost {
    gaps: @gaps + other.gaps,
    new_metres: @new_metres + other.new_metres,
    new_copper: @new_copper + other.new_copper,
    metres: @metres + other.metres,
    narrowed: @narrowed + other.narrowed,
  }
}

pub fn total(costs: [Cost]) -> Cost {
  var sum = Cost {}
  for cost in costs { sum = sum.plus(cost) }
  sum
}

// Positions in the Network's lists.
pub type SpanId = Size
pub type ProposalId = Size

pub type Way =
  | existing(CableId)
  | join(ProposalId, SizeId)  // a cable that was proposed for another circuit, in this size
  | lay(SpanId, SizeId)
  | supposed  // in no cable, to find out where a circuit that has no route is stopped

// One way for a circuit to reach the next cabinet.
pub data Hop {
  to: CabinetId,
  way: Way,
  resistance: Microohms,  // of the circuit's loop
  cost: Cost,
  terminals: Int = 0,  // how many more it takes at each end
}

pub fn Hop.is_as_good_as(self, other: Hop) -> Bool {
  @to == other.to
    and @resistance <= other.resistance
    and @terminals <= other.terminals
    and @cost <= other.cost
}

pub fn cost_of(hops: [Hop]) -> Cost {
  var sum = Cost {}
  for hop in hops { sum = sum.plus(hop.cost) }
  sum
}

// The cabinets that a route visits, including its two ends.
pub fn path_of(start: CabinetId, hops: [Hop]) -> List<CabinetId> {
  List.filled_by(hops.size + 1, step => if step == 0 { start } else { hops[step - 1].to })
}
