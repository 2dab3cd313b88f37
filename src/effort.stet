// How much work a search may do, and what each kind of work counts as. It's counted and never
// timed, so a search gives up at the same point on every run and every machine. To change any
// number here is to change the plans of some designs.
import ./design { Circuit }
import ./stops { Stops }

pub data GaveUp {}

// The work that's left. A step is about as much as comparing two routes, which takes a few
// nanoseconds.
pub type Effort { steps: Int }

pub fn Effort.new(steps: Int) -> Effort { Effort { steps } }

pub fn Effort.unlimited() -> Effort { Effort(Int.max_value()) }

pub fn Effort.is_spent(self) -> Bool { @steps < 0 }

// Once it has failed, it always does.
pub fn Effort.spend(edit self, steps: Size) {
  @steps -= steps
  if @is_spent() { fail GaveUp {} }
}

// About a second's work.
const steps_for_route = 300_000_000

// The work that one circuit gets, however many times it's routed. Each purpose has its own, so that
// one which is hopeless can't starve the next.
pub data Allowance {
  without_laying: Effort? = Effort(steps_for_route),  // or none, to skip that first try
  anywhere: Effort = Effort(steps_for_route),
  cheaper_route: Effort = Effort(2 * steps_for_route),
  reason: Effort = Effort(steps_for_route),
  rivals: Effort = Effort(steps_for_route),  // to rule out those whose place is no use
  // Each try in a rival's place has some work that it can't give up on. Once that has used this up,
  // there are no more tries.
  places: Effort = Effort(steps_for_route),
}

// With no taps, a search always ends soon. Nor does it lay cable needlessly, so it needs no first
// try without any.
pub fn Allowance.without_taps() -> Allowance {
  Allowance {
    without_laying: none,
    anywhere: Effort.unlimited(),
    cheaper_route: Effort.unlimited(),
    reason: Effort.unlimited(),
    rivals: Effort.unlimited(),
    places: Effort.unlimited(),
  }
}

// A try is a search that lets the sections clash. It takes as many as its effort allows to find a
// route, but only this many to look for a cheaper one, or for the best one that a reason can quote.
pub const tries_for_cheapest = 40
pub const tries_for_reason = 500

// The steps that it takes to try a hop, or to note a cabinet in a table.
pub const lookup = 8

// To survey a cabinet or one of its hops, and to copy it for each search.
const survey_entry = 20 * lookup

// To settle whether a cabinet is open to the section that ends at a tap.
const section_entry = 2

// To add one cable's resistance to a route's.
const cable_sum = 4

// About what it takes to survey the stops, split them into sections and retrace a path.
pub fn steps_to_set_out(circuit: Circuit, stops: Stops) -> Size {
  stops
    .map((_, stop) => section_entry * circuit.taps.size + survey_entry * (1 + stop.hops.size))
    .sum()
}

// To size each cable of a route, the network adds up all of them.
pub fn steps_to_size(cables: Size) -> Size { cable_sum * cables * cables }
