// How much more work a search may do. It's counted and never timed, so a search gives up at the
// same point on every run and every machine.

pub data GaveUp {}

// A step is about as much work as comparing two routes, which takes a few nanoseconds.
pub data Effort { steps: Int }

// What it costs to try a hop, or to note a cabinet in a table.
pub const lookup = 8

pub fn Effort.unlimited() -> Effort { Effort { steps: Int.max_value() } }

pub fn Effort.is_spent(self) -> Bool { @steps < 0 }

// Once it has failed, it always does.
pub fn Effort.spend(edit self, steps: Size) {
  @steps -= steps
  if @is_spent() { fail GaveUp {} }
}
