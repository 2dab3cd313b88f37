// The free terminals of a cabinet, and which of them a new cable gets.
import ./design { Design }

// Free terminals that are next to each other.
pub data Run { first: Int, size: Size }

// For each cabinet, from the lowest up.
pub fn free_runs(design: Design) -> List<List<Run>> {
  var taken = design.cabinets.map(cabinet => cabinet.reserved.keys() + [cabinet.terminals + 1])
  for cable in design.cables {
    for end in cable.ends { taken[end.cabinet].extend(end.terminals) }
  }

  taken.map(numbers => gaps_before(numbers.sorted()))
}

fn gaps_before(taken: [Int]) -> List<Run> {
  var runs = List<Run>(), first = 1
  for terminal in taken {
    if terminal > first { runs.push(Run { first, size: terminal - first }) }
    first = terminal + 1
  }

  runs
}

// Takes the first run that holds the whole cable, or else the lowest terminals that are free.
pub fn allocate(edit runs: [Run], count: Size) -> List<Int> {
  require runs.sum(run => run.size) >= count

  start = runs.find_where(run => run.size >= count) else 0
  var chosen = List<Int>()
  for edit run in runs[start..] {
    used = min(run.size, count - chosen.size)
    for offset in 0..used { chosen.push(run.first + offset) }
    run = Run { first: run.first + used, size: run.size - used }
  }

  chosen
}
