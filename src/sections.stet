// A circuit's taps cut its route into sections. This works out where each of them might run, and
// how much resistance the route may have by its end.
import ./design { CabinetId, Circuit, Microohms }
import ./effort { Effort, lookup }
import ./stops { Stops }

pub data Section {
  from: CabinetId,
  to: CabinetId,
  limit: Microohms,  // from the circuit's first cabinet to this section's end
  // The cabinets that it might visit, and from each, a resistance that no way to its end is under.
  to_goal: Map<CabinetId, Microohms>,
}

// No way through the section has less resistance.
pub fn Section.least(self) -> Microohms { @to_goal.get(@from) else panic("it visits its start") }

// A circuit that has no taps is one section. No section may visit a tap or an end of the circuit,
// other than its own two.
pub fn split(circuit: Circuit, stops: Stops) -> List<Section> {
  tapped = Set.of(circuit.taps.map(tap => tap.cabinet))
  var open = stops.map((cabinet, stop) => (cabinet, stop.to_goal))
  open.retain(((at, _)) => at != circuit.from and at != circuit.to and not tapped.has(at))

  var sections = List<Section>(), from = circuit.from
  for index in 0..=circuit.taps.size {
    tap = circuit.taps.get(index)
    to = tap?.cabinet else circuit.to
    var to_goal = Map<CabinetId, Microohms>()
    to_goal.reserve(open.size + 2)
    for (cabinet, least) in open { to_goal[cabinet] = least }
    for end in [from, to] {
      if stops.get(end) is some(stop) { to_goal[end] = stop.to_goal }
    }

    // The survey measured to the far end, and not to this tap.
    if tap is not none {
      for _, edit least in to_goal { least = 0 }
    }

    sections.push(Section { from, to, limit: tap?.limit() else circuit.limit(), to_goal })
    from = to
  }

  sections
}

// Rules out what no route could do. Returns none if that leaves a section with no way through.
pub fn narrowed(take sections: List<Section>, stops: Stops, edit effort: Effort) -> List<Section>? {
  loop {
    if not keep_apart(edit sections, stops, edit effort) { return none }
    had = sections.sum(section => section.to_goal.size)
    if not keep_within_limits(edit sections, stops, edit effort) { return none }
    if sections.sum(section => section.to_goal.size) == had { return sections }
  }
}

// A cabinet that one section can't avoid is closed to the others, which may leave them less choice
// in turn. Returns whether they all still have a way through.
fn keep_apart(edit sections: [Section], stops: Stops, edit effort: Effort) -> Bool {
  var owners = Map<CabinetId, Size>()
  loop {
    had = owners.size
    for index, edit section in sections {
      effort.spend(section.to_goal.size)
      section.to_goal.retain((cabinet, _) => (owners.get(cabinet) else index) == index)
      for cabinet in section.drop_dead_ends(stops, edit effort) else return false {
        owners[cabinet] = index
      }
    }

    if owners.size == had { return true }
  }
}

// A cabinet in a depth-first walk. The numbers are positions in that walk.
data Visit {
  cabinet: CabinetId,
  parent: Size,
  earliest: Size,  // the first that it, or anything beyond it, has a hop to
}

// Drops each cabinet that can only be left the way it was reached. Returns those that every way
// through has to pass, or none if there's no way.
fn Section.drop_dead_ends(edit self, stops: Stops, edit effort: Effort) -> List<CabinetId>? {
  visits = @walk(stops, edit effort)
  var at = try visits.find_where(visit => visit.cabinet == @to)
  var kept = Set.of([@from]), unavoidable = List<CabinetId>()
  while at > 0 {
    Visit { cabinet, parent, earliest } = visits[at]
    kept.add(cabinet)
    if parent > 0 and earliest >= parent { unavoidable.push(visits[parent].cabinet) }
    at = parent
  }

  for visit in visits {
    is_way_round = visit.earliest < visit.parent and kept.has(visits[visit.parent].cabinet)
    if is_way_round { kept.add(visit.cabinet) }
  }

  @to_goal.retain((cabinet, _) => kept.has(cabinet))
  unavoidable
}

fn Section.walk(self, stops: Stops, edit effort: Effort) -> List<Visit> {
  var visits = List<Visit>(), positions = Map<CabinetId, Size>()
  var waiting: List<(CabinetId, Size)> = [(@from, 0)]
  while waiting.pop() is some((cabinet, parent)) {
    if positions.has(cabinet) or not @to_goal.has(cabinet) { continue }
    stop = stops.get(cabinet) else panic("a section only has stops")
    effort.spend((1 + stop.hops.size) * lookup)
    var earliest = parent
    for hop in stop.hops {
      match positions.get(hop.to) {
        some(position) => earliest = min(earliest, position)
        none => waiting.push((hop.to, visits.size))
      }
    }

    positions[cabinet] = visits.size
    visits.push(Visit { cabinet, parent, earliest })
  }

  for at in reverse 0..visits.size {
    parent = visits[at].parent
    visits[parent].earliest = min(visits[parent].earliest, visits[at].earliest)
  }

  visits
}

// Drops each cabinet that's too far out of the way. Returns whether the limits might still be met.
fn keep_within_limits(edit sections: [Section], stops: Stops, edit effort: Effort) -> Bool {
  for edit section in sections {
    section.to_goal = section.resistances(stops, section.to, edit effort)
  }

  // Each section has to leave enough for those after it.
  for index in reverse 1..sections.size {
    left = sections[index].limit - sections[index].least()
    sections[index - 1].limit = min(sections[index - 1].limit, left)
  }

  var so_far: Microohms = 0
  for edit section in sections {
    allowed = section.limit - so_far
    if section.least() > allowed { return false }
    so_far += section.least()
    from_start = section.resistances(stops, section.from, edit effort)
    section.to_goal.retain((cabinet, rest) => {
      from_start.get(cabinet) is some(there) and there + rest <= allowed
    })
  }

  true
}

// The least resistance from `origin` to each of the section's cabinets that it can reach.
fn Section.resistances(
  self,
  stops: Stops,
  origin: CabinetId,
  edit effort: Effort,
) -> Map<CabinetId, Microohms> {
  var found = Map<CabinetId, Microohms>(), waiting = Heap<(Microohms, CabinetId)>()
  waiting.push((0, origin), (a, b) => a < b)
  while waiting.pop((a, b) => a < b) is some((so_far, cabinet)) {
    if found.has(cabinet) { continue }
    stop = stops.get(cabinet) else panic("a section only has stops")
    effort.spend((1 + stop.hops.size) * lookup)
    found[cabinet] = so_far
    for hop in stop.hops {
      if @to_goal.has(hop.to) and not found.has(hop.to) {
        waiting.push((so_far + hop.resistance, hop.to), (a, b) => a < b)
      }
    }
  }

  found
}

// The cabinets that a route visits in one section, and then again in a later one.
pub data Clash { section: Size, cabinets: List<CabinetId> }

// The search gets rid of loops up to this many hops by remembering where it has been. To remember
// more would multiply its work.
const short_loop = 6

// The first section that has a cabinet which a later one takes a long way to come back to.
pub fn long_clash(sections: [Section], path: [CabinetId]) -> Clash? {
  var start = 0
  for index, section in sections[..sections.size - 1] {
    end = start + (path[start..].find(section.to) else panic("the route passes its taps"))
    var cabinets = List<CabinetId>(), is_long = false
    for step in start..end {
      again = end + (path[end..].find(path[step]) else continue)
      cabinets.push_unique(path[step])
      if again - step > short_loop { is_long = true }
    }

    if is_long { return Clash { section: index, cabinets } }
    start = end
  }

  none
}

// Ways to settle a clash, which between them allow every route. In the last, the section keeps all
// of the cabinets. In each other, it keeps just the first few, and gives up the next.
pub fn settlements(
  take sections: List<Section>,
  clash: Clash,
  edit effort: Effort,
) -> List<List<Section>> {
  effort.spend(clash.cabinets.size * sections.sum(section => section.to_goal.size) * lookup)
  var found = List<List<Section>>()
  for cabinet in clash.cabinets {
    var yielding = copy sections
    _ = yielding[clash.section].to_goal.swap_remove(cabinet)
    found.push(yielding)
    for index, edit section in sections {
      if index != clash.section { _ = section.to_goal.swap_remove(cabinet) }
    }
  }

  found.push(sections)
  found
}
