// A circuit's taps cut its route into sections. This works out where each of them might run, and
// how much resistance the route may have by its end.
import ./design { CabinetId, Circuit, Microohms }
import ./search { Stops }

pub data Section {
  from: CabinetId,
  to: CabinetId,
  limit: Microohms,  // from the circuit's first cabinet to this section's end
  // The cabinets that it might visit, and from each, a resistance that no way to its end is under.
  to_goal: Map<CabinetId, Microohms>,
}

// No way through the section has less resistance.
pub fn Section.least(self) -> Microohms { @to_goal.get(@from) else panic("it visits its start") }

// No section may visit a tap or an end of the circuit, other than its own two.
pub fn split(circuit: Circuit, stops: Stops) -> List<Section> {
  calls = [circuit.from] + circuit.taps.map(tap => tap.cabinet) + [circuit.to]
  limits = circuit.taps.map(tap => tap.limit()) + [circuit.limit()]
  called_at = Set.of(calls)
  List.filled_by(limits.size, index => {
    (from, to) = (calls[index], calls[index + 1])
    open = stops.keys().filter(at => at == from or at == to or not called_at.has(at))
    Section { from, to, limit: limits[index], to_goal: Map.of(open, at => (at, Microohms(0))) }
  })
}

// Rules out what no route could do. Returns none if that leaves a section with no way through.
pub fn narrowed(take sections: List<Section>, stops: Stops) -> List<Section>? {
  for edit section in sections {
    section.to_goal = section.resistances(stops, section.to)
    if not section.to_goal.has(section.from) { return none }
  }

  // Each section has to leave enough for those after it.
  for index in reverse 1..sections.size {
    left = sections[index].limit - sections[index].least()
    sections[index - 1].limit = min(sections[index - 1].limit, left)
  }

  if sections[0].least() > sections[0].limit { none } else { sections }
}

// The least resistance from `origin` to each of the section's cabinets that it can reach.
fn Section.resistances(self, stops: Stops, origin: CabinetId) -> Map<CabinetId, Microohms> {
  var found = Map<CabinetId, Microohms>(), waiting = Heap<(Microohms, CabinetId)>()
  waiting.push((0, origin), (a, b) => a < b)
  while waiting.pop((a, b) => a < b) is some((so_far, cabinet)) {
    if found.has(cabinet) { continue }
    stop = stops.get(cabinet) else continue
    found[cabinet] = so_far
    for hop in stop.hops {
      if @to_goal.has(hop.to) and not found.has(hop.to) {
        waiting.push((so_far + hop.resistance, hop.to), (a, b) => a < b)
      }
    }
  }

  found
}
