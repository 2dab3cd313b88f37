// A slow model of where a circuit could go, which tries every route. It's written from the
// rules in NOTES.md, and uses none of the planner's code.
import ./design { CabinetId, CableSize, Circuit, Core, Design, Stretch }

pub fn free_terminals(site: Design, cabinet: CabinetId) -> List<Int> {
  List.filled_by(site.cabinets[cabinet].terminals, index => index + 1).filter(terminal => {
    not site.cabinets[cabinet].reserved.has(terminal) and not site.cables.any(cable => {
      cable.ends.any(end => end.cabinet == cabinet and end.terminals.has(terminal))
    })
  })
}

// Whether a circuit may join those that are in a cable. With old wires there, it's one of them.
pub fn is_welcome(site: Design, circuit: Circuit, others: [Circuit]) -> Bool {
  others.all(other => {
    other.name == circuit.name
      or site.sharing.has((other.kind, circuit.kind))
      or (other.kind == circuit.kind and not site.kinds[circuit.kind].needs_own_cable)
  })
}

fn has_live_core(circuit: Circuit, is_wanted: fn(Core) -> Bool) -> Bool {
  circuit.wires.any(wire => wire.any(is_wanted))
    or circuit.old_wires.any(wire => wire.any(is_wanted))
}

pub fn circuits_in(site: Design, cable: Int) -> List<Circuit> {
  site.circuits.filter(circuit => has_live_core(circuit, core => core.cable == cable))
}

pub fn is_used(site: Design, core: Core) -> Bool {
  site.circuits.any(circuit => has_live_core(circuit, live => live == core))
}

// A cable, and what it carries.
pub data Duct { way: Stretch, size: CableSize, spare: Int, circuits: List<Circuit> = [] }

pub data Ground {
  site: Design,
  ways: List<Stretch>,  // where new cable may go
  ducts: List<Duct>,
  first_ordered: Size,  // The ducts from here on are only ordered, so their size may still change.
  free: List<Int>,      // each cabinet's terminals
}

// One leg of a route, in the duct at this position, or else in a new one.
pub data Leg { duct: Duct, position: Size?, terminals: Int }

pub type Route = List<Leg>

fn other_end(way: Stretch, here: CabinetId) -> CabinetId? {
  if way.from == here { way.to } else if way.to == here { way.from } else { none }
}

fn spare_cores(site: Design, id: Size) -> Int {
  cable = site.cables[id]
  free = List.filled_by(cable.size.cores, index => {
    not cable.faulty.has(index + 1) and not is_used(site, Core { cable: id, number: index + 1 })
  })

  group = if cable.size.is_paired { 2 } else { 1 }
  group * free.chunks(group).list().count(cores => not cores.has(false))
}

pub fn Ground.new(site: Design, first_ordered: Size) -> Ground {
  ducts = List.filled_by(site.cables.size, id => {
    cable = site.cables[id]
    way = Stretch { from: cable.ends[0].cabinet, to: cable.ends[1].cabinet, metres: cable.metres }
    Duct { way, size: cable.size, spare: spare_cores(site, id), circuits: circuits_in(site, id) }
  })

  var ways = copy site.stretches
  for edit way in ways {
    way.metres = (way.metres * (100 + site.slack.percent) + 99) / 100 + site.slack.metres
  }

  for duct in ducts.sorted_by(duct => -duct.way.metres) {
    if not ways.any(way => other_end(way, duct.way.from) == duct.way.to) { ways.push(duct.way) }
  }

  Ground {
    site,
    ways,
    ducts,
    first_ordered,
    free: List.filled_by(site.cabinets.size, id => free_terminals(site, id).size),
  }
}

// The duct with the circuit in it, if the rules allow that.
fn with_circuit(site: Design, duct: Duct, circuit: Circuit) -> Duct? {
  if site.kinds[circuit.kind].needs_twisted_pairs and not duct.size.is_paired { return none }
  if not is_welcome(site, circuit, duct.circuits) { return none }

  spare = duct.spare
    - circuit.wire_count
    - if duct.size.is_paired { circuit.wire_count % 2 } else { 0 }
  if spare < site.spares.minimum or spare * 100 < duct.size.cores * site.spares.percent {
    return none
  }

  Duct { ..duct, spare, circuits: duct.circuits + [circuit] }
}

// The duct in each size that holds its circuits, including its own.
pub fn in_other_sizes(site: Design, duct: Duct) -> List<Duct> {
  site.sizes.filter_map(size => {
    if size.is_obsolete { return none }
    var other = Duct { way: duct.way, size, spare: size.cores }
    for circuit in duct.circuits { other = try with_circuit(site, other, circuit) }
    other
  })
}

pub fn Ground.legs(self, circuit: Circuit, from: CabinetId, to: CabinetId) -> List<Leg> {
  var found = List<Leg>()
  for position, laid in @ducts {
    if other_end(laid.way, from) != to { continue }
    choices = if position < @first_ordered { [laid] } else { in_other_sizes(@site, laid) }
    for duct in choices.filter_map(choice => with_circuit(@site, choice, circuit)) {
      if duct.size.ohms_per_km > laid.size.ohms_per_km { continue }
      found.push(Leg { duct, position, terminals: max(duct.size.cores - laid.size.cores, 0) })
    }
  }

  for way in @ways.filter(way => other_end(way, from) == to) {
    for size in @site.sizes.filter(size => not size.is_obsolete) {
      duct = with_circuit(@site, Duct { way, size, spare: size.cores }, circuit) else continue
      found.push(Leg { duct, position: none, terminals: size.cores })
    }
  }

  found
}

// Every list of cabinets that leads from one end of the circuit to the other, with none twice and
// its taps in order.
pub fn Ground.paths(self, circuit: Circuit) -> List<List<CabinetId>> {
  var waiting: List<List<CabinetId>> = [[circuit.from]], found = List<List<CabinetId>>()
  while waiting.pop() is some(path) {
    here = path[path.size - 1]
    if here == circuit.to {
      tapped = circuit.taps.map(tap => tap.cabinet)
      if path.filter(cabinet => tapped.has(cabinet)) == tapped { found.push(path) }
      continue
    }

    for next in @ways.filter_map(way => other_end(way, here)) {
      if not path.has(next) { waiting.push(path + [next]) }
    }
  }

  found
}

// Every choice of cables along a path, whatever its resistance and however full the cabinets are.
pub fn Ground.routes_along(self, circuit: Circuit, path: [CabinetId]) -> List<Route> {
  var routes: List<Route> = [[]]
  for step in 1..path.size {
    legs = @legs(circuit, path[step - 1], path[step])
    routes = routes.flat_map(route => legs.map(leg => route + [leg]))
  }

  routes
}

pub fn Ground.routes(self, circuit: Circuit) -> List<Route> {
  @paths(circuit).flat_map(path => @routes_along(circuit, path))
}

pub fn microohms(circuit: Circuit, route: [Leg]) -> Int {
  one_way = route.sum(leg => leg.duct.size.ohms_per_km.units * leg.duct.way.metres)
  if circuit.wire_count == 1 { one_way } else { 2 * one_way }
}

// A route's resistance at each of the circuit's taps, and then at its far end.
pub fn readings(circuit: Circuit, route: [Leg]) -> List<Int> {
  at_taps = circuit.taps.map(tap => {
    last = route.find_where(leg => other_end(leg.duct.way, tap.cabinet) is not none)
      else panic("the route passes its taps")
    microohms(circuit, route[..last + 1])
  })

  at_taps + [microohms(circuit, route)]
}

// The limits on those readings.
pub fn limits(circuit: Circuit) -> List<Int> {
  circuit.taps.map(tap => tap.limit_ohms.units * 1000) + [circuit.limit_ohms.units * 1000]
}

pub fn is_within_limit(circuit: Circuit, route: [Leg]) -> Bool {
  allowed = limits(circuit)
  every index, reading in readings(circuit, route) { reading <= allowed[index] }
}

// The cabinets that have too few free terminals for the route's new cables.
pub fn Ground.overfilled(self, route: [Leg]) -> List<CabinetId> {
  List.filled_by(@free.size, id => CabinetId(id)).filter(id => {
    route.filter(leg => other_end(leg.duct.way, id) is not none).sum(leg => leg.terminals)
      > @free[id]
  })
}

pub fn Ground.lawful_routes(self, circuit: Circuit) -> List<Route> {
  @routes(circuit)
    .filter(route => is_within_limit(circuit, route) and @overfilled(route).is_empty())
}

// What a plan is judged by, most important first: the circuits left out, the metres of new cable,
// and its copper. A rough site's resistances all divide `copper_scale`, so that's exact.
pub type Score = (Int, Int, Int)

const copper_scale = 12 * 7_410

pub fn copper(size: CableSize, metres: Int) -> Int {
  metres * size.cores * (copper_scale / size.ohms_per_km.units)
}

// The best score of any plan. The first circuit in a new cable tries every size for it, so no cable
// has to change size later.
pub fn best_score(site: Design) -> Score {
  var best: Score = (Int.max_value(), 0, 0)
  wanted = site.circuits.filter(circuit => circuit.wires.is_empty())
  Ground(site, first_ordered: 1 << 32).try_all(wanted, (0, 0, 0), edit best)
  best
}

fn Ground.try_all(self, wanted: [Circuit], so_far: Score, edit best: Score) {
  if so_far >= best { return }
  circuit = wanted.first() else {
    best = so_far
    return
  }

  for route in @lawful_routes(circuit) {
    var next = copy self, score = so_far
    for leg in route {
      if leg.position is some(position) {
        next.ducts[position] = leg.duct
        continue
      }

      way = leg.duct.way
      next.ducts.push(leg.duct)
      next.free[way.from] -= leg.terminals
      next.free[way.to] -= leg.terminals
      score = (score.0, score.1 + way.metres, score.2 + copper(leg.duct.size, way.metres))
    }

    next.try_all(wanted[1..], score, edit best)
  }

  @try_all(wanted[1..], (so_far.0 + 1, so_far.1, so_far.2), edit best)
}
