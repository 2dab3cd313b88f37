// Small random sites for the other tests, and checks that they have all that they're meant to.
import random { Rng }
import ./design {
  Cabinet, CabinetId, Cable, CableEnd, CableSize, Circuit, Core, Design, Kind, KindId, Measure,
  SlackRule, SpareRule, Stretch, Tap, Thousandths, Wire,
}
import ./model { circuits_in, free_terminals, is_used, is_welcome }
import ./planner { make_plan }

const kinds: List<Kind> = [
  Kind { name: "signal" },
  Kind { name: "points" },
  Kind { name: "lamp" },
  Kind { name: "track", needs_twisted_pairs: true },
  Kind { name: "power", needs_own_cable: true },
]

// Signals may share with points or with lamps, but those two may not share.
const sharing: Set<(KindId, KindId)> = Set.of([(0, 1), (1, 0), (0, 2), (2, 0)])

// For tests that try every sort of site.
pub type Sites = rough | changing | tapped | slack | built

pub fn Sites.draw(self, edit rng: Rng, cabinets: Size, new_circuits: Size) -> Design {
  match self {
    :rough => rough_site(edit rng, cabinets, new_circuits)
    :changing => changing_site(edit rng, cabinets, new_circuits)
    :tapped => tapped_site(edit rng, cabinets, new_circuits)
    :slack => slack_site(edit rng, cabinets, new_circuits)
    :built => built_site(edit rng, cabinets, new_circuits)
  }
}

// A site as years of work on the ground leave it, which the planner's own output never is. It has
// faulty cores, reserved terminals, cables on scattered terminals and obsolete sizes. The existing
// wires split their pairs, take different cables and double back.
pub fn rough_site(edit rng: Rng, cabinets: Size, new_circuits: Size) -> Design {
  var site = Design {
    spares: SpareRule { percent: rng.below(35), minimum: rng.below(2) },
    kinds,
    sharing,
  }

  for id in 0..4 { site.sizes.push(random_size(edit rng, "Z{id}")) }
  for _ in 0..cabinets {
    terminals = 8 + rng.below(if rng.chance(0.7) { 30 } else { 100 })
    reserved = Set.of(List.filled_by(rng.below(4), _ => rng.between(1, terminals)))
    add_cabinet(edit rng, edit site, terminals, reserved)
  }

  for _ in 0..rng.below(2 * cabinets) { lay_cable(edit rng, edit site) }
  for id in 0..rng.below(6) { wire_by_hand(edit rng, edit site, "old{id}") }
  add_circuits(edit rng, edit site, "new", new_circuits)
  site
}

// A rough site on which circuits are being moved. Up to `new_circuits` of them have only old wires,
// and those that never had any make up the number. Others already have both sorts.
pub fn changing_site(edit rng: Rng, cabinets: Size, new_circuits: Size) -> Design {
  var site = copy make_plan(rough_site(edit rng, cabinets, new_circuits: 3)).after, moving = 0
  site.circuits.retain(circuit => circuit.is_wired())
  for id in 0..site.circuits.size {
    if moving == new_circuits or rng.chance(0.3) { continue }
    retire(edit rng, edit site, id)
    if not site.circuits[id].is_wired() { moving += 1 }
  }

  add_circuits(edit rng, edit site, "next", new_circuits - moving)
  site
}

// Makes a circuit's wires old. One of their cores may have failed, or its limit may have changed.
fn retire(edit rng: Rng, edit site: Design, id: Size) {
  site.circuits[id].old_wires = replace(edit site.circuits[id].wires, [])
  if rng.choice(site.circuits[id].old_wires[0]) is some(core) and rng.chance(0.5) {
    site.cables[core.cable].faulty.add(core.number)
  }

  if rng.chance(0.3) and wires_by_hand(edit rng, site, site.circuits[id]) is some(wires) {
    site.circuits[id].wires = wires
    site.circuits[id].limit_ohms = 999
  } else if rng.chance(0.5) {
    site.circuits[id].limit_ohms = measure(741 * rng.between(1, 30))
  }
}

// A rough or a changing site, with taps. Wires are tapped in any order, in cabinets that they all
// pass. Nothing says that a circuit with no wires can be routed through its taps.
pub fn tapped_site(edit rng: Rng, cabinets: Size, new_circuits: Size) -> Design {
  sort: Sites = if rng.chance(0.5) { :rough } else { :changing }
  var site = sort.draw(edit rng, cabinets, new_circuits)

  // A route through taps needs more ways to choose from, so half of the sites get them.
  is_well_joined = rng.chance(0.5)
  for to in 0..cabinets {
    for from in 0..to {
      if is_well_joined and not site.stretches.any(way => way.joins(from, to)) {
        site.stretches.push(Stretch { from, to, metres: length(edit rng) })
      }
    }
  }

  for id in 0..site.circuits.size {
    // It's longer too, so it may need a higher limit.
    site.circuits[id].limit_ohms = measure(site.circuits[id].limit_ohms.units * rng.between(1, 3))
    circuit = copy site.circuits[id]
    var places = List.filled_by(cabinets, cabinet => CabinetId(cabinet))
    places.retain(cabinet => cabinet != circuit.from and cabinet != circuit.to)
    rng.shuffle(edit places)
    for cabinet in places {
      if all_pass(site, circuit.old_wires, cabinet) and rng.chance(0.7) {
        site.circuits[id].old_taps.push(cabinet)
      }

      var tap = Tap { cabinet, limit_ohms: circuit.limit_ohms }
      if circuit.is_wired() {
        if not all_pass(site, circuit.wires, cabinet) or rng.chance(0.2) { continue }
        tap.is_connected = rng.chance(0.5)
      } else {
        if rng.chance(0.7) { continue }
        if rng.chance(0.6) { tap.limit_ohms = measure(741 * rng.between(1, 15)) }
      }

      site.circuits[id].taps.push(tap)
    }
  }

  site
}

fn all_pass(site: Design, wires: [Wire], cabinet: CabinetId) -> Bool {
  not wires.is_empty() and wires.all(wire => {
    wire.any(core => site.cables[core.cable].ends.any(end => end.cabinet == cabinet))
  })
}

// A rough site whose company has a rule for slack.
fn slack_site(edit rng: Rng, cabinets: Size, new_circuits: Size) -> Design {
  slack = SlackRule {
    percent: rng.below(if rng.chance(0.8) { 11 } else { 101 }),
    metres: rng.below(30),
  }

  Design { ..rough_site(edit rng, cabinets, new_circuits), slack }
}

// A site whose cables and wires all come from an earlier plan. Every size can be ordered, and on
// half of these sites a cabinet may have hundreds of terminals.
fn built_site(edit rng: Rng, cabinets: Size, new_circuits: Size) -> Design {
  var site = Design {
    spares: SpareRule { percent: rng.below(40), minimum: rng.below(3) },
    kinds,
    sharing,
  }

  for id in 0..5 {
    site.sizes.push(CableSize { ..random_size(edit rng, "Z{id}"), is_obsolete: false })
  }

  more_terminals = if rng.chance(0.5) { 50 } else { 500 }
  for _ in 0..cabinets {
    terminals = 10 + rng.below(more_terminals)
    add_cabinet(edit rng, edit site, terminals, reserved: Set.of([rng.between(1, 10)]))
  }

  add_circuits(edit rng, edit site, "old", 6)
  site = make_plan(site).after
  site.circuits.retain(circuit => circuit.is_wired())
  add_circuits(edit rng, edit site, "new", new_circuits)
  site
}

// It has a stretch to about half of the others.
fn add_cabinet(edit rng: Rng, edit site: Design, terminals: Int, take reserved: Set<Int>) {
  id = site.cabinets.size
  site.cabinets.push(Cabinet { name: "L{id}", terminals, reserved })
  for other in 0..id {
    if rng.chance(0.5) {
      site.stretches.push(Stretch { from: other, to: id, metres: length(edit rng) })
    }
  }
}

// They have no wires, and may be listed anywhere among the others.
fn add_circuits(edit rng: Rng, edit site: Design, prefix: Str, count: Size) {
  for id in 0..count {
    place = rng.below(site.circuits.size + 1)
    site.circuits.insert(place, random_circuit(edit rng, site.cabinets.size, "{prefix}{id}"))
  }
}

fn measure(thousandths: Int) -> Measure { Thousandths.units(thousandths) }

fn length(edit rng: Rng) -> Int { 50 * rng.between(1, 6) }

fn two_cabinets(edit rng: Rng, cabinets: Size) -> (CabinetId, CabinetId) {
  first = rng.below(cabinets)
  (first, (first + rng.between(1, cabinets - 1)) % cabinets)
}

fn random_size(edit rng: Rng, name: Str) -> CableSize {
  is_paired = rng.chance(0.4)
  CableSize {
    name,
    cores: if is_paired { 2 * rng.between(1, 6) } else { rng.between(2, 12) },
    is_paired,
    ohms_per_km: measure(7_410 * rng.between(1, 4)),
    is_obsolete: rng.chance(0.2),
  }
}

fn random_circuit(edit rng: Rng, cabinets: Size, name: Str) -> Circuit {
  (from, to) = two_cabinets(edit rng, cabinets)
  Circuit {
    name,
    kind: max(rng.below(kinds.size + 2) - 2, 0),
    from,
    to,
    wire_count: rng.between(1, 4),
    limit_ohms: measure(741 * rng.between(1, 30)),  // A route often meets it exactly.
  }
}

fn lay_cable(edit rng: Rng, edit site: Design) {
  size = site.sizes[rng.below(site.sizes.size)]
  (from, to) = two_cabinets(edit rng, site.cabinets.size)
  start = scattered_end(edit rng, site, from, size.cores) else return
  end = scattered_end(edit rng, site, to, size.cores) else return
  cable = Cable {
    name: "{if rng.chance(0.3) { "N" } else { "C" }}{site.cables.size + 1}",
    size,
    metres: length(edit rng),
    ends: [start, end],
    faulty: Set.of(List.filled_by(rng.below(3), _ => rng.between(1, size.cores))),
  }

  site.cables.push(cable)
}

fn scattered_end(edit rng: Rng, site: Design, cabinet: CabinetId, cores: Size) -> CableEnd? {
  var terminals = free_terminals(site, cabinet)
  if terminals.size < cores { return none }
  rng.shuffle(edit terminals)
  terminals.truncate(cores)
  CableEnd { cabinet, terminals }
}

// The circuit is left out if one of its wires gets lost.
fn wire_by_hand(edit rng: Rng, edit site: Design, name: Str) {
  var circuit = Circuit { ..random_circuit(edit rng, site.cabinets.size, name), limit_ohms: 999 }
  circuit.wires = wires_by_hand(edit rng, site, circuit) else return
  site.circuits.push(circuit)
}

// Each wire wanders off by itself.
fn wires_by_hand(edit rng: Rng, site: Design, circuit: Circuit) -> List<Wire>? {
  var open = List<Core>(), wires = List<Wire>()
  for id, cable in site.cables {
    if not is_welcome(site, circuit, circuits_in(site, id)) { continue }
    for number in 1..=cable.size.cores {
      core = Core { cable: id, number }
      if not cable.faulty.has(number) and not is_used(site, core) { open.push(core) }
    }
  }

  for _ in 0..circuit.wire_count { wires.push(try wander(edit rng, site, circuit, edit open)) }
  wires
}

fn wander(edit rng: Rng, site: Design, circuit: Circuit, edit open: List<Core>) -> Wire? {
  var wire = List<Core>(), here = circuit.from
  while wire.size < 5 {
    core = try rng.choice(open.filter(next => site.cables[next.cable].far_end(here) is not none))
    open.retain(other => other != core)
    wire.push(core)
    here = try site.cables[core.cable].far_end(here)
    if here == circuit.to and rng.chance(0.9) { return wire }
  }

  none
}

test "rough sites have split pairs, wires that double back, and faulty cores" {
  var rng = random.new(1), split = 0, doubled_back = 0, faulty = 0
  for _ in 0..300 {
    site = rough_site(edit rng, cabinets: 4, new_circuits: 0)
    faulty += site.cables.count(cable => not cable.faulty.is_empty())
    for circuit in site.circuits {
      routes = Set.of(circuit.wires.map(wire => wire.map(core => core.cable)))
      if routes.size > 1 { split += 1 }
      if routes.any(route => Set.of(route).size < route.size) { doubled_back += 1 }
    }
  }

  expect split > 30 and doubled_back > 30 and faulty > 300
}

test "changing sites have every sort of old wire" {
  var rng = random.new(1), faulty = 0, rewired = 0, stuck = 0, beside_itself = 0
  for _ in 0..500 {
    made = make_plan(changing_site(edit rng, cabinets: 4, new_circuits: 6))
    for id, circuit in made.after.circuits {
      wire = circuit.old_wires.first() else continue
      if wire.any(core => made.after.cables[core.cable].faulty.has(core.number)) { faulty += 1 }
      if not made.is_new_circuit(id) { rewired += 1 }
      route = circuit.wires.first() else {
        stuck += 1
        continue
      }

      is_alone = made.is_new_circuit(id) and kinds[circuit.kind].needs_own_cable
      if is_alone and route.any(core => circuit.has_old_wire_in(core.cable)) { beside_itself += 1 }
    }
  }

  expect faulty > 200 and rewired > 20 and stuck > 100 and beside_itself > 10
}

test "tapped sites have every sort of tap" {
  var rng = random.new(1), routed = 0, on_live_wires = 0, connected = 0, old_taps = 0
  for _ in 0..500 {
    made = make_plan(tapped_site(edit rng, cabinets: 4, new_circuits: 6))
    for id, was in made.before.circuits {
      old_taps += was.old_taps.size
      connected += was.taps.count(tap => tap.is_connected)
      if was.is_wired() {
        on_live_wires += was.taps.count(tap => not tap.is_connected)
      } else if made.after.circuits[id].is_wired() {
        routed += was.taps.size
      }
    }
  }

  expect routed > 200 and on_live_wires > 30 and connected > 30 and old_taps > 50
}
