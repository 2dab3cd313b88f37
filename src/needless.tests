// Whether a cable is ever ordered when one that's beside it could take its circuits. Each such move
// is really made, and the plan's own checks say whether it keeps every rule.
import random { Rng }
import ./audit
import ./design { Core, Design }
import ./effort { Allowance, Effort }
import ./plan { Plan }
import ./planner { make_plan }
import ./reader { read_design }
import ./sites { Sites }
import ./spares { spare_cores }

// The design without one cable, whose circuits take spare cores of an earlier one, if it has
// enough.
fn moved(design: Design, dropped: Size, kept: Size) -> Design? {
  var after = copy design, spare = copy spare_cores(design)[kept]
  _ = after.cables.remove(dropped)
  for edit circuit in after.circuits {
    is_moved = circuit.wires.any(wire => wire.any(core => core.cable == dropped))
    for index, edit wire in circuit.wires {
      for edit core in wire {
        if core.cable == dropped { core = Core { cable: kept, number: try spare.get(index) } }
        if core.cable > dropped { core.cable -= 1 }
      }
    }

    taken = design.cables[kept].size.cores_for(circuit.wire_count)
    if is_moved { spare = spare.split_off(taken) }
  }

  after
}

// Returns how many existing cables beside the new ones had enough cores, but would break a rule.
fn check_order(made: Plan) -> Int {
  var refused = 0
  for dropped in made.before.cables.size..made.after.cables.size {
    way = made.after.cables[dropped].stretch()
    for kept, laid in made.before.cables {
      if not laid.stretch().joins(way.from, way.to) { continue }
      after = moved(made.after, dropped, kept) else continue
      expect Plan.checked(made.before, after, made.unrouted) fails audit.Fault { .. }
      refused += 1
    }
  }

  refused
}

// Three cabinets by four, with plenty of terminals. Most neighbors have a cable or two between
// them, and the circuits have up to two taps.
fn cabled_yard(edit rng: Rng) -> Design {
  var text = "spares {rng.below(25)}%\nkind signal\nkind track twisted\nkind power alone\n"
  for id in 0..4 {
    unit = if rng.chance(0.3) { "{rng.between(2, 4)} pairs" } else { "{rng.between(3, 9)} cores" }
    text.add("size Z{id} {unit} {5 * rng.between(1, 4)} ohm/km\n")
  }

  for id in 0..12 { text.add("cabinet L{id} 999 terminals\n") }
  sizes = read_design(text).sizes
  var first = 1
  for to in 0..12 {
    for from in [to - 3, if to % 3 > 0 { to - 1 } else { -1 }] {
      if from < 0 { continue }
      if rng.chance(0.5) {
        text.add("stretch L{from} L{to} {100 * rng.between(1, 5)} m\n")
      }

      for _ in 0..rng.below(3) {
        size = sizes[rng.below(4)]
        terminals = "{first}-{first + size.cores - 1}"
        text.add("cable C{first} {size.name} {100 * rng.between(1, 5)} m")
        text.add(" L{from}:{terminals} L{to}:{terminals}\n")
        first += size.cores
      }
    }
  }

  var places = List.filled_by(12, id => id)
  for id in 0..rng.between(1, 6) {
    rng.shuffle(edit places)
    kind = ["signal", "signal", "signal", "track", "power"][rng.below(5)]
    text.add("circuit S{id} {kind} L{places[0]} L{places[1]} {rng.between(1, 3)} wires")
    text.add(" {rng.between(10, 60)} ohm\n")
    for place in places[2..rng.between(2, 4)] {
      text.add("tap S{id} L{place} {rng.between(5, 40)} ohm\n")
    }
  }

  read_design(text)
}

test "no cable is ordered on a small site if one beside it could take its circuits" {
  set_time_limit(120s)
  sites = each(Sites.all)
  var rng = random.new(1), refused = 0
  for _ in 0..2000 {
    refused += check_order(make_plan(sites.draw(edit rng, cabinets: 4, new_circuits: 8)))
  }

  expect refused > 100
}

test "no cable is ordered in a yard if one beside it could take its circuits, even if a search gives up" {
  set_time_limit(120s)
  var rng = random.new(1), refused = 0
  for _ in 0..500 {
    site = cabled_yard(edit rng)
    refused += check_order(make_plan(site, Allowance {
      without_laying: Effort(rng.below(1 << rng.between(8, 20))),
      cheaper_route: Effort(rng.below(1 << rng.between(8, 20))),
    }))
  }

  expect refused > 100
}
