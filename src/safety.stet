// The safety rules, said as plainly as possible. None of this runs. The audit and the plan check
// the same rules quickly, and are proved to pass nothing that breaks them. Nothing here may call
// their code, or one slip would change both a rule and its check.
import ./design { CabinetId, Cable, Circuit, CircuitId, Core, Design, SlackRule, Tap }
import ./plan { Obstacle }

pub spec fn is_safe(design: Design) -> Bool {
  no_core_is_shared(design)
    and no_terminal_is_shared(design)
    and (every cable in design.cables { is_terminated(design, cable) })
    and cables_are_compatible(design)
    and every circuit in design.circuits {
      is_unbroken(design, circuit, circuit.wires)
        and is_unbroken(design, circuit, circuit.old_wires)
        and (every wire in circuit.wires { avoids_faults(design.cables, wire) })
        and is_within_limit(design, circuit)
        and has_sound_taps(design, circuit)
    }
}

pub spec fn wires_of(circuit: Circuit, is_old: Bool) -> [List<Core>] {
  if is_old { circuit.old_wires } else { circuit.wires }
}

// A core carries one wire at most, old or not, and only once.
pub spec fn no_core_is_shared(design: Design) -> Bool {
  every a, one in design.circuits {
    every b, other in design.circuits {
      meet_only_if(a == b, one.wires, other.wires)
        and meet_only_if(a == b, one.old_wires, other.old_wires)
        and meet_only_if(false, one.wires, other.old_wires)
    }
  }
}

// A core is in both lists only if they're the same list, and then only in one place.
pub spec fn meet_only_if(is_same_list: Bool, wires: [List<Core>], others: [List<Core>]) -> Bool {
  every v, wire in wires {
    every w, other_wire in others {
      every i, core in wire {
        every j, other_core in other_wire {
          if core == other_core { is_same_list and v == w and i == j }
        }
      }
    }
  }
}

// A terminal holds one core at most, and none if it's reserved. Since a core carries one circuit at
// most, so does a terminal.
pub spec fn no_terminal_is_shared(design: Design) -> Bool {
  every a, cable in design.cables {
    every side, end in cable.ends {
      every i, terminal in end.terminals {
        not is_reserved(design, end.cabinet, terminal) and every b, other in design.cables {
          every other_side, other_end in other.ends {
            every j, other_terminal in other_end.terminals {
              if end.cabinet == other_end.cabinet and terminal == other_terminal {
                a == b and side == other_side and i == j
              }
            }
          }
        }
      }
    }
  }
}

// It joins two cabinets, and each of them has a terminal for every core.
pub spec fn is_terminated(design: Design, cable: Cable) -> Bool {
  cable.ends[0].cabinet != cable.ends[1].cabinet and every end in cable.ends {
    design.cabinets.get(end.cabinet) is some(cabinet)
      and end.terminals.size == cable.size.cores
      and every terminal in end.terminals { 1 <= terminal <= cabinet.terminals }
  }
}

// The terminal that holds this core in this cabinet, if it ends there.
pub spec fn terminal_at(cables: [Cable], core: Core, cabinet: CabinetId) -> Int? {
  cable = try cables.get(core.cable)
  if cabinet == cable.ends[0].cabinet { return cable.ends[0].terminals.get(core.number - 1) }
  if cabinet == cable.ends[1].cabinet { return cable.ends[1].terminals.get(core.number - 1) }
  none
}

pub spec fn is_reserved(design: Design, cabinet: CabinetId, terminal: Int) -> Bool {
  design.cabinets.get(cabinet) is some(found) and found.reserved.has(terminal)
}

pub spec fn cables_are_compatible(design: Design) -> Bool {
  every a, one in design.circuits {
    every b, other in design.circuits {
      every cable in 0..design.cables.size {
        if a != b and is_live_in(one, cable) and is_live_in(other, cable) {
          are_compatible(design, one, other)
        }
      }
    }
  }
}

pub spec fn is_live_in(circuit: Circuit, cable: Int) -> Bool {
  runs_in(circuit.wires, cable) or runs_in(circuit.old_wires, cable)
}

pub spec fn runs_in(wires: [List<Core>], cable: Int) -> Bool {
  any wire in wires {
    any core in wire { core.cable == cable }
  }
}

pub spec fn are_compatible(design: Design, one: Circuit, other: Circuit) -> Bool {
  if one.kind != other.kind { return design.sharing.has((one.kind, other.kind)) }
  design.kinds.get(one.kind) is some(kind) and not kind.needs_own_cable
}

// These are all of the circuit's wires or none, and each leads from one of its ends to the other.
pub spec fn is_unbroken(design: Design, circuit: Circuit, wires: [List<Core>]) -> Bool {
  (wires.size == 0 or wires.size == circuit.wire_count)
    and every wire in wires { leads_to(design.cables, circuit.from, wire) == circuit.to }
}

// Where these cores lead, if each one exists and begins in the cabinet where the one before ends.
pub spec fn leads_to(cables: [Cable], start: CabinetId, cores: [Core]) -> CabinetId? {
  core = cores.last() else return start
  here = try leads_to(cables, start, cores[..cores.size - 1])
  cable = try cables.get(core.cable)
  if core.number > cable.size.cores { return none }
  if here == cable.ends[0].cabinet { return cable.ends[1].cabinet }
  if here == cable.ends[1].cabinet { return cable.ends[0].cabinet }
  none
}

pub spec fn avoids_faults(cables: [Cable], wire: [Core]) -> Bool {
  every core in wire {
    cables.get(core.cable) is some(cable) and not cable.faulty.has(core.number)
  }
}

pub spec fn is_within_limit(design: Design, circuit: Circuit) -> Bool {
  is_at_most(design.cables, circuit.wires, circuit.limit_ohms.units * 1000)
}

// No wire is over the limit, and nor is the loop that any two of them make.
pub spec fn is_at_most(cables: [Cable], wires: [List<Core>], limit: Int) -> Bool {
  every v, out in wires {
    microohms(cables, out) <= limit and every w, back in wires {
      if v != w { microohms(cables, out) + microohms(cables, back) <= limit }
    }
  }
}

pub spec fn microohms(cables: [Cable], wire: [Core]) -> Int {
  wire.sum(core => if cables.get(core.cable) is some(cable) {
    cable.size.ohms_per_km.units * cable.metres
  } else {
    0
  })
}

// The wires feed every tap, if there are any, and nothing is tapped on wires that aren't there.
pub spec fn has_sound_taps(design: Design, circuit: Circuit) -> Bool {
  (every tap in circuit.taps {
    feeds(design.cables, circuit, tap) and (circuit.wires.size > 0 or not tap.is_connected)
  })
    and every cabinet in circuit.old_taps {
      circuit.old_wires.size > 0
        and all_pass(design.cables, circuit.from, circuit.old_wires, cabinet)
    }
}

// Every wire passes the tap. As far as there, none is over its limit, and nor is any loop of two.
pub spec fn feeds(cables: [Cable], circuit: Circuit, tap: Tap) -> Bool {
  limit = tap.limit_ohms.units * 1000
  all_pass(cables, circuit.from, circuit.wires, tap.cabinet) and every v, out in circuit.wires {
    every i in 0..out.size + 1 {
      if first_arrives(cables, circuit.from, out, i, tap.cabinet) {
        microohms(cables, out[..i]) <= limit and every w, back in circuit.wires {
          every j in 0..back.size + 1 {
            if v != w and first_arrives(cables, circuit.from, back, j, tap.cabinet) {
              microohms(cables, out[..i]) + microohms(cables, back[..j]) <= limit
            }
          }
        }
      }
    }
  }
}

pub spec fn all_pass(
  cables: [Cable],
  start: CabinetId,
  wires: [List<Core>],
  cabinet: CabinetId,
) -> Bool {
  every wire in wires {
    any cores in 0..wire.size + 1 { first_arrives(cables, start, wire, cores, cabinet) }
  }
}

// The wire is in this cabinet after so many of its cores, and hasn't been there before.
pub spec fn first_arrives(
  cables: [Cable],
  start: CabinetId,
  wire: [Core],
  cores: Int,
  cabinet: CabinetId,
) -> Bool {
  0 <= cores <= wire.size
    and leads_to(cables, start, wire[..cores]) == cabinet
    and every fewer in 0..cores { leads_to(cables, start, wire[..fewer]) != cabinet }
}

// The site and the company's rules are as they were, and so is every cable and every wire. No
// circuit has been added, dropped or given other requirements. Each that has wires has all its
// taps.
pub spec fn keeps_existing(before: Design, after: Design) -> Bool {
  has_same_site(before, after)
    and after.cables.size >= before.cables.size
    and after.circuits.size == before.circuits.size
    and (every id, cable in before.cables { after.cables[id] == cable })
    and every id, was in before.circuits { keeps_circuit(was, after.circuits[id]) }
}

pub spec fn has_same_site(before: Design, after: Design) -> Bool {
  after.spares == before.spares
    and after.slack == before.slack
    and after.kinds == before.kinds
    and after.sharing == before.sharing
    and after.sizes == before.sizes
    and after.cabinets == before.cabinets
    and after.stretches == before.stretches
}

pub spec fn keeps_circuit(was: Circuit, now: Circuit) -> Bool {
  now.name == was.name
    and now.kind == was.kind
    and now.from == was.from
    and now.to == was.to
    and now.wire_count == was.wire_count
    and now.limit_ohms == was.limit_ohms
    and (was.wires.size == 0 or now.wires == was.wires)
    and now.old_wires == was.old_wires
    and now.old_taps == was.old_taps
    and now.taps.size == was.taps.size
    and every index, tap in now.taps {
      tap.cabinet == was.taps[index].cabinet
        and tap.limit_ohms == was.taps[index].limit_ohms
        and tap.is_connected == (now.wires.size > 0)
        and (tap.is_connected or not was.taps[index].is_connected)
    }
}

// Each new cable can be bought and laid, carries a new circuit, and can't be mistaken for another.
pub spec fn orders_fairly(before: Design, after: Design) -> Bool {
  every id, cable in after.cables {
    if id >= before.cables.size {
      can_be_ordered(before, cable)
        and fits_its_stretch(before, cable)
        and carries_new_circuit(before, after, id)
        and every earlier in 0..id { after.cables[earlier].name != cable.name }
    }
  }
}

pub spec fn carries_new_circuit(before: Design, after: Design, cable: Int) -> Bool {
  any id, circuit in after.circuits { is_new_circuit(before, id) and runs_in(circuit.wires, cable) }
}

pub spec fn can_be_ordered(site: Design, cable: Cable) -> Bool {
  cable.faulty.size == 0 and any size in site.sizes { size == cable.size and not size.is_obsolete }
}

// It's as long as the stretch that's listed for it and its slack, or if none is, as the longest
// cable beside it.
pub spec fn fits_its_stretch(site: Design, cable: Cable) -> Bool {
  if any way in site.stretches { joins(cable, way.from, way.to) } {
    any way in site.stretches {
      joins(cable, way.from, way.to) and has_its_slack(site.slack, way.metres, cable.metres)
    }
  } else {
    (any laid in site.cables { is_beside(cable, laid) and cable.metres == laid.metres })
      and every laid in site.cables {
        if is_beside(cable, laid) { cable.metres >= laid.metres }
      }
  }
}

// Apart from the stretch and the fixed metres, it has the fewest that make up the percentage.
pub spec fn has_its_slack(rule: SlackRule, surveyed: Int, metres: Int) -> Bool {
  share = metres - surveyed - rule.metres
  (share - 1) * 100 < surveyed * rule.percent <= share * 100
}

pub spec fn is_beside(cable: Cable, other: Cable) -> Bool {
  joins(cable, other.ends[0].cabinet, other.ends[1].cabinet)
}

pub spec fn joins(cable: Cable, one: CabinetId, other: CabinetId) -> Bool {
  (cable.ends[0].cabinet == one and cable.ends[1].cabinet == other)
    or (cable.ends[0].cabinet == other and cable.ends[1].cabinet == one)
}

// Each circuit that was asked for has all of its wires, or else has none and is reported.
pub spec fn accounts_for_all(
  before: Design,
  after: Design,
  unrouted: Map<CircuitId, Obstacle>,
) -> Bool {
  every id, wanted in before.circuits {
    after.circuits.get(id) is some(circuit)
      and circuit.wires.size == if unrouted.has(id) { 0 } else { wanted.wire_count }
  }
}

pub spec fn is_new_circuit(before: Design, id: Int) -> Bool {
  before.circuits.get(id) is some(was) and was.wires.size == 0
}

pub spec fn keeps_taps_in_order(before: Design, after: Design) -> Bool {
  every id, circuit in after.circuits {
    if is_new_circuit(before, id) and circuit.taps.size > 0 {
      every wire in circuit.wires { passes_taps_in_order(after.cables, circuit, wire) }
    }
  }
}

// The wire is never in one cabinet twice, and is at each tap after the one that's listed before it.
pub spec fn passes_taps_in_order(cables: [Cable], circuit: Circuit, wire: [Core]) -> Bool {
  every i in 0..wire.size + 1 {
    every j in 0..wire.size + 1 {
      here = leads_to(cables, circuit.from, wire[..i])
      there = leads_to(cables, circuit.from, wire[..j])
      (i == j or here != there) and every next in 1..circuit.taps.size {
        if here == circuit.taps[next - 1].cabinet and there == circuit.taps[next].cabinet { i < j }
      }
    }
  }
}

pub spec fn keeps_pairs_together(before: Design, after: Design) -> Bool {
  every id, circuit in after.circuits {
    if is_new_circuit(before, id) { has_pairs_together(after, circuit) }
  }
}

// Any two of its wires run in the same cables. In a paired cable, wires 1 and 2 are twisted
// together, then 3 and 4, and so on. A kind that needs twisted pairs runs in no other cable.
pub spec fn has_pairs_together(design: Design, circuit: Circuit) -> Bool {
  every v, wire in circuit.wires {
    every w, other in circuit.wires {
      wire.size == other.size and every step, core in wire {
        core.cable == other[step].cable
          and if is_paired(design, core.cable) {
            if v % 2 == 0 and w == v + 1 { is_one_pair(core, other[step]) }
          } else {
            design.kinds.get(circuit.kind) is some(kind) and not kind.needs_twisted_pairs
          }
      }
    }
  }
}

// A twisted pair that a new circuit uses has no faulty core, and carries no other circuit and no
// old wire, even one of its own.
pub spec fn shares_no_pair(before: Design, after: Design) -> Bool {
  every id, circuit in after.circuits {
    if is_new_circuit(before, id) {
      every wire in circuit.wires {
        every core in wire {
          if is_paired(after, core.cable) { has_pair_to_itself(after, id, core) }
        }
      }
    }
  }
}

pub spec fn has_pair_to_itself(design: Design, id: Int, core: Core) -> Bool {
  pair = pair_number(core)
  design.cables.get(core.cable) is some(cable)
    and not cable.faulty.has(2 * pair - 1)
    and not cable.faulty.has(2 * pair)
    and every other_id, other in design.circuits {
      (other_id == id or keeps_off_pair(other.wires, core))
        and keeps_off_pair(other.old_wires, core)
    }
}

pub spec fn keeps_off_pair(wires: [List<Core>], core: Core) -> Bool {
  every wire in wires {
    every neighbor in wire { not is_one_pair(core, neighbor) }
  }
}

pub spec fn is_paired(design: Design, id: Int) -> Bool {
  design.cables.get(id) is some(cable) and cable.size.is_paired
}

pub spec fn is_one_pair(one: Core, other: Core) -> Bool {
  one.cable == other.cable and pair_number(one) == pair_number(other)
}

pub spec fn pair_number(core: Core) -> Int { (core.number + 1).floor_div(2) }

// Every cable that a new circuit runs in is left with the spares that the company requires.
pub spec fn keeps_spares(before: Design, after: Design) -> Bool {
  every index, circuit in after.circuits {
    every id, cable in after.cables {
      if is_new_circuit(before, index) and runs_in(circuit.wires, id) {
        has_required_spares(after, id, cable)
      }
    }
  }
}

pub spec fn has_required_spares(design: Design, id: Int, cable: Cable) -> Bool {
  left = spare_count(design, id, cable)
  left >= design.spares.minimum and left * 100 >= cable.size.cores * design.spares.percent
}

pub spec fn spare_count(design: Design, id: Int, cable: Cable) -> Int {
  range_list(1, cable.size.cores + 1).count(number => is_spare(design, id, cable, number))
}

pub spec fn is_spare(design: Design, id: Int, cable: Cable, number: Int) -> Bool {
  if not cable.size.is_paired { return is_free(design, id, cable, number) }
  pair = (number + 1) / 2
  is_free(design, id, cable, 2 * pair - 1) and is_free(design, id, cable, 2 * pair)
}

pub spec fn is_free(design: Design, id: Int, cable: Cable, number: Int) -> Bool {
  not cable.faulty.has(number) and every circuit in design.circuits {
    keeps_off(circuit.wires, id, number) and keeps_off(circuit.old_wires, id, number)
  }
}

pub spec fn keeps_off(wires: [List<Core>], cable: Int, number: Int) -> Bool {
  every wire in wires {
    every core in wire { core.cable != cable or core.number != number }
  }
}
