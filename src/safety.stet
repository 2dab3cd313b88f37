// The safety rules, said as plainly as possible. None of this runs. The audit checks the same rules
// quickly, and is proved to pass nothing that breaks them.
import ./design { CabinetId, Cable, Circuit, Core, Design }

pub spec fn is_safe(design: Design) -> Bool {
  no_core_is_shared(design)
    and no_terminal_is_shared(design)
    and cables_are_compatible(design)
    and every circuit in design.circuits {
      is_unbroken(design, circuit) and is_within_limit(design, circuit)
    }
}

pub spec fn no_core_is_shared(design: Design) -> Bool {
  every a, one in design.circuits {
    every b, other in design.circuits {
      every v, wire in one.wires {
        every w, other_wire in other.wires {
          every core in wire {
            if other_wire.has(core) { a == b and v == w }
          }
        }
      }
    }
  }
}

// A terminal holds one core at most, and none if it's reserved. Since a core carries one circuit at
// most, so does a terminal.
pub spec fn no_terminal_is_shared(design: Design) -> Bool {
  every a, cable in design.cables {
    every side, end in cable.ends {
      every i, terminal in end.terminals {
        not is_reserved(design, end.cabinet, terminal) and every b, other in design.cables {
          every other_side, other_end in other.ends {
            every j, other_terminal in other_end.terminals {
              if end.cabinet == other_end.cabinet and terminal == other_terminal {
                a == b and side == other_side and i == j
              }
            }
          }
        }
      }
    }
  }
}

pub spec fn is_reserved(design: Design, cabinet: CabinetId, terminal: Int) -> Bool {
  design.cabinets.get(cabinet) is some(found) and found.reserved.has(terminal)
}

pub spec fn cables_are_compatible(design: Design) -> Bool {
  every a, one in design.circuits {
    every b, other in design.circuits {
      every cable in 0..design.cables.size {
        if a != b and runs_in(one, cable) and runs_in(other, cable) {
          are_compatible(design, one, other)
        }
      }
    }
  }
}

pub spec fn runs_in(circuit: Circuit, cable: Int) -> Bool {
  any wire in circuit.wires {
    any core in wire { core.cable == cable }
  }
}

pub spec fn are_compatible(design: Design, one: Circuit, other: Circuit) -> Bool {
  if one.kind != other.kind { return design.sharing.has((one.kind, other.kind)) }
  design.kinds.get(one.kind) is some(kind) and not kind.needs_own_cable
}

// The circuit has all of its wires or none, and each leads from one of its ends to the other.
pub spec fn is_unbroken(design: Design, circuit: Circuit) -> Bool {
  (circuit.wires.size == 0 or circuit.wires.size == circuit.wire_count)
    and every wire in circuit.wires { leads_to(design.cables, circuit.from, wire) == circuit.to }
}

// Where these cores lead, if each one is sound and begins in the cabinet where the one before ends.
pub spec fn leads_to(cables: [Cable], start: CabinetId, cores: [Core]) -> CabinetId? {
  core = cores.last() else return start
  here = try leads_to(cables, start, cores[..cores.size - 1])
  cable = try cables.get(core.cable)
  if core.number > cable.size.cores or cable.faulty.has(core.number) { return none }
  if here == cable.ends[0].cabinet { return cable.ends[1].cabinet }
  if here == cable.ends[1].cabinet { return cable.ends[0].cabinet }
  none
}

pub spec fn is_within_limit(design: Design, circuit: Circuit) -> Bool {
  is_at_most(design.cables, circuit.wires, circuit.limit_ohms.units * 1000)
}

// No wire is over the limit, and nor is the loop that any two of them make.
pub spec fn is_at_most(cables: [Cable], wires: [List<Core>], limit: Int) -> Bool {
  every v, out in wires {
    microohms(cables, out) <= limit and every w, back in wires {
      if v != w { microohms(cables, out) + microohms(cables, back) <= limit }
    }
  }
}

pub spec fn microohms(cables: [Cable], wire: [Core]) -> Int {
  wire.sum(core => if cables.get(core.cable) is some(cable) {
    cable.size.ohms_per_km.units * cable.metres
  } else {
    0
  })
}

// Every cable that a new circuit runs in is left with the spares that the company requires.
pub spec fn keeps_spares(before: Design, after: Design) -> Bool {
  every index, circuit in after.circuits {
    every id, cable in after.cables {
      if before.circuits.get(index) is some(was) and was.wires.size == 0 and runs_in(circuit, id) {
        has_required_spares(after, id, cable)
      }
    }
  }
}

pub spec fn has_required_spares(design: Design, id: Int, cable: Cable) -> Bool {
  left = spare_count(design, id, cable)
  left >= design.spares.minimum and left * 100 >= cable.size.cores * design.spares.percent
}

pub spec fn spare_count(design: Design, id: Int, cable: Cable) -> Int {
  range_list(1, cable.size.cores + 1).count(number => is_spare(design, id, cable, number))
}

pub spec fn is_spare(design: Design, id: Int, cable: Cable, number: Int) -> Bool {
  if not cable.size.is_paired { return is_free(design, id, cable, number) }
  pair = (number + 1) / 2
  is_free(design, id, cable, 2 * pair - 1) and is_free(design, id, cable, 2 * pair)
}

pub spec fn is_free(design: Design, id: Int, cable: Cable, number: Int) -> Bool {
  not cable.faulty.has(number) and every circuit in design.circuits {
    every wire in circuit.wires {
      every core in wire { core.cable != id or core.number != number }
    }
  }
}
