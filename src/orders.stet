// Checks a plan's new cables against the design. The audit takes a cable's size and length as
// given, so this is what its resistances rest on.
import ./audit { fault }
import ./design { Cable, Design, Stretch }
import ./safety

pub fn check_new_cables(before: Design, after: Design) {
  claim if succeeds { safety.orders_fairly(before, after) }

  check_names(after.cables)
  carried = audit.circuits_by_cable(after)
  for id, cable in after.cables {
    if id < before.cables.size { continue }
    check_size(before, cable)
    check_length(before, cable)
    if not carried[id].any(circuit => before.circuits.get(circuit)?.is_wired() == false) {
      fail fault("{cable.name} is ordered, but carries nothing")
    }
  }
}

fn check_names(cables: [Cable]) {
  claim if succeeds {
    every id, cable in cables {
      every earlier in 0..id { cables[earlier].name != cable.name }
    }
  }

  var names = Set<Text>()
  for cable in cables {
    if names.has(cable.name) { fail fault("two cables are named {cable.name}") }
    names.add(cable.name)
  }
}

fn check_size(site: Design, cable: Cable) {
  claim if succeeds { safety.can_be_ordered(site, cable) }

  if not site.sizes.has(cable.size) or cable.size.is_obsolete or not cable.faulty.is_empty() {
    fail fault("{cable.name} isn't a cable that can be ordered")
  }
}

fn check_length(site: Design, cable: Cable) {
  claim if succeeds { safety.fits_its_stretch(site, cable) }

  metres = length_to_lay(site, cable.stretch())
    else fail fault("{cable.name} lies where no cable may be laid")
  if cable.metres != metres {
    fail fault("{cable.name} is {cable.metres} m, not {metres} m")
  }
}

// The network picks the length too, in its own way, so that one slip can't change both.
fn length_to_lay(site: Design, way: Stretch) -> Int? {
  if site.stretches.first_where(listed => listed.joins(way.from, way.to)) is some(listed) {
    return site.slack.added_to(listed.metres)
  }

  site.cables.filter(laid => laid.stretch().joins(way.from, way.to)).map(laid => laid.metres).max()
}
