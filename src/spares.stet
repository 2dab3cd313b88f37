// Which cores are still free for a circuit.
import ./audit { CoreUses }
import ./design { Cable, CableId, Core, Design }
import ./safety

// The numbers of each cable's spare cores, in order. In a paired cable they come in whole pairs.
pub fn spare_cores(design: Design) -> List<List<Int>> {
  claim result.size == design.cables.size
  claim every id, cable in design.cables {
    result[id].size <= safety.spare_count(design, id, cable)
  }

  carried = audit.core_uses(design)
  var found = List<List<Int>>()
  for id, cable in design.cables { found.push(spares_in(design, id, cable, carried)) }
  found
}

fn spares_in(design: Design, id: CableId, cable: Cable, carried: CoreUses) -> List<Int> {
  proved require audit.lists_every_use(design.circuits, carried)
  claim result.size <= safety.spare_count(design, id, cable)

  var found = List<Int>()
  for number in 1..cable.size.cores + 1 {
    invariant found.size <= range_list(1, number).count(n => safety.is_spare(design, id, cable, n))

    if is_spare(cable, Core { cable: id, number }, carried) { found.push(number) }
  }

  found
}

// Half of a twisted pair is never offered to another circuit, so it isn't a spare.
pub fn is_spare(cable: Cable, core: Core, carried: CoreUses) -> Bool {
  is_free(cable, core, carried)
    and (not cable.size.is_paired or is_free(cable, core.twin(), carried))
}

fn is_free(cable: Cable, core: Core, carried: CoreUses) -> Bool {
  not carried.has(core) and not cable.faulty.has(core.number)
}
