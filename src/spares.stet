// Which cores are still free for a circuit.
import ./audit { CoreUses }
import ./design { Cable, CableId, Core, Count }

// Half of a twisted pair is never offered to another circuit, so it isn't a spare.
pub fn is_spare(cable: Cable, core: Core, carried: CoreUses) -> Bool {
  is_free(cable, core, carried)
    and (not cable.size.is_paired or is_free(cable, core.twin(), carried))
}

fn is_free(cable: Cable, core: Core, carried: CoreUses) -> Bool {
  not carried.has(core) and not cable.faulty.has(core.number)
}
