// Turns routes into wiring, by choosing the numbered terminals and cores.
import ./design { Cable, CableEnd, CableId, Core, Design }
import ./network { Carrier, Network }
import ./spares
import ./terminals

// Circuits take the lowest spare cores, in the order that they're listed.
pub fn wire_up(before: Design, network: Network) -> Design {
  var after = copy before
  after.cables.append(new_cables(before, network))
  spare = spares.spare_cores(after)
  var taken = List.filled(after.cables.size, 0)
  for id, circuit in before.circuits {
    carriers = network.routes.get(id) else continue
    route = carriers.map(carrier => cable_id(before, carrier))
    after.circuits[id].wires = List.filled_by(circuit.wire_count, wire => {
      route.map(cable => Core { cable, number: spare[cable][taken[cable] + wire] })
    })

    for cable in route {
      taken[cable] += after.cables[cable].size.cores_for(circuit.wire_count)
    }
  }

  for edit circuit in after.circuits { circuit.taps = circuit.taps_on(circuit.wires) }
  after
}

// The new cables are listed after the existing ones.
fn cable_id(before: Design, carrier: Carrier) -> CableId {
  match carrier {
    :existing(id) => id
    :proposed(id) => before.cables.size + id
  }
}

// They're named N1, N2 and so on, apart from any of those names that's in use.
fn new_cables(design: Design, network: Network) -> List<Cable> {
  names = Set.of(design.cables.map(cable => cable.name))
  var free = terminals.free_runs(design), cables = List<Cable>(), serial = 1
  for proposal in network.proposals {
    while names.has("N{serial}") { serial += 1 }
    size = design.sizes[proposal.size]
    (from, to) = (proposal.stretch.from, proposal.stretch.to)
    start = CableEnd { cabinet: from, terminals: terminals.allocate(edit free[from], size.cores) }
    end = CableEnd { cabinet: to, terminals: terminals.allocate(edit free[to], size.cores) }
    cables.push(Cable {
      name: "N{serial}",
      size,
      metres: proposal.stretch.metres,
      ends: [start, end],
    })

    serial += 1
  }

  cables
}
