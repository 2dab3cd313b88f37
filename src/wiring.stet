// Turns routes into wiring, by choosing the numbered cores.
import ./design { Core, Design, Wire }
import ./network { Network }
import ./spares

// Circuits take the lowest spare cores, in the order that they're listed.
pub fn wire_up(before: Design, network: Network) -> Design {
  var after = copy before
  spare = spares.spare_cores(after)
  var taken = List.filled(after.cables.size, 0)
  for id, circuit in before.circuits {
    route = network.routes.get(id) else continue
    after.circuits[id].wires = List.filled_by(circuit.wire_count, wire => {
      route.map(cable => Core { cable, number: spare[cable][taken[cable] + wire] })
    })

    for cable in route {
      taken[cable] += after.cables[cable].size.cores_for(circuit.wire_count)
    }
  }

  after
}
