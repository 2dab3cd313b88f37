// The hops that the rules offer a circuit, with the network as it is.
import ./design { CabinetId, CableId, Circuit, Design, KindId }
import ./hops { Cost, Hop, ProposalId, SpanId }
import ./network { Network }
import ./sizing { Demand, copper }

// Every way that the rules let this circuit leave a cabinet, given each cabinet's free terminals.
pub fn hops_from(
  design: Design,
  network: Network,
  circuit: Circuit,
  cabinet: CabinetId,
  free: [Int],
) -> List<Hop> {
  var hops = List<Hop>()

  // That's enough to lay a cable and to join one, in every size.
  hops.reserve(2 * network.spans_at[cabinet].size * design.sizes.size)
  for id in network.spans_at[cabinet] {
    span = network.spans[id]
    to = span.stretch.far_end(cabinet)
    for cable in span.cables {
      if existing_hop(design, network, circuit, cable, to) is some(hop) { hops.push(hop) }
    }

    for proposal in span.proposals {
      offer_joining(design, network, circuit, proposal, to, edit hops)
    }

    offer_laying(design, network, circuit, id, to, edit hops)
  }

  hops.retain(hop => hop.terminals <= min(free[cabinet], free[hop.to]))
  hops
}

// This is inline because a cabinet may have thousands of cables.
pub inline fn existing_hop(
  design: Design,
  network: Network,
  circuit: Circuit,
  id: CableId,
  to: CabinetId,
) -> Hop? {
  cable = design.cables[id]
  if design.kinds[circuit.kind].needs_twisted_pairs and not cable.size.is_paired { return none }
  if not network.has_cores(design, id, cable.size.cores_for(circuit.wire_count)) { return none }

  // A circuit that's in the cable already suits the others there, and may join itself even if its
  // kind is alone.
  cost = if circuit.has_old_wire_in(id) {
    Cost { metres: cable.metres }
  } else {
    try cost_of_sharing(design, circuit, network.rooms[id].load.kinds, cable.metres)
  }

  resistance = circuit.resistance_in(cable.size, cable.metres)
  Hop { to, way: :existing(id), resistance, cost }
}

fn offer_joining(
  design: Design,
  network: Network,
  circuit: Circuit,
  id: ProposalId,
  to: CabinetId,
  edit hops: List<Hop>,
) {
  proposal = network.proposals[id]
  if proposal.is_canceled() { return }

  metres = proposal.stretch.metres
  cost = cost_of_sharing(design, circuit, proposal.load.kinds, metres) else return
  demand = proposal.load.demand.plus(design, circuit)
  current = design.sizes[proposal.size]
  had = copper(current, metres)
  for size_id, size in design.sizes {
    if not demand.is_met_by(size, design.spares) { continue }
    hops.push(Hop {
      to,
      way: :join(id, size_id),
      resistance: circuit.resistance_in(size, metres),
      // A saving earns no credit, since the search can't take a negative cost.
      cost: Cost { ..cost, new_copper: max(copper(size, metres) - had, 0) },
      terminals: size.cores - current.cores,
    })
  }
}

fn offer_laying(
  design: Design,
  network: Network,
  circuit: Circuit,
  id: SpanId,
  to: CabinetId,
  edit hops: List<Hop>,
) {
  metres = network.spans[id].stretch.metres
  demand = Demand {}.plus(design, circuit)
  for size_id, size in design.sizes {
    if not demand.is_met_by(size, design.spares) { continue }
    hops.push(Hop {
      to,
      way: :lay(id, size_id),
      resistance: circuit.resistance_in(size, metres),
      cost: Cost { new_metres: metres, new_copper: copper(size, metres), metres },
      terminals: size.cores,
    })
  }
}

// The cost of a cable that already carries these kinds, or none if the circuit may not join them.
fn cost_of_sharing(design: Design, circuit: Circuit, kinds: [KindId], metres: Int) -> Cost? {
  if not kinds.all(kind => design.may_share(kind, circuit.kind)) { return none }
  Cost { metres, narrowed: if kinds.has(circuit.kind) { 0 } else { 1 } }
}
