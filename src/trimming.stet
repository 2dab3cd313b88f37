// Takes what it can off the cable order, with every circuit keeping its path.
//
// A route was chosen, and its margins shared out, before it was known what else its cables would
// carry. So once every circuit has a route, the real margins go first to doing without cables, and
// then to making the rest lighter.
import ./design { CableId, CableSize, Design, SizeId, Stretch }
import ./hops { ProposalId }
import ./network { Network, Proposal }
import ./offers
import ./sizing { Demand, copper }

// Afterward no proposal is canceled, and a circuit that joins one can't make it any thinner.
pub fn trim_cable_order(design: Design, edit network: Network) {
  ids = List.filled_by(network.proposals.size, id => ProposalId(id))
  trim(design, edit network, to_cancel: ids, to_lighten: ids)
  network.drop_canceled()
}

// One cable's change may leave a margin or terminals for another that has had its turn.
pub fn trim(
  design: Design,
  edit network: Network,
  to_cancel: [ProposalId],
  to_lighten: [ProposalId],
) {
  while cancel_needless(design, edit network, to_cancel)
    or fit_each(design, edit network, to_lighten, :lightest) {}
}

// Moves each proposal's circuits into an existing cable beside it, if one can take them all.
// Returns whether any moved.
fn cancel_needless(design: Design, edit network: Network, ids: [ProposalId]) -> Bool {
  var has_changed = false
  for id in ids {
    if network.proposals[id].is_canceled() { continue }
    beside = network.spans[network.proposals[id].span].cables
    cable = beside.first_where(cable => can_replace(design, network, cable, id)) else continue
    network.move_circuits(design, id, cable)
    has_changed = true
  }

  has_changed
}

// Whether an existing cable could take all of a proposal's circuits, which already suit each other.
fn can_replace(design: Design, network: Network, cable: CableId, id: ProposalId) -> Bool {
  Proposal { stretch, size, load, .. } = network.proposals[id]
  network.has_cores(design, cable, load.demand.cores_in(design.cables[cable].size))
    and load.circuits.all(carried => {
      circuit = design.circuits[carried]
      hop = offers.existing_hop(design, network, circuit, cable, stretch.to) else return false
      had = circuit.resistance_in(design.sizes[size], stretch.metres)
      hop.resistance - had <= network.margin(design, carried, id)
    })
}

// Which size is best for a proposal: the one with the least copper, or with the fewest cores.
pub type Fit = lightest | slimmest

// Lower is better. Of two that are as slim, the thicker leaves more of a margin.
fn Fit.rank(self, size: CableSize) -> (i128, Int) {
  match self {
    :lightest => (copper(size, 1), 0)
    :slimmest => (size.cores, size.ohms_per_km.units)
  }
}

// Gives each proposal the best size that the real margins allow. Returns whether any size changed.
pub fn fit_each(design: Design, edit network: Network, ids: [ProposalId], fit: Fit) -> Bool {
  var has_changed = false
  for id in ids {
    if network.proposals[id].is_canceled() { continue }
    size = best_size(design, network, id, fit)
    if size != network.proposals[id].size { has_changed = true }
    network.resize(design, id, size)
  }

  has_changed
}

fn best_size(design: Design, network: Network, id: ProposalId, fit: Fit) -> SizeId {
  proposal = network.proposals[id]
  current = design.sizes[proposal.size]
  Stretch { from, to, metres } = proposal.stretch
  var demand = Demand { ..proposal.load.demand, max_milliohms_per_km: none }
  for circuit in proposal.load.circuits {
    to_spare =
      Int(network.margin(design, circuit, id) / (metres * design.circuits[circuit].wires_in_loop()))
    demand.limit_resistance(current.ohms_per_km.units + to_spare)
  }

  max_cores = current.cores + min(network.free_terminals[from], network.free_terminals[to])
  var best = proposal.size
  for size_id, size in design.sizes {
    fits = size.cores <= max_cores and demand.is_met_by(size, design.spares)
    if fits and fit.rank(size) < fit.rank(design.sizes[best]) { best = size_id }
  }

  best
}
