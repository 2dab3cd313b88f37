// Tries a circuit that was left out in the place of one that has a route.
import ./design { CircuitId, Design }
import ./hops { Cost, Hop, total }
import ./network { Network, Removal }
import ./trimming { fit_each, trim }

// Returns whether the circuit got its rival's place. If not, the network is as it was.
//
// `find_route` is given the network without the rival, and the metres of cable that this has saved.
// The cables that the rival leaves get all of their other circuits' margins, so no other cable may
// be able to get thinner. `trim_cable_order` leaves the network like that, and so does this.
pub fn try_swap(
  design: Design,
  edit network: Network,
  circuit: CircuitId,
  rival: CircuitId,
  find_route: fn(Network, Int) -> List<Hop>?,
) -> Bool {
  // Fewer cores free some terminals, but may use up a margin, so the sizes are first tried as they
  // are.
  for must_slim in [false, true] {
    var removal = network.remove_route(design, rival)
    vacated = removal.sizes.keys()
    if not must_slim or fit_each(design, edit network, vacated, :slimmest) {
      network.loosen(design, Set.of(vacated))
      if find_route(network, removal.saving.new_metres) is some(hops) {
        network.replace_route(design, edit removal, circuit, hops)
        if trims_to_no_more(design, edit network, removal) { return true }
      }
    }

    network.restore_route(design, removal)
  }

  false
}

// Trims the proposals on both routes, and returns whether they then add nothing to the cable order.
fn trims_to_no_more(design: Design, edit network: Network, removal: Removal) -> Bool {
  had = total(removal.sizes.map((id, size) => network.proposals[id].cost_in(design.sizes[size])))
  added = network.proposed_since(removal)
  changed = removal.sizes.keys() + added
  trim(design, edit network, to_cancel: added, to_lighten: changed)
  kept = changed.filter(id => not network.proposals[id].is_canceled())

  // Each metre's copper is rounded down, and that mustn't break a tie.
  network.cost_to_order(design, kept) <= Cost { ..had, new_copper: had.new_copper + had.new_metres }
}
