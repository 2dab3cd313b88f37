import random
import ./effort { Allowance }
import ./router { Router }
import ./sites { rough_site }
import ./trimming { trim_cable_order }

fn route_of(site: Design, network: Network, id: CircuitId) -> List<Hop>? {
  var router = Router(site.circuits[id], Allowance {})
  router.find_route(site, network, site.circuits[id])
}

fn routed_as_listed(site: Design) -> Network {
  var network = Network(site)
  for id, circuit in site.circuits {
    if circuit.is_wired() { continue }
    if route_of(site, network, id) is some(hops) { network.add_route(site, id, hops) }
  }

  trim_cable_order(site, edit network)
  network
}

// A cable's circuits and kinds may be listed in another sequence.
fn is_same(one: Network, other: Network) -> Bool {
  (one.routes, one.spans, one.free_terminals) == (other.routes, other.spans, other.free_terminals)
    and one.rooms.map(room => room.load.demand) == other.rooms.map(room => room.load.demand)
    and one.proposals.map(cable => (cable.size, cable.load.demand))
      == other.proposals.map(cable => (cable.size, cable.load.demand))
}

fn can_get_thinner(site: Design, network: Network) -> Bool {
  network.proposals.any(cable => {
    not cable.is_canceled()
      and cable.load.demand.max_milliohms_per_km != site.sizes[cable.size].ohms_per_km.units
  })
}

test "a swap that's refused changes nothing, and one that's made lets no cable get thinner" {
  var rng = random.new(1), made = 0, refused_with_route = 0
  for _ in 0..1000 {
    site = rough_site(edit rng, cabinets: 4, new_circuits: 8)
    before = routed_as_listed(site)
    for id, circuit in site.circuits {
      if circuit.is_wired() or before.routes.has(id) { continue }
      for rival in before.routes.keys() {
        var network = copy before, had_route = false
        is_made = try_swap(site, edit network, id, rival, (vacated, _) => {
          hops = try route_of(site, vacated, id)
          had_route = true
          hops
        })

        if is_made {
          expect network.routes.has(id) and not network.routes.has(rival)
          expect not can_get_thinner(site, network)
          made += 1
        } else {
          expect is_same(network, before)
          if had_route { refused_with_route += 1 }
        }
      }
    }
  }

  expect made > 100 and refused_with_route > 100
}
