// The room that's left in the cables while circuits are being routed. It only counts cores, and
// they get their numbers once every circuit has a route.
import ./design {
  CabinetId, CableId, CableSize, Circuit, CircuitId, Design, KindId, Microohms, Stretch,
}
import ./spares

// What a route costs. Each field only breaks ties in those above it.
pub data Cost {
  metres: Int = 0,
  narrowed: Int = 0,  // cables that get a kind they didn't carry, and so may be closed to others
}

pub Cost is Ordered

pub fn Cost.plus(self, other: Cost) -> Cost {
  Cost { metres: @metres + other.metres, narrowed: @narrowed + other.narrowed }
}

// One way for a circuit to reach the next cabinet. The resistance is that of its loop.
pub data Hop { to: CabinetId, cable: CableId, resistance: Microohms, cost: Cost }

type SpanId = Size

// A stretch, and the cables on it.
data Span { stretch: Stretch, cables: List<CableId> = [] }

// The cores that an existing cable can give before it reaches its required spares, which is
// negative if it's already short, and the kinds that it carries.
data Room { cores: Int, kinds: List<KindId> }

pub type Network {
  spans: List<Span> = [],
  spans_at: List<List<SpanId>>,  // for each cabinet
  rooms: List<Room> = [],        // for each existing cable
  pub readonly routes: Map<CircuitId, List<CableId>> = Map(),
}

pub fn Network.new(design: Design) -> Network {
  var network = Network { spans_at: List.filled(design.cabinets.size, List<SpanId>()) }
  spare = spares.spare_cores(design)
  for id, cable in design.cables {
    span = network.span_for(cable.stretch())
    network.spans[span].cables.push(id)
    network.rooms.push(Room {
      cores: spare[id].size - design.spares.required(cable.size.cores),
      kinds: [],
    })
  }

  for circuit in design.circuits {
    for wire in circuit.wires {
      for core in wire { network.rooms[core.cable].kinds.push_unique(circuit.kind) }
    }
  }

  network
}

// Finds the span between this stretch's cabinets, or adds it.
fn Network.span_for(edit self, stretch: Stretch) -> SpanId {
  for id in @spans_at[stretch.from] {
    if @spans[id].stretch.joins(stretch.from, stretch.to) { return id }
  }

  id = @spans.size
  @spans.push(Span { stretch })
  @spans_at[stretch.from].push(id)
  @spans_at[stretch.to].push(id)
  id
}

pub fn Network.neighbors(self, cabinet: CabinetId) -> List<CabinetId> {
  @spans_at[cabinet].map(id => @spans[id].stretch.far_end(cabinet))
}

// Every way that the rules let this circuit leave a cabinet.
pub fn Network.hops_from(self, design: Design, circuit: Circuit, cabinet: CabinetId) -> List<Hop> {
  var hops = List<Hop>()
  for id in @spans_at[cabinet] {
    span = @spans[id]
    to = span.stretch.far_end(cabinet)
    for cable in span.cables {
      if @existing_hop(design, circuit, cable, to) is some(hop) { hops.push(hop) }
    }
  }

  hops
}

fn Network.existing_hop(
  self,
  design: Design,
  circuit: Circuit,
  id: CableId,
  to: CabinetId,
) -> Hop? {
  cable = design.cables[id]
  room = @rooms[id]
  if design.kinds[circuit.kind].needs_twisted_pairs and not cable.size.is_paired { return none }
  if cable.size.cores_for(circuit.wire_count) > room.cores { return none }
  if not room.kinds.all(kind => design.may_share(kind, circuit.kind)) { return none }

  Hop {
    to,
    cable: id,
    resistance: circuit.resistance_in(cable.size, cable.metres),
    cost: Cost { metres: cable.metres, narrowed: if room.kinds.has(circuit.kind) { 0 } else { 1 } },
  }
}

pub fn Network.add_route(edit self, design: Design, id: CircuitId, hops: [Hop]) {
  circuit = design.circuits[id]
  for hop in hops {
    edit room = @rooms[hop.cable]
    room.cores -= design.cables[hop.cable].size.cores_for(circuit.wire_count)
    room.kinds.push_unique(circuit.kind)
  }

  @routes[id] = hops.map(hop => hop.cable)
}
