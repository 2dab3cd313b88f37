// The routes that have been booked, and the room that they leave in the cables and the cabinets. It
// only counts cores and terminals, which get their numbers once every circuit has a route.
import ./audit
import ./design {
  CabinetId, CableId, CableSize, Circuit, CircuitId, Design, Microohms, SizeId, Stretch,
}
import ./hops { Cost, Hop, ProposalId, SpanId, total }
import ./load { Load }
import ./sizing { copper }
import ./spares
import ./terminals

// A stretch, at the length that a new cable there would have, and the cables on it.
pub data Span { stretch: Stretch, cables: List<CableId> = [], proposals: List<ProposalId> = [] }

// An existing cable.
pub data Room {
  cores: Int,  // that it can give to new circuits, which is negative if it's short of spares
  load: Load,
}

// A cable that has to be ordered.
pub data Proposal { span: SpanId, stretch: Stretch, size: SizeId, load: Load = Load {} }

// It has no circuits. So it holds no terminals, and `drop_canceled` will drop it.
pub fn Proposal.is_canceled(self) -> Bool { @load.circuits.is_empty() }

// What it would add to the cable order, in this size.
pub fn Proposal.cost_in(self, size: CableSize) -> Cost {
  Cost { new_metres: @stretch.metres, new_copper: copper(size, @stretch.metres) }
}

// One of the cables of a route.
pub type Carrier = existing(CableId) | proposed(ProposalId)

fn proposals_on(route: [Carrier]) -> List<ProposalId> {
  route.filter_map(carrier => if carrier is :proposed(id) { id } else { none })
}

pub type Network {
  pub readonly spans: List<Span> = [],
  pub readonly spans_at: List<List<SpanId>>,  // for each cabinet
  pub readonly free_terminals: List<Int>,     // for each cabinet
  pub readonly rooms: List<Room>,             // for each existing cable
  pub readonly proposals: List<Proposal> = [],
  pub readonly routes: Map<CircuitId, List<Carrier>> = Map(),
}

pub fn Network.new(design: Design) -> Network {
  var network = Network {
    spans_at: List.filled(design.cabinets.size, List<SpanId>()),
    free_terminals: terminals.free_runs(design).map(runs => runs.sum(run => run.size)),
    rooms: existing_rooms(design),
  }

  // The first length that a span is given holds: a listed stretch's with its slack, or else its
  // longest cable's.
  listed = design.stretches.map(way => Stretch { ..way, metres: design.slack.added_to(way.metres) })
  laid = design.cables.map(cable => cable.stretch())
  for stretch in listed + laid.sorted_by(stretch => -stretch.metres) {
    _ = network.span_for(stretch)
  }

  for id, stretch in laid {
    span = network.span_for(stretch)
    network.spans[span].cables.push(id)
  }

  network
}

fn existing_rooms(design: Design) -> List<Room> {
  spare = spares.spare_cores(design)
  wired = audit.circuits_by_cable(design)
  leaving = audit.circuits_by_cable(design, is_old: true)
  List.filled_by(design.cables.size, id => {
    live_kinds = Set.of((wired[id] + leaving[id]).map(live => design.circuits[live].kind)).keys()
    Room {
      cores: spare[id].size - design.spares.required(design.cables[id].size.cores),
      load: Load(live_kinds),
    }
  })
}

// Finds the span between this stretch's cabinets, or adds it.
fn Network.span_for(edit self, stretch: Stretch) -> SpanId {
  for id in @spans_at[stretch.from] {
    if @spans[id].stretch.joins(stretch.from, stretch.to) { return id }
  }

  id = @spans.size
  @spans.push(Span { stretch })
  @spans_at[stretch.from].push(id)
  @spans_at[stretch.to].push(id)
  id
}

pub fn Network.neighbors(self, cabinet: CabinetId) -> List<CabinetId> {
  @spans_at[cabinet].map(id => @spans[id].stretch.far_end(cabinet))
}

// The new circuits in the cables that end in this cabinet.
pub fn Network.circuits_at(self, cabinet: CabinetId) -> List<CircuitId> {
  var found = List<CircuitId>()
  for span in @spans_at[cabinet] {
    for id in @spans[span].cables { found.extend(@rooms[id].load.circuits) }
    for id in @spans[span].proposals { found.extend(@proposals[id].load.circuits) }
  }

  found
}

// Whether an existing cable can give this many more cores, and keep its required spares.
pub fn Network.has_cores(self, design: Design, id: CableId, cores: Int) -> Bool {
  @rooms[id].load.demand.cores_in(design.cables[id].size) + cores <= @rooms[id].cores
}

// The cost of all the cable that has been proposed.
pub fn Network.order_cost(self, design: Design) -> Cost {
  total(@proposals.map(proposal => proposal.cost_in(design.sizes[proposal.size])))
}

// What these proposals add to the cable order at their present sizes.
pub fn Network.cost_to_order(self, design: Design, ids: [ProposalId]) -> Cost {
  total(ids.map(id => @proposals[id].cost_in(design.sizes[@proposals[id].size])))
}

pub fn Network.add_route(edit self, design: Design, id: CircuitId, hops: [Hop]) {
  var route = List<Carrier>()
  route.reserve(hops.size)
  for hop in hops {
    route.push(match hop.way {
      :existing(cable) => :existing(cable)
      :join(proposal, size) => {
        @set_size(design, proposal, size)
        :proposed(proposal)
      }
      :lay(span, size) => :proposed(@propose(span, size))
      :supposed => panic("the hops were offered")
    })
  }

  for carrier in route { @book(design, carrier, id) }
  @share_margins(design, design.circuits[id], route, _ => true)
  @routes[id] = route
}

// A proposal takes its terminals with its first circuit.
fn Network.book(edit self, design: Design, carrier: Carrier, circuit: CircuitId) {
  match carrier {
    :existing(id) => @rooms[id].load.add(design, circuit)
    :proposed(id) => {
      if @proposals[id].is_canceled() {
        @take_terminals(id, design.sizes[@proposals[id].size].cores)
      }

      @proposals[id].load.add(design, circuit)
    }
  }
}

// A proposal gives its terminals back with its last circuit.
fn Network.unbook(edit self, design: Design, carrier: Carrier, is_leaving: fn(CircuitId) -> Bool) {
  match carrier {
    :existing(id) => @rooms[id].load.remove(design, is_leaving)
    :proposed(id) => {
      @proposals[id].load.remove(design, is_leaving)
      if @proposals[id].is_canceled() {
        @take_terminals(id, -design.sizes[@proposals[id].size].cores)
      }
    }
  }
}

fn Network.propose(edit self, span: SpanId, size: SizeId) -> ProposalId {
  id = @proposals.size
  @proposals.push(Proposal { span, stretch: @spans[span].stretch, size })
  @spans[span].proposals.push(id)
  id
}

fn Network.set_size(edit self, design: Design, id: ProposalId, size: SizeId) {
  extra_cores = design.sizes[size].cores - design.sizes[@proposals[id].size].cores
  if not @proposals[id].is_canceled() { @take_terminals(id, extra_cores) }
  @proposals[id].size = size
}

fn Network.take_terminals(edit self, id: ProposalId, count: Int) {
  @free_terminals[@proposals[id].stretch.from] -= count
  @free_terminals[@proposals[id].stretch.to] -= count
}

// A route that has been taken out, with all that it takes to undo that and what has followed.
pub type Removal {
  circuit: CircuitId,
  route: List<Carrier>,
  pub readonly saving: Cost,  // of the proposals that only it needed
  // The sizes that its proposals had, and those that the replacement joined. No others may change.
  pub readonly sizes: Map<ProposalId, SizeId>,
  proposal_count: Size,  // Any after these are the replacement's own.
  replacement: CircuitId? = none,
}

// The proposals that only this circuit needed are canceled.
pub fn Network.remove_route(edit self, design: Design, id: CircuitId) -> Removal {
  route = @routes.swap_remove(id) else panic("the circuit has a route")
  for carrier in route { @unbook(design, carrier, other => other == id) }
  vacated = proposals_on(route)
  Removal {
    circuit: id,
    route,
    saving: @cost_to_order(design, vacated.filter(proposal => @proposals[proposal].is_canceled())),
    sizes: Map.of(vacated, proposal => (proposal, @proposals[proposal].size)),
    proposal_count: @proposals.size,
  }
}

// Adds another circuit's route, in such a way that `restore_route` can undo it.
pub fn Network.replace_route(
  edit self,
  design: Design,
  edit removal: Removal,
  id: CircuitId,
  hops: [Hop],
) {
  require removal.replacement is none

  removal.replacement = id
  for hop in hops {
    if hop.way is :join(joined, _) {
      _ = removal.sizes.get_or_insert(joined, @proposals[joined].size)
    }
  }

  @add_route(design, id, hops)
}

pub fn Network.proposed_since(self, removal: Removal) -> List<ProposalId> {
  first = removal.proposal_count
  List.filled_by(@proposals.size - first, nth => ProposalId(first + nth))
}

// Undoes a removal, along with any replacement and any change to their proposals' sizes.
pub fn Network.restore_route(edit self, design: Design, take removal: Removal) {
  if removal.replacement is some(id) { _ = @remove_route(design, id) }
  for id in @proposed_since(removal) { _ = @spans[@proposals[id].span].proposals.pop() }
  @proposals.truncate(removal.proposal_count)

  for carrier in removal.route { @book(design, carrier, removal.circuit) }
  for id, size in removal.sizes { @resize(design, id, size) }
  @routes[removal.circuit] = removal.route
}

// The new size may use up a margin, so a circuit that joins it later can't make it any thinner.
pub fn Network.resize(edit self, design: Design, id: ProposalId, size: SizeId) {
  @set_size(design, id, size)
  @proposals[id].load.demand.max_milliohms_per_km = design.sizes[size].ohms_per_km.units
}

// Numbers the proposals afresh, without those that were canceled.
pub fn Network.drop_canceled(edit self) {
  for edit span in @spans { span.proposals.clear() }
  var new_ids = Map<ProposalId, ProposalId>()
  for id, proposal in take replace(edit @proposals, []) {
    if proposal.is_canceled() { continue }
    new_ids[id] = @proposals.size
    @spans[proposal.span].proposals.push(@proposals.size)
    @proposals.push(proposal)
  }

  for _, edit route in @routes {
    for edit carrier in route {
      if carrier is :proposed(id) {
        carrier = :proposed(new_ids.get(id) else panic("it carries a circuit"))
      }
    }
  }
}

// Moves all of a proposal's circuits into an existing cable, which cancels it.
pub fn Network.move_circuits(edit self, design: Design, from: ProposalId, to: CableId) {
  for circuit in copy @proposals[from].load.circuits {
    edit route = @routes.get(circuit) else panic("the circuit has a route")
    step = route.find(:proposed(from)) else panic("the proposal is on its route")
    route[step] = :existing(to)
    @book(design, :existing(to), circuit)
  }

  @unbook(design, :proposed(from), _ => true)
}

// Later circuits may change the route's proposals to thinner sizes. So the resistance that this
// circuit has to spare under each limit is shared out by length, and it stays within them all even
// if every proposal changes that may.
fn Network.share_margins(
  edit self,
  design: Design,
  circuit: Circuit,
  route: [Carrier],
  may_change: fn(ProposalId) -> Bool,
) {
  for margin in @margins(design, circuit, route) {
    joined = proposals_on(route[..margin.cables]).filter(may_change)
    wire_metres = joined.sum(id => @proposals[id].stretch.metres * circuit.wires_in_loop())
    for id in joined {
      edit proposal = @proposals[id]
      to_spare = Int(margin.resistance / wire_metres)
      proposal.load.demand.limit_resistance(
        design.sizes[proposal.size].ohms_per_km.units + to_spare
      )
    }
  }
}

// Shares out their circuits' margins afresh, among just these proposals. That's only safe if no
// other can get thinner.
pub fn Network.loosen(edit self, design: Design, ids: Set<ProposalId>) {
  for id in ids { @proposals[id].load.demand.max_milliohms_per_km = none }
  for circuit in Set.of(ids.keys().flat_map(id => @proposals[id].load.circuits)) {
    route = @routes.get(circuit) else panic("the circuit has a route")
    @share_margins(design, design.circuits[circuit], route, id => ids.has(id))
  }
}

// How far a routed circuit is under the nearest of the limits that one of its proposals counts
// toward.
pub fn Network.margin(self, design: Design, id: CircuitId, proposal: ProposalId) -> Microohms {
  route = @routes.get(id) else panic("the circuit has a route")
  step = route.find(:proposed(proposal)) else panic("the proposal is on its route")
  margins = @margins(design, design.circuits[id], route)
  first = margins.partition_point(margin => margin.cables <= step)
  margins[first..].min_by(margin => margin.resistance)?.resistance
    else panic("every cable counts toward the far end's limit")
}

// How far a route's first few cables are under the limit where they end.
data Margin { cables: Size, resistance: Microohms }

// At each of the circuit's taps and then at its far end, with the proposals at their present sizes.
fn Network.margins(self, design: Design, circuit: Circuit, route: [Carrier]) -> List<Margin> {
  var found = List<Margin>(), here = circuit.from, resistance: Microohms = 0
  for step, carrier in route {
    match carrier {
      :existing(id) => {
        cable = design.cables[id]
        resistance += circuit.resistance_in(cable.size, cable.metres)
        here = cable.stretch().far_end(here)
      }
      :proposed(id) => {
        proposal = @proposals[id]
        resistance += circuit.resistance_in(design.sizes[proposal.size], proposal.stretch.metres)
        here = proposal.stretch.far_end(here)
      }
    }

    if circuit.taps.get(found.size) is some(tap) and tap.cabinet == here {
      found.push(Margin { cables: step + 1, resistance: tap.limit() - resistance })
    }
  }

  found.push(Margin { cables: route.size, resistance: circuit.limit() - resistance })
  found
}
