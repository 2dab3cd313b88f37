// The room that's left in the cables while circuits are being routed. It only counts cores, and
// they get their numbers once every circuit has a route.
import ./audit
import ./design {
  CabinetId, CableId, CableSize, Circuit, CircuitId, Design, KindId, Microohms, SizeId, Stretch,
}
import ./load { Load }
import ./sizing { Demand, copper }
import ./spares
import ./terminals

// What a route costs. Each field only breaks ties in those above it.
pub data Cost {
  new_metres: Int = 0,
  new_copper: i128 = 0,
  metres: Int = 0,
  narrowed: Int = 0,  // cables that get a kind they didn't carry, and so may be closed to others
}

pub Cost is Ordered

pub fn Cost.plus(self, other: Cost) -> Cost {
  Cost {
    new_metres: @new_metres + other.new_metres,
    new_copper: @new_copper + other.new_copper,
    metres: @metres + other.metres,
    narrowed: @narrowed + other.narrowed,
  }
}

// Positions in the Network's lists.
pub type SpanId = Size
pub type ProposalId = Size

// A circuit may join a cable that was proposed for another, and change its size.
pub type Way = existing(CableId) | join(ProposalId, SizeId) | lay(SpanId, SizeId)

// One way for a circuit to reach the next cabinet.
pub data Hop {
  to: CabinetId,
  way: Way,
  resistance: Microohms,  // of the circuit's loop
  cost: Cost,
  terminals: Int = 0,  // how many more it takes at each end
}

pub fn Hop.is_as_good_as(self, other: Hop) -> Bool {
  @to == other.to
    and @resistance <= other.resistance
    and @terminals <= other.terminals
    and @cost <= other.cost
}

pub fn total(costs: [Cost]) -> Cost {
  var sum = Cost {}
  for cost in costs { sum = sum.plus(cost) }
  sum
}

// A stretch, at the length that a new cable there would have, and the cables on it.
data Span { stretch: Stretch, cables: List<CableId> = [], proposals: List<ProposalId> = [] }

// An existing cable.
data Room {
  cores: Int,  // that it can give to new circuits, which is negative if it's short of spares
  load: Load,
}

// A cable that has to be ordered.
pub data Proposal { stretch: Stretch, size: SizeId, load: Load = Load {} }

// It has no circuits. So it holds no terminals, and `drop_canceled` will drop it.
fn Proposal.is_canceled(self) -> Bool { @load.circuits.is_empty() }

// What it would add to the cable order, in this size.
fn Proposal.cost_in(self, size: CableSize) -> Cost {
  Cost { new_metres: @stretch.metres, new_copper: copper(size, @stretch.metres) }
}

// One of the cables of a route.
pub type Carrier = existing(CableId) | proposed(ProposalId)

pub type Network {
  spans: List<Span> = [],
  spans_at: List<List<SpanId>>,            // for each cabinet
  pub readonly free_terminals: List<Int>,  // for each cabinet
  rooms: List<Room>,                       // for each existing cable
  pub readonly proposals: List<Proposal> = [],
  pub readonly routes: Map<CircuitId, List<Carrier>> = Map(),
}

pub fn Network.new(design: Design) -> Network {
  var network = Network {
    spans_at: List.filled(design.cabinets.size, List<SpanId>()),
    free_terminals: terminals.free_runs(design).map(runs => runs.sum(run => run.size)),
    rooms: existing_rooms(design),
  }

  // The first length that a span is given holds: a listed stretch's with its slack, or else its
  // longest cable's.
  listed = design.stretches.map(way => Stretch { ..way, metres: design.slack.added_to(way.metres) })
  laid = design.cables.map(cable => cable.stretch())
  for stretch in listed + laid.sorted_by(stretch => -stretch.metres) {
    _ = network.span_for(stretch)
  }

  for id, stretch in laid {
    span = network.span_for(stretch)
    network.spans[span].cables.push(id)
  }

  network
}

fn existing_rooms(design: Design) -> List<Room> {
  spare = spares.spare_cores(design)
  wired = audit.circuits_by_cable(design)
  leaving = audit.circuits_by_cable(design, is_old: true)
  List.filled_by(design.cables.size, id => {
    live_kinds = Set.of((wired[id] + leaving[id]).map(live => design.circuits[live].kind)).keys()
    Room {
      cores: spare[id].size - design.spares.required(design.cables[id].size.cores),
      load: Load(live_kinds),
    }
  })
}

// Finds the span between this stretch's cabinets, or adds it.
fn Network.span_for(edit self, stretch: Stretch) -> SpanId {
  for id in @spans_at[stretch.from] {
    if @spans[id].stretch.joins(stretch.from, stretch.to) { return id }
  }

  id = @spans.size
  @spans.push(Span { stretch })
  @spans_at[stretch.from].push(id)
  @spans_at[stretch.to].push(id)
  id
}

pub fn Network.neighbors(self, cabinet: CabinetId) -> List<CabinetId> {
  @spans_at[cabinet].map(id => @spans[id].stretch.far_end(cabinet))
}

// The new circuits in the cables that end in this cabinet.
pub fn Network.circuits_at(self, cabinet: CabinetId) -> List<CircuitId> {
  var found = List<CircuitId>()
  for span in @spans_at[cabinet] {
    for id in @spans[span].cables { found.extend(@rooms[id].load.circuits) }
    for id in @spans[span].proposals { found.extend(@proposals[id].load.circuits) }
  }

  found
}

// Whether an existing cable can give this many more cores, and keep its required spares.
fn Network.has_cores(self, design: Design, id: CableId, cores: Int) -> Bool {
  @rooms[id].load.demand.cores_in(design.cables[id].size) + cores <= @rooms[id].cores
}

// The cost of all the cable that has been proposed.
pub fn Network.order_cost(self, design: Design) -> Cost {
  total(@proposals.map(proposal => proposal.cost_in(design.sizes[proposal.size])))
}

// What these proposals add to the cable order at their present sizes.
fn Network.cost_to_order(self, design: Design, ids: [ProposalId]) -> Cost {
  total(ids.map(id => @proposals[id].cost_in(design.sizes[@proposals[id].size])))
}

// Every way that the rules let this circuit leave a cabinet, given each cabinet's free terminals.
pub fn Network.hops_from(
  self,
  design: Design,
  circuit: Circuit,
  cabinet: CabinetId,
  free: [Int],
) -> List<Hop> {
  var hops = List<Hop>()
  hops.reserve(@spans_at[cabinet].size * design.sizes.size)
  for id in @spans_at[cabinet] {
    span = @spans[id]
    to = span.stretch.far_end(cabinet)
    for cable in span.cables { @offer_existing(design, circuit, cable, to, edit hops) }
    for proposal in span.proposals { @offer_joining(design, circuit, proposal, to, edit hops) }
    @offer_laying(design, circuit, id, to, edit hops)
  }

  hops.retain(hop => hop.terminals <= min(free[cabinet], free[hop.to]))
  hops
}

fn Network.offer_existing(
  self,
  design: Design,
  circuit: Circuit,
  id: CableId,
  to: CabinetId,
  edit hops: List<Hop>,
) {
  cable = design.cables[id]
  if design.kinds[circuit.kind].needs_twisted_pairs and not cable.size.is_paired { return }
  if not @has_cores(design, id, cable.size.cores_for(circuit.wire_count)) { return }

  // A circuit that's in the cable already suits the others there, and may join itself even if its
  // kind is alone.
  cost = if circuit.has_old_wire_in(id) {
    Cost { metres: cable.metres }
  } else {
    cost_of_sharing(design, circuit, @rooms[id].load.kinds, cable.metres) else return
  }

  resistance = circuit.resistance_in(cable.size, cable.metres)
  hops.push(Hop { to, way: :existing(id), resistance, cost })
}

fn Network.offer_joining(
  self,
  design: Design,
  circuit: Circuit,
  id: ProposalId,
  to: CabinetId,
  edit hops: List<Hop>,
) {
  proposal = @proposals[id]
  if proposal.is_canceled() { return }

  metres = proposal.stretch.metres
  cost = cost_of_sharing(design, circuit, proposal.load.kinds, metres) else return
  demand = proposal.load.demand.plus(design, circuit)
  current = design.sizes[proposal.size]
  for size_id, size in design.sizes {
    if not demand.is_met_by(size, design.spares) { continue }
    hops.push(Hop {
      to,
      way: :join(id, size_id),
      resistance: circuit.resistance_in(size, metres),
      // A saving earns no credit, since the search can't take a negative cost.
      cost: Cost { ..cost, new_copper: max(copper(size, metres) - copper(current, metres), 0) },
      terminals: size.cores - current.cores,
    })
  }
}

fn Network.offer_laying(
  self,
  design: Design,
  circuit: Circuit,
  id: SpanId,
  to: CabinetId,
  edit hops: List<Hop>,
) {
  metres = @spans[id].stretch.metres
  demand = Demand {}.plus(design, circuit)
  for size_id, size in design.sizes {
    if not demand.is_met_by(size, design.spares) { continue }
    hops.push(Hop {
      to,
      way: :lay(id, size_id),
      resistance: circuit.resistance_in(size, metres),
      cost: Cost { new_metres: metres, new_copper: copper(size, metres), metres },
      terminals: size.cores,
    })
  }
}

// The cost of a cable that already carries these kinds, or none if the circuit may not join them.
fn cost_of_sharing(design: Design, circuit: Circuit, kinds: [KindId], metres: Int) -> Cost? {
  if not kinds.all(kind => design.may_share(kind, circuit.kind)) { return none }
  Cost { metres, narrowed: if kinds.has(circuit.kind) { 0 } else { 1 } }
}

pub fn Network.add_route(edit self, design: Design, id: CircuitId, hops: [Hop]) {
  var route = List<Carrier>()
  for hop in hops {
    route.push(match hop.way {
      :existing(cable) => :existing(cable)
      :join(proposal, size) => {
        @set_size(design, proposal, size)
        :proposed(proposal)
      }
      :lay(span, size) => :proposed(@propose(span, size))
    })
  }

  for carrier in route { @book(design, carrier, id) }
  @share_margins(design, design.circuits[id], route, _ => true)
  @routes[id] = route
}

// A proposal takes its terminals with its first circuit.
fn Network.book(edit self, design: Design, carrier: Carrier, circuit: CircuitId) {
  match carrier {
    :existing(id) => @rooms[id].load.add(design, circuit)
    :proposed(id) => {
      if @proposals[id].is_canceled() {
        @take_terminals(id, design.sizes[@proposals[id].size].cores)
      }

      @proposals[id].load.add(design, circuit)
    }
  }
}

// A proposal gives its terminals back with its last circuit.
fn Network.unbook(edit self, design: Design, carrier: Carrier, is_leaving: fn(CircuitId) -> Bool) {
  match carrier {
    :existing(id) => @rooms[id].load.remove(design, is_leaving)
    :proposed(id) => {
      @proposals[id].load.remove(design, is_leaving)
      if @proposals[id].is_canceled() {
        @take_terminals(id, -design.sizes[@proposals[id].size].cores)
      }
    }
  }
}

fn Network.propose(edit self, span: SpanId, size: SizeId) -> ProposalId {
  id = @proposals.size
  @proposals.push(Proposal { stretch: @spans[span].stretch, size })
  @spans[span].proposals.push(id)
  id
}

fn Network.set_size(edit self, design: Design, id: ProposalId, size: SizeId) {
  extra_cores = design.sizes[size].cores - design.sizes[@proposals[id].size].cores
  if not @proposals[id].is_canceled() { @take_terminals(id, extra_cores) }
  @proposals[id].size = size
}

fn Network.take_terminals(edit self, id: ProposalId, count: Int) {
  @free_terminals[@proposals[id].stretch.from] -= count
  @free_terminals[@proposals[id].stretch.to] -= count
}

// Later circuits may change the route's proposals to thinner sizes. So the resistance that this
// circuit has to spare under each limit is shared out by length, and it stays within them all even
// if every proposal changes that may.
fn Network.share_margins(
  edit self,
  design: Design,
  circuit: Circuit,
  route: [Carrier],
  may_change: fn(ProposalId) -> Bool,
) {
  for margin in @margins(design, circuit, route) {
    joined = proposals_on(route[..margin.cables]).filter(may_change)
    wire_metres = joined.sum(id => @proposals[id].stretch.metres * circuit.wires_in_loop())
    for id in joined {
      edit proposal = @proposals[id]
      to_spare = Int(margin.resistance / wire_metres)
      proposal.load.demand.limit_resistance(
        design.sizes[proposal.size].ohms_per_km.units + to_spare
      )
    }
  }
}

fn proposals_on(route: [Carrier]) -> List<ProposalId> {
  route.filter_map(carrier => if carrier is :proposed(id) { id } else { none })
}

// A route that has been taken out.
pub data Removal {
  circuit: CircuitId,
  route: List<Carrier>,
  sizes: Map<ProposalId, SizeId>,  // that its proposals had
  saving: Cost,                    // of the proposals that only it needed
}

// Follow this with `restore_route`, or else with `trim_cable_order` before the network is wired.
pub fn Network.remove_route(edit self, design: Design, id: CircuitId) -> Removal {
  route = @routes.swap_remove(id) else panic("the circuit has a route")
  for carrier in route { @unbook(design, carrier, other => other == id) }

  ids = proposals_on(route)
  sizes = Map.of(ids, nth => (nth, @proposals[nth].size))
  canceled = ids.filter(nth => @proposals[nth].is_canceled())
  Removal { circuit: id, route, sizes, saving: @cost_to_order(design, canceled) }
}

pub fn Network.restore_route(edit self, design: Design, take removal: Removal) {
  for carrier in removal.route { @book(design, carrier, removal.circuit) }
  for id, size in removal.sizes { @resize(design, id, size) }
  @routes[removal.circuit] = removal.route
}

// Gives the proposals that a route has left as few cores as their other circuits allow. Returns
// whether any size changed. This and the next two need a network in which no other proposal may get
// thinner, as `trim_cable_order` and `replace_route` leave it.
pub fn Network.slim(edit self, design: Design, removal: Removal) -> Bool {
  @fit_each(design, removal.sizes.keys(), :slimmest)
}

// Lets the proposals that a route has left get as thin as their other circuits allow.
pub fn Network.loosen(edit self, design: Design, removal: Removal) {
  ids = removal.sizes.keys()
  for id in ids { @proposals[id].load.demand.max_milliohms_per_km = none }
  for circuit in Set.of(ids.flat_map(id => @proposals[id].load.circuits)) {
    route = @routes.get(circuit) else panic("the circuit has a route")
    @share_margins(design, design.circuits[circuit], route, id => removal.sizes.has(id))
  }
}

// Gives a circuit these hops in place of the route that was taken out, unless that adds to the
// order once the proposals on both have been trimmed. Returns whether it did.
pub fn Network.replace_route(
  edit self,
  design: Design,
  removal: Removal,
  id: CircuitId,
  hops: [Hop],
) -> Bool {
  var sizes = copy removal.sizes
  for hop in hops {
    if hop.way is :join(joined, _) { _ = sizes.get_or_insert(joined, @proposals[joined].size) }
  }

  had = total(sizes.map((nth, size) => @proposals[nth].cost_in(design.sizes[size])))
  first_laid = @proposals.size
  @add_route(design, id, hops)
  laid = List.filled_by(@proposals.size - first_laid, nth => ProposalId(first_laid + nth))
  changed = sizes.keys() + laid
  while @cancel_needless(design, laid) or @fit_each(design, changed, :lightest) {}
  kept = changed.filter(nth => not @proposals[nth].is_canceled())

  // Each metre's copper is rounded down, and that mustn't break a tie.
  allowed = Cost { ..had, new_copper: had.new_copper + had.new_metres }
  if @cost_to_order(design, kept) <= allowed { return true }

  _ = @remove_route(design, id)
  for nth, size in sizes { @resize(design, nth, size) }
  for nth in laid {
    _ = @spans[@span_for(@proposals[nth].stretch)].proposals.pop()
  }

  @proposals.truncate(first_laid)
  false
}

// The new size may use up a margin, so a circuit that joins it later can't make it any thinner.
fn Network.resize(edit self, design: Design, id: ProposalId, size: SizeId) {
  @set_size(design, id, size)
  @proposals[id].load.demand.max_milliohms_per_km = design.sizes[size].ohms_per_km.units
}

// Numbers the proposals afresh, without those that were canceled.
fn Network.drop_canceled(edit self) {
  for edit span in @spans { span.proposals.clear() }
  var new_ids = Map<ProposalId, ProposalId>()
  for id, proposal in take replace(edit @proposals, []) {
    if proposal.is_canceled() { continue }
    new_ids[id] = @proposals.size
    span = @span_for(proposal.stretch)
    @spans[span].proposals.push(@proposals.size)
    @proposals.push(proposal)
  }

  for _, edit route in @routes {
    for edit carrier in route {
      if carrier is :proposed(id) {
        carrier = :proposed(new_ids.get(id) else panic("it carries a circuit"))
      }
    }
  }
}

// Moves all of a proposal's circuits into an existing cable, which cancels it.
fn Network.move_circuits(edit self, design: Design, from: ProposalId, to: CableId) {
  for circuit in copy @proposals[from].load.circuits {
    edit route = @routes.get(circuit) else panic("the circuit has a route")
    step = route.find(:proposed(from)) else panic("the proposal is on its route")
    route[step] = :existing(to)
    @book(design, :existing(to), circuit)
  }

  @unbook(design, :proposed(from), _ => true)
}

// A route was chosen, and its margins shared out, before it was known what else its cables would
// carry. So once every circuit has a route, the real margins go first to doing without cables, and
// then to making the rest lighter.
pub fn Network.trim_cable_order(edit self, design: Design) {
  // One cable's change may leave a margin or terminals for another that has had its turn.
  ids = List.filled_by(@proposals.size, id => ProposalId(id))
  while @cancel_needless(design, ids) or @fit_each(design, ids, :lightest) {}
  @drop_canceled()
}

// Moves each proposal's circuits into an existing cable beside it, if one can take them all.
// Returns whether any moved.
fn Network.cancel_needless(edit self, design: Design, ids: [ProposalId]) -> Bool {
  var has_changed = false
  for id in ids {
    if @proposals[id].is_canceled() { continue }
    span = @span_for(@proposals[id].stretch)
    laid = @spans[span].cables.first_where(cable => @can_replace(design, cable, id)) else continue
    @move_circuits(design, id, laid)
    has_changed = true
  }

  has_changed
}

// Whether an existing cable could take all of a proposal's circuits, which already suit each other.
fn Network.can_replace(self, design: Design, laid: CableId, id: ProposalId) -> Bool {
  Proposal { stretch, size, load } = @proposals[id]
  @has_cores(design, laid, load.demand.cores_in(design.cables[laid].size))
    and load.circuits.all(carried => {
      circuit = design.circuits[carried]
      var hops = List<Hop>()
      @offer_existing(design, circuit, laid, stretch.to, edit hops)
      had = circuit.resistance_in(design.sizes[size], stretch.metres)
      hops.any(hop => hop.resistance - had <= @margin(design, carried, id))
    })
}

// Which size is best for a proposal: the one with the least copper, or with the fewest cores.
type Fit = lightest | slimmest

// Lower is better. Of two that are as slim, the thicker leaves more of a margin.
fn Fit.rank(self, size: CableSize) -> (i128, Int) {
  match self {
    :lightest => (copper(size, 1), 0)
    :slimmest => (size.cores, size.ohms_per_km.units)
  }
}

// Gives each proposal the best size that the real margins allow. Returns whether any size changed.
fn Network.fit_each(edit self, design: Design, ids: [ProposalId], fit: Fit) -> Bool {
  var has_changed = false
  for id in ids {
    if @proposals[id].is_canceled() { continue }
    size = @best_size(design, id, fit)
    if size != @proposals[id].size { has_changed = true }
    @resize(design, id, size)
  }

  has_changed
}

fn Network.best_size(self, design: Design, id: ProposalId, fit: Fit) -> SizeId {
  proposal = @proposals[id]
  current = design.sizes[proposal.size]
  Stretch { from, to, metres } = proposal.stretch
  var demand = Demand { ..proposal.load.demand, max_milliohms_per_km: none }
  for circuit in proposal.load.circuits {
    to_spare =
      Int(@margin(design, circuit, id) / (metres * design.circuits[circuit].wires_in_loop()))
    demand.limit_resistance(current.ohms_per_km.units + to_spare)
  }

  max_cores = current.cores + min(@free_terminals[from], @free_terminals[to])
  var best = proposal.size
  for size_id, size in design.sizes {
    fits = size.cores <= max_cores and demand.is_met_by(size, design.spares)
    if fits and fit.rank(size) < fit.rank(design.sizes[best]) { best = size_id }
  }

  best
}

// How far a routed circuit is under the nearest of the limits that one of its proposals counts
// toward.
fn Network.margin(self, design: Design, id: CircuitId, proposal: ProposalId) -> Microohms {
  route = @routes.get(id) else panic("the circuit has a route")
  step = route.find(:proposed(proposal)) else panic("the proposal is on its route")
  @margins(design, design.circuits[id], route)
      .filter_map(margin => if margin.cables > step { margin.resistance } else { none })
      .min()
    else panic("every cable counts toward the far end's limit")
}

// How far a route's first few cables are under the limit where they end.
data Margin { cables: Size, resistance: Microohms }

// At each of the circuit's taps and then at its far end, with the proposals at their present sizes.
fn Network.margins(self, design: Design, circuit: Circuit, route: [Carrier]) -> List<Margin> {
  var found = List<Margin>(), here = circuit.from, resistance: Microohms = 0
  for step, carrier in route {
    match carrier {
      :existing(id) => {
        cable = design.cables[id]
        resistance += circuit.resistance_in(cable.size, cable.metres)
        here = cable.stretch().far_end(here)
      }
      :proposed(id) => {
        proposal = @proposals[id]
        resistance += circuit.resistance_in(design.sizes[proposal.size], proposal.stretch.metres)
        here = proposal.stretch.far_end(here)
      }
    }

    if circuit.taps.get(found.size) is some(tap) and tap.cabinet == here {
      found.push(Margin { cables: step + 1, resistance: tap.limit() - resistance })
    }
  }

  found.push(Margin { cables: route.size, resistance: circuit.limit() - resistance })
  found
}
