// A signaling design: the company's rules, what's beside the track, and the circuits it has to
// carry.
import ./safety

// Each id is a position in one of the Design's lists.
pub type KindId = Size
pub type SizeId = Size
pub type CabinetId = Size
pub type CableId = Size
pub type CircuitId = Size

// A number in a design has up to six digits before its point, which keeps the arithmetic exact.
pub type Count = Int where 1 <= it <= 999_999
pub type Thousandths = Decimal(3)
pub type Measure = Thousandths where 0 < it < 1_000_000
pub type Percent = Int where 0 <= it <= 100

pub type Microohms = i128

// Rounds up to a milliohm, so that a resistance over a limit never looks equal to it.
pub fn ohms_text(resistance: Microohms) -> Text {
  milliohms = (resistance + 999) / 1000
  "{milliohms / 1000}.{Int(milliohms % 1000).zero_pad(3)} ohm"
}

pub data Kind { name: Text, needs_twisted_pairs: Bool = false, needs_own_cable: Bool = false }

// The spare cores that each cable has to keep: a share of its cores, and at least a minimum.
pub data SpareRule { percent: Percent, minimum: Size }

pub fn SpareRule.required(self, cores: Count) -> Int {
  // It's the least number that meets both parts of the rule.
  claim result >= @minimum and result * 100 >= cores * @percent
  claim result == @minimum or (result - 1) * 100 < cores * @percent

  max(@minimum, (cores * @percent).ceil_div(100))
}

// What's added to each new cable on a listed stretch: a share of its length, and some fixed metres.
pub data SlackRule { percent: Percent = 0, metres: Size = 0 }

pub fn SlackRule.added_to(self, surveyed: Count) -> Int {
  claim safety.has_its_slack(self, surveyed, result)

  surveyed + (surveyed * @percent).ceil_div(100) + @metres
}

// In a paired cable, cores 1 and 2 are twisted together, then 3 and 4, and so on.
pub data CableSize {
  name: Text,
  cores: Count,
  is_paired: Bool,
  ohms_per_km: Measure,       // of one core
  is_obsolete: Bool = false,  // It's in the ground, but can't be ordered.
}

pub fn CableSize.resistance(self, metres: Count) -> Microohms { @ohms_per_km.units * metres }

// A circuit takes whole pairs of a paired cable.
pub fn CableSize.cores_for(self, wires: Count) -> Int {
  if @is_paired { wires.round_up(2) } else { wires }
}

// Terminals are numbered from 1. Reserved ones belong to other equipment.
pub data Cabinet { name: Text, terminals: Count, reserved: Set<Int> = Set() }

// A way between two cabinets along which new cable can be laid.
pub data Stretch { from: CabinetId, to: CabinetId, metres: Count }

pub fn Stretch.joins(self, one: CabinetId, other: CabinetId) -> Bool {
  (@from, @to) == (one, other) or (@from, @to) == (other, one)
}

pub fn Stretch.far_end(self, here: CabinetId) -> CabinetId {
  if here == @from { @to } else { @from }
}

// Every core has a terminal, even a spare one. Core 1 is on the first in the list.
pub data CableEnd { cabinet: CabinetId, terminals: List<Int> }

pub data Cable {
  name: Text,
  size: CableSize,
  metres: Count,
  ends: [CableEnd; 2],
  faulty: Set<Int> = Set(),
}

pub fn Cable.stretch(self) -> Stretch {
  Stretch { from: @ends[0].cabinet, to: @ends[1].cabinet, metres: @metres }
}

// The cabinet at the other end, or none if the cable doesn't end here.
pub fn Cable.far_end(self, here: CabinetId) -> CabinetId? {
  if here == @ends[0].cabinet { return @ends[1].cabinet }
  if here == @ends[1].cabinet { @ends[0].cabinet } else { none }
}

pub type CoreNumber = Int where it >= 1

pub data Core { cable: CableId, number: CoreNumber }

// The core that this one is twisted with, if its cable is paired.
pub fn Core.twin(self) -> Core {
  Core { cable: @cable, number: if @number % 2 == 1 { @number + 1 } else { @number - 1 } }
}

// One conductor of a circuit: its cores in order, with a jumper from each to the next.
pub type Wire = List<Core>

// A cabinet on a circuit's way, in which every wire also feeds equipment.
pub data Tap {
  cabinet: CabinetId,
  limit_ohms: Measure,  // from the circuit's first cabinet
  is_connected: Bool = false,
}

pub fn Tap.limit(self) -> Microohms { @limit_ohms.units * 1000 }

// What a schedule has in place of a circuit's name, on a terminal that carries no wire.
pub table Label | text: Str {
  spare         | "(spare)"
  faulty        | "(faulty)"
  unpaired      | "(unpaired)"
  reserved      | "(reserved)"
}

pub type CircuitName = Text where not Label.all.any(label => it.equals_no_case_ascii(label.text))

// Wires 1 and 2 are a pair, then 3 and 4, and so on.
pub data Circuit {
  name: CircuitName,
  kind: KindId,
  from: CabinetId,
  to: CabinetId,
  wire_count: Count,
  limit_ohms: Measure,
  wires: List<Wire> = [],
  old_wires: List<Wire> = [],  // They're still live, but are to be taken out.
  taps: List<Tap> = [],
  old_taps: List<CabinetId> = [],  // where the old wires feed equipment
}

// Old wires don't count, so a circuit that has only those is routed again.
pub fn Circuit.is_wired(self) -> Bool { not @wires.is_empty() }

pub fn Circuit.wires_of(self, is_old: Bool) -> [Wire] {
  if is_old { @old_wires } else { @wires }
}

pub fn Circuit.is_tapped_at(self, is_old: Bool, cabinet: CabinetId) -> Bool {
  if is_old { return @old_taps.has(cabinet) }
  @taps.any(tap => tap.cabinet == cabinet and tap.is_connected)
}

// Its taps once the work is done, which are connected if it has these wires to connect them to.
pub fn Circuit.taps_on(self, wires: [Wire]) -> List<Tap> {
  @taps.map(tap => Tap { ..tap, is_connected: not wires.is_empty() })
}

pub fn Circuit.has_old_wire_in(self, cable: CableId) -> Bool {
  @old_wires.any(wire => wire.any(core => core.cable == cable))
}

// What a message calls one of its wires. `index` counts from 0.
pub fn Circuit.wire_name(self, is_old: Bool, index: Size) -> Text {
  "{if is_old { "old wire" } else { "wire" }} {index + 1} of {@name}"
}

pub fn Circuit.limit(self) -> Microohms { @limit_ohms.units * 1000 }

pub fn Circuit.wires_in_loop(self) -> Int { min(@wire_count, 2) }

// What a cable that carries all of the circuit's wires adds to its resistance.
pub fn Circuit.resistance_in(self, size: CableSize, metres: Count) -> Microohms {
  size.resistance(metres) * @wires_in_loop()
}

pub data Design {
  spares: SpareRule = SpareRule { percent: 0, minimum: 0 },
  slack: SlackRule = SlackRule {},
  kinds: List<Kind> = [],
  sharing: Set<(KindId, KindId)> = Set(),  // different kinds that may share, in both orders
  sizes: List<CableSize> = [],
  cabinets: List<Cabinet> = [],
  stretches: List<Stretch> = [],  // as surveyed, with no slack
  cables: List<Cable> = [],
  circuits: List<Circuit> = [],
}

// Whether two different circuits, of these kinds, may run in one cable.
pub fn Design.may_share(self, one: KindId, other: KindId) -> Bool {
  if one == other { not @kinds[one].needs_own_cable } else { @sharing.has((one, other)) }
}

pub fn Design.core_name(self, core: Core) -> Text { "{@cables[core.cable].name}:{core.number}" }

// Every cabinet that an unbroken wire visits, including its two ends.
pub fn Design.cabinets_along(self, start: CabinetId, wire: [Core]) -> List<CabinetId> {
  claim result.size == wire.size + 1
  claim if safety.leads_to(@cables, start, wire) is not none {
    every step, cabinet in result { safety.leads_to(@cables, start, wire[..step]) == cabinet }
  }

  var visited: List<CabinetId> = [start]
  for step, core in wire {
    // Each cabinet so far is where that many of the cores lead.
    invariant every done, cabinet in visited {
      if safety.leads_to(@cables, start, wire[..done]) is some(reached) { cabinet == reached }
    }

    visited.push(@cables[core.cable].far_end(visited[step]) else panic("the wire is unbroken"))
  }

  visited
}

// How many of its cores an unbroken wire takes to first arrive in a cabinet, if it ever does.
pub fn Design.cores_to(self, start: CabinetId, wire: [Core], cabinet: CabinetId) -> Size? {
  claim if safety.leads_to(@cables, start, wire) is not none {
    every cores in 0..wire.size + 1 {
      safety.first_arrives(@cables, start, wire, cores, cabinet) == (result == cores)
    }
  }

  @cabinets_along(start, wire).find(cabinet)
}

pub fn Design.terminal_of(self, core: Core, cabinet: CabinetId) -> Int {
  claim safety.terminal_at(@cables, core, cabinet) == result

  end = @cables[core.cable].ends.first_where(end => end.cabinet == cabinet)
    else panic("the core ends in this cabinet")
  end.terminals[core.number - 1]
}

expect ohms_text(5_000_000) == "5.000 ohm" and ohms_text(5_000_001) == "5.001 ohm"

test "spares are rounded up, and never fewer than the minimum" {
  rule = SpareRule { percent: 20, minimum: 2 }
  expect rule.required(4) == 2 and rule.required(12) == 3 and rule.required(20) == 4
}

test "slack is rounded up to a whole metre" {
  rule = SlackRule { percent: 5, metres: 6 }
  expect rule.added_to(450) == 479 and rule.added_to(200) == 216 and rule.added_to(1) == 8
}

test "450 m of a 12.1 ohm/km core is 5.445 ohms" {
  size = CableSize { name: "12C", cores: 12, is_paired: false, ohms_per_km: 12.1 }
  expect size.resistance(450) == 5_445_000
}
