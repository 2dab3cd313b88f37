// Reads a design file, which has one statement on each line. Whether the wiring that it describes
// is safe is a question for the audit.
import ./design {
  Cabinet, CabinetId, Cable, CableEnd, CableSize, Circuit, CircuitName, Core, Count, Design, Kind,
  SlackRule, SpareRule, Stretch, Tap,
}
import ./fields { Names, mistake }

table Statement | usage: Str {
  spares        | "PERCENT% [min CORES]"
  kind          | "NAME [twisted] [alone]"
  share         | "KIND KIND..."
  size          | "NAME COUNT cores|pairs RESISTANCE ohm/km [obsolete]"
  cabinet       | "NAME COUNT terminals"
  reserved      | "CABINET TERMINALS"
  stretch       | "CABINET CABINET LENGTH m"
  cable         | "NAME SIZE LENGTH m CABINET:TERMINALS CABINET:TERMINALS"
  faulty        | "CABLE CORES"
  circuit       | "NAME KIND CABINET CABINET COUNT wires LIMIT ohm"
  wire          | "CIRCUIT NUMBER CABLE:CORE..."
  old           | "CIRCUIT NUMBER CABLE:CORE..."
  tap           | "CIRCUIT CABINET [LIMIT ohm]"
  tapped        | "CIRCUIT CABINET [old]"
  slack         | "PERCENT% [plus LENGTH m]"
}

type Reader {
  design: Design = Design {},
  has_spare_rule: Bool = false,
  has_slack_rule: Bool = false,
  kinds: Names = Names("kind"),
  sizes: Names = Names("size"),
  cabinets: Names = Names("cabinet"),
  cables: Names = Names("cable"),
  circuits: Names = Names("circuit"),
}

pub fn read_design(text: Str) -> Design {
  var reader = Reader {}
  for index, line in text.trim_prefix("\u{feff}").lines() {
    reader.read_line(line) catch e { fail mistake("line {index + 1}: {e.message}") }
  }

  if not reader.has_spare_rule {
    fail mistake("a rule for spares is missing, such as: spares 20%")
  }

  check_slack_fits(reader.design)
  take reader.design
}

// The rule for slack may come after the stretches, so this waits for the whole design.
fn check_slack_fits(design: Design) {
  for stretch in design.stretches {
    metres = design.slack.added_to(stretch.metres)
    if Count.of(metres) is none {
      ends = "{design.cabinets[stretch.from].name} and {design.cabinets[stretch.to].name}"
      fail mistake(
        "the stretch between {ends} comes to {metres} m with slack, which is over 999999 m"
      )
    }
  }
}

fn Reader.read_line(edit self, line: Str) {
  // Editors differ on whether these end a line, so there's no telling what the designer saw.
  if line.trim().chars
      .any(c => c is '\r' | '\u{b}' | '\u{c}' | '\u{85}' | '\u{2028}' | '\u{2029}') {
    fail mistake("there's a line break in it that isn't LF or CR LF")
  }

  (statement, _) = line.cut('#')
  @read_statement(statement.words().list())
}

fn Reader.read_statement(edit self, words: [Str]) {
  keyword = words.first() else return
  statement = Statement.from_name(keyword)
    else fail mistake("{keyword} isn't one of: {Statement.all.map(known => known.name).join(", ")}")

  rest = words[1..]
  match statement {
    :spares => @read_spares(rest)
    :kind => @read_kind(rest)
    :share => @read_share(rest)
    :size => @read_size(rest)
    :cabinet => @read_cabinet(rest)
    :reserved => @read_reserved(rest)
    :stretch => @read_stretch(rest)
    :cable => @read_cable(rest)
    :faulty => @read_faulty(rest)
    :circuit => @read_circuit(rest)
    :wire | :old => @read_wire(statement, rest)
    :tap => @read_tap(rest)
    :tapped => @read_tapped(rest)
    :slack => @read_slack(rest)
  }
}

fn malformed(statement: Statement) -> fields.Mistake {
  mistake("expected: {statement.name} {statement.usage}")
}

fn Reader.read_spares(edit self, words: [Str]) {
  if @has_spare_rule { fail mistake("there is already a rule for spares") }
  minimum: Size = match words {
    [_] | [_, "min", "0"] => 0
    [_, "min", cores] => fields.count(cores)
    else => fail malformed(:spares)
  }

  @design.spares = SpareRule { percent: fields.percent(words[0]), minimum }
  @has_spare_rule = true
}

fn Reader.read_slack(edit self, words: [Str]) {
  if @has_slack_rule { fail mistake("there is already a rule for slack") }
  metres: Size = match words {
    [_] => 0
    [_, "plus", length, "m"] => fields.count_or_zero(length)
    else => fail malformed(:slack)
  }

  @design.slack = SlackRule { percent: fields.percent(words[0]), metres }
  @has_slack_rule = true
}

fn Reader.read_kind(edit self, words: [Str]) {
  [name, ..] = words else fail malformed(:kind)
  var kind = Kind { name }
  for option in words[1..] {
    match option {
      "twisted" => kind.needs_twisted_pairs = true
      "alone" => kind.needs_own_cable = true
      else => fail malformed(:kind)
    }
  }

  @kinds.declare(name)
  @design.kinds.push(kind)
}

fn Reader.read_share(edit self, words: [Str]) {
  if words.size < 2 { fail malformed(:share) }
  kinds = words.map(name => @kinds.id(name))
  for index, kind in kinds {
    if @design.kinds[kind].needs_own_cable {
      fail mistake("{words[index]} is declared alone, so it can't share")
    }

    for other in kinds {
      if other != kind { @design.sharing.add((kind, other)) }
    }
  }
}

fn Reader.read_size(edit self, words: [Str]) {
  [name, count, unit, ohms, "ohm/km", ..] = words else fail malformed(:size)
  is_obsolete = match words[5..] {
    [] => false
    ["obsolete"] => true
    else => fail malformed(:size)
  }

  is_paired = match unit {
    "core" | "cores" => false
    "pair" | "pairs" => true
    else => fail malformed(:size)
  }

  cores = Count.of(fields.count(count) * if is_paired { 2 } else { 1 })
    else fail mistake("a cable can't have more than 999999 cores")
  ohms_per_km = fields.measure(ohms)
  @sizes.declare(name)
  @design.sizes.push(CableSize { name, cores, is_paired, ohms_per_km, is_obsolete })
}

fn Reader.read_cabinet(edit self, words: [Str]) {
  [name, terminals, "terminal" | "terminals"] = words else fail malformed(:cabinet)
  @cabinets.declare(name)
  @design.cabinets.push(Cabinet { name, terminals: fields.count(terminals) })
}

fn Reader.read_reserved(edit self, words: [Str]) {
  [name, terminals] = words else fail malformed(:reserved)
  edit cabinet = @design.cabinets[@cabinets.id(name)]
  cabinet.reserved.extend(fields.numbers(terminals, "terminal", cabinet.terminals))
}

fn Reader.read_stretch(edit self, words: [Str]) {
  [start, end, length, "m"] = words else fail malformed(:stretch)
  from = @cabinets.id(start)
  to = @cabinets.id(end)
  check_ends_differ(from, to)
  if @design.stretches.any(other => other.joins(from, to)) {
    fail mistake("there is already a stretch between {start} and {end}")
  }

  @design.stretches.push(Stretch { from, to, metres: fields.count(length) })
}

fn check_ends_differ(from: CabinetId, to: CabinetId) {
  if from == to {
    fail mistake("the two ends have to be in different cabinets")
  }
}

fn Reader.read_cable(edit self, words: [Str]) {
  [name, size_name, length, "m", start, end] = words else fail malformed(:cable)
  size = @design.sizes[@sizes.id(size_name)]
  ends = [@cable_end(start, size), @cable_end(end, size)]
  check_ends_differ(ends[0].cabinet, ends[1].cabinet)
  @cables.declare(name)
  @design.cables.push(Cable { name, size, metres: fields.count(length), ends })
}

fn Reader.cable_end(self, word: Str, size: CableSize) -> CableEnd {
  (name, some(list)) = word.cut(':') else fail malformed(:cable)
  cabinet = @cabinets.id(name)
  terminals = fields.numbers(list, "terminal", @design.cabinets[cabinet].terminals)
  if terminals.size != size.cores {
    fail mistake("{word} has to list {size.cores} terminals, one for each core")
  }

  CableEnd { cabinet, terminals }
}

fn Reader.read_faulty(edit self, words: [Str]) {
  [name, cores] = words else fail malformed(:faulty)
  edit cable = @design.cables[@cables.id(name)]
  cable.faulty.extend(fields.numbers(cores, "core", cable.size.cores))
}

fn Reader.read_circuit(edit self, words: [Str]) {
  [name, kind, from, to, count, "wire" | "wires", limit, "ohm"] =
    words else fail malformed(:circuit)
  circuit = Circuit {
    name: CircuitName.of(name)
      else fail mistake("a circuit can't be named {name}, which is a label in the schedules"),
    kind: @kinds.id(kind),
    from: @cabinets.id(from),
    to: @cabinets.id(to),
    wire_count: fields.count(count),
    limit_ohms: fields.measure(limit),
  }

  check_ends_differ(circuit.from, circuit.to)
  @circuits.declare(name)
  @design.circuits.push(circuit)
}

fn Reader.read_wire(edit self, statement: Statement, words: [Str]) {
  [name, number, _, ..] = words else fail malformed(statement)
  wire = words[2..].map(word => @core(statement, word))
  edit circuit = @design.circuits[@circuits.id(name)]
  wire_number = fields.number_up_to(number, "wire", circuit.wire_count)
  edit wires = if statement == :old { circuit.old_wires } else { circuit.wires }
  (article, noun) = if statement == :old { ("an", "old wire") } else { ("a", "wire") }
  next = wires.size + 1
  if wire_number < next {
    fail mistake("{name} already has {article} {noun} {wire_number}")
  }

  if wire_number > next { fail mistake("{noun} {next} of {name} has to come first") }
  wires.push(wire)
}

fn Reader.core(self, statement: Statement, word: Str) -> Core {
  (name, some(number)) = word.cut(':') else fail malformed(statement)
  cable = @cables.id(name)
  Core { cable, number: fields.number_up_to(number, "core", @design.cables[cable].size.cores) }
}

fn Reader.read_tap(edit self, words: [Str]) {
  [name, place, ..] = words else fail malformed(:tap)
  edit circuit = @design.circuits[@circuits.id(name)]
  cabinet = @cabinets.id(place)
  limit_ohms = match words[2..] {
    [] => circuit.limit_ohms
    [limit, "ohm"] => fields.measure(limit)
    else => fail malformed(:tap)
  }

  check_not_an_end(circuit, cabinet, place)
  if circuit.taps.any(tap => tap.cabinet == cabinet) {
    fail mistake("{name} already has a tap at {place}")
  }

  circuit.taps.push(Tap { cabinet, limit_ohms })
}

fn Reader.read_tapped(edit self, words: [Str]) {
  [name, place, ..] = words else fail malformed(:tapped)
  edit circuit = @design.circuits[@circuits.id(name)]
  cabinet = @cabinets.id(place)
  check_not_an_end(circuit, cabinet, place)
  match words[2..] {
    [] => {
      edit tap = circuit.taps.first_where(tap => tap.cabinet == cabinet)
        else fail mistake("{name} has no tap at {place} above this line")
      if tap.is_connected { fail mistake("{name} is already tapped at {place}") }
      tap.is_connected = true
    }
    ["old"] => {
      if circuit.old_taps.has(cabinet) { fail mistake("{name} already has an old tap at {place}") }
      circuit.old_taps.push(cabinet)
    }
    else => fail malformed(:tapped)
  }
}

fn check_not_an_end(circuit: Circuit, cabinet: CabinetId, place: Str) {
  if cabinet == circuit.from or cabinet == circuit.to {
    fail mistake("{circuit.name} ends at {place}, so it can't be tapped there")
  }
}
