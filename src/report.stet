// The printed plan. Whatever needs the designer's attention comes first.
import unicode
import ./audit
import ./design { CabinetId, Cable, Circuit, Design, Wire, ohms_text }
import ./plan { Obstacle, Plan, has_pairs_together }
import ./schedules
import ./spares

pub fn report(plan: Plan) -> Text {
  sections: List<Text> = [
    list_section("NOT ROUTED", unrouted_lines(plan)),
    list_section("WARNINGS", warnings(plan)),
    order_section(plan),
    circuit_section(plan),
    tap_section(plan),
    cable_section(plan),
  ]
  (sections.filter(section => not section.is_empty()) + schedules.schedules(plan)).join("\n")
}

fn list_section(title: Str, lines: [Text]) -> Text {
  if lines.is_empty() { "" } else { "{title}\n{lines.join("\n")}\n" }
}

pub fn unrouted_lines(plan: Plan) -> List<Text> {
  var lines = List<Text>()
  for id, circuit in plan.after.circuits {
    obstacle = plan.unrouted.get(id) else continue
    lines.push("{circuit.name}: {explain(plan.after, circuit, obstacle)}")
  }

  lines
}

fn explain(design: Design, circuit: Circuit, obstacle: Obstacle) -> Text {
  match obstacle {
    :not_joined => "no cables or stretches join {both(design, circuit.from, circuit.to)}"
    :no_suitable_cable(from, to) =>
      "no cable between {both(design, from, to)} can take it, and nor can any standard size"
    :no_terminals(cabinet) =>
      "{design.cabinets[cabinet].name} has too few free terminals for the cable that it needs"
    :over_limit(least) =>
      "its best route is at least {ohms_text(least)}, and its limit is {ohms_text(circuit.limit())}"
    :no_way_past_taps => "no route passes its taps in order without visiting a cabinet twice"
    :gave_up => "the search for a route through its taps gave up, so check their order"
    :over_tap_limit(index, least) => {
      tap = circuit.taps[index]
      "its best route to {design.cabinets[tap.cabinet].name} is at least {ohms_text(least)}, "
        + "and its limit there is {ohms_text(tap.limit())}"
    }
  }
}

fn both(design: Design, one: CabinetId, other: CabinetId) -> Text {
  "{design.cabinets[one].name} and {design.cabinets[other].name}"
}

// What the existing wiring does that new wiring may not, and then what the plan cuts off.
pub fn warnings(plan: Plan) -> List<Text> {
  design = plan.before
  var lines = List<Text>()
  spare = spares.spare_cores(design)
  for id, cable in design.cables {
    required = design.spares.required(cable.size.cores)
    if spare[id].size < required {
      lines.push(
        "{cable.name} is already short of spares: it has {spare[id].size}, and needs {required}"
      )
    }
  }

  for circuit in design.circuits {
    if not has_pairs_together(design, circuit) {
      lines.push(
        "{circuit.name} is already split between cables, or isn't on twisted pairs where it should be"
      )
    }
  }

  lines + lost_feeds(plan.after)
}

// Old wires only come out once their circuit has others.
fn lost_feeds(design: Design) -> List<Text> {
  claim every circuit in design.circuits {
    every cabinet in circuit.old_taps {
      if circuit.is_wired() and not circuit.is_tapped_at(false, cabinet) {
        result.has(lost_feed(design, circuit, cabinet))
      }
    }
  }

  var lines = List<Text>()
  for circuit in design.circuits {
    for cabinet in circuit.old_taps {
      if circuit.is_wired() and not circuit.is_tapped_at(false, cabinet) {
        lines.push(lost_feed(design, circuit, cabinet))
      }
    }
  }

  lines
}

pub fn lost_feed(design: Design, circuit: Circuit, cabinet: CabinetId) -> Text {
  place = design.cabinets[cabinet].name
  "{circuit.name}: the equipment in {place} loses its feed when the old wires come out"
}

// Each new cable, and then the total for each size.
fn order_section(plan: Plan) -> Text {
  if plan.new_cables().is_empty() { return "CABLE ORDER\nNothing to order.\n" }

  var lengths: List<List<Text>> = [["Cable", "Size", "From", "To", "Length"]]
  for cable in plan.new_cables() { lengths.push(cable_cells(plan.after, cable)) }

  var totals: List<List<Text>> = [["Size", "Cables", "Total"]]
  for size in plan.after.sizes {
    metres = plan.new_cables().filter(cable => cable.size == size).map(cable => cable.metres)
    if not metres.is_empty() {
      totals.push([size.name, "{metres.size}", "{metres.sum()} m"])
    }
  }

  length_table = unicode.format_table(lengths, [:left, :left, :left, :left, :right])
  total_table = unicode.format_table(totals, [:left, :right, :right])
  "CABLE ORDER\n{length_table}\n{total_table}"
}

fn status(is_new: Bool) -> Text {
  if is_new { "new" } else { "existing" }
}

fn circuit_section(plan: Plan) -> Text {
  design = plan.after
  var rows: List<List<Text>> = [
    ["Circuit", "Status", "Kind", "Wires", "Resistance", "Limit", "Path"],
  ]
  for id, circuit in design.circuits {
    if not circuit.is_wired() { continue }
    paths = Set.of(circuit.wires.map(wire => path_text(design, circuit.from, wire)))
    rows.push([
      circuit.name,
      status(plan.is_new_circuit(id)),
      design.kinds[circuit.kind].name,
      "{circuit.wire_count}",
      ohms_text(audit.resistance(design, circuit)),
      ohms_text(circuit.limit()),
      paths.keys().join(", and "),
    ])
  }

  "CIRCUITS\n" + unicode.format_table(rows, [:left, :left, :left, :right, :right, :right])
}

fn path_text(design: Design, start: CabinetId, wire: Wire) -> Text {
  cabinets = design.cabinets_along(start, wire)
  var text = copy design.cabinets[start].name
  for step, core in wire {
    text.add(" ({design.cables[core.cable].name}) {design.cabinets[cabinets[step + 1]].name}")
  }

  text
}

fn tap_section(plan: Plan) -> Text {
  design = plan.after
  var rows: List<List<Text>> = [["Circuit", "Cabinet", "Status", "Resistance", "Limit"]]
  for id, circuit in design.circuits {
    if not circuit.is_wired() { continue }
    for tap in circuit.taps {
      rows.push([
        circuit.name,
        design.cabinets[tap.cabinet].name,
        status(plan.is_new_tap(id, tap.cabinet)),
        ohms_text(audit.resistance_to(design, circuit, tap.cabinet)),
        ohms_text(tap.limit()),
      ])
    }
  }

  if rows.size == 1 { return "" }
  "TAPS\n" + unicode.format_table(rows, [:left, :left, :left, :right, :right])
}

fn cable_section(plan: Plan) -> Text {
  design = plan.after
  spare = spares.spare_cores(design)
  var rows: List<List<Text>> = [
    ["Cable", "Size", "From", "To", "Length", "Status", "Cores", "Spare", "Required"],
  ]
  for id, cable in design.cables {
    rows.push(
      cable_cells(design, cable) + [
        status(plan.is_new_cable(id)),
        "{cable.size.cores}",
        "{spare[id].size}",
        "{design.spares.required(cable.size.cores)}",
      ]
    )
  }

  "CABLES\n" + unicode.format_table(rows, [
    :left,
    :left,
    :left,
    :left,
    :right,
    :left,
    :right,
    :right,
    :right,
  ])
}

fn cable_cells(design: Design, cable: Cable) -> List<Text> {
  from = design.cabinets[cable.ends[0].cabinet]
  to = design.cabinets[cable.ends[1].cabinet]
  [cable.name, cable.size.name, from.name, to.name, "{cable.metres} m"]
}
