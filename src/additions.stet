// A plan's new cables, wires and taps as design statements. Once they're added to the design, they
// count as existing, and later runs leave them where they are.
import ./design { CableEnd, Design }
import ./fields
import ./plan { Plan }

// It begins with a line break, in case the design doesn't end with one.
pub fn additions(plan: Plan) -> Text {
  design = plan.after
  var text = ""
  for cable in plan.new_cables() {
    ends = cable.ends.map(end => end_text(design, end)).join(" ")
    text.add("cable {cable.name} {cable.size.name} {cable.metres} m {ends}\n")
  }

  for id, circuit in design.circuits {
    if plan.is_new_circuit(id) {
      for index, wire in circuit.wires {
        cores = wire.map(core => design.core_name(core)).join(" ")
        text.add("wire {circuit.name} {index + 1} {cores}\n")
      }
    }

    for tap in circuit.taps {
      if tap.is_connected and plan.is_new_tap(id, tap.cabinet) {
        text.add("tapped {circuit.name} {design.cabinets[tap.cabinet].name}\n")
      }
    }
  }

  if text.is_empty() { text } else { "\n{text}" }
}

fn end_text(design: Design, end: CableEnd) -> Text {
  "{design.cabinets[end.cabinet].name}:{fields.numbers_text(end.terminals)}"
}
