import ./samples { cable_ab, cable_bc, line_with }

// The cores of each circuit, with a comma between its wires.
fn Plan.wires(self) -> List<Text> {
  @after.circuits.map(circuit => {
    circuit.wires.map(wire => wire.map(core => @after.core_name(core)).join(" ")).join(", ")
  })
}

test "new circuits take the lowest cores that are free and working" {
  made = make_plan(line_with([
    cable_ab,
    "faulty AB 1",
    "circuit new signal A B 2 wires 9 ohm",
    "circuit old signal A B 1 wire 9 ohm",
    "wire old 1 AB:3",
  ]))
  expect made.wires() == ["AB:2, AB:4", "AB:3"]
}

test "a pair isn't split by the odd wire before it" {
  made = make_plan(line_with([
    cable_ab,
    cable_bc,
    "circuit one signal A C 1 wire 9 ohm",
    "circuit two signal C A 2 wires 9 ohm",
  ]))
  expect made.wires() == ["AB:1 BC:1", "BC:3 AB:2, BC:4 AB:3"]
}

test "a cable is filled as far as its spares" {
  made = make_plan(
    line_with(
      [
        cable_ab,
        "circuit X signal A B 2 wires 9 ohm",
        "circuit Y signal A B 2 wires 9 ohm",
        "circuit Z signal A B 1 wire 9 ohm",
      ],
      "25%",
    )
  )
  expect made.wires() == ["AB:1, AB:2", "", "AB:3"]
  expect made.unrouted.keys() == [1]
}

test "a new circuit has to suit every other in its cable" {
  made = make_plan(line_with([
    cable_ab,
    "circuit X points A B 1 wire 9 ohm",
    "circuit Y signal A B 1 wire 9 ohm",
    "circuit Z lamp A B 1 wire 9 ohm",
  ]))
  expect made.wires() == ["AB:1", "AB:2", ""]
}
