// Which cables and cores a circuit gets, and which cables are ordered for it.
import server/scenarios { CommandResult }
import ./tool { run_on }

with scenarios

test "a circuit goes a long way round in existing cables before it has one laid" {
  text = """
    spares 20% min 2
    kind signal
    size 4C 4 cores 10 ohm/km
    cabinet A 20 terminals
    cabinet B 20 terminals
    cabinet C 20 terminals
    stretch A B 100 m
    cable C1 4C 400 m A:1-4 C:1-4
    cable C2 4C 400 m C:5-8 B:1-4
    circuit S signal A B 2 wires 16 ohm
    """
  stdout = """

    wire S 1 C1:1 C2:1
    wire S 2 C1:2 C2:2

    """
  expect run_on(text, "--additions") == CommandResult { stdout }
}

test "two kinds that may each share with a third get a cable each" {
  text = """
    spares 20% min 2
    kind signal
    kind points
    kind lamp
    share signal points
    share signal lamp
    size 4C 4 cores 12.1 ohm/km
    size 7C 7 cores 12.1 ohm/km
    size 12C 12 cores 12.1 ohm/km
    cabinet A 20 terminals
    cabinet B 20 terminals
    stretch A B 100 m
    circuit S signal A B 2 wires 30 ohm
    circuit P points A B 3 wires 30 ohm
    circuit L lamp A B 2 wires 30 ohm
    """
  stdout = """

    cable N1 7C 100 m A:1-7 B:1-7
    cable N2 4C 100 m A:8-11 B:8-11
    wire S 1 N1:1
    wire S 2 N1:2
    wire P 1 N1:3
    wire P 2 N1:4
    wire P 3 N1:5
    wire L 1 N2:1
    wire L 2 N2:2

    """
  expect run_on(text, "--additions") == CommandResult { stdout }
}

test "a cable is ordered beside an empty one that's too thin for a tap" {
  text = """
    spares 20%
    kind signal
    size 4C 4 cores 12.1 ohm/km
    size 4T 4 cores 7.41 ohm/km
    cabinet A 40 terminals
    cabinet B 40 terminals
    cabinet C 40 terminals
    cable C1 4C 500 m A:1-4 B:1-4
    cable C2 4C 500 m B:5-8 C:1-4
    circuit F signal A C 2 wires 900 ohm
    tap F B 12.099 ohm
    """
  stdout = """

    cable N1 4T 500 m A:5-8 B:9-12
    wire F 1 N1:1 C2:1
    wire F 2 N1:2 C2:2
    tapped F B

    """
  expect run_on(text, "--additions") == CommandResult { stdout }
}

// Three lines of 15 cabinets, which are linked at every cabinet. Every cable is empty.
fn linked_lines() -> Text {
  var text = "spares 20%\nkind signal\nsize 4C 4 cores 12.1 ohm/km\nsize 4T 4 cores 7.41 ohm/km\n"
  for line in ["A", "B", "C"] {
    for at in 1..=15 { text.add("cabinet {line}{at} 40 terminals\n") }
  }

  for line in ["A", "B", "C"] {
    for at in 1..15 {
      text.add("cable {line}{at}L 4C 500 m {line}{at}:1-4 {line}{at + 1}:5-8\n")
    }
  }

  for (line, next) in [("A", "B"), ("B", "C")] {
    for at in 1..=15 {
      metres = if at == 1 { 10 } else { 20 }
      text.add("cable {line}{at}X 4C {metres} m {line}{at}:9-12 {next}{at}:13-16\n")
    }
  }

  text
}

test "a feed that doubles back has cable ordered only where there's none" {
  text = linked_lines() + """
    cabinet NEW 40 terminals
    stretch A15 NEW 100 m
    circuit F signal A1 NEW 2 wires 900 ohm
    tap F B12
    tap F A3
    """
  route = """
    A1X B1X C1L C2L C3L C4L C5L C6L C7L C8L C9L C10L C11L B12X B11L B10L B9L B8L B7L B6L B5L
    B4L B3L A3X A3L A4L A5L A6L A7L A8L A9L A10L A11L A12L A13L A14L N1
    """
  var stdout = "\ncable N1 4C 100 m A15:1-4 NEW:1-4\n"
  for wire in 1..=2 {
    stdout.add("wire F {wire} {route.words().map(cable => "{cable}:{wire}").join(" ")}\n")
  }

  stdout.add("tapped F B12\ntapped F A3\n")
  expect run_on(text, "--additions") == CommandResult { stdout }
}
