// Designs that get no plan.
import server/scenarios { CommandResult }
import ./tool { refusal, run_on }

with scenarios

const one_live_wire = """
  spares 0%
  kind signal
  kind points
  size 4C 4 cores 10 ohm/km
  cabinet A 6 terminals
  cabinet B 6 terminals
  cable C1 4C 100 m A:1-4 B:1-4
  circuit S signal A B 1 wire 10 ohm
  wire S 1 C1:1
  """

test "a design is refused if kinds that may not share are already in one cable" {
  text = one_live_wire + "\ncircuit P points A B 1 wire 10 ohm\nwire P 1 C1:2"
  message = "the existing wiring breaks a rule: S and P may not share cable C1"
  expect run_on(text) == refusal(message)
}

test "a design is refused if a cable is on a reserved terminal" {
  message = "the existing wiring breaks a rule: terminal B:4 is reserved, but holds a core of C1"
  expect run_on(one_live_wire + "\nreserved B 4-6") == refusal(message)
}

test "a circuit can't be named like an unused core, but other names may have brackets" {
  site = """
    spares 20%
    kind signal
    size 12C 12 cores 12.1 ohm/km
    cabinet A 24 terminals
    cabinet B 24 terminals
    cabinet C 24 terminals
    cable C1 12C 100 m A:1-12 B:1-12
    cable C2 12C 100 m B:13-24 C:1-12
    """
  others = """
    circuit (UP)HR signal A C 2 wires 30 ohm
    circuit spare signal A B 1 wire 30 ohm
    """
  why = "which is a label in the schedules"
  expect run_on("{site}\ncircuit (spare) signal A C 2 wires 30 ohm")
    == refusal("line 9: a circuit can't be named (spare), {why}")
  expect run_on("{site}\n{others}\ncircuit (Reserved) signal A B 1 wire 30 ohm")
    == refusal("line 11: a circuit can't be named (Reserved), {why}")
  expect run_on("{site}\n{others}").exit_code == 0
}
