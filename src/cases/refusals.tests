// Designs that get no plan.
import server/scenarios { CommandResult }
import ./tool { refusal, run_on }

with scenarios

test "a circuit can't be named like an unused core, but other names may have brackets" {
  site = """
    spares 20%
    kind signal
    size 12C 12 cores 12.1 ohm/km
    cabinet A 24 terminals
    cabinet B 24 terminals
    cabinet C 24 terminals
    cable C1 12C 100 m A:1-12 B:1-12
    cable C2 12C 100 m B:13-24 C:1-12
    """
  others = """
    circuit (UP)HR signal A C 2 wires 30 ohm
    circuit spare signal A B 1 wire 30 ohm
    """
  why = "which is a label in the schedules"
  expect run_on("{site}\ncircuit (spare) signal A C 2 wires 30 ohm")
    == refusal("line 9: a circuit can't be named (spare), {why}")
  expect run_on("{site}\n{others}\ncircuit (Reserved) signal A B 1 wire 30 ohm")
    == refusal("line 11: a circuit can't be named (Reserved), {why}")
  expect run_on("{site}\n{others}").exit_code == 0
}
