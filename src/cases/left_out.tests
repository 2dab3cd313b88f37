// Which circuits are left out, and why.
import server/scenarios { CommandResult }
import ./tool { run_on }

with scenarios

test "a circuit is left out if no one cable can take it within its limit, or its ends aren't joined" {
  text = """
    spares 0%
    kind signal
    size 1C 1 core 10 ohm/km obsolete
    size 2C 2 cores 10 ohm/km
    cabinet A 6 terminals
    cabinet B 6 terminals
    cabinet C 6 terminals
    cable C1 1C 100 m A:1 B:1
    cable C2 1C 900 m A:2 B:2
    circuit S signal A B 2 wires 10 ohm
    circuit T signal A C 1 wire 10 ohm
    """
  stdout = """
    NOT ROUTED
    S: its best route is at least 18.000 ohm, and its limit is 10.000 ohm
    T: no cables or stretches join A and C

    CABLE ORDER
    Nothing to order.

    CIRCUITS
    Circuit  Status  Kind  Wires  Resistance  Limit  Path

    CABLES
    Cable  Size  From  To  Length  Status    Cores  Spare  Required
    C1     1C    A     B    100 m  existing      1      1         0
    C2     1C    A     B    900 m  existing      1      1         0

    CABINET A: 4 of 6 terminals free
    Terminal  Core  Far end  Circuit  Wire  Link  Work
           1  C1:1  B:1      (spare)
           2  C2:1  B:2      (spare)

    CABINET B: 4 of 6 terminals free
    Terminal  Core  Far end  Circuit  Wire  Link  Work
           1  C1:1  A:1      (spare)
           2  C2:1  A:2      (spare)

    CABINET C: 6 of 6 terminals free

    """
  stderr = stdout.lines()[1..3].map(line => "coreplan: not routed: {line}\n").join("")
  expect run_on(text) == CommandResult { exit_code: 1, stdout, stderr }
}

test "a long feed is left out for a shorter circuit at a crowded cabinet" {
  var text = "spares 20%\nkind signal\nkind power alone\n"
  for cores in [4, 12, 48] { text.add("size {cores}C {cores} cores 12.1 ohm/km\n") }
  for at in 1..=30 {
    text.add("cabinet L{at} {if at == 29 { 12 } else { 400 }} terminals\n")
  }

  for at in 1..30 { text.add("stretch L{at} L{at + 1} 400 m\n") }
  text.add("circuit F power L1 L30 2 wires 20000 ohm\ntap F L10\ntap F L20\n")
  text.add("circuit P power L28 L30 2 wires 40 ohm\n")
  stdout = """

    cable N1 4C 400 m L28:1-4 L29:1-4
    cable N2 4C 400 m L29:5-8 L30:1-4
    wire P 1 N1:1 N2:1
    wire P 2 N1:2 N2:2

    """
  stderr = "coreplan: not routed: F: L29 has too few free terminals for the cable that it needs\n"
  expect run_on(text, "--additions") == CommandResult { exit_code: 1, stdout, stderr }
}

test "the first listed circuit gets the terminals of a cable that would be smaller without its rival" {
  text = """
    spares 20%
    kind signal
    kind power alone
    size 4C 4 cores 12.1 ohm/km
    size 7C 7 cores 12.1 ohm/km
    size 12C 12 cores 12.1 ohm/km
    cabinet A 12 terminals
    cabinet B 40 terminals
    cabinet C 40 terminals
    stretch A B 100 m
    stretch B C 2000 m
    circuit FEED power A B 2 wires 90 ohm
    circuit FAR signal A C 4 wires 90 ohm
    circuit NEAR signal A B 4 wires 90 ohm
    circuit BIG signal A B 6 wires 90 ohm
    """
  stdout = """

    cable N1 7C 100 m A:1-7 B:1-7
    cable N2 4C 100 m A:8-11 B:8-11
    wire FEED 1 N2:1
    wire FEED 2 N2:2
    wire NEAR 1 N1:1
    wire NEAR 2 N1:2
    wire NEAR 3 N1:3
    wire NEAR 4 N1:4

    """
  short = "A has too few free terminals for the cable that it needs"
  stderr = "coreplan: not routed: FAR: {short}\ncoreplan: not routed: BIG: {short}\n"
  expect run_on(text, "--additions") == CommandResult { exit_code: 1, stdout, stderr }
}
