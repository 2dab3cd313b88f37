// Taps on new circuits, and then on live ones.
import server/scenarios { CommandResult }
import ./tool { refusal, run_on }

with scenarios

const four_cabinets = """
  spares 20% min 2
  kind power alone
  size 4C 4 cores 10 ohm/km
  cabinet A 20 terminals
  cabinet B 20 terminals
  cabinet C 20 terminals
  cabinet D 20 terminals
  """

test "a feed goes by way of its taps, and each is within its limit" {
  text = """
    {four_cabinets}
    stretch A B 100 m
    stretch B C 200 m
    stretch C D 300 m
    stretch A D 400 m
    circuit PW power A D 2 wires 12 ohm
    tap PW B 2 ohm
    tap PW C
    """
  stdout = """
    CABLE ORDER
    Cable  Size  From  To  Length
    N1     4C    A     B    100 m
    N2     4C    B     C    200 m
    N3     4C    C     D    300 m

    Size  Cables  Total
    4C         3  600 m

    CIRCUITS
    Circuit  Status  Kind   Wires  Resistance       Limit  Path
    PW       new     power      2  12.000 ohm  12.000 ohm  A (N1) B (N2) C (N3) D

    TAPS
    Circuit  Cabinet  Status  Resistance       Limit
    PW       B        new      2.000 ohm   2.000 ohm
    PW       C        new      6.000 ohm  12.000 ohm

    CABLES
    Cable  Size  From  To  Length  Status  Cores  Spare  Required
    N1     4C    A     B    100 m  new         4      2         2
    N2     4C    B     C    200 m  new         4      2         2
    N3     4C    C     D    300 m  new         4      2         2

    CABINET A: 16 of 20 terminals free
    Terminal  Core  Far end  Circuit  Wire  Link       Work
           1  N1:1  B:1      PW       1     equipment  terminate, connect
           2  N1:2  B:2      PW       2     equipment  terminate, connect
           3  N1:3  B:3      (spare)                   terminate
           4  N1:4  B:4      (spare)                   terminate

    CABINET B: 12 of 20 terminals free
    Terminal  Core  Far end  Circuit  Wire  Link                    Work
           1  N1:1  A:1      PW       1     equipment, jumper to 5  terminate, connect, tap
           2  N1:2  A:2      PW       2     equipment, jumper to 6  terminate, connect, tap
           3  N1:3  A:3      (spare)                                terminate
           4  N1:4  A:4      (spare)                                terminate
           5  N2:1  C:1      PW       1     jumper to 1             terminate, connect
           6  N2:2  C:2      PW       2     jumper to 2             terminate, connect
           7  N2:3  C:3      (spare)                                terminate
           8  N2:4  C:4      (spare)                                terminate

    CABINET C: 12 of 20 terminals free
    Terminal  Core  Far end  Circuit  Wire  Link                    Work
           1  N2:1  B:5      PW       1     equipment, jumper to 5  terminate, connect, tap
           2  N2:2  B:6      PW       2     equipment, jumper to 6  terminate, connect, tap
           3  N2:3  B:7      (spare)                                terminate
           4  N2:4  B:8      (spare)                                terminate
           5  N3:1  D:1      PW       1     jumper to 1             terminate, connect
           6  N3:2  D:2      PW       2     jumper to 2             terminate, connect
           7  N3:3  D:3      (spare)                                terminate
           8  N3:4  D:4      (spare)                                terminate

    CABINET D: 16 of 20 terminals free
    Terminal  Core  Far end  Circuit  Wire  Link       Work
           1  N3:1  C:5      PW       1     equipment  terminate, connect
           2  N3:2  C:6      PW       2     equipment  terminate, connect
           3  N3:3  C:7      (spare)                   terminate
           4  N3:4  C:8      (spare)                   terminate

    """
  expect run_on(text) == CommandResult { stdout }
}

test "a new circuit's taps are added after its wires, in a cable that's thick enough" {
  text = """
    spares 20% min 2
    kind signal
    size THIN 7 cores 20 ohm/km
    size THICK 7 cores 10 ohm/km
    cabinet A 20 terminals
    cabinet B 20 terminals
    cabinet C 20 terminals
    stretch A B 500 m
    stretch B C 500 m
    circuit S1 signal A C 2 wires 50 ohm
    tap S1 B 19.999 ohm
    circuit S2 signal A C 2 wires 50 ohm
    """
  stdout = """

    cable N1 THICK 500 m A:1-7 B:1-7
    cable N2 THIN 500 m B:8-14 C:1-7
    wire S1 1 N1:1 N2:1
    wire S1 2 N1:2 N2:2
    tapped S1 B
    wire S2 1 N1:3 N2:3
    wire S2 2 N1:4 N2:4

    """
  expect run_on(text, "--additions") == CommandResult { stdout }
  expect run_on(text + stdout, "--additions") == CommandResult {}
}

test "a circuit gets all of its taps, or isn't routed" {
  text = """
    spares 0%
    kind signal
    size 2C 2 cores 10 ohm/km
    cabinet A 10 terminals
    cabinet B 10 terminals
    cabinet C 10 terminals
    cabinet D 10 terminals
    cabinet X 10 terminals
    stretch A B 100 m
    stretch B C 200 m
    stretch C D 300 m
    stretch B X 50 m
    circuit S1 signal A D 2 wires 50 ohm
    tap S1 X
    circuit S2 signal A D 2 wires 50 ohm
    tap S2 C
    tap S2 B
    circuit S3 signal A D 2 wires 11 ohm
    tap S3 B
    tap S3 C 5.999 ohm
    circuit S4 signal A C 1 wire 3 ohm
    tap S4 B 1 ohm
    """
  stdout = """
    NOT ROUTED
    S1: no route passes its taps in order without visiting a cabinet twice
    S2: no route passes its taps in order without visiting a cabinet twice
    S3: its best route to C is at least 6.000 ohm, and its limit there is 5.999 ohm

    CABLE ORDER
    Cable  Size  From  To  Length
    N1     2C    A     B    100 m
    N2     2C    B     C    200 m

    Size  Cables  Total
    2C         2  300 m

    CIRCUITS
    Circuit  Status  Kind    Wires  Resistance      Limit  Path
    S4       new     signal      1   3.000 ohm  3.000 ohm  A (N1) B (N2) C

    TAPS
    Circuit  Cabinet  Status  Resistance      Limit
    S4       B        new      1.000 ohm  1.000 ohm

    CABLES
    Cable  Size  From  To  Length  Status  Cores  Spare  Required
    N1     2C    A     B    100 m  new         2      1         0
    N2     2C    B     C    200 m  new         2      1         0

    CABINET A: 8 of 10 terminals free
    Terminal  Core  Far end  Circuit  Wire  Link       Work
           1  N1:1  B:1      S4       1     equipment  terminate, connect
           2  N1:2  B:2      (spare)                   terminate

    CABINET B: 6 of 10 terminals free
    Terminal  Core  Far end  Circuit  Wire  Link                    Work
           1  N1:1  A:1      S4       1     equipment, jumper to 3  terminate, connect, tap
           2  N1:2  A:2      (spare)                                terminate
           3  N2:1  C:1      S4       1     jumper to 1             terminate, connect
           4  N2:2  C:2      (spare)                                terminate

    CABINET C: 8 of 10 terminals free
    Terminal  Core  Far end  Circuit  Wire  Link       Work
           1  N2:1  B:3      S4       1     equipment  terminate, connect
           2  N2:2  B:4      (spare)                   terminate

    CABINET D: 10 of 10 terminals free

    CABINET X: 10 of 10 terminals free

    """
  stderr = stdout.lines()[1..4].map(line => "coreplan: not routed: {line}\n").join("")
  expect run_on(text) == CommandResult { exit_code: 1, stdout, stderr }
}

// PW is already wired. It comes to 6 ohm at C, and 10 ohm at B.
fn live_feed(taps: Str) -> Text {
  """
    {four_cabinets}
    cable C1 4C 100 m A:1-4 B:1-4
    cable C2 4C 200 m B:5-8 C:1-4
    cable C3 4C 300 m C:5-8 D:1-4
    circuit PW power D A 2 wires 15 ohm
    {taps}
    wire PW 1 C3:1 C2:1 C1:1
    wire PW 2 C3:2 C2:2 C1:2
    """
}

const one_tap_to_add = live_feed(taps: "tap PW C\ntap PW B 10 ohm") + "\ntapped PW C"

test "a new tap on a live circuit is on the terminals where its wires arrive" {
  stdout = """
    CABLE ORDER
    Nothing to order.

    CIRCUITS
    Circuit  Status    Kind   Wires  Resistance       Limit  Path
    PW       existing  power      2  12.000 ohm  15.000 ohm  D (C3) C (C2) B (C1) A

    TAPS
    Circuit  Cabinet  Status    Resistance       Limit
    PW       C        existing   6.000 ohm  15.000 ohm
    PW       B        new       10.000 ohm  10.000 ohm

    CABLES
    Cable  Size  From  To  Length  Status    Cores  Spare  Required
    C1     4C    A     B    100 m  existing      4      2         2
    C2     4C    B     C    200 m  existing      4      2         2
    C3     4C    C     D    300 m  existing      4      2         2

    CABINET A: 16 of 20 terminals free
    Terminal  Core  Far end  Circuit  Wire  Link       Work
           1  C1:1  B:1      PW       1     equipment
           2  C1:2  B:2      PW       2     equipment
           3  C1:3  B:3      (spare)
           4  C1:4  B:4      (spare)

    CABINET B: 12 of 20 terminals free
    Terminal  Core  Far end  Circuit  Wire  Link                    Work
           1  C1:1  A:1      PW       1     jumper to 5
           2  C1:2  A:2      PW       2     jumper to 6
           3  C1:3  A:3      (spare)
           4  C1:4  A:4      (spare)
           5  C2:1  C:1      PW       1     equipment, jumper to 1  tap
           6  C2:2  C:2      PW       2     equipment, jumper to 2  tap
           7  C2:3  C:3      (spare)
           8  C2:4  C:4      (spare)

    CABINET C: 12 of 20 terminals free
    Terminal  Core  Far end  Circuit  Wire  Link                    Work
           1  C2:1  B:5      PW       1     jumper to 5
           2  C2:2  B:6      PW       2     jumper to 6
           3  C2:3  B:7      (spare)
           4  C2:4  B:8      (spare)
           5  C3:1  D:1      PW       1     equipment, jumper to 1
           6  C3:2  D:2      PW       2     equipment, jumper to 2
           7  C3:3  D:3      (spare)
           8  C3:4  D:4      (spare)

    CABINET D: 16 of 20 terminals free
    Terminal  Core  Far end  Circuit  Wire  Link       Work
           1  C3:1  C:5      PW       1     equipment
           2  C3:2  C:6      PW       2     equipment
           3  C3:3  C:7      (spare)
           4  C3:4  C:8      (spare)

    """
  expect run_on(one_tap_to_add) == CommandResult { stdout }
}

test "only the new tap of a live circuit is added" {
  stdout = "\ntapped PW B\n"
  expect run_on(one_tap_to_add, "--additions") == CommandResult { stdout }
  expect run_on(one_tap_to_add + stdout, "--additions") == CommandResult {}
}

test "a live circuit can't be tapped over the tap's limit" {
  text = live_feed(taps: "tap PW B 9.999 ohm")
  message =
    "the existing wiring breaks a rule: PW is 10.000 ohm at B, over its limit there of 9.999 ohm"
  expect run_on(text) == refusal(message)
}

test "a live circuit can't be tapped where one of its wires doesn't go" {
  text = """
    spares 0%
    kind power alone
    size 2C 2 cores 10 ohm/km
    cabinet A 10 terminals
    cabinet LOC1 10 terminals
    cabinet C 10 terminals
    cable C1 2C 100 m A:1-2 LOC1:1-2
    cable C2 2C 100 m LOC1:3-4 C:1-2
    cable C3 2C 200 m A:3-4 C:3-4
    circuit PW power A C 2 wires 10 ohm
    tap PW LOC1
    wire PW 1 C1:1 C2:1
    wire PW 2 C3:1
    """
  message = "the existing wiring breaks a rule: wire 2 of PW misses its tap at LOC1"
  expect run_on(text) == refusal(message)
}
