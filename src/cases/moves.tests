// Moving a live circuit, whose old wires stay in until it has new ones.
import server/scenarios { CommandResult }
import ./tool { refusal, run_on }

with scenarios

const off_a_faulty_core = """
  spares 20% min 2
  kind signal
  size 7C 7 cores 10 ohm/km
  cabinet A 20 terminals
  cabinet B 20 terminals
  cabinet C 20 terminals
  cable C1 7C 100 m A:1-7 B:1-7
  cable C2 7C 200 m B:8-14 C:1-7
  faulty C2 2
  circuit S1 signal A C 2 wires 10 ohm
  old S1 1 C1:1 C2:1
  old S1 2 C1:2 C2:2
  """

test "a circuit is moved off a faulty core, and its old wires are disconnected" {
  stdout = """
    CABLE ORDER
    Nothing to order.

    CIRCUITS
    Circuit  Status  Kind    Wires  Resistance       Limit  Path
    S1       new     signal      2   6.000 ohm  10.000 ohm  A (C1) B (C2) C

    CABLES
    Cable  Size  From  To  Length  Status    Cores  Spare  Required
    C1     7C    A     B    100 m  existing      7      3         2
    C2     7C    B     C    200 m  existing      7      3         2

    CABINET A: 13 of 20 terminals free
    Terminal  Core  Far end  Circuit  Wire   Link       Work
           1  C1:1  B:1      S1       old 1  equipment  disconnect
           2  C1:2  B:2      S1       old 2  equipment  disconnect
           3  C1:3  B:3      S1       1      equipment  connect
           4  C1:4  B:4      S1       2      equipment  connect
           5  C1:5  B:5      (spare)
           6  C1:6  B:6      (spare)
           7  C1:7  B:7      (spare)

    CABINET B: 6 of 20 terminals free
    Terminal  Core  Far end  Circuit  Wire   Link          Work
           1  C1:1  A:1      S1       old 1  jumper to 8   disconnect
           2  C1:2  A:2      S1       old 2  jumper to 9   disconnect
           3  C1:3  A:3      S1       1      jumper to 10  connect
           4  C1:4  A:4      S1       2      jumper to 11  connect
           5  C1:5  A:5      (spare)
           6  C1:6  A:6      (spare)
           7  C1:7  A:7      (spare)
           8  C2:1  C:1      S1       old 1  jumper to 1   disconnect
           9  C2:2  C:2      S1       old 2  jumper to 2   disconnect
          10  C2:3  C:3      S1       1      jumper to 3   connect
          11  C2:4  C:4      S1       2      jumper to 4   connect
          12  C2:5  C:5      (spare)
          13  C2:6  C:6      (spare)
          14  C2:7  C:7      (spare)

    CABINET C: 13 of 20 terminals free
    Terminal  Core  Far end  Circuit  Wire   Link       Work
           1  C2:1  B:8      S1       old 1  equipment  disconnect
           2  C2:2  B:9      S1       old 2  equipment  disconnect
           3  C2:3  B:10     S1       1      equipment  connect
           4  C2:4  B:11     S1       2      equipment  connect
           5  C2:5  B:12     (spare)
           6  C2:6  B:13     (spare)
           7  C2:7  B:14     (spare)

    """
  expect run_on(off_a_faulty_core) == CommandResult { stdout }
}

test "old wires are still to be disconnected once the additions are in the design" {
  added = "\nwire S1 1 C1:3 C2:3\nwire S1 2 C1:4 C2:4\n"
  stdout = """
    CABLE ORDER
    Nothing to order.

    CIRCUITS
    Circuit  Status    Kind    Wires  Resistance       Limit  Path
    S1       existing  signal      2   6.000 ohm  10.000 ohm  A (C1) B (C2) C

    CABLES
    Cable  Size  From  To  Length  Status    Cores  Spare  Required
    C1     7C    A     B    100 m  existing      7      3         2
    C2     7C    B     C    200 m  existing      7      3         2

    CABINET A: 13 of 20 terminals free
    Terminal  Core  Far end  Circuit  Wire   Link       Work
           1  C1:1  B:1      S1       old 1  equipment  disconnect
           2  C1:2  B:2      S1       old 2  equipment  disconnect
           3  C1:3  B:3      S1       1      equipment
           4  C1:4  B:4      S1       2      equipment
           5  C1:5  B:5      (spare)
           6  C1:6  B:6      (spare)
           7  C1:7  B:7      (spare)

    CABINET B: 6 of 20 terminals free
    Terminal  Core  Far end  Circuit  Wire   Link          Work
           1  C1:1  A:1      S1       old 1  jumper to 8   disconnect
           2  C1:2  A:2      S1       old 2  jumper to 9   disconnect
           3  C1:3  A:3      S1       1      jumper to 10
           4  C1:4  A:4      S1       2      jumper to 11
           5  C1:5  A:5      (spare)
           6  C1:6  A:6      (spare)
           7  C1:7  A:7      (spare)
           8  C2:1  C:1      S1       old 1  jumper to 1   disconnect
           9  C2:2  C:2      S1       old 2  jumper to 2   disconnect
          10  C2:3  C:3      S1       1      jumper to 3
          11  C2:4  C:4      S1       2      jumper to 4
          12  C2:5  C:5      (spare)
          13  C2:6  C:6      (spare)
          14  C2:7  C:7      (spare)

    CABINET C: 13 of 20 terminals free
    Terminal  Core  Far end  Circuit  Wire   Link       Work
           1  C2:1  B:8      S1       old 1  equipment  disconnect
           2  C2:2  B:9      S1       old 2  equipment  disconnect
           3  C2:3  B:10     S1       1      equipment
           4  C2:4  B:11     S1       2      equipment
           5  C2:5  B:12     (spare)
           6  C2:6  B:13     (spare)
           7  C2:7  B:14     (spare)

    """
  expect run_on(off_a_faulty_core, "--additions") == CommandResult { stdout: added }
  expect run_on(off_a_faulty_core + added) == CommandResult { stdout }
}

test "old wires that break a rule are refused" {
  expect run_on(off_a_faulty_core + "\ncircuit S2 signal A B 1 wire 10 ohm\nwire S2 1 C1:2")
    == refusal(
      "the existing wiring breaks a rule: core C1:2 carries both old wire 2 of S1 and wire 1 of S2"
    )
  expect run_on(off_a_faulty_core.trim_suffix("old S1 2 C1:2 C2:2"))
    == refusal("the existing wiring breaks a rule: S1 has 1 of its 2 wires listed as old")
}

test "no signal goes beside the old wires of a power circuit" {
  text = """
    spares 0%
    kind signal
    kind power alone
    size 4C 4 cores 10 ohm/km
    size 7C 7 cores 10 ohm/km
    cabinet A 20 terminals
    cabinet B 20 terminals
    cable C1 7C 100 m A:1-7 B:1-7
    faulty C1 1
    circuit S1 signal A B 2 wires 10 ohm
    circuit PW power A B 2 wires 10 ohm
    old PW 1 C1:1
    old PW 2 C1:2
    """
  stdout = """
    CABLE ORDER
    Cable  Size  From  To  Length
    N1     4C    A     B    100 m

    Size  Cables  Total
    4C         1  100 m

    CIRCUITS
    Circuit  Status  Kind    Wires  Resistance       Limit  Path
    S1       new     signal      2   2.000 ohm  10.000 ohm  A (N1) B
    PW       new     power       2   2.000 ohm  10.000 ohm  A (C1) B

    CABLES
    Cable  Size  From  To  Length  Status    Cores  Spare  Required
    C1     7C    A     B    100 m  existing      7      3         0
    N1     4C    A     B    100 m  new           4      2         0

    CABINET A: 9 of 20 terminals free
    Terminal  Core  Far end  Circuit  Wire   Link       Work
           1  C1:1  B:1      PW       old 1  equipment  disconnect
           2  C1:2  B:2      PW       old 2  equipment  disconnect
           3  C1:3  B:3      PW       1      equipment  connect
           4  C1:4  B:4      PW       2      equipment  connect
           5  C1:5  B:5      (spare)
           6  C1:6  B:6      (spare)
           7  C1:7  B:7      (spare)
           8  N1:1  B:8      S1       1      equipment  terminate, connect
           9  N1:2  B:9      S1       2      equipment  terminate, connect
          10  N1:3  B:10     (spare)                    terminate
          11  N1:4  B:11     (spare)                    terminate

    CABINET B: 9 of 20 terminals free
    Terminal  Core  Far end  Circuit  Wire   Link       Work
           1  C1:1  A:1      PW       old 1  equipment  disconnect
           2  C1:2  A:2      PW       old 2  equipment  disconnect
           3  C1:3  A:3      PW       1      equipment  connect
           4  C1:4  A:4      PW       2      equipment  connect
           5  C1:5  A:5      (spare)
           6  C1:6  A:6      (spare)
           7  C1:7  A:7      (spare)
           8  N1:1  A:8      S1       1      equipment  terminate, connect
           9  N1:2  A:9      S1       2      equipment  terminate, connect
          10  N1:3  A:10     (spare)                    terminate
          11  N1:4  A:11     (spare)                    terminate

    """
  expect run_on(text) == CommandResult { stdout }
}

test "an old wire may be over its limit, and no new wire takes its twin" {
  text = """
    spares 0%
    kind track twisted
    size 1P 1 pair 30 ohm/km obsolete
    size 2P 2 pairs 30 ohm/km obsolete
    cabinet A 10 terminals
    cabinet B 10 terminals
    cable T1 2P 500 m A:1-4 B:1-4
    cable T2 1P 100 m A:5-6 B:5-6
    circuit X track A B 1 wire 10 ohm
    old X 1 T1:1
    circuit Y track A B 1 wire 20 ohm
    """
  stdout = """
    CABLE ORDER
    Nothing to order.

    CIRCUITS
    Circuit  Status  Kind   Wires  Resistance       Limit  Path
    X        new     track      1   3.000 ohm  10.000 ohm  A (T2) B
    Y        new     track      1  15.000 ohm  20.000 ohm  A (T1) B

    CABLES
    Cable  Size  From  To  Length  Status    Cores  Spare  Required
    T1     2P    A     B    500 m  existing      4      0         0
    T2     1P    A     B    100 m  existing      2      0         0

    CABINET A: 4 of 10 terminals free
    Terminal  Core  Far end  Circuit     Wire   Link       Work
           1  T1:1  B:1      X           old 1  equipment  disconnect
           2  T1:2  B:2      (unpaired)
           3  T1:3  B:3      Y           1      equipment  connect
           4  T1:4  B:4      (unpaired)
           5  T2:1  B:5      X           1      equipment  connect
           6  T2:2  B:6      (unpaired)

    CABINET B: 4 of 10 terminals free
    Terminal  Core  Far end  Circuit     Wire   Link       Work
           1  T1:1  A:1      X           old 1  equipment  disconnect
           2  T1:2  A:2      (unpaired)
           3  T1:3  A:3      Y           1      equipment  connect
           4  T1:4  A:4      (unpaired)
           5  T2:1  A:5      X           1      equipment  connect
           6  T2:2  A:6      (unpaired)

    """
  expect run_on(text) == CommandResult { stdout }
}

test "nothing is disconnected from a circuit that has no other route" {
  text = """
    spares 20% min 2
    kind signal
    size 5C 5 cores 10 ohm/km obsolete
    cabinet A 20 terminals
    cabinet B 20 terminals
    cable C1 5C 100 m A:1-5 B:1-5
    circuit S1 signal A B 2 wires 10 ohm
    old S1 1 C1:1
    old S1 2 C1:2
    """
  stdout = """
    NOT ROUTED
    S1: no cable between A and B can take it, and nor can any standard size

    CABLE ORDER
    Nothing to order.

    CIRCUITS
    Circuit  Status  Kind  Wires  Resistance  Limit  Path

    CABLES
    Cable  Size  From  To  Length  Status    Cores  Spare  Required
    C1     5C    A     B    100 m  existing      5      3         2

    CABINET A: 15 of 20 terminals free
    Terminal  Core  Far end  Circuit  Wire   Link       Work
           1  C1:1  B:1      S1       old 1  equipment
           2  C1:2  B:2      S1       old 2  equipment
           3  C1:3  B:3      (spare)
           4  C1:4  B:4      (spare)
           5  C1:5  B:5      (spare)

    CABINET B: 15 of 20 terminals free
    Terminal  Core  Far end  Circuit  Wire   Link       Work
           1  C1:1  A:1      S1       old 1  equipment
           2  C1:2  A:2      S1       old 2  equipment
           3  C1:3  A:3      (spare)
           4  C1:4  A:4      (spare)
           5  C1:5  A:5      (spare)

    """
  stderr = "coreplan: not routed: {stdout.lines()[1]}\n"
  expect run_on(text) == CommandResult { exit_code: 1, stdout, stderr }
}

test "a circuit that's moved keeps its old tap until it's disconnected" {
  text = """
    spares 0%
    kind power alone
    size 2C 2 cores 10 ohm/km
    cabinet A 10 terminals
    cabinet B 10 terminals
    cabinet C 10 terminals
    cabinet X 10 terminals
    cable C1 2C 100 m A:1-2 B:1-2
    cable C2 2C 100 m B:3-4 C:1-2
    stretch A X 150 m
    stretch X C 150 m
    circuit PW power A C 2 wires 10 ohm
    tap PW X
    old PW 1 C1:1 C2:1
    old PW 2 C1:2 C2:2
    tapped PW B old
    """
  stdout = """
    WARNINGS
    PW: the equipment in B loses its feed when the old wires come out

    CABLE ORDER
    Cable  Size  From  To  Length
    N1     2C    A     X    150 m
    N2     2C    X     C    150 m

    Size  Cables  Total
    2C         2  300 m

    CIRCUITS
    Circuit  Status  Kind   Wires  Resistance       Limit  Path
    PW       new     power      2   6.000 ohm  10.000 ohm  A (N1) X (N2) C

    TAPS
    Circuit  Cabinet  Status  Resistance       Limit
    PW       X        new      3.000 ohm  10.000 ohm

    CABLES
    Cable  Size  From  To  Length  Status    Cores  Spare  Required
    C1     2C    A     B    100 m  existing      2      0         0
    C2     2C    B     C    100 m  existing      2      0         0
    N1     2C    A     X    150 m  new           2      0         0
    N2     2C    X     C    150 m  new           2      0         0

    CABINET A: 6 of 10 terminals free
    Terminal  Core  Far end  Circuit  Wire   Link       Work
           1  C1:1  B:1      PW       old 1  equipment  disconnect
           2  C1:2  B:2      PW       old 2  equipment  disconnect
           3  N1:1  X:1      PW       1      equipment  terminate, connect
           4  N1:2  X:2      PW       2      equipment  terminate, connect

    CABINET B: 6 of 10 terminals free
    Terminal  Core  Far end  Circuit  Wire   Link                    Work
           1  C1:1  A:1      PW       old 1  equipment, jumper to 3  disconnect
           2  C1:2  A:2      PW       old 2  equipment, jumper to 4  disconnect
           3  C2:1  C:1      PW       old 1  jumper to 1             disconnect
           4  C2:2  C:2      PW       old 2  jumper to 2             disconnect

    CABINET C: 6 of 10 terminals free
    Terminal  Core  Far end  Circuit  Wire   Link       Work
           1  C2:1  B:3      PW       old 1  equipment  disconnect
           2  C2:2  B:4      PW       old 2  equipment  disconnect
           3  N2:1  X:3      PW       1      equipment  terminate, connect
           4  N2:2  X:4      PW       2      equipment  terminate, connect

    CABINET X: 6 of 10 terminals free
    Terminal  Core  Far end  Circuit  Wire  Link                    Work
           1  N1:1  A:3      PW       1     equipment, jumper to 3  terminate, connect, tap
           2  N1:2  A:4      PW       2     equipment, jumper to 4  terminate, connect, tap
           3  N2:1  C:3      PW       1     jumper to 1             terminate, connect
           4  N2:2  C:4      PW       2     jumper to 2             terminate, connect

    """
  expect run_on(text) == CommandResult { stdout }
}

test "a move that forgets a tap gets a warning, and the same plan" {
  text = """
    spares 20%
    kind signal
    size 12C 12 cores 12.1 ohm/km
    cabinet A 24 terminals
    cabinet B 24 terminals
    cabinet C 24 terminals
    cable C1 12C 100 m A:1-12 B:1-12
    cable C2 12C 100 m B:13-24 C:1-12
    circuit X signal A C 2 wires 30 ohm
    faulty C2 2
    old X 1 C1:1 C2:1
    old X 2 C1:2 C2:2
    tapped X B old
    """
  stdout = """
    WARNINGS
    X: the equipment in B loses its feed when the old wires come out

    CABLE ORDER
    Nothing to order.

    CIRCUITS
    Circuit  Status  Kind    Wires  Resistance       Limit  Path
    X        new     signal      2   4.840 ohm  30.000 ohm  A (C1) B (C2) C

    CABLES
    Cable  Size  From  To  Length  Status    Cores  Spare  Required
    C1     12C   A     B    100 m  existing     12      8         3
    C2     12C   B     C    100 m  existing     12      8         3

    CABINET A: 12 of 24 terminals free
    Terminal  Core   Far end  Circuit  Wire   Link       Work
           1  C1:1   B:1      X        old 1  equipment  disconnect
           2  C1:2   B:2      X        old 2  equipment  disconnect
           3  C1:3   B:3      X        1      equipment  connect
           4  C1:4   B:4      X        2      equipment  connect
           5  C1:5   B:5      (spare)
           6  C1:6   B:6      (spare)
           7  C1:7   B:7      (spare)
           8  C1:8   B:8      (spare)
           9  C1:9   B:9      (spare)
          10  C1:10  B:10     (spare)
          11  C1:11  B:11     (spare)
          12  C1:12  B:12     (spare)

    CABINET B: 0 of 24 terminals free
    Terminal  Core   Far end  Circuit  Wire   Link                     Work
           1  C1:1   A:1      X        old 1  equipment, jumper to 13  disconnect
           2  C1:2   A:2      X        old 2  equipment, jumper to 14  disconnect
           3  C1:3   A:3      X        1      jumper to 15             connect
           4  C1:4   A:4      X        2      jumper to 16             connect
           5  C1:5   A:5      (spare)
           6  C1:6   A:6      (spare)
           7  C1:7   A:7      (spare)
           8  C1:8   A:8      (spare)
           9  C1:9   A:9      (spare)
          10  C1:10  A:10     (spare)
          11  C1:11  A:11     (spare)
          12  C1:12  A:12     (spare)
          13  C2:1   C:1      X        old 1  jumper to 1              disconnect
          14  C2:2   C:2      X        old 2  jumper to 2              disconnect
          15  C2:3   C:3      X        1      jumper to 3              connect
          16  C2:4   C:4      X        2      jumper to 4              connect
          17  C2:5   C:5      (spare)
          18  C2:6   C:6      (spare)
          19  C2:7   C:7      (spare)
          20  C2:8   C:8      (spare)
          21  C2:9   C:9      (spare)
          22  C2:10  C:10     (spare)
          23  C2:11  C:11     (spare)
          24  C2:12  C:12     (spare)

    CABINET C: 12 of 24 terminals free
    Terminal  Core   Far end  Circuit  Wire   Link       Work
           1  C2:1   B:13     X        old 1  equipment  disconnect
           2  C2:2   B:14     X        old 2  equipment  disconnect
           3  C2:3   B:15     X        1      equipment  connect
           4  C2:4   B:16     X        2      equipment  connect
           5  C2:5   B:17     (spare)
           6  C2:6   B:18     (spare)
           7  C2:7   B:19     (spare)
           8  C2:8   B:20     (spare)
           9  C2:9   B:21     (spare)
          10  C2:10  B:22     (spare)
          11  C2:11  B:23     (spare)
          12  C2:12  B:24     (spare)

    """
  added = "\nwire X 1 C1:3 C2:3\nwire X 2 C1:4 C2:4\n"
  expect run_on(text) == CommandResult { stdout }
  expect run_on(text, "--additions") == CommandResult { stdout: added }
}

test "lost feeds follow the other warnings, by circuit and then by tapped line" {
  text = """
    spares 20%
    kind signal
    size 7C 7 cores 10 ohm/km
    size 2C 2 cores 10 ohm/km obsolete
    cabinet A 14 terminals
    cabinet B 14 terminals
    cabinet C 14 terminals
    cabinet D 14 terminals
    cabinet E 14 terminals
    cable C1 7C 100 m A:1-7 B:1-7
    cable C2 7C 100 m B:8-14 C:1-7
    cable C3 7C 100 m C:8-14 D:1-7
    cable C4 2C 100 m D:8-9 E:1-2
    faulty C4 1-2
    circuit Y signal A D 1 wire 10 ohm
    circuit X signal A D 1 wire 10 ohm
    circuit Z signal A D 1 wire 2 ohm
    old X 1 C1:1 C2:1 C3:1
    wire X 1 C1:4 C2:4 C3:4
    tapped X C old
    tapped X B old
    old Y 1 C1:2 C2:2 C3:2
    tap Y B
    tapped Y B old
    tapped Y C old
    old Z 1 C1:3 C2:3 C3:3
    tapped Z B old
    """
  start = """
    NOT ROUTED
    Z: its best route is at least 3.000 ohm, and its limit is 2.000 ohm

    WARNINGS
    C4 is already short of spares: it has 0, and needs 1
    Y: the equipment in C loses its feed when the old wires come out
    X: the equipment in C loses its feed when the old wires come out
    X: the equipment in B loses its feed when the old wires come out

    CABLE ORDER
    """
  outcome = run_on(text)
  expect outcome.exit_code == 1 and outcome.stdout.starts_with(start)
}
