// These tests run the real main on a simulated machine.
import server/scenarios { CommandResult, run_command, start_command, write_file }
import ./samples { cable_ab, line_text }

fn with_tool(scene: fn()) { scenarios.run(main, autostart: false, scene) }

fn refusal(message: Str) -> CommandResult {
  CommandResult { exit_code: 2, stderr: "coreplan: {message}\n" }
}

test "a design comes from a file or from standard input" with scenarios {
  with_tool(() => {
    write_file("design", line_text([cable_ab]))
    printed = run_command("design").stdout
    expect printed.count("CABINET") == 3
    expect run_command("-", input: line_text([cable_ab])) == CommandResult { stdout: printed }
  })
}

test "a design that can't be used prints no plan" with scenarios {
  with_tool(() => {
    expect run_command("x") == refusal("\"x\": no such file or folder")
    expect run_command("-", input: [0xff]) == refusal("the design isn't UTF-8 text")
    expect run_command("-", input: "\nspares 20")
      == refusal("line 2: expected 0% to 100%, but found 20")
    expect run_command("-", input: line_text([cable_ab, "reserved A 1"])) == refusal(
      "the existing wiring breaks a rule: terminal A:1 is reserved, but holds a core of AB"
    )
  })
}

test "a circuit that can't be routed doesn't hold up the others" with scenarios {
  with_tool(() => {
    input = line_text([
      cable_ab,
      "circuit S signal A C 1 wire 9 ohm",
      "circuit T signal A B 1 wire 9 ohm",
    ])
    outcome = run_command("-", input: input)
    expect outcome.exit_code == 1
    expect outcome.stderr == "coreplan: not routed: S: no cables or stretches join A and C\n"
    expect outcome.stdout.starts_with("NOT ROUTED\nS: no cables or stretches join A and C\n\n")
    expect outcome.stdout.contains("A (AB) B")
  })
}

test "once its additions are in the design, a circuit stays where it is" with scenarios {
  with_tool(() => {
    first = line_text([
      cable_ab,
      "size 3C 3 cores 10 ohm/km",
      "stretch B C 50 m",
      "circuit S signal A C 1 wire 9 ohm",
    ])
    added = "\ncable N1 3C 50 m B:5-7 C:1-3\nwire S 1 AB:1 N1:1\n"
    expect run_command("--additions -", input: first) == CommandResult { stdout: added }
    expect run_command("--additions -", input: first + added) == CommandResult {}

    second = first.replace("circuit S", "circuit R signal A C 1 wire 9 ohm\ncircuit S") + added
    expect run_command("--additions -", input: second)
      == CommandResult { stdout: "\nwire R 1 AB:2 N1:2\n" }
  })
}

test "a reader that goes away ends the tool quietly" with scenarios {
  with_tool(() => {
    write_file("design", line_text([]))
    process = start_command("design")
    process.close_output()
    expect process.wait_for_exit(1m) == 141
  })
}

// Runs the tool on a design that's saved as design.txt.
fn run_on(text: Str, options: Str = "") -> CommandResult {
  write_file("design.txt", text)
  run_command("{options} design.txt")
}

test "no signal goes beside the old wires of a power circuit" with scenarios {
  text = """
    spares 0%
    kind signal
    kind power alone
    size 4C 4 cores 10 ohm/km
    size 7C 7 cores 10 ohm/km
    cabinet A 20 terminals
    cabinet B 20 terminals
    cable C1 7C 100 m A:1-7 B:1-7
    faulty C1 1
    circuit S1 signal A B 2 wires 10 ohm
    circuit PW power A B 2 wires 10 ohm
    old PW 1 C1:1
    old PW 2 C1:2
    """
  stdout = """
    CABLE ORDER
    Cable  Size  From  To  Length
    N1     4C    A     B    100 m

    Size  Cables  Total
    4C         1  100 m

    CIRCUITS
    Circuit  Status  Kind    Wires  Resistance       Limit  Path
    S1       new     signal      2   2.000 ohm  10.000 ohm  A (N1) B
    PW       new     power       2   2.000 ohm  10.000 ohm  A (C1) B

    CABLES
    Cable  Size  From  To  Length  Status    Cores  Spare  Required
    C1     7C    A     B    100 m  existing      7      3         0
    N1     4C    A     B    100 m  new           4      2         0

    CABINET A: 9 of 20 terminals free
    Terminal  Core  Far end  Circuit  Wire   Link       Work
           1  C1:1  B:1      PW       old 1  equipment  disconnect
           2  C1:2  B:2      PW       old 2  equipment  disconnect
           3  C1:3  B:3      PW       1      equipment  connect
           4  C1:4  B:4      PW       2      equipment  connect
           5  C1:5  B:5      (spare)
           6  C1:6  B:6      (spare)
           7  C1:7  B:7      (spare)
           8  N1:1  B:8      S1       1      equipment  terminate, connect
           9  N1:2  B:9      S1       2      equipment  terminate, connect
          10  N1:3  B:10     (spare)                    terminate
          11  N1:4  B:11     (spare)                    terminate

    CABINET B: 9 of 20 terminals free
    Terminal  Core  Far end  Circuit  Wire   Link       Work
           1  C1:1  A:1      PW       old 1  equipment  disconnect
           2  C1:2  A:2      PW       old 2  equipment  disconnect
           3  C1:3  A:3      PW       1      equipment  connect
           4  C1:4  A:4      PW       2      equipment  connect
           5  C1:5  A:5      (spare)
           6  C1:6  A:6      (spare)
           7  C1:7  A:7      (spare)
           8  N1:1  A:8      S1       1      equipment  terminate, connect
           9  N1:2  A:9      S1       2      equipment  terminate, connect
          10  N1:3  A:10     (spare)                    terminate
          11  N1:4  A:11     (spare)                    terminate

    """
  with_tool(() => { expect run_on(text) == CommandResult { stdout } })
}

const off_a_faulty_core = """
  spares 20% min 2
  kind signal
  size 7C 7 cores 10 ohm/km
  cabinet A 20 terminals
  cabinet B 20 terminals
  cabinet C 20 terminals
  cable C1 7C 100 m A:1-7 B:1-7
  cable C2 7C 200 m B:8-14 C:1-7
  faulty C2 2
  circuit S1 signal A C 2 wires 10 ohm
  old S1 1 C1:1 C2:1
  old S1 2 C1:2 C2:2
  """

test "a circuit is moved off a faulty core, and its old wires are disconnected" with scenarios {
  stdout = """
    CABLE ORDER
    Nothing to order.

    CIRCUITS
    Circuit  Status  Kind    Wires  Resistance       Limit  Path
    S1       new     signal      2   6.000 ohm  10.000 ohm  A (C1) B (C2) C

    CABLES
    Cable  Size  From  To  Length  Status    Cores  Spare  Required
    C1     7C    A     B    100 m  existing      7      3         2
    C2     7C    B     C    200 m  existing      7      3         2

    CABINET A: 13 of 20 terminals free
    Terminal  Core  Far end  Circuit  Wire   Link       Work
           1  C1:1  B:1      S1       old 1  equipment  disconnect
           2  C1:2  B:2      S1       old 2  equipment  disconnect
           3  C1:3  B:3      S1       1      equipment  connect
           4  C1:4  B:4      S1       2      equipment  connect
           5  C1:5  B:5      (spare)
           6  C1:6  B:6      (spare)
           7  C1:7  B:7      (spare)

    CABINET B: 6 of 20 terminals free
    Terminal  Core  Far end  Circuit  Wire   Link          Work
           1  C1:1  A:1      S1       old 1  jumper to 8   disconnect
           2  C1:2  A:2      S1       old 2  jumper to 9   disconnect
           3  C1:3  A:3      S1       1      jumper to 10  connect
           4  C1:4  A:4      S1       2      jumper to 11  connect
           5  C1:5  A:5      (spare)
           6  C1:6  A:6      (spare)
           7  C1:7  A:7      (spare)
           8  C2:1  C:1      S1       old 1  jumper to 1   disconnect
           9  C2:2  C:2      S1       old 2  jumper to 2   disconnect
          10  C2:3  C:3      S1       1      jumper to 3   connect
          11  C2:4  C:4      S1       2      jumper to 4   connect
          12  C2:5  C:5      (spare)
          13  C2:6  C:6      (spare)
          14  C2:7  C:7      (spare)

    CABINET C: 13 of 20 terminals free
    Terminal  Core  Far end  Circuit  Wire   Link       Work
           1  C2:1  B:8      S1       old 1  equipment  disconnect
           2  C2:2  B:9      S1       old 2  equipment  disconnect
           3  C2:3  B:10     S1       1      equipment  connect
           4  C2:4  B:11     S1       2      equipment  connect
           5  C2:5  B:12     (spare)
           6  C2:6  B:13     (spare)
           7  C2:7  B:14     (spare)

    """
  with_tool(() => { expect run_on(off_a_faulty_core) == CommandResult { stdout } })
}

test "old wires are still to be disconnected once the additions are in the design" with scenarios {
  added = "\nwire S1 1 C1:3 C2:3\nwire S1 2 C1:4 C2:4\n"
  stdout = """
    CABLE ORDER
    Nothing to order.

    CIRCUITS
    Circuit  Status    Kind    Wires  Resistance       Limit  Path
    S1       existing  signal      2   6.000 ohm  10.000 ohm  A (C1) B (C2) C

    CABLES
    Cable  Size  From  To  Length  Status    Cores  Spare  Required
    C1     7C    A     B    100 m  existing      7      3         2
    C2     7C    B     C    200 m  existing      7      3         2

    CABINET A: 13 of 20 terminals free
    Terminal  Core  Far end  Circuit  Wire   Link       Work
           1  C1:1  B:1      S1       old 1  equipment  disconnect
           2  C1:2  B:2      S1       old 2  equipment  disconnect
           3  C1:3  B:3      S1       1      equipment
           4  C1:4  B:4      S1       2      equipment
           5  C1:5  B:5      (spare)
           6  C1:6  B:6      (spare)
           7  C1:7  B:7      (spare)

    CABINET B: 6 of 20 terminals free
    Terminal  Core  Far end  Circuit  Wire   Link          Work
           1  C1:1  A:1      S1       old 1  jumper to 8   disconnect
           2  C1:2  A:2      S1       old 2  jumper to 9   disconnect
           3  C1:3  A:3      S1       1      jumper to 10
           4  C1:4  A:4      S1       2      jumper to 11
           5  C1:5  A:5      (spare)
           6  C1:6  A:6      (spare)
           7  C1:7  A:7      (spare)
           8  C2:1  C:1      S1       old 1  jumper to 1   disconnect
           9  C2:2  C:2      S1       old 2  jumper to 2   disconnect
          10  C2:3  C:3      S1       1      jumper to 3
          11  C2:4  C:4      S1       2      jumper to 4
          12  C2:5  C:5      (spare)
          13  C2:6  C:6      (spare)
          14  C2:7  C:7      (spare)

    CABINET C: 13 of 20 terminals free
    Terminal  Core  Far end  Circuit  Wire   Link       Work
           1  C2:1  B:8      S1       old 1  equipment  disconnect
           2  C2:2  B:9      S1       old 2  equipment  disconnect
           3  C2:3  B:10     S1       1      equipment
           4  C2:4  B:11     S1       2      equipment
           5  C2:5  B:12     (spare)
           6  C2:6  B:13     (spare)
           7  C2:7  B:14     (spare)

    """
  with_tool(() => {
    expect run_on(off_a_faulty_core, "--additions") == CommandResult { stdout: added }
    expect run_on(off_a_faulty_core + added) == CommandResult { stdout }
  })
}

test "old wires that break a rule are refused" with scenarios {
  with_tool(() => {
    expect run_on(off_a_faulty_core + "\ncircuit S2 signal A B 1 wire 10 ohm\nwire S2 1 C1:2")
      == refusal(
        "the existing wiring breaks a rule: core C1:2 carries both old wire 2 of S1 and wire 1 of S2"
      )
    expect run_on(off_a_faulty_core.trim_suffix("old S1 2 C1:2 C2:2"))
      == refusal("the existing wiring breaks a rule: S1 has 1 of its 2 wires listed as old")
  })
}

test "nothing is disconnected from a circuit that has no other route" with scenarios {
  text = """
    spares 20% min 2
    kind signal
    size 5C 5 cores 10 ohm/km obsolete
    cabinet A 20 terminals
    cabinet B 20 terminals
    cable C1 5C 100 m A:1-5 B:1-5
    circuit S1 signal A B 2 wires 10 ohm
    old S1 1 C1:1
    old S1 2 C1:2
    """
  stdout = """
    NOT ROUTED
    S1: no cable between A and B can take it, and nor can any standard size

    CABLE ORDER
    Nothing to order.

    CIRCUITS
    Circuit  Status  Kind  Wires  Resistance  Limit  Path

    CABLES
    Cable  Size  From  To  Length  Status    Cores  Spare  Required
    C1     5C    A     B    100 m  existing      5      3         2

    CABINET A: 15 of 20 terminals free
    Terminal  Core  Far end  Circuit  Wire   Link       Work
           1  C1:1  B:1      S1       old 1  equipment
           2  C1:2  B:2      S1       old 2  equipment
           3  C1:3  B:3      (spare)
           4  C1:4  B:4      (spare)
           5  C1:5  B:5      (spare)

    CABINET B: 15 of 20 terminals free
    Terminal  Core  Far end  Circuit  Wire   Link       Work
           1  C1:1  A:1      S1       old 1  equipment
           2  C1:2  A:2      S1       old 2  equipment
           3  C1:3  A:3      (spare)
           4  C1:4  A:4      (spare)
           5  C1:5  A:5      (spare)

    """
  stderr = "coreplan: not routed: {stdout.lines()[1]}\n"
  with_tool(() => {
    expect run_on(text) == CommandResult { exit_code: 1, stdout, stderr }
  })
}

test "an old wire may be over its limit, and no new wire takes its twin" with scenarios {
  text = """
    spares 0%
    kind track twisted
    size 1P 1 pair 30 ohm/km obsolete
    size 2P 2 pairs 30 ohm/km obsolete
    cabinet A 10 terminals
    cabinet B 10 terminals
    cable T1 2P 500 m A:1-4 B:1-4
    cable T2 1P 100 m A:5-6 B:5-6
    circuit X track A B 1 wire 10 ohm
    old X 1 T1:1
    circuit Y track A B 1 wire 20 ohm
    """
  stdout = """
    CABLE ORDER
    Nothing to order.

    CIRCUITS
    Circuit  Status  Kind   Wires  Resistance       Limit  Path
    X        new     track      1   3.000 ohm  10.000 ohm  A (T2) B
    Y        new     track      1  15.000 ohm  20.000 ohm  A (T1) B

    CABLES
    Cable  Size  From  To  Length  Status    Cores  Spare  Required
    T1     2P    A     B    500 m  existing      4      0         0
    T2     1P    A     B    100 m  existing      2      0         0

    CABINET A: 4 of 10 terminals free
    Terminal  Core  Far end  Circuit     Wire   Link       Work
           1  T1:1  B:1      X           old 1  equipment  disconnect
           2  T1:2  B:2      (unpaired)
           3  T1:3  B:3      Y           1      equipment  connect
           4  T1:4  B:4      (unpaired)
           5  T2:1  B:5      X           1      equipment  connect
           6  T2:2  B:6      (unpaired)

    CABINET B: 4 of 10 terminals free
    Terminal  Core  Far end  Circuit     Wire   Link       Work
           1  T1:1  A:1      X           old 1  equipment  disconnect
           2  T1:2  A:2      (unpaired)
           3  T1:3  A:3      Y           1      equipment  connect
           4  T1:4  A:4      (unpaired)
           5  T2:1  A:5      X           1      equipment  connect
           6  T2:2  A:6      (unpaired)

    """
  with_tool(() => { expect run_on(text) == CommandResult { stdout } })
}

test "a new circuit's taps are added after its wires, in a cable that's thick enough"
    with scenarios {
  text = """
    spares 20% min 2
    kind signal
    size THIN 7 cores 20 ohm/km
    size THICK 7 cores 10 ohm/km
    cabinet A 20 terminals
    cabinet B 20 terminals
    cabinet C 20 terminals
    stretch A B 500 m
    stretch B C 500 m
    circuit S1 signal A C 2 wires 50 ohm
    tap S1 B 19.999 ohm
    circuit S2 signal A C 2 wires 50 ohm
    """
  stdout = """

    cable N1 THICK 500 m A:1-7 B:1-7
    cable N2 THIN 500 m B:8-14 C:1-7
    wire S1 1 N1:1 N2:1
    wire S1 2 N1:2 N2:2
    tapped S1 B
    wire S2 1 N1:3 N2:3
    wire S2 2 N1:4 N2:4

    """
  with_tool(() => {
    expect run_on(text, "--additions") == CommandResult { stdout }
    expect run_on(text + stdout, "--additions") == CommandResult {}
  })
}

test "only the new tap of a live circuit is added" with scenarios {
  text = """
    spares 20% min 2
    kind power alone
    size 4C 4 cores 10 ohm/km
    cabinet A 20 terminals
    cabinet B 20 terminals
    cabinet C 20 terminals
    cabinet D 20 terminals
    cable C1 4C 100 m A:1-4 B:1-4
    cable C2 4C 200 m B:5-8 C:1-4
    cable C3 4C 300 m C:5-8 D:1-4
    circuit PW power D A 2 wires 15 ohm
    tap PW C
    tap PW B 10 ohm
    wire PW 1 C3:1 C2:1 C1:1
    wire PW 2 C3:2 C2:2 C1:2
    tapped PW C
    """
  stdout = "\ntapped PW B\n"
  with_tool(() => {
    expect run_on(text, "--additions") == CommandResult { stdout }
    expect run_on(text + stdout, "--additions") == CommandResult {}
  })
}

test "a live circuit can't be tapped over the tap's limit" with scenarios {
  text = """
    spares 20% min 2
    kind power alone
    size 4C 4 cores 10 ohm/km
    cabinet A 20 terminals
    cabinet B 20 terminals
    cabinet C 20 terminals
    cabinet D 20 terminals
    cable C1 4C 100 m A:1-4 B:1-4
    cable C2 4C 200 m B:5-8 C:1-4
    cable C3 4C 300 m C:5-8 D:1-4
    circuit PW power D A 2 wires 15 ohm
    tap PW B 9.999 ohm
    wire PW 1 C3:1 C2:1 C1:1
    wire PW 2 C3:2 C2:2 C1:2
    """
  message =
    "the existing wiring breaks a rule: PW is 10.000 ohm at B, over its limit there of 9.999 ohm"
  with_tool(() => { expect run_on(text) == refusal(message) })
}

test "a live circuit can't be tapped where one of its wires doesn't go" with scenarios {
  text = """
    spares 0%
    kind power alone
    size 2C 2 cores 10 ohm/km
    cabinet A 10 terminals
    cabinet LOC1 10 terminals
    cabinet C 10 terminals
    cable C1 2C 100 m A:1-2 LOC1:1-2
    cable C2 2C 100 m LOC1:3-4 C:1-2
    cable C3 2C 200 m A:3-4 C:3-4
    circuit PW power A C 2 wires 10 ohm
    tap PW LOC1
    wire PW 1 C1:1 C2:1
    wire PW 2 C3:1
    """
  message = "the existing wiring breaks a rule: wire 2 of PW misses its tap at LOC1"
  with_tool(() => { expect run_on(text) == refusal(message) })
}

test "a feed goes by way of its taps, and each is within its limit" with scenarios {
  text = """
    spares 20% min 2
    kind power alone
    size 4C 4 cores 10 ohm/km
    cabinet A 20 terminals
    cabinet B 20 terminals
    cabinet C 20 terminals
    cabinet D 20 terminals
    stretch A B 100 m
    stretch B C 200 m
    stretch C D 300 m
    stretch A D 400 m
    circuit PW power A D 2 wires 12 ohm
    tap PW B 2 ohm
    tap PW C
    """
  stdout = """
    CABLE ORDER
    Cable  Size  From  To  Length
    N1     4C    A     B    100 m
    N2     4C    B     C    200 m
    N3     4C    C     D    300 m

    Size  Cables  Total
    4C         3  600 m

    CIRCUITS
    Circuit  Status  Kind   Wires  Resistance       Limit  Path
    PW       new     power      2  12.000 ohm  12.000 ohm  A (N1) B (N2) C (N3) D

    TAPS
    Circuit  Cabinet  Status  Resistance       Limit
    PW       B        new      2.000 ohm   2.000 ohm
    PW       C        new      6.000 ohm  12.000 ohm

    CABLES
    Cable  Size  From  To  Length  Status  Cores  Spare  Required
    N1     4C    A     B    100 m  new         4      2         2
    N2     4C    B     C    200 m  new         4      2         2
    N3     4C    C     D    300 m  new         4      2         2

    CABINET A: 16 of 20 terminals free
    Terminal  Core  Far end  Circuit  Wire  Link       Work
           1  N1:1  B:1      PW       1     equipment  terminate, connect
           2  N1:2  B:2      PW       2     equipment  terminate, connect
           3  N1:3  B:3      (spare)                   terminate
           4  N1:4  B:4      (spare)                   terminate

    CABINET B: 12 of 20 terminals free
    Terminal  Core  Far end  Circuit  Wire  Link                    Work
           1  N1:1  A:1      PW       1     equipment, jumper to 5  terminate, connect, tap
           2  N1:2  A:2      PW       2     equipment, jumper to 6  terminate, connect, tap
           3  N1:3  A:3      (spare)                                terminate
           4  N1:4  A:4      (spare)                                terminate
           5  N2:1  C:1      PW       1     jumper to 1             terminate, connect
           6  N2:2  C:2      PW       2     jumper to 2             terminate, connect
           7  N2:3  C:3      (spare)                                terminate
           8  N2:4  C:4      (spare)                                terminate

    CABINET C: 12 of 20 terminals free
    Terminal  Core  Far end  Circuit  Wire  Link                    Work
           1  N2:1  B:5      PW       1     equipment, jumper to 5  terminate, connect, tap
           2  N2:2  B:6      PW       2     equipment, jumper to 6  terminate, connect, tap
           3  N2:3  B:7      (spare)                                terminate
           4  N2:4  B:8      (spare)                                terminate
           5  N3:1  D:1      PW       1     jumper to 1             terminate, connect
           6  N3:2  D:2      PW       2     jumper to 2             terminate, connect
           7  N3:3  D:3      (spare)                                terminate
           8  N3:4  D:4      (spare)                                terminate

    CABINET D: 16 of 20 terminals free
    Terminal  Core  Far end  Circuit  Wire  Link       Work
           1  N3:1  C:5      PW       1     equipment  terminate, connect
           2  N3:2  C:6      PW       2     equipment  terminate, connect
           3  N3:3  C:7      (spare)                   terminate
           4  N3:4  C:8      (spare)                   terminate

    """
  with_tool(() => { expect run_on(text) == CommandResult { stdout } })
}

test "a new tap on a live circuit is on the terminals where its wires arrive" with scenarios {
  text = """
    spares 20% min 2
    kind power alone
    size 4C 4 cores 10 ohm/km
    cabinet A 20 terminals
    cabinet B 20 terminals
    cabinet C 20 terminals
    cabinet D 20 terminals
    cable C1 4C 100 m A:1-4 B:1-4
    cable C2 4C 200 m B:5-8 C:1-4
    cable C3 4C 300 m C:5-8 D:1-4
    circuit PW power D A 2 wires 15 ohm
    tap PW C
    tap PW B 10 ohm
    wire PW 1 C3:1 C2:1 C1:1
    wire PW 2 C3:2 C2:2 C1:2
    tapped PW C
    """
  stdout = """
    CABLE ORDER
    Nothing to order.

    CIRCUITS
    Circuit  Status    Kind   Wires  Resistance       Limit  Path
    PW       existing  power      2  12.000 ohm  15.000 ohm  D (C3) C (C2) B (C1) A

    TAPS
    Circuit  Cabinet  Status    Resistance       Limit
    PW       C        existing   6.000 ohm  15.000 ohm
    PW       B        new       10.000 ohm  10.000 ohm

    CABLES
    Cable  Size  From  To  Length  Status    Cores  Spare  Required
    C1     4C    A     B    100 m  existing      4      2         2
    C2     4C    B     C    200 m  existing      4      2         2
    C3     4C    C     D    300 m  existing      4      2         2

    CABINET A: 16 of 20 terminals free
    Terminal  Core  Far end  Circuit  Wire  Link       Work
           1  C1:1  B:1      PW       1     equipment
           2  C1:2  B:2      PW       2     equipment
           3  C1:3  B:3      (spare)
           4  C1:4  B:4      (spare)

    CABINET B: 12 of 20 terminals free
    Terminal  Core  Far end  Circuit  Wire  Link                    Work
           1  C1:1  A:1      PW       1     jumper to 5
           2  C1:2  A:2      PW       2     jumper to 6
           3  C1:3  A:3      (spare)
           4  C1:4  A:4      (spare)
           5  C2:1  C:1      PW       1     equipment, jumper to 1  tap
           6  C2:2  C:2      PW       2     equipment, jumper to 2  tap
           7  C2:3  C:3      (spare)
           8  C2:4  C:4      (spare)

    CABINET C: 12 of 20 terminals free
    Terminal  Core  Far end  Circuit  Wire  Link                    Work
           1  C2:1  B:5      PW       1     jumper to 5
           2  C2:2  B:6      PW       2     jumper to 6
           3  C2:3  B:7      (spare)
           4  C2:4  B:8      (spare)
           5  C3:1  D:1      PW       1     equipment, jumper to 1
           6  C3:2  D:2      PW       2     equipment, jumper to 2
           7  C3:3  D:3      (spare)
           8  C3:4  D:4      (spare)

    CABINET D: 16 of 20 terminals free
    Terminal  Core  Far end  Circuit  Wire  Link       Work
           1  C3:1  C:5      PW       1     equipment
           2  C3:2  C:6      PW       2     equipment
           3  C3:3  C:7      (spare)
           4  C3:4  C:8      (spare)

    """
  with_tool(() => { expect run_on(text) == CommandResult { stdout } })
}

test "a circuit that's moved keeps its old tap until it's disconnected" with scenarios {
  text = """
    spares 0%
    kind power alone
    size 2C 2 cores 10 ohm/km
    cabinet A 10 terminals
    cabinet B 10 terminals
    cabinet C 10 terminals
    cabinet X 10 terminals
    cable C1 2C 100 m A:1-2 B:1-2
    cable C2 2C 100 m B:3-4 C:1-2
    stretch A X 150 m
    stretch X C 150 m
    circuit PW power A C 2 wires 10 ohm
    tap PW X
    old PW 1 C1:1 C2:1
    old PW 2 C1:2 C2:2
    tapped PW B old
    """
  stdout = """
    WARNINGS
    PW: the equipment in B loses its feed when the old wires come out

    CABLE ORDER
    Cable  Size  From  To  Length
    N1     2C    A     X    150 m
    N2     2C    X     C    150 m

    Size  Cables  Total
    2C         2  300 m

    CIRCUITS
    Circuit  Status  Kind   Wires  Resistance       Limit  Path
    PW       new     power      2   6.000 ohm  10.000 ohm  A (N1) X (N2) C

    TAPS
    Circuit  Cabinet  Status  Resistance       Limit
    PW       X        new      3.000 ohm  10.000 ohm

    CABLES
    Cable  Size  From  To  Length  Status    Cores  Spare  Required
    C1     2C    A     B    100 m  existing      2      0         0
    C2     2C    B     C    100 m  existing      2      0         0
    N1     2C    A     X    150 m  new           2      0         0
    N2     2C    X     C    150 m  new           2      0         0

    CABINET A: 6 of 10 terminals free
    Terminal  Core  Far end  Circuit  Wire   Link       Work
           1  C1:1  B:1      PW       old 1  equipment  disconnect
           2  C1:2  B:2      PW       old 2  equipment  disconnect
           3  N1:1  X:1      PW       1      equipment  terminate, connect
           4  N1:2  X:2      PW       2      equipment  terminate, connect

    CABINET B: 6 of 10 terminals free
    Terminal  Core  Far end  Circuit  Wire   Link                    Work
           1  C1:1  A:1      PW       old 1  equipment, jumper to 3  disconnect
           2  C1:2  A:2      PW       old 2  equipment, jumper to 4  disconnect
           3  C2:1  C:1      PW       old 1  jumper to 1             disconnect
           4  C2:2  C:2      PW       old 2  jumper to 2             disconnect

    CABINET C: 6 of 10 terminals free
    Terminal  Core  Far end  Circuit  Wire   Link       Work
           1  C2:1  B:3      PW       old 1  equipment  disconnect
           2  C2:2  B:4      PW       old 2  equipment  disconnect
           3  N2:1  X:3      PW       1      equipment  terminate, connect
           4  N2:2  X:4      PW       2      equipment  terminate, connect

    CABINET X: 6 of 10 terminals free
    Terminal  Core  Far end  Circuit  Wire  Link                    Work
           1  N1:1  A:3      PW       1     equipment, jumper to 3  terminate, connect, tap
           2  N1:2  A:4      PW       2     equipment, jumper to 4  terminate, connect, tap
           3  N2:1  C:3      PW       1     jumper to 1             terminate, connect
           4  N2:2  C:4      PW       2     jumper to 2             terminate, connect

    """
  with_tool(() => { expect run_on(text) == CommandResult { stdout } })
}

test "a circuit gets all of its taps, or isn't routed" with scenarios {
  text = """
    spares 0%
    kind signal
    size 2C 2 cores 10 ohm/km
    cabinet A 10 terminals
    cabinet B 10 terminals
    cabinet C 10 terminals
    cabinet D 10 terminals
    cabinet X 10 terminals
    stretch A B 100 m
    stretch B C 200 m
    stretch C D 300 m
    stretch B X 50 m
    circuit S1 signal A D 2 wires 50 ohm
    tap S1 X
    circuit S2 signal A D 2 wires 50 ohm
    tap S2 C
    tap S2 B
    circuit S3 signal A D 2 wires 11 ohm
    tap S3 B
    tap S3 C 5.999 ohm
    circuit S4 signal A C 1 wire 3 ohm
    tap S4 B 1 ohm
    """
  stdout = """
    NOT ROUTED
    S1: no route passes its taps in order without visiting a cabinet twice
    S2: no route passes its taps in order without visiting a cabinet twice
    S3: its best route to C is at least 6.000 ohm, and its limit there is 5.999 ohm

    CABLE ORDER
    Cable  Size  From  To  Length
    N1     2C    A     B    100 m
    N2     2C    B     C    200 m

    Size  Cables  Total
    2C         2  300 m

    CIRCUITS
    Circuit  Status  Kind    Wires  Resistance      Limit  Path
    S4       new     signal      1   3.000 ohm  3.000 ohm  A (N1) B (N2) C

    TAPS
    Circuit  Cabinet  Status  Resistance      Limit
    S4       B        new      1.000 ohm  1.000 ohm

    CABLES
    Cable  Size  From  To  Length  Status  Cores  Spare  Required
    N1     2C    A     B    100 m  new         2      1         0
    N2     2C    B     C    200 m  new         2      1         0

    CABINET A: 8 of 10 terminals free
    Terminal  Core  Far end  Circuit  Wire  Link       Work
           1  N1:1  B:1      S4       1     equipment  terminate, connect
           2  N1:2  B:2      (spare)                   terminate

    CABINET B: 6 of 10 terminals free
    Terminal  Core  Far end  Circuit  Wire  Link                    Work
           1  N1:1  A:1      S4       1     equipment, jumper to 3  terminate, connect, tap
           2  N1:2  A:2      (spare)                                terminate
           3  N2:1  C:1      S4       1     jumper to 1             terminate, connect
           4  N2:2  C:2      (spare)                                terminate

    CABINET C: 8 of 10 terminals free
    Terminal  Core  Far end  Circuit  Wire  Link       Work
           1  N2:1  B:3      S4       1     equipment  terminate, connect
           2  N2:2  B:4      (spare)                   terminate

    CABINET D: 10 of 10 terminals free

    CABINET X: 10 of 10 terminals free

    """
  stderr = stdout.lines()[1..4].map(line => "coreplan: not routed: {line}\n").join("")
  with_tool(() => {
    expect run_on(text) == CommandResult { exit_code: 1, stdout, stderr }
  })
}

test "new cables are added with their slack, and stay that long once they're in the design"
    with scenarios {
  text = """
    slack 5% plus 6 m
    spares 20% min 2
    kind signal
    kind power alone
    size 4C 4 cores 7.41 ohm/km
    cabinet A 40 terminals
    cabinet B 40 terminals
    cabinet C 40 terminals
    stretch A B 450 m
    stretch B C 200 m
    circuit S1 signal A C 2 wires 100 ohm
    """
  stdout = """

    cable N1 4C 479 m A:1-4 B:1-4
    cable N2 4C 216 m B:5-8 C:1-4
    wire S1 1 N1:1 N2:1
    wire S1 2 N1:2 N2:2

    """
  built = """
    CABLE ORDER
    Nothing to order.

    CIRCUITS
    Circuit  Status    Kind    Wires  Resistance        Limit  Path
    S1       existing  signal      2  10.300 ohm  100.000 ohm  A (N1) B (N2) C

    CABLES
    Cable  Size  From  To  Length  Status    Cores  Spare  Required
    N1     4C    A     B    479 m  existing      4      2         2
    N2     4C    B     C    216 m  existing      4      2         2

    CABINET A: 36 of 40 terminals free
    Terminal  Core  Far end  Circuit  Wire  Link       Work
           1  N1:1  B:1      S1       1     equipment
           2  N1:2  B:2      S1       2     equipment
           3  N1:3  B:3      (spare)
           4  N1:4  B:4      (spare)

    CABINET B: 32 of 40 terminals free
    Terminal  Core  Far end  Circuit  Wire  Link         Work
           1  N1:1  A:1      S1       1     jumper to 5
           2  N1:2  A:2      S1       2     jumper to 6
           3  N1:3  A:3      (spare)
           4  N1:4  A:4      (spare)
           5  N2:1  C:1      S1       1     jumper to 1
           6  N2:2  C:2      S1       2     jumper to 2
           7  N2:3  C:3      (spare)
           8  N2:4  C:4      (spare)

    CABINET C: 36 of 40 terminals free
    Terminal  Core  Far end  Circuit  Wire  Link       Work
           1  N2:1  B:5      S1       1     equipment
           2  N2:2  B:6      S1       2     equipment
           3  N2:3  B:7      (spare)
           4  N2:4  B:8      (spare)

    """
  with_tool(() => {
    expect run_on(text, "--additions") == CommandResult { stdout }
    expect run_on(text + stdout) == CommandResult { stdout: built }
  })
}

test "a percentage of slack is rounded up, and its line may come last" with scenarios {
  text = """
    spares 20% min 2
    kind signal
    kind power alone
    size 4C 4 cores 7.41 ohm/km
    cabinet A 40 terminals
    cabinet B 40 terminals
    cabinet C 40 terminals
    stretch A B 100 m
    stretch B C 101 m
    circuit S1 signal A C 2 wires 100 ohm
    slack 3%
    """
  stdout = """

    cable N1 4C 103 m A:1-4 B:1-4
    cable N2 4C 105 m B:5-8 C:1-4
    wire S1 1 N1:1 N2:1
    wire S1 2 N1:2 N2:2

    """
  with_tool(() => {
    expect run_on(text, "--additions") == CommandResult { stdout }
  })
}

test "a new cable only has slack where there's a listed stretch" with scenarios {
  text = """
    spares 20% min 2
    kind signal
    kind power alone
    size 4C 4 cores 7.41 ohm/km
    slack 10% plus 4 m
    cabinet A 40 terminals
    cabinet B 40 terminals
    cabinet C 40 terminals
    cable C1 4C 300 m A:1-4 B:1-4
    cable C2 4C 520 m B:5-8 C:1-4
    stretch B C 500 m
    circuit S1 signal A C 2 wires 100 ohm
    wire S1 1 C1:1 C2:1
    wire S1 2 C1:2 C2:2
    circuit P1 power A C 2 wires 100 ohm
    """
  stdout = """

    cable N1 4C 300 m A:5-8 B:9-12
    cable N2 4C 554 m B:13-16 C:5-8
    wire P1 1 N1:1 N2:1
    wire P1 2 N1:2 N2:2

    """
  with_tool(() => {
    expect run_on(text, "--additions") == CommandResult { stdout }
  })
}

test "one long cable beats two short ones if their slack adds up to more" with scenarios {
  text = """
    spares 20% min 2
    kind signal
    kind power alone
    size 4C 4 cores 7.41 ohm/km
    slack 0% plus 10 m
    cabinet A 40 terminals
    cabinet B 40 terminals
    cabinet C 40 terminals
    stretch A B 100 m
    stretch B C 100 m
    stretch A C 205 m
    circuit S1 signal A C 2 wires 100 ohm
    """
  stdout = """

    cable N1 4C 215 m A:1-4 C:1-4
    wire S1 1 N1:1
    wire S1 2 N1:2

    """
  with_tool(() => {
    expect run_on(text, "--additions") == CommandResult { stdout }
  })
}

test "a second rule for slack is refused" with scenarios {
  text = """
    spares 20% min 2
    kind signal
    kind power alone
    size 4C 4 cores 7.41 ohm/km
    slack 5%
    cabinet A 40 terminals
    cabinet B 40 terminals
    cabinet C 40 terminals
    slack 5% plus 6 m
    stretch A C 100 m
    circuit S1 signal A C 2 wires 100 ohm
    """
  with_tool(() => {
    expect run_on(text) == refusal("line 9: there is already a rule for slack")
  })
}

test "a stretch that's too long with its slack is refused" with scenarios {
  text = """
    spares 20% min 2
    kind signal
    kind power alone
    size 4C 4 cores 7.41 ohm/km
    cabinet NEAR 40 terminals
    cabinet FAR 40 terminals
    stretch NEAR FAR 999994 m
    slack 0% plus 6 m
    """
  message = "the stretch between NEAR and FAR comes to 1000000 m with slack, which is over 999999 m"
  with_tool(() => { expect run_on(text) == refusal(message) })
}

test "a move that forgets a tap gets a warning, and the same plan" with scenarios {
  text = """
    spares 20%
    kind signal
    size 12C 12 cores 12.1 ohm/km
    cabinet A 24 terminals
    cabinet B 24 terminals
    cabinet C 24 terminals
    cable C1 12C 100 m A:1-12 B:1-12
    cable C2 12C 100 m B:13-24 C:1-12
    circuit X signal A C 2 wires 30 ohm
    faulty C2 2
    old X 1 C1:1 C2:1
    old X 2 C1:2 C2:2
    tapped X B old
    """
  stdout = """
    WARNINGS
    X: the equipment in B loses its feed when the old wires come out

    CABLE ORDER
    Nothing to order.

    CIRCUITS
    Circuit  Status  Kind    Wires  Resistance       Limit  Path
    X        new     signal      2   4.840 ohm  30.000 ohm  A (C1) B (C2) C

    CABLES
    Cable  Size  From  To  Length  Status    Cores  Spare  Required
    C1     12C   A     B    100 m  existing     12      8         3
    C2     12C   B     C    100 m  existing     12      8         3

    CABINET A: 12 of 24 terminals free
    Terminal  Core   Far end  Circuit  Wire   Link       Work
           1  C1:1   B:1      X        old 1  equipment  disconnect
           2  C1:2   B:2      X        old 2  equipment  disconnect
           3  C1:3   B:3      X        1      equipment  connect
           4  C1:4   B:4      X        2      equipment  connect
           5  C1:5   B:5      (spare)
           6  C1:6   B:6      (spare)
           7  C1:7   B:7      (spare)
           8  C1:8   B:8      (spare)
           9  C1:9   B:9      (spare)
          10  C1:10  B:10     (spare)
          11  C1:11  B:11     (spare)
          12  C1:12  B:12     (spare)

    CABINET B: 0 of 24 terminals free
    Terminal  Core   Far end  Circuit  Wire   Link                     Work
           1  C1:1   A:1      X        old 1  equipment, jumper to 13  disconnect
           2  C1:2   A:2      X        old 2  equipment, jumper to 14  disconnect
           3  C1:3   A:3      X        1      jumper to 15             connect
           4  C1:4   A:4      X        2      jumper to 16             connect
           5  C1:5   A:5      (spare)
           6  C1:6   A:6      (spare)
           7  C1:7   A:7      (spare)
           8  C1:8   A:8      (spare)
           9  C1:9   A:9      (spare)
          10  C1:10  A:10     (spare)
          11  C1:11  A:11     (spare)
          12  C1:12  A:12     (spare)
          13  C2:1   C:1      X        old 1  jumper to 1              disconnect
          14  C2:2   C:2      X        old 2  jumper to 2              disconnect
          15  C2:3   C:3      X        1      jumper to 3              connect
          16  C2:4   C:4      X        2      jumper to 4              connect
          17  C2:5   C:5      (spare)
          18  C2:6   C:6      (spare)
          19  C2:7   C:7      (spare)
          20  C2:8   C:8      (spare)
          21  C2:9   C:9      (spare)
          22  C2:10  C:10     (spare)
          23  C2:11  C:11     (spare)
          24  C2:12  C:12     (spare)

    CABINET C: 12 of 24 terminals free
    Terminal  Core   Far end  Circuit  Wire   Link       Work
           1  C2:1   B:13     X        old 1  equipment  disconnect
           2  C2:2   B:14     X        old 2  equipment  disconnect
           3  C2:3   B:15     X        1      equipment  connect
           4  C2:4   B:16     X        2      equipment  connect
           5  C2:5   B:17     (spare)
           6  C2:6   B:18     (spare)
           7  C2:7   B:19     (spare)
           8  C2:8   B:20     (spare)
           9  C2:9   B:21     (spare)
          10  C2:10  B:22     (spare)
          11  C2:11  B:23     (spare)
          12  C2:12  B:24     (spare)

    """
  added = "\nwire X 1 C1:3 C2:3\nwire X 2 C1:4 C2:4\n"
  with_tool(() => {
    expect run_on(text) == CommandResult { stdout }
    expect run_on(text, "--additions") == CommandResult { stdout: added }
  })
}

test "lost feeds follow the other warnings, by circuit and then by tapped line" with scenarios {
  text = """
    spares 20%
    kind signal
    size 7C 7 cores 10 ohm/km
    size 2C 2 cores 10 ohm/km obsolete
    cabinet A 14 terminals
    cabinet B 14 terminals
    cabinet C 14 terminals
    cabinet D 14 terminals
    cabinet E 14 terminals
    cable C1 7C 100 m A:1-7 B:1-7
    cable C2 7C 100 m B:8-14 C:1-7
    cable C3 7C 100 m C:8-14 D:1-7
    cable C4 2C 100 m D:8-9 E:1-2
    faulty C4 1-2
    circuit Y signal A D 1 wire 10 ohm
    circuit X signal A D 1 wire 10 ohm
    circuit Z signal A D 1 wire 2 ohm
    old X 1 C1:1 C2:1 C3:1
    wire X 1 C1:4 C2:4 C3:4
    tapped X C old
    tapped X B old
    old Y 1 C1:2 C2:2 C3:2
    tap Y B
    tapped Y B old
    tapped Y C old
    old Z 1 C1:3 C2:3 C3:3
    tapped Z B old
    """
  start = """
    NOT ROUTED
    Z: its best route is at least 3.000 ohm, and its limit is 2.000 ohm

    WARNINGS
    C4 is already short of spares: it has 0, and needs 1
    Y: the equipment in C loses its feed when the old wires come out
    X: the equipment in C loses its feed when the old wires come out
    X: the equipment in B loses its feed when the old wires come out

    CABLE ORDER
    """
  with_tool(() => {
    outcome = run_on(text)
    expect outcome.exit_code == 1 and outcome.stdout.starts_with(start)
  })
}

// Three lines of 15 cabinets, which are linked at every cabinet. Every cable is empty.
fn linked_lines() -> Text {
  var text = "spares 20%\nkind signal\nsize 4C 4 cores 12.1 ohm/km\nsize 4T 4 cores 7.41 ohm/km\n"
  for line in ["A", "B", "C"] {
    for at in 1..=15 { text.add("cabinet {line}{at} 40 terminals\n") }
  }

  for line in ["A", "B", "C"] {
    for at in 1..15 {
      text.add("cable {line}{at}L 4C 500 m {line}{at}:1-4 {line}{at + 1}:5-8\n")
    }
  }

  for (line, next) in [("A", "B"), ("B", "C")] {
    for at in 1..=15 {
      metres = if at == 1 { 10 } else { 20 }
      text.add("cable {line}{at}X 4C {metres} m {line}{at}:9-12 {next}{at}:13-16\n")
    }
  }

  text
}

test "a feed that doubles back has cable ordered only where there's none" with scenarios {
  text = linked_lines() + """
    cabinet NEW 40 terminals
    stretch A15 NEW 100 m
    circuit F signal A1 NEW 2 wires 900 ohm
    tap F B12
    tap F A3
    """
  route = """
    A1X B1X C1L C2L C3L C4L C5L C6L C7L C8L C9L C10L C11L B12X B11L B10L B9L B8L B7L B6L B5L
    B4L B3L A3X A3L A4L A5L A6L A7L A8L A9L A10L A11L A12L A13L A14L N1
    """
  var stdout = "\ncable N1 4C 100 m A15:1-4 NEW:1-4\n"
  for wire in 1..=2 {
    stdout.add("wire F {wire} {route.words().map(cable => "{cable}:{wire}").join(" ")}\n")
  }

  stdout.add("tapped F B12\ntapped F A3\n")
  with_tool(() => {
    expect run_on(text, "--additions") == CommandResult { stdout }
  })
}

test "a cable is ordered beside an empty one that's too thin for a tap" with scenarios {
  text = """
    spares 20%
    kind signal
    size 4C 4 cores 12.1 ohm/km
    size 4T 4 cores 7.41 ohm/km
    cabinet A 40 terminals
    cabinet B 40 terminals
    cabinet C 40 terminals
    cable C1 4C 500 m A:1-4 B:1-4
    cable C2 4C 500 m B:5-8 C:1-4
    circuit F signal A C 2 wires 900 ohm
    tap F B 12.099 ohm
    """
  stdout = """

    cable N1 4T 500 m A:5-8 B:9-12
    wire F 1 N1:1 C2:1
    wire F 2 N1:2 C2:2
    tapped F B

    """
  with_tool(() => {
    expect run_on(text, "--additions") == CommandResult { stdout }
  })
}

test "a long feed is left out for a shorter circuit at a crowded cabinet" with scenarios {
  var text = "spares 20%\nkind signal\nkind power alone\n"
  for cores in [4, 12, 48] { text.add("size {cores}C {cores} cores 12.1 ohm/km\n") }
  for at in 1..=30 {
    text.add("cabinet L{at} {if at == 29 { 12 } else { 400 }} terminals\n")
  }

  for at in 1..30 { text.add("stretch L{at} L{at + 1} 400 m\n") }
  text.add("circuit F power L1 L30 2 wires 20000 ohm\ntap F L10\ntap F L20\n")
  text.add("circuit P power L28 L30 2 wires 40 ohm\n")
  stdout = """

    cable N1 4C 400 m L28:1-4 L29:1-4
    cable N2 4C 400 m L29:5-8 L30:1-4
    wire P 1 N1:1 N2:1
    wire P 2 N1:2 N2:2

    """
  stderr = "coreplan: not routed: F: L29 has too few free terminals for the cable that it needs\n"
  with_tool(() => {
    expect run_on(text, "--additions") == CommandResult { exit_code: 1, stdout, stderr }
  })
}

test "the first listed circuit gets the terminals of a cable that would be smaller without its rival"
    with scenarios {
  text = """
    spares 20%
    kind signal
    kind power alone
    size 4C 4 cores 12.1 ohm/km
    size 7C 7 cores 12.1 ohm/km
    size 12C 12 cores 12.1 ohm/km
    cabinet A 12 terminals
    cabinet B 40 terminals
    cabinet C 40 terminals
    stretch A B 100 m
    stretch B C 2000 m
    circuit FEED power A B 2 wires 90 ohm
    circuit FAR signal A C 4 wires 90 ohm
    circuit NEAR signal A B 4 wires 90 ohm
    circuit BIG signal A B 6 wires 90 ohm
    """
  stdout = """

    cable N1 7C 100 m A:1-7 B:1-7
    cable N2 4C 100 m A:8-11 B:8-11
    wire FEED 1 N2:1
    wire FEED 2 N2:2
    wire NEAR 1 N1:1
    wire NEAR 2 N1:2
    wire NEAR 3 N1:3
    wire NEAR 4 N1:4

    """
  short = "A has too few free terminals for the cable that it needs"
  stderr = "coreplan: not routed: FAR: {short}\ncoreplan: not routed: BIG: {short}\n"
  with_tool(() => {
    expect run_on(text, "--additions") == CommandResult { exit_code: 1, stdout, stderr }
  })
}

test "a circuit can't be named like an unused core, but other names may have brackets"
    with scenarios {
  site = """
    spares 20%
    kind signal
    size 12C 12 cores 12.1 ohm/km
    cabinet A 24 terminals
    cabinet B 24 terminals
    cabinet C 24 terminals
    cable C1 12C 100 m A:1-12 B:1-12
    cable C2 12C 100 m B:13-24 C:1-12
    """
  others = """
    circuit (UP)HR signal A C 2 wires 30 ohm
    circuit spare signal A B 1 wire 30 ohm
    """
  why = "which is a label in the schedules"
  with_tool(() => {
    expect run_on("{site}\ncircuit (spare) signal A C 2 wires 30 ohm")
      == refusal("line 9: a circuit can't be named (spare), {why}")
    expect run_on("{site}\n{others}\ncircuit (Reserved) signal A B 1 wire 30 ohm")
      == refusal("line 11: a circuit can't be named (Reserved), {why}")
    expect run_on("{site}\n{others}").exit_code == 0
  })
}
