// The extra metres that a new cable is ordered with.
import server/scenarios { CommandResult }
import ./tool { refusal, run_on }

with scenarios

const site = """
  spares 20% min 2
  kind signal
  kind power alone
  size 4C 4 cores 7.41 ohm/km
  cabinet A 40 terminals
  cabinet B 40 terminals
  cabinet C 40 terminals
  """

test "new cables are added with their slack, and stay that long once they're in the design" {
  text = """
    slack 5% plus 6 m
    {site}
    stretch A B 450 m
    stretch B C 200 m
    circuit S1 signal A C 2 wires 100 ohm
    """
  stdout = """

    cable N1 4C 479 m A:1-4 B:1-4
    cable N2 4C 216 m B:5-8 C:1-4
    wire S1 1 N1:1 N2:1
    wire S1 2 N1:2 N2:2

    """
  built = """
    CABLE ORDER
    Nothing to order.

    CIRCUITS
    Circuit  Status    Kind    Wires  Resistance        Limit  Path
    S1       existing  signal      2  10.300 ohm  100.000 ohm  A (N1) B (N2) C

    CABLES
    Cable  Size  From  To  Length  Status    Cores  Spare  Required
    N1     4C    A     B    479 m  existing      4      2         2
    N2     4C    B     C    216 m  existing      4      2         2

    CABINET A: 36 of 40 terminals free
    Terminal  Core  Far end  Circuit  Wire  Link       Work
           1  N1:1  B:1      S1       1     equipment
           2  N1:2  B:2      S1       2     equipment
           3  N1:3  B:3      (spare)
           4  N1:4  B:4      (spare)

    CABINET B: 32 of 40 terminals free
    Terminal  Core  Far end  Circuit  Wire  Link         Work
           1  N1:1  A:1      S1       1     jumper to 5
           2  N1:2  A:2      S1       2     jumper to 6
           3  N1:3  A:3      (spare)
           4  N1:4  A:4      (spare)
           5  N2:1  C:1      S1       1     jumper to 1
           6  N2:2  C:2      S1       2     jumper to 2
           7  N2:3  C:3      (spare)
           8  N2:4  C:4      (spare)

    CABINET C: 36 of 40 terminals free
    Terminal  Core  Far end  Circuit  Wire  Link       Work
           1  N2:1  B:5      S1       1     equipment
           2  N2:2  B:6      S1       2     equipment
           3  N2:3  B:7      (spare)
           4  N2:4  B:8      (spare)

    """
  expect run_on(text, "--additions") == CommandResult { stdout }
  expect run_on(text + stdout) == CommandResult { stdout: built }
}

test "a percentage of slack is rounded up, and its line may come last" {
  text = """
    {site}
    stretch A B 100 m
    stretch B C 101 m
    circuit S1 signal A C 2 wires 100 ohm
    slack 3%
    """
  stdout = """

    cable N1 4C 103 m A:1-4 B:1-4
    cable N2 4C 105 m B:5-8 C:1-4
    wire S1 1 N1:1 N2:1
    wire S1 2 N1:2 N2:2

    """
  expect run_on(text, "--additions") == CommandResult { stdout }
}

test "a new cable only has slack where there's a listed stretch" {
  text = """
    {site}
    slack 10% plus 4 m
    cable C1 4C 300 m A:1-4 B:1-4
    cable C2 4C 520 m B:5-8 C:1-4
    stretch B C 500 m
    circuit S1 signal A C 2 wires 100 ohm
    wire S1 1 C1:1 C2:1
    wire S1 2 C1:2 C2:2
    circuit P1 power A C 2 wires 100 ohm
    """
  stdout = """

    cable N1 4C 300 m A:5-8 B:9-12
    cable N2 4C 554 m B:13-16 C:5-8
    wire P1 1 N1:1 N2:1
    wire P1 2 N1:2 N2:2

    """
  expect run_on(text, "--additions") == CommandResult { stdout }
}

test "one long cable beats two short ones if their slack adds up to more" {
  text = """
    {site}
    slack 0% plus 10 m
    stretch A B 100 m
    stretch B C 100 m
    stretch A C 205 m
    circuit S1 signal A C 2 wires 100 ohm
    """
  stdout = """

    cable N1 4C 215 m A:1-4 C:1-4
    wire S1 1 N1:1
    wire S1 2 N1:2

    """
  expect run_on(text, "--additions") == CommandResult { stdout }
}

test "a second rule for slack is refused" {
  text = """
    {site}
    slack 5%
    slack 5% plus 6 m
    stretch A C 100 m
    circuit S1 signal A C 2 wires 100 ohm
    """
  expect run_on(text) == refusal("line 9: there is already a rule for slack")
}

test "a stretch that's too long with its slack is refused" {
  text = """
    {site}
    cabinet NEAR 40 terminals
    cabinet FAR 40 terminals
    stretch NEAR FAR 999994 m
    slack 0% plus 6 m
    """
  message = "the stretch between NEAR and FAR comes to 1000000 m with slack, which is over 999999 m"
  expect run_on(text) == refusal(message)
}
