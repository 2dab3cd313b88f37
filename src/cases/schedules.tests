// What the report says of terminals, and of wiring that's already there.
import server/scenarios { CommandResult }
import ./tool { run_on }

with scenarios

test "a new cable gets an unused name, and is only spread round reserved terminals if it has to be" {
  text = """
    spares 0%
    kind signal
    kind power alone
    size 4C 4 cores 10 ohm/km
    cabinet A 12 terminals
    cabinet B 14 terminals
    reserved A 7,10
    reserved B 7-8
    cable N1 4C 100 m A:1-4 B:1-4
    circuit S signal A B 1 wire 10 ohm
    wire S 1 N1:1
    circuit PW power A B 2 wires 10 ohm
    """
  stdout = """
    CABLE ORDER
    Cable  Size  From  To  Length
    N2     4C    A     B    100 m

    Size  Cables  Total
    4C         1  100 m

    CIRCUITS
    Circuit  Status    Kind    Wires  Resistance       Limit  Path
    S        existing  signal      1   1.000 ohm  10.000 ohm  A (N1) B
    PW       new       power       2   2.000 ohm  10.000 ohm  A (N2) B

    CABLES
    Cable  Size  From  To  Length  Status    Cores  Spare  Required
    N1     4C    A     B    100 m  existing      4      3         0
    N2     4C    A     B    100 m  new           4      2         0

    CABINET A: 2 of 12 terminals free
    Terminal  Core  Far end  Circuit     Wire  Link       Work
           1  N1:1  B:1      S           1     equipment
           2  N1:2  B:2      (spare)
           3  N1:3  B:3      (spare)
           4  N1:4  B:4      (spare)
           5  N2:1  B:9      PW          1     equipment  terminate, connect
           6  N2:2  B:10     PW          2     equipment  terminate, connect
           7  -     -        (reserved)
           8  N2:3  B:11     (spare)                      terminate
           9  N2:4  B:12     (spare)                      terminate
          10  -     -        (reserved)

    CABINET B: 4 of 14 terminals free
    Terminal  Core  Far end  Circuit     Wire  Link       Work
           1  N1:1  A:1      S           1     equipment
           2  N1:2  A:2      (spare)
           3  N1:3  A:3      (spare)
           4  N1:4  A:4      (spare)
           7  -     -        (reserved)
           8  -     -        (reserved)
           9  N2:1  A:5      PW          1     equipment  terminate, connect
          10  N2:2  A:6      PW          2     equipment  terminate, connect
          11  N2:3  A:8      (spare)                      terminate
          12  N2:4  A:9      (spare)                      terminate

    """
  expect run_on(text) == CommandResult { stdout }
}

test "a pair that's already split gets a warning, and its loop counts both cables" {
  text = """
    spares 0%
    kind signal
    size 2C 2 cores 10 ohm/km
    cabinet A 6 terminals
    cabinet B 6 terminals
    cable C1 2C 100 m A:1-2 B:1-2
    cable C2 2C 250 m A:3-4 B:3-4
    circuit S signal A B 2 wires 3.5 ohm
    wire S 1 C1:1
    wire S 2 C2:1
    """
  stdout = """
    WARNINGS
    S is already split between cables, or isn't on twisted pairs where it should be

    CABLE ORDER
    Nothing to order.

    CIRCUITS
    Circuit  Status    Kind    Wires  Resistance      Limit  Path
    S        existing  signal      2   3.500 ohm  3.500 ohm  A (C1) B, and A (C2) B

    CABLES
    Cable  Size  From  To  Length  Status    Cores  Spare  Required
    C1     2C    A     B    100 m  existing      2      1         0
    C2     2C    A     B    250 m  existing      2      1         0

    CABINET A: 2 of 6 terminals free
    Terminal  Core  Far end  Circuit  Wire  Link       Work
           1  C1:1  B:1      S        1     equipment
           2  C1:2  B:2      (spare)
           3  C2:1  B:3      S        2     equipment
           4  C2:2  B:4      (spare)

    CABINET B: 2 of 6 terminals free
    Terminal  Core  Far end  Circuit  Wire  Link       Work
           1  C1:1  A:1      S        1     equipment
           2  C1:2  A:2      (spare)
           3  C2:1  A:3      S        2     equipment
           4  C2:2  A:4      (spare)

    """
  expect run_on(text) == CommandResult { stdout }
}
