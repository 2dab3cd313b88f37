import ./planner { make_plan }
import ./samples { cable_ab, cable_bc, line_with }

test "problems come first, and then the circuits and cables" {
  line = line_with(
    [
      cable_ab,
      cable_bc,
      "cable X old4 900 m A:5-8 B:11-14",
      "faulty X 1-4",
      "circuit split signal B C 2 wires 9 ohm",
      "wire split 1 BC:2",
      "wire split 2 BC:3",
      "circuit S signal B A 1 wire 1.5 ohm",
      "circuit far signal A C 1 wire 9 ohm",
      "circuit tight signal A B 2 wires 1 ohm",
    ],
    "25%",
  )
  expect report(make_plan(line)).cut_text("\n\nCABINET").0 == """
    NOT ROUTED
    far: no cable between B and C can take it, and nor can any standard size
    tight: its best route is at least 2.000 ohm, and its limit is 1.000 ohm

    WARNINGS
    X is already short of spares: it has 0, and needs 1
    split is already split between cables, or isn't on twisted pairs where it should be

    CABLE ORDER
    Nothing to order.

    CIRCUITS
    Circuit  Status    Kind    Wires  Resistance      Limit  Path
    split    existing  signal      2   4.000 ohm  9.000 ohm  B (BC) C
    S        new       signal      1   1.000 ohm  1.500 ohm  B (AB) A

    CABLES
    Cable  Size   From  To  Length  Status    Cores  Spare  Required
    AB     old4   A     B    100 m  existing      4      3         1
    BC     old3P  B     C    200 m  existing      6      2         2
    X      old4   A     B    900 m  existing      4      0         1
    """
}

test "the order lists the new cables, and adds them up by size" {
  line = line_with([
    "size 1P 1 pair 9 ohm/km",
    "size 2C 2 cores 10 ohm/km",
    "size 9C 9 cores 10 ohm/km",
    cable_ab,
    "stretch B C 250 m",
    "circuit S signal A C 2 wires 9 ohm",
    "circuit T track A C 2 wires 9 ohm",
  ])
  expect order_section(make_plan(line)) == """
    CABLE ORDER
    Cable  Size  From  To  Length
    N1     2C    B     C    250 m
    N2     1P    A     B    100 m
    N3     1P    B     C    250 m

    Size  Cables  Total
    1P         2  350 m
    2C         1  250 m

    """
}

test "old wires get no warning of a split pair, but can leave a cable short of spares" {
  split = "{cable_bc}\ncircuit S signal B C 2 wires 9 ohm\nold S 1 BC:2\nold S 2 BC:3"
  expect warnings(make_plan(line_with([split]))) == []
  expect warnings(make_plan(line_with([split], "50%")))
    == ["BC is already short of spares: it has 2, and needs 3"]
}
