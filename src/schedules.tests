import ./planner { make_plan }
import ./samples { cable_ab, cable_bc, line_with }

test "a schedule shows every terminal that's taken" {
  wiring = line_with([
    cable_bc,
    cable_ab,
    "reserved B 12",
    "faulty BC 6",
    "circuit S signal C A 1 wire 9 ohm",
    "wire S 1 BC:1 AB:2",
    "circuit T points A B 2 wires 9 ohm",
    "faulty AB 1",
  ])
  expect schedules(make_plan(wiring))[1] == """
    CABINET B: 29 of 40 terminals free
    Terminal  Core  Far end  Circuit     Wire  Link         Work
           1  AB:1  A:1      (faulty)
           2  AB:2  A:2      S           1     jumper to 5
           3  AB:3  A:3      T           1     equipment    connect
           4  AB:4  A:4      T           2     equipment    connect
           5  BC:1  C:1      S           1     jumper to 2
           6  BC:2  C:2      (unpaired)
           7  BC:3  C:3      (spare)
           8  BC:4  C:4      (spare)
           9  BC:5  C:5      (unpaired)
          10  BC:6  C:6      (faulty)
          12  -     -        (reserved)

    """
}

test "an empty cabinet has a schedule too" {
  expect schedules(make_plan(line_with([])))[2] == "CABINET C: 40 of 40 terminals free\n"
}

test "an old wire has its rows and its jumper, even on a faulty core, and its twin is no spare" {
  wiring = line_with([
    cable_ab,
    cable_bc,
    "faulty AB 1",
    "circuit S signal A C 1 wire 1 ohm",
    "old S 1 AB:1 BC:2",
  ])
  expect schedules(make_plan(wiring))[1] == """
    CABINET B: 30 of 40 terminals free
    Terminal  Core  Far end  Circuit     Wire   Link         Work
           1  AB:1  A:1      S           old 1  jumper to 6
           2  AB:2  A:2      (spare)
           3  AB:3  A:3      (spare)
           4  AB:4  A:4      (spare)
           5  BC:1  C:1      (unpaired)
           6  BC:2  C:2      S           old 1  jumper to 1
           7  BC:3  C:3      (spare)
           8  BC:4  C:4      (spare)
           9  BC:5  C:5      (spare)
          10  BC:6  C:6      (spare)

    """
}

test "a wire that doubles back is tapped where it first arrives, and an old tap is no new work" {
  wiring = line_with([
    "cable AB old4 100 m A:1-4 B:1-4",
    "cable BC old4 100 m B:5-8 C:1-4",
    "circuit S signal A C 1 wire 9 ohm",
    "tap S B",
    "wire S 1 AB:3 AB:2 AB:1 BC:1",
    "old S 1 AB:4 BC:4",
    "tapped S B old",
  ])
  expect schedules(make_plan(wiring))[1] == """
    CABINET B: 32 of 40 terminals free
    Terminal  Core  Far end  Circuit  Wire   Link                    Work
           1  AB:1  A:1      S        1      jumper to 5
           2  AB:2  A:2      S        1      jumper to 3
           3  AB:3  A:3      S        1      equipment, jumper to 2  tap
           4  AB:4  A:4      S        old 1  equipment, jumper to 8  disconnect
           5  BC:1  C:1      S        1      jumper to 1
           6  BC:2  C:2      (spare)
           7  BC:3  C:3      (spare)
           8  BC:4  C:4      S        old 1  jumper to 4             disconnect

    """
}
