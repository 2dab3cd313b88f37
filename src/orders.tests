import ./samples { cable_ab, line_with }

const wanted = "circuit S signal A B 1 wire 9 ohm"

const site =
  "size 2C 2 cores 10 ohm/km\nstretch C B 50 m\n{cable_ab}\ncable X old4 120 m B:5-8 A:5-8"

fn verdict_on(before: Design, after: Design) -> Text {
  check_new_cables(before, after) catch e { return e.message }
  "fair"
}

// The site, with this cable for a new circuit. Where that circuit leads is left to the audit.
fn site_with(cable: Str, more: Str = "") -> Design {
  line_with([site, more, "cable N {cable}", wanted, "wire S 1 N:1"])
}

fn verdict(cable: Str, more: Str = "") -> Text {
  verdict_on(line_with([site, more, wanted]), site_with(cable, more))
}

test "a new cable lies on a listed stretch, or beside another" {
  expect verdict(each("2C 50 m B:9-10 C:1-2", "2C 50 m C:1-2 B:9-10")) == "fair"
  expect verdict("2C 120 m A:9-10 B:9-10") == "fair"
  expect verdict("2C 170 m A:9-10 C:1-2") == "N lies where no cable may be laid"
}

test "a new cable is as long as its stretch, or else the longest cable beside it" {
  expect verdict("2C 49 m B:9-10 C:1-2") == "N is 49 m, not 50 m"
  expect verdict("2C 51 m B:9-10 C:1-2") == "N is 51 m, not 50 m"
  expect verdict("2C 100 m A:9-10 B:9-10") == "N is 100 m, not 120 m"
  expect verdict("2C 90 m A:9-10 B:9-10", "stretch A B 90 m") == "fair"
  expect verdict("2C 120 m A:9-10 B:9-10", "stretch A B 90 m") == "N is 120 m, not 90 m"
}

test "a new cable has slack on a listed stretch, but none beside a cable where there's no stretch" {
  slack = "slack 5% plus 6 m"
  expect verdict("2C 59 m B:9-10 C:1-2", slack) == "fair"
  metres = each(50, 58, 60)
  expect verdict("2C {metres} m B:9-10 C:1-2", slack) == "N is {metres} m, not 59 m"
  expect verdict("2C 120 m A:9-10 B:9-10", slack) == "fair"
  expect verdict("2C 132 m A:9-10 B:9-10", slack) == "N is 132 m, not 120 m"
}

test "a new cable is of a standard size that's on sale, with the resistance that's listed" {
  refusal = "N isn't a cable that can be ordered"
  expect verdict("old4 50 m B:9-12 C:1-4") == refusal

  var after = site_with("2C 50 m B:9-10 C:1-2")
  edit cable = after.cables[2]
  match each(0..3) {
    0 => cable.size.ohms_per_km = 9.999
    1 => cable.size.is_paired = true
    else => cable.faulty.add(2)
  }

  expect verdict_on(line_with([site, wanted]), after) == refusal
}

test "a new cable has a name of its own, and something to carry" {
  var renamed = site_with("2C 50 m B:9-10 C:1-2")
  renamed.cables[2].name = "X"
  expect verdict_on(line_with([site, wanted]), renamed) == "two cables are named X"
  expect verdict_on(
    line_with([site, wanted]),
    line_with([site, wanted, "cable N 2C 50 m B:9-10 C:1-2"]),
  ) == "N is ordered, but carries nothing"
}
