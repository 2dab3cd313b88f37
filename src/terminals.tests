import ./samples { cable_bc, line_with }

test "a cable is only spread out if no gap holds it" {
  var runs = copy free_runs(line_with([cable_bc, "reserved B 16-38"]))[1]
  expect runs == [Run { first: 1, size: 4 }, Run { first: 11, size: 5 }, Run { first: 39, size: 2 }]
  expect allocate(edit runs, 5) == [11, 12, 13, 14, 15]
  expect allocate(edit runs, 1) == [1]
  expect allocate(edit runs, 5) == [2, 3, 4, 39, 40]
}
