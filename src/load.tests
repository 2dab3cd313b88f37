import ./samples { line_with }

test "a load that loses a circuit is as if it had never had it, and keeps its live kinds" {
  site = line_with([
    "circuit S signal A B 3 wires 9 ohm",
    "circuit P points A B 2 wires 9 ohm",
    "circuit T track A B 1 wire 9 ohm",
  ])
  (leaving, live_kinds) = (each(0..3), [site.circuits[1].kind])
  var load = Load(live_kinds), others = Load(live_kinds)
  load.demand.limit_resistance(10_000)
  others.demand.limit_resistance(10_000)
  for id in 0..3 {
    load.add(site, id)
    if id != leaving { others.add(site, id) }
  }

  load.remove(site, id => id == leaving)
  expect load == others
}
