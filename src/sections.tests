import ./network { Network }
import ./samples { line_with }
import ./stops { survey }

// The cabinets that are left to each section of the first circuit.
fn left_open(statements: [Str]) -> List<Text>? {
  site = line_with(statements)
  (circuit, network) = (site.circuits[0], Network(site))
  stops = survey(site, network, circuit, network.free_terminals, circuit.limit())
  var effort = Effort.unlimited()
  sections = try narrowed(split(circuit, stops), stops, edit effort)
  sections.map(section => {
    section.to_goal.keys().map(id => site.cabinets[id].name).sorted().join("")
  })
}

// Each pair of letters is a stretch of 1 ohm.
fn site_of(pairs: Str) -> Text {
  cabinets = "D E F G".words().map(name => "cabinet {name} 40 terminals")
  stretches = pairs.words().map(pair => "stretch {pair[..1]} {pair[1..]} 100 m")
  (cabinets + stretches + ["size 4C 4 cores 10 ohm/km"]).join("\n")
}

const tapped_at_c = "circuit S signal A D 1 wire 9 ohm\ntap S C"

test "a siding is dropped even if it ends in a loop, but a way round is kept" {
  expect left_open([site_of("AB BC CD BE EF FG GE"), tapped_at_c]) == ["ABC", "CD"]
  expect left_open([site_of("AB BC CD BE EF FG GC"), tapped_at_c]) == ["ABCEFG", "CD"]
}

test "a cabinet that one section can't avoid is closed to the other" {
  expect left_open([site_of("AB BC BD CE EF FD"), tapped_at_c]) == ["ABC", "CDEF"]
  expect left_open([site_of("AB BC BD"), tapped_at_c]) is none
}

test "a cabinet is dropped if it leaves too little resistance for a later section" {
  site = site_of("AB BC AE EF FC CG GD")
  expect left_open([site, tapped_at_c.replace("9", "5")]) == ["ABCEF", "CDG"]
  expect left_open([site, tapped_at_c.replace("9", "4.999")]) == ["ABC", "CDG"]
  expect left_open([site, tapped_at_c.replace("9", "3.999")]) is none
}
