import ./hops { Cost, Hop, Way }
import ./samples { line_with }

// The cables from A to B and from B to C are given these sizes, and then trimmed. Circuit 0 takes
// both, and any other only the first.
fn trimmed(statements: [Str], first: Str, second: Str) -> List<Text> {
  site = line_with(["stretch A B 100 m", "stretch B C 100 m", statements.join("\n")])
  sizes = [first, second].map(name => {
    site.sizes.find_where(size => size.name == name) else panic("no size is named {name}")
  })

  var network = Network(site)
  network.add_route(site, 0, [hop(1, :lay(0, sizes[0])), hop(2, :lay(1, sizes[1]))])
  for id in 1..site.circuits.size { network.add_route(site, id, [hop(1, :join(0, sizes[0]))]) }
  trim_cable_order(site, edit network)
  network.proposals.map(cable => copy site.sizes[cable.size].name)
}

fn hop(to: Size, way: Way) -> Hop { Hop { to, way, resistance: 0, cost: Cost {} } }

test "a cable is lightened with the terminals that a later one gives back" {
  statements = [
    "size light 6 cores 20 ohm/km",
    "size heavy 4 cores 5 ohm/km",
    "size wide 8 cores 5 ohm/km",
    "reserved B 13-40",
    "circuit S signal A C 1 wire 99 ohm",
  ]
  expect trimmed(statements, "heavy", "wide") == ["light", "light"]
}

test "a cable is lightened with the margin that a later one gives back" {
  statements = [
    "size small 2 cores 10 ohm/km",
    "size thin 4 cores 16 ohm/km",
    "size thick 4 cores 10 ohm/km",
    "size wide 8 cores 16 ohm/km",
    "circuit S signal A C 1 wire 2.6 ohm",
    "circuit T signal A B 3 wires 99 ohm",
  ]
  expect trimmed(statements, "thick", "wide") == ["thin", "small"]
}
