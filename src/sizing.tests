import ./samples { line_with }

const plain = CableSize { name: "8C", cores: 8, is_paired: false, ohms_per_km: 10 }
const paired = CableSize { ..plain, is_paired: true }
const quarter = SpareRule { percent: 25, minimum: 0 }

fn demand_of(kind: Str, wire_counts: [Int]) -> Demand {
  var demand = Demand {}
  for count in wire_counts {
    line = line_with(["circuit S {kind} A B {count} wires 9 ohm"])
    demand = demand.plus(line, line.circuits[0])
  }

  demand
}

test "a size has to hold the wires and the spares" {
  expect demand_of("signal", [3, 3]).is_met_by(plain, quarter)
  expect not demand_of("signal", [3, 4]).is_met_by(plain, quarter)
  expect demand_of("signal", [3, 2]).is_met_by(paired, quarter)
  expect not demand_of("signal", [3, 3]).is_met_by(paired, quarter)
}

test "a size has to be on sale, and paired if a circuit needs that" {
  expect demand_of("track", [2]).is_met_by(paired, quarter)
  expect not demand_of("track", [2]).is_met_by(plain, quarter)
  expect not demand_of("track", [2]).is_met_by(CableSize { ..paired, is_obsolete: true }, quarter)
}

test "the strictest limit on resistance holds" {
  var demand = Demand {}
  demand.limit_resistance(10_000)
  expect demand.is_met_by(plain, quarter)
  demand.limit_resistance(9_999)
  demand.limit_resistance(20_000)
  expect not demand.is_met_by(plain, quarter)
}

test "half the cores at half the resistance is as much copper" {
  expect copper(CableSize { ..plain, cores: 4, ohms_per_km: 5 }, 100) == copper(plain, 100)
  expect copper(plain, 200) == 2 * copper(plain, 100)
}
