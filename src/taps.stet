// Finds a route through a circuit's taps.
import ./design { CabinetId, Circuit, Design }
import ./effort { Effort, lookup }
import ./hops { Hop, cost_of }
import ./search { Aim }
import ./sections { Section, long_clash, narrowed, settlements, split }
import ./stops { Stops }

// What all of the searches for one circuit's route share.
pub data Terrain { design: read Design, stops: Stops, free: [Int] }

// About a second's work.
const steps_for_route = 300_000_000

// The work that's left for one circuit, however many more times it's routed. Each purpose has its
// own, so that one which is hopeless can't starve the next.
pub data Allowance {
  without_laying: Effort = Effort { steps: steps_for_route },
  anywhere: Effort = Effort { steps: steps_for_route },
  cheaper_route: Effort = Effort { steps: 2 * steps_for_route },
  reason: Effort = Effort { steps: steps_for_route },
  rivals: Effort = Effort { steps: steps_for_route },  // to rule out those whose place is no use
  // Each try in a rival's place has some work that it can't give up on. Once that has used this up,
  // there are no more tries.
  places: Effort = Effort { steps: steps_for_route },
  last_path: List<CabinetId> = [],  // of the route that was last found, to fall back on
}

// Each try is a search that lets the sections clash. It takes as many as its effort allows to find
// a route, but only this many to look for a cheaper one, or for the best one that a reason can
// quote.
const tries_for_cheapest = 40
pub const tries_for_reason = 500

// About what it takes to survey the stops, split them into sections and retrace a path.
pub fn steps_to_set_out(circuit: Circuit, stops: Stops) -> Size {
  stops.map((_, stop) => 2 * circuit.taps.size + 20 * lookup * (1 + stop.hops.size)).sum()
}

// Never misses a route, but may give up.
pub fn Terrain.route(self, whole: [Section], edit effort: Effort) -> List<Hop>? {
  var tries = Int.max_value()
  @explore(whole, :sure, edit tries, edit effort)
}

// Settles one clash after another, until it has no `tries` left. If the aim is a sure route, it
// stops at the first. If its effort runs out, it only fails if it has no route to show for it.
pub fn Terrain.explore(
  self,
  whole: [Section],
  aim: Aim,
  edit tries: Int,
  edit effort: Effort,
) -> List<Hop>? {
  var waiting: List<List<Section>> = [copy whole], best: List<Hop>? = none
  {
    while tries > 0 and waiting.pop() is some(next) {
      sections = narrowed(next, @stops, edit effort) else continue
      tries -= 1
      hops = search.route_through(@stops, sections, @design, @free, aim, edit effort) else continue
      if best is some(kept) and cost_of(kept) <= cost_of(hops) { continue }
      match long_clash(sections, [sections[0].from] + hops.map(hop => hop.to)) {
        some(clash) => waiting.append(settlements(sections, clash, edit effort))
        none if aim == :sure => return hops
        none => best = hops
      }
    }
  } catch gave_up {
    if best is none { fail gave_up }
  }

  best
}

// `free` has the number of free terminals in each cabinet.
pub fn has_route(
  design: Design,
  take stops: Stops,
  circuit: Circuit,
  free: [Int],
  edit effort: Effort,
) -> Bool {
  whole = split(circuit, stops)
  Terrain { design, stops, free }.route(whole, edit effort) is not none
}

// The first route that's found may have cable laid needlessly, so it tries without any first.
// Returns none if there's no route, or if it gives up.
pub fn find_route(
  design: Design,
  take stops: Stops,
  circuit: Circuit,
  free: [Int],
  edit allowance: Allowance,
) -> List<Hop>? {
  whole = split(circuit, stops)
  anywhere = Terrain { design, stops, free }
  laid = anywhere.with_only((_, hop) => hop.cost.new_metres == 0)
  hops = laid.cheapest(whole, edit allowance.without_laying, edit allowance.cheaper_route)
    else anywhere.cheapest(whole, edit allowance.anywhere, edit allowance.cheaper_route)
    else anywhere.retrace(whole, edit allowance)
    else return none

  allowance.last_path = [circuit.from] + hops.map(hop => hop.to)
  hops
}

// Keeps the hops that are wanted, given the cabinet that each leaves.
fn Terrain.with_only(self, is_wanted: fn(CabinetId, Hop) -> Bool) -> Terrain {
  var stops = copy @stops
  for cabinet, edit stop in stops { stop.hops.retain(hop => is_wanted(cabinet, hop)) }
  Terrain { design: @design, stops, free: @free }
}

// A circuit doesn't lose a route that it has found just because there's no work left to find it
// again. A single path has no clashes to settle, so it needs no limit.
fn Terrain.retrace(self, whole: [Section], edit allowance: Allowance) -> List<Hop>? {
  path = allowance.last_path
  if path.is_empty() or not allowance.anywhere.is_spent() { return none }

  legs = Set.of(List.filled_by(path.size - 1, step => (path[step], path[step + 1])))
  along = @with_only((from, hop) => legs.has((from, hop.to)) or legs.has((hop.to, from)))
  var effort = Effort.unlimited()
  along.cheapest(whole, edit effort, edit allowance.cheaper_route)
}

fn Terrain.cheapest(
  self,
  whole: [Section],
  edit to_find: Effort,
  edit to_improve: Effort,
) -> List<Hop>? {
  sure = try (@route(whole, edit to_find) catch _ { none })
  var tries = tries_for_cheapest
  cheap = (@explore(whole, :cheap, edit tries, edit to_improve) catch _ { none }) else return sure
  if cost_of(sure) < cost_of(cheap) { sure } else { cheap }
}
