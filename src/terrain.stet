// Finds a whole route among a circuit's stops, by running the search until no sections clash.
import ./design { CabinetId, Circuit, Design }
import ./effort { Effort, tries_for_cheapest }
import ./hops { Hop, cost_of, path_of }
import ./search { Aim, route_through }
import ./sections { Section, long_clash, narrowed, settlements, split }
import ./stops { Stops }

// What all of the searches for one route share.
pub data Terrain {
  design: read Design,
  stops: Stops,
  free: [Int],  // each cabinet's terminals
}

// Keeps the hops that are wanted, given the cabinet that each leaves.
pub fn Terrain.with_only(self, is_wanted: fn(CabinetId, Hop) -> Bool) -> Terrain {
  var stops = copy @stops
  for cabinet, edit stop in stops { stop.hops.retain(hop => is_wanted(cabinet, hop)) }
  Terrain { design: @design, stops, free: @free }
}

pub fn Terrain.has_route(self, circuit: Circuit, edit effort: Effort) -> Bool {
  @route(split(circuit, @stops), edit effort) is not none
}

// Never misses a route, but may give up.
pub fn Terrain.route(self, whole: [Section], edit effort: Effort) -> List<Hop>? {
  var tries = Int.max_value()
  @explore(whole, :sure, edit tries, edit effort)
}

// Finds any route, and then looks for a cheaper one. Returns none if there's no route, or if it
// gives up before it has one.
pub fn Terrain.cheapest(
  self,
  whole: [Section],
  edit to_find: Effort,
  edit to_improve: Effort,
) -> List<Hop>? {
  sure = try (@route(whole, edit to_find) catch _ { none })
  var tries = tries_for_cheapest
  cheap = (@explore(whole, :cheap, edit tries, edit to_improve) catch _ { none }) else return sure
  if cost_of(sure) < cost_of(cheap) { sure } else { cheap }
}

// Settles one clash after another, until it has no `tries` left. If the aim is a sure route, it
// stops at the first. If its effort runs out, it only fails if it has no route to show for it.
pub fn Terrain.explore(
  self,
  whole: [Section],
  aim: Aim,
  edit tries: Int,
  edit effort: Effort,
) -> List<Hop>? {
  // A lone section has nothing to clash with, and the survey has already narrowed it.
  if whole.size == 1 {
    return route_through(@stops, whole, @design, @free, aim, edit effort)
  }

  var waiting: List<List<Section>> = [copy whole], best: List<Hop>? = none
  {
    while tries > 0 and waiting.pop() is some(next) {
      sections = narrowed(next, @stops, edit effort) else continue
      tries -= 1
      hops = route_through(@stops, sections, @design, @free, aim, edit effort) else continue
      if best is some(kept) and cost_of(kept) <= cost_of(hops) { continue }
      match long_clash(sections, path_of(sections[0].from, hops)) {
        some(clash) => waiting.append(settlements(sections, clash, edit effort))
        none if aim == :sure => return hops
        none => best = hops
      }
    }
  } catch gave_up {
    if best is none { fail gave_up }
  }

  best
}
