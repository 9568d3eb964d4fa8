// Finds the cheapest pitches that keep the rules. It goes a note at a time, and remembers the best
// way to reach each pitch, as in Viterbi's algorithm.
import ./limits { Leap }
import ./pitch { Pitch }
import ./taste { Wish, pitch_cost, step_cost }

// One note's options. `may_rise` and `may_fall` are about the step that leads to it.
pub data Spot { choices: List<Pitch>, may_rise: Bool, may_fall: Bool, wish: Wish }

data Route { pitches: List<Pitch>, cost: Int } where pitches.size > 0

fn Route.last(self) -> Pitch { @pitches[@pitches.size - 1] }

// If `is_loop`, the leap limit also covers the way from the last note back to the first.
pub fn best_pitches(spots: [Spot], leap: Leap, is_loop: Bool) -> List<Pitch>? {
  opening = spots.first() else return []
  best = try routes(spots, spots.size, leap, opening.choices).min_by(route => route.cost)
  if not is_loop or leap.allows(best.last(), best.pitches[0]) { return best.pitches }

  // The ends are too far apart. Which endings will do depends on the first pitch, so try each.
  var loops = List<Route>()
  for first in opening.choices {
    loops.extend(
      routes(spots, spots.size, leap, [first]).filter(it => leap.allows(it.last(), first))
    )
  }

  loops.min_by(route => route.cost)?.pitches
}

// The best route through the first `count` spots, for each pitch that one can end on.
fn routes(spots: [Spot], count: Int, leap: Leap, firsts: [Pitch]) -> List<Route> {
  if count <= 1 {
    return firsts.map(first => Route { pitches: [first], cost: pitch_cost(spots[0].wish, first) })
  }

  so_far = routes(spots, count - 1, leap, firsts)
  spot = spots[count - 1]
  spot.choices.filter_map(to => best_route_to(to, so_far, spots[count - 2].wish, spot, leap))
}

fn best_route_to(to: Pitch, so_far: [Route], before: Wish, spot: Spot, leap: Leap) -> Route? {
  var best: (Int, Int)? = none
  for i, route in so_far {
    if not can_step(route.last(), to, spot, leap) { continue }
    cost = route.cost + step_cost(before, route.last(), spot.wish, to)
    if best is some((_, least)) and least <= cost { continue }
    best = (i, cost)
  }

  (index, cost) = try best
  Route { pitches: so_far[index].pitches + [to], cost: cost + pitch_cost(spot.wish, to) }
}

fn can_step(from: Pitch, to: Pitch, spot: Spot, leap: Leap) -> Bool {
  (spot.may_rise or to <= from) and (spot.may_fall or to >= from) and leap.allows(from, to)
}
