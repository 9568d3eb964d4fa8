// Finds the cheapest pitches that keep the rules. It goes a note at a time, and remembers the best
// way to reach each pitch, as in Viterbi's algorithm.
import ./limits { Leap }
import ./pitch { Pitch }
import ./taste { Wish, pitch_cost, step_cost }

// One note's options. `may_rise` and `may_fall` are about the step that leads to it.
pub data Spot { choices: List<Pitch>, may_rise: Bool, may_fall: Bool, wish: Wish }

data Route { pitches: List<Pitch>, cost: Int } where pitches.size > 0

fn Route.last(self) -> Pitch { @pitches[@pitches.size - 1] }

// Whether these pitches can be sung in the first spots.
spec fn can_begin(pitches: [Pitch], spots: [Spot], leap: Leap) -> Bool {
  pitches.size <= spots.size
    and (every i in 0..pitches.size { spots[i].choices.has(pitches[i]) })
    and (every i in 1..pitches.size { can_step(pitches[i - 1], pitches[i], spots[i], leap) })
}

pub spec fn is_answer(pitches: [Pitch], spots: [Spot], leap: Leap, is_loop: Bool) -> Bool {
  pitches.size == spots.size
    and can_begin(pitches, spots, leap)
    and (not is_loop or pitches.is_empty() or leap.allows(pitches[pitches.size - 1], pitches[0]))
}

// What these pitches cost in the first spots.
spec fn total_cost(pitches: [Pitch], spots: [Spot]) -> Int {
  if pitches.is_empty() or pitches.size > spots.size { return 0 }
  last = pitches.size - 1
  own = pitch_cost(spots[last].wish, pitches[last])
  if last == 0 { return own }
  step = step_cost(spots[last - 1].wish, pitches[last - 1], spots[last].wish, pitches[last])
  total_cost(pitches[..last], spots) + step + own
}

// If `is_loop`, the leap limit also covers the way from the last note back to the first.
pub fn best_pitches(spots: [Spot], leap: Leap, is_loop: Bool) -> List<Pitch>? {
  claim if result is some(pitches) { is_answer(pitches, spots, leap, is_loop) }

  // It gives up only if there's no answer at all.
  claim every pitches: List<Pitch> {
    if is_answer(pitches, spots, leap, is_loop) { result is not none }
  }

  // And no answer costs less.
  claim every pitches: List<Pitch> {
    if is_answer(pitches, spots, leap, is_loop) and result is some(found) {
      total_cost(found, spots) <= total_cost(pitches, spots)
    }
  }

  opening = spots.first() else return []
  best = try routes(spots, spots.size, leap, opening.choices).min_by(route => route.cost)
  if not is_loop or leap.allows(best.last(), best.pitches[0]) { return best.pitches }

  // The ends are too far apart. Which endings will do depends on the first pitch, so try each.
  var loops = List<Route>()
  for at, first in opening.choices {
    invariant every route in loops {
      is_answer(route.pitches, spots, leap, true) and route.cost == total_cost(route.pitches, spots)
    }

    invariant every pitches: List<Pitch> {
      if is_answer(pitches, spots, leap, true) and opening.choices[..at].has(pitches[0]) {
        any route in loops { route.cost <= total_cost(pitches, spots) }
      }
    }

    loops.extend(
      routes(spots, spots.size, leap, [first]).filter(it => leap.allows(it.last(), first))
    )
  }

  loops.min_by(route => route.cost)?.pitches
}

// The best route through the first `count` spots, for each pitch that one can end on.
fn routes(spots: [Spot], count: Int, leap: Leap, firsts: [Pitch]) -> List<Route> {
  require 1 <= count <= spots.size
  proved require every first in firsts { spots[0].choices.has(first) }
  claim every route in result {
    route.pitches.size == count
      and firsts.has(route.pitches[0])
      and can_begin(route.pitches, spots, leap)
      and route.cost == total_cost(route.pitches, spots)
  }

  claim every pitches: List<Pitch> {
    if pitches.size >= count and firsts.has(pitches[0]) and can_begin(pitches, spots, leap) {
      any route in result {
        route.last() == pitches[count - 1] and route.cost <= total_cost(pitches[..count], spots)
      }
    }
  }

  if count == 1 {
    return firsts.map(first => Route { pitches: [first], cost: pitch_cost(spots[0].wish, first) })
  }

  so_far = routes(spots, count - 1, leap, firsts)
  spot = spots[count - 1]
  spot.choices.filter_map(to => best_route_to(to, so_far, spots[count - 2].wish, spot, leap))
}

fn best_route_to(to: Pitch, so_far: [Route], before: Wish, spot: Spot, leap: Leap) -> Route? {
  claim (result is none) == every route in so_far { not can_step(route.last(), to, spot, leap) }
  claim if result is some(found) {
    any route in so_far {
      can_step(route.last(), to, spot, leap)
        and found.pitches == route.pitches + [to]
        and found.cost
          == route.cost + step_cost(before, route.last(), spot.wish, to) + pitch_cost(spot.wish, to)
    }
  }

  claim every route in so_far {
    if can_step(route.last(), to, spot, leap) and result is some(found) {
      found.cost
        <= route.cost + step_cost(before, route.last(), spot.wish, to) + pitch_cost(spot.wish, to)
    }
  }

  var best: (Int, Int)? = none
  for i, route in so_far {
    if not can_step(route.last(), to, spot, leap) { continue }
    cost = route.cost + step_cost(before, route.last(), spot.wish, to)
    if best is some((_, least)) and least <= cost { continue }
    best = (i, cost)
  }

  (index, cost) = try best
  Route { pitches: so_far[index].pitches + [to], cost: cost + pitch_cost(spot.wish, to) }
}

fn can_step(from: Pitch, to: Pitch, spot: Spot, leap: Leap) -> Bool {
  (spot.may_rise or to <= from) and (spot.may_fall or to >= from) and leap.allows(from, to)
}
