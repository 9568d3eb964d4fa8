import ../line { empty_line }
import ../samples { first_heights }
import ../stroke { Point, middle_tick }

// Draws through points that are given as a slot and a height.
fn drawn(points: [(Slot, Height)], over: Line = empty_line) -> Line {
  places = points.map(((slot, height)) => Point { tick: middle_tick(slot), height })
  var stroke = Stroke(places[0])
  for place in places { stroke.move_to(place) }
  drawn_over(stroke, over)
}

test "a quick stroke is filled in, and ends in a breath in either direction" {
  expect first_heights(drawn([(1, 100), (5, 500)])) == "- 100 200 300 400 - -"
  expect first_heights(drawn([(5, 500), (1, 100)])) == "- - 200 300 400 500 -"
}

test "doubling back takes back what was drawn" {
  expect first_heights(drawn([(0, 0), (6, 600), (3, 900)])) == "0 100 200 - - - -"
}

test "a tap draws nothing" { expect drawn([(2, 100), (2, 900)]) == empty_line }

test "the next stroke keeps a breath, unless it starts on the line" {
  first = drawn([(0, 100), (3, 100)])
  expect first_heights(drawn([(3, 700), (6, 700)], over: first)) == "100 100 100 - 700 700 -"
  expect first_heights(drawn([(2, 700), (6, 700)], over: first)) == "100 100 700 700 700 700 -"
}
