import ../line { empty_line }
import ../samples { first_heights, song_of }
import ../stroke { Point, dragged, middle_tick }

test "a bend fades out over three slots, and stops at the top of the sky" {
  var level = empty_line
  level[..15].fill(500)
  before = song_of(level)
  (to, expected) =
    each((300, "500 520 560 630 700 700 700"), (900, "500 580 740 1000 1000 1000 1000"))
  places = [100, to].map(height => Point { tick: middle_tick(5), height })
  expect first_heights(bent(dragged(places), before.tune)) == expected
}
