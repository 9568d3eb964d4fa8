import ../flights { opening_song }
import ../helpers { can_be_sung }
import ../line { Height }
import ../stroke { Point, Tick, middle_tick }
import ./pin { swept_pins }

type Purpose = redraw(LineTool) | pin
data Gesture { purpose: Purpose, from: Point, through: Point, to: Point }

test "whatever is done, only the Pin tool changes a pin, and a refused stroke has no tune" (
  gestures: [Gesture; 8],
) {
  set_time_limit(120s)
  var before = opening_song().with_pins(4, 8, true)

  // With pins that are far apart, refusals are common.
  if each(false, true) {
    before = before.with_pins(36, 36, true).with_pins(56, 56, true)
  }

  for gesture in gestures {
    stroke = dragged([gesture.from, gesture.through, gesture.to])
    :redraw(tool) = gesture.purpose else {
      before = swept_pins(stroke, before)
      continue
    }

    :done(after) = tool.applied(stroke, before) else {
      expect before.pins().any(it => it.pitch != before.pins()[0].pitch)
      wanted = before.around_pins(tool.line_for(stroke, before))
      expect not can_be_sung(before.tune.limits, wanted, before.pins())
      continue
    }

    expect after.pins() == before.pins()
    before = after
  }
}

test "a rising drag never falls, whichever way it's drawn" (
  ticks: [Tick; 6],
  heights: [Height; 6],
  is_leftward: Bool,
) {
  set_time_limit(120s)
  var places =
    List.filled_by(6, i => Point { tick: ticks.sorted()[i], height: heights.sorted()[i] })
  (left, right) = (places[0].slot(), places[5].slot())
  if is_leftward { places.reverse() }
  :done(after) = LineTool.draw.applied(dragged(places), opening_song()) else panic("refused")
  along = after.tune.notes.filter(it => left <= it.start <= right).map(it => it.pitch)
  expect left == right or along == along.sorted()
}

test "a note from before a rising drag isn't held into it, to step down there" {
  places = [
    Point { tick: middle_tick(11), height: 363 },
    Point { tick: middle_tick(21), height: 454 },
  ]
  :done(after) = LineTool.draw.applied(dragged(places), opening_song()) else panic("refused")
  heard = List.filled_by(10, i => after.tune.note_at(11 + i)?.pitch else panic("silent"))
  expect heard == heard.sorted()
}
