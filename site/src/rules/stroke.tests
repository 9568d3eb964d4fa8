import ./flights { opening_song }
import ./helpers { can_be_sung }

data Gesture { tool: LineTool, from: Point, through: Point, to: Point }

test "whatever is done, only the Pin tool changes a pin, and a refused stroke has no tune" (
  gestures: [Gesture; 5],
) {
  set_time_limit(120s)
  var before = opening_song().with_pins(4, 8, true)

  // With pins that are far apart, refusals are common.
  if each(false, true) {
    before = before.with_pins(36, 36, true).with_pins(56, 56, true)
  }

  for gesture in gestures {
    var stroke = Stroke(gesture.tool, gesture.from)
    stroke.move_to(gesture.through)
    stroke.move_to(gesture.to)
    after = stroke.applied_to(before) else {
      expect before.pins().any(it => it.pitch != before.pins()[0].pitch)
      wanted = before.around_pins(stroke.line_for(before))
      expect not can_be_sung(before.tune.limits, wanted, before.pins())
      continue
    }

    expect gesture.tool == :pin or after.pins() == before.pins()
    before = after
  }
}

test "wherever a sweep of Pin begins and ends, the next one like it does the opposite" (
  pinned: [Slot; 8],
  to: Slot,
) {
  set_time_limit(120s)
  var before = opening_song()
  for slot in pinned { before = before.with_pins(slot, slot, true) }
  for from in 0..64 {
    way = List.filled_by((to - from).abs() + 1, i => if from < to { from + i } else { from - i })
    met = way.filter_map(slot => before.tune.note_at(slot))
    sweep = dragged(:pin, [from, to].map(slot => Point { tick: middle_tick(slot), height: 0 }))
    once = sweep.applied_to(before) else panic("refused")
    twice = sweep.applied_to(once) else panic("refused")
    for i, note in before.tune.notes {
      wanted = if met.has(note) {
        (not met[0].is_pinned, met[0].is_pinned)
      } else {
        (note.is_pinned, note.is_pinned)
      }

      expect (once.tune.notes[i].is_pinned, twice.tune.notes[i].is_pinned) == wanted
    }
  }
}

test "a rising drag never falls, whichever way it's drawn" (
  ticks: [Tick; 6],
  heights: [Height; 6],
  is_leftward: Bool,
) {
  set_time_limit(120s)
  var places =
    List.filled_by(6, i => Point { tick: ticks.sorted()[i], height: heights.sorted()[i] })
  (left, right) = (places[0].slot(), places[5].slot())
  if is_leftward { places.reverse() }
  after = dragged(:draw, places).applied_to(opening_song()) else panic("refused")
  along = after.tune.notes.filter(it => left <= it.start <= right).map(it => it.pitch)
  expect left == right or along == along.sorted()
}

test "a note from before a rising drag isn't held into it, to step down there" {
  places = [
    Point { tick: middle_tick(11), height: 363 },
    Point { tick: middle_tick(21), height: 454 },
  ]
  after = dragged(:draw, places).applied_to(opening_song()) else panic("refused")
  heard = List.filled_by(10, i => after.tune.note_at(11 + i)?.pitch else panic("silent"))
  expect heard == heard.sorted()
}
