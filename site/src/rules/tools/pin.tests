import ../flights { opening_song }
import ../line { Slot }
import ../stroke { Point, dragged, middle_tick }

test "wherever a sweep of Pin begins and ends, the next one like it does the opposite" (
  pinned: [Slot; 8],
  to: Slot,
) {
  set_time_limit(120s)
  var before = opening_song()
  for slot in pinned { before = before.with_pins(slot, slot, true) }
  for from in 0..64 {
    way = List.filled_by((to - from).abs() + 1, i => if from < to { from + i } else { from - i })
    met = way.filter_map(slot => before.tune.note_at(slot))
    sweep = dragged([from, to].map(slot => Point { tick: middle_tick(slot), height: 0 }))
    once = swept_pins(sweep, before)
    twice = swept_pins(sweep, once)
    for i, note in before.tune.notes {
      wanted = if met.has(note) {
        (not met[0].is_pinned, met[0].is_pinned)
      } else {
        (note.is_pinned, note.is_pinned)
      }

      expect (once.tune.notes[i].is_pinned, twice.tune.notes[i].is_pinned) == wanted
    }
  }
}
