// Bend, which pulls the line up or down around one note.
import ../line { Height, Line, Slot, max_height, slot_count }
import ../stroke { Stroke }
import ../tune { Tune }

// The line moves all the way beneath the note that's held, and by these percentages beside it.
const bend_shares = [100, 65, 30, 10]

pub fn bent(stroke: Stroke, tune: Tune) -> Line {
  claim every slot in 0..slot_count { bends(stroke, tune, slot, result[slot]) }

  note = tune.note_at(stroke.from.slot()) else return tune.line
  if note.is_pinned { return tune.line }
  var line = tune.line
  for slot, drawn in tune.line {
    height = drawn else continue
    distance = max(max(note.start - slot, slot + 1 - note.end()), 0)
    share = bend_shares.get(distance) else continue
    line[slot] =
      (height + (stroke.to.height - stroke.from.height) * share / 100).clamp(0, max_height)
  }

  line
}

// Bend moves the line beneath the held note as far as the pen moved, and the three slots on each
// side the same way, but no farther. It neither draws nor erases, and a pinned note doesn't give.
pub spec fn bends(stroke: Stroke, tune: Tune, slot: Slot, height: Height?) -> Bool {
  (some(before), some(after)) = (tune.line[slot], height) else return height == tune.line[slot]
  pulled = (before + stroke.to.height - stroke.from.height).clamp(0, max_height)
  (tune.line[stroke.from.slot()] is not none or after == before) and every note in tune.notes {
    if note.covers(stroke.from.slot()) {
      if note.is_pinned {
        after == before
      } else if note.covers(slot) {
        after == pulled
      } else if note.start - 3 <= slot < note.end() + 3 {
        min(before, pulled) <= after <= max(before, pulled)
      } else {
        after == before
      }
    }
  }
}
