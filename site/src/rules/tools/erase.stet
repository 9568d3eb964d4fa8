// Erase, which clears the line wherever the pen sweeps.
import ../line { Height, Line, Slot, slot_count }
import ../stroke { Stroke }

pub fn erased_from(stroke: Stroke, before: Line) -> Line {
  claim every slot in 0..slot_count { erases(stroke, before, slot, result[slot]) }

  var line = before
  line[stroke.first_slot()..stroke.last_slot() + 1].fill(none)
  line
}

pub spec fn erases(stroke: Stroke, before: Line, slot: Slot, height: Height?) -> Bool {
  height == if stroke.sweeps(slot) { none } else { before[slot] }
}
