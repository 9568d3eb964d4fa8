// Draw, which puts the line where the pen went.
import ../line { Height, Line, Slot, slot_count }
import ../stroke { Stroke }

pub fn drawn_over(stroke: Stroke, before: Line) -> Line {
  claim every slot in 0..slot_count { draws(stroke, before, slot, result[slot]) }

  (start, end) = (stroke.from.slot(), stroke.to.slot())
  if start == end { return before }
  var line = before
  for slot in stroke.first_slot()..=stroke.last_slot() { line[slot] = stroke.trail[slot] }
  line[end] = none

  // The pen often comes down just where it was lifted, which mustn't fill in that breath.
  behind = if start < end { start - 1 } else { start + 1 }
  if before[start] is none and 0 <= behind < slot_count and before[behind] is not none {
    line[start] = none
  }

  line
}

// Draw leaves the pen's trail, and a breath where it's lifted. A tap does nothing, and a stroke
// that begins in the breath next to a phrase keeps that breath.
pub spec fn draws(stroke: Stroke, before: Line, slot: Slot, height: Height?) -> Bool {
  (start, end) = (stroke.from.slot(), stroke.to.slot())
  if start == end or not stroke.sweeps(slot) { return height == before[slot] }
  behind = start - (end - start).clamp(-1, 1)
  is_breath = before[start] is none and 0 <= behind < slot_count and before[behind] is not none
  if slot == end or (slot == start and is_breath) {
    height is none
  } else {
    height == stroke.trail[slot]
  }
}
