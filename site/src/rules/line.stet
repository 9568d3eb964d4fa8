// The flight that was drawn. Time is cut into slots, each as long as an eighth note.

pub const bar_count = 8
pub const slots_per_bar = 8
pub const slot_count = bar_count * slots_per_bar
pub const max_height = 1000

pub type Bar = Int where 0 <= it < bar_count
pub type Slot = Int where 0 <= it < slot_count

// The bottom of the sky is the lowest note of the range, and the top is the highest.
pub type Height = Int where 0 <= it <= max_height

// The line's height in the middle of each slot, or none where the pen was lifted.
pub type Line = [Height?; slot_count]

pub const empty_line: Line = [none; slot_count]

// The height beneath a note, where the line has to be drawn.
pub fn drawn_height(line: Line, slot: Slot) -> Height {
  line[slot] else panic("notes only sound where the line is drawn")
}

pub type Heading = up | down | neither

// Which way the tune may step at `to`, after a note that's held from `from`. If the line has gone
// past that height and come back, it's now moving the other way, so the note has to be repeated.
pub fn heading(line: Line, from: Slot, to: Slot) -> Heading {
  proved require from <= to

  (some(start), some(end)) = (line[from], line[to]) else return :neither
  if end < start and line[from..to].all(it => it is some(height) and end <= height) { return :down }
  if end > start and line[from..to].all(it => it is some(height) and end >= height) { return :up }
  :neither
}
