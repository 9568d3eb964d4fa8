// Why the line can always give way. Each step that it gives way for takes one unit of height, and
// the sky has more than that for each key.
part of contour

// The steps that land on the notes from `from` up to `to` follow the line.
pub spec fn steps_follow(line: Line, notes: [Note], from: Int, to: Int) -> Bool {
  every i in 1..notes.size {
    if from <= i < to { steps_with(line, notes[i - 1], notes[i]) }
  }
}

spec fn is_same(before: Line, after: Line, from: Int, to: Int) -> Bool {
  every slot in 0..slot_count {
    if from <= slot < to { after[slot] == before[slot] }
  }
}

// The sky has a unit of height for each key that any note is above or below this one.
spec fn has_room(notes: [Note], anchor: Note, level: Height) -> Bool {
  every note in notes { 0 <= level + note.pitch - anchor.pitch <= max_height }
}

// Only the steps onto and off the notes from `first` to `last` may be against the line.
pub spec fn can_level(drawn: Line, notes: [Note], first: Int, last: Int, level: Height) -> Bool {
  0 <= first <= last < notes.size
    and fits_line(notes, drawn)
    and (every i in first..=last { notes[i].pitch == notes[first].pitch })
    and (every slot in 0..slot_count {
      if notes[first].start <= slot < notes[last].end() { drawn[slot] is not none }
    })
    and steps_follow(drawn, notes, 1, first)
    and steps_follow(drawn, notes, last + 2, notes.size)
    and has_room(notes, notes[first], level)
}

spec fn can_start_from(line: Line, notes: [Note], index: Int) -> Bool {
  0 <= index < notes.size
    and fits_line(notes, line)
    and line[notes[index].start] is some(level)
    and is_level(line, notes[index].start, notes[index].end(), level)
    and has_room(notes, notes[index], level)
}

// Where this note begins, the line has moved no farther than the room that `has_room` gives it.
spec fn keeps_room(drawn: Line, line: Line, anchor: Note, note: Note) -> Bool {
  (some(level), some(was), some(height)) =
    (drawn[anchor.start], drawn[note.start], line[note.start]) else return false
  bound = level + note.pitch - anchor.pitch
  min(was, bound) <= height <= max(was, bound)
}

spec fn moves_least(drawn: Line, line: Line, notes: [Note], index: Int) -> Bool {
  require 0 <= index < notes.size

  every other: Line {
    if follows_line(notes, other) and other[notes[index].start] == drawn[notes[index].start] {
      moves_no_farther(drawn, line, other)
    }
  }
}
