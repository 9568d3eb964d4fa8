// A line and the notes that were fitted to it. The brief's rules are a claim on this type, so
// nothing that breaks one can be shown, played or saved.
import ./limits { Limits }
import ./line { Line, Slot, empty_line, heading, max_height, slot_count, slots_per_bar }
import ./note { Note }
import ./pitch { semitones_between }

pub type Tune {
  pub readonly limits: Limits,
  pub readonly line: Line,
  pub readonly notes: List<Note>,
}
  claim keeps_rules(@limits, @line, @notes)

pub spec fn keeps_rules(limits: Limits, line: Line, notes: [Note]) -> Bool {
  fits_line(notes, line)
    and fills_line(notes, line)
    and stays_in_range(notes, limits)
    and limits_leaps(notes, limits)
    and follows_line(notes, line)
}

// Notes come one at a time, each lies inside one bar, and none sounds where the pen was lifted.
pub spec fn fits_line(notes: [Note], line: Line) -> Bool {
  (every later in 0..notes.size {
    every earlier in 0..later { notes[earlier].end() <= notes[later].start }
  })
    and (every note in notes {
      note.start / slots_per_bar == (note.end() - 1) / slots_per_bar
    })
    and (every note in notes {
      every slot in 0..slot_count {
        if note.covers(slot) { line[slot] is not none }
      }
    })
}

// There's a note wherever the line is drawn.
pub spec fn fills_line(notes: [Note], line: Line) -> Bool {
  every slot in 0..slot_count {
    if line[slot] is not none {
      any note in notes { note.covers(slot) }
    }
  }
}

pub spec fn stays_in_range(notes: [Note], limits: Limits) -> Bool {
  every note in notes { limits.low <= note.pitch <= limits.high }
}

// No leap is over the limit, even across a breath, or as the loop comes round.
pub spec fn limits_leaps(notes: [Note], limits: Limits) -> Bool {
  if notes.is_empty() { return true }
  (first, last) = (notes[0], notes[notes.size - 1])
  comes_round = first.start < slots_per_bar and last.end() > slot_count - slots_per_bar
  (every i in 1..notes.size {
    semitones_between(notes[i - 1].pitch, notes[i].pitch) <= limits.leap.semitones
  })
    and (if limits.covers_repeat and comes_round {
      semitones_between(last.pitch, first.pitch) <= limits.leap.semitones
    })
}

// Within a phrase, the tune never steps against the line, even after a note that's held through a
// turn.
pub spec fn follows_line(notes: [Note], line: Line) -> Bool {
  every i in 1..notes.size { steps_with(line, notes[i - 1], notes[i]) }
}

pub spec fn steps_with(line: Line, before: Note, after: Note) -> Bool {
  if before.end() == after.start {
    (if after.pitch < before.pitch { sinks_to(line, before.start, after.start) })
      and (if after.pitch > before.pitch { climbs_to(line, before.start, after.start) })
  }
}

// The line is lower at `to` than at `from`, and was no lower on the way.
pub spec fn sinks_to(line: Line, from: Slot, to: Slot) -> Bool {
  (some(start), some(end)) = (line[from], line[to]) else return false
  end < start and every slot in from..to { line[slot] is some(height) and end <= height }
}

// The line is higher at `to` than at `from`, and was no higher on the way.
pub spec fn climbs_to(line: Line, from: Slot, to: Slot) -> Bool {
  (some(start), some(end)) = (line[from], line[to]) else return false
  end > start and every slot in from..to { line[slot] is some(height) and end >= height }
}

pub fn Tune.silent(limits: Limits) -> Tune { Tune { limits, line: empty_line, notes: [] } }

// Returns none if the notes would break a rule.
pub fn Tune.checked(limits: Limits, line: Line, notes: [Note]) -> Tune? {
  claim (result is not none) == keeps_rules(limits, line, notes)
  claim if result is some(tune) {
    tune.limits == limits and tune.line == line and tune.notes == notes
  }

  if not (keeps_time(notes) and covers_line(line, notes) and is_singable(limits, notes)) {
    return none
  }

  if not all_neighbors(notes, (before, after) => moves_with(line, before, after)) { return none }
  Tune { limits, line, notes }
}

// Whether a tune that sounds from `start` to `end` runs on into its own repeat. While its first
// or last bar is empty, it stops and starts afresh.
pub fn closes_loop(start: Int, end: Int) -> Bool {
  start < slots_per_bar and end > slot_count - slots_per_bar
}

fn keeps_time(notes: [Note]) -> Bool {
  are_in_order(notes)
    and notes.all(note => note.start % slots_per_bar + note.length.slots <= slots_per_bar)
}

fn are_in_order(notes: [Note]) -> Bool {
  claim result == every later in 0..notes.size {
    every earlier in 0..later { notes[earlier].end() <= notes[later].start }
  }

  for i, note in notes {
    if notes[..i].any(earlier => earlier.end() > note.start) { return false }
  }

  true
}

fn covers_line(line: Line, notes: [Note]) -> Bool {
  claim result == every slot in 0..slot_count {
    (line[slot] is not none) == (any note in notes { note.covers(slot) })
  }

  for slot in 0..slot_count {
    if (line[slot] is none) == notes.any(note => note.covers(slot)) { return false }
  }

  true
}

pub fn moves_with(line: Line, before: Note, after: Note) -> Bool {
  if before.end() != after.start or before.pitch == after.pitch { return true }
  heading(line, before.start, after.start) == if after.pitch < before.pitch { :down } else { :up }
}

fn is_singable(limits: Limits, notes: [Note]) -> Bool {
  (some(first), some(last)) = (notes.first(), notes.last()) else return true
  if limits.covers_repeat and closes_loop(first.start, last.end()) {
    if not limits.leap.allows(last.pitch, first.pitch) { return false }
  }

  all_neighbors(notes, (before, after) => limits.leap.allows(before.pitch, after.pitch))
    and notes.all(note => limits.low <= note.pitch <= limits.high)
}

fn all_neighbors(notes: [Note], agree: pure fn(Note, Note) -> Bool) -> Bool {
  claim result == every i in 1..notes.size { agree(notes[i - 1], notes[i]) }

  for i in 1..notes.size {
    if not agree(notes[i - 1], notes[i]) { return false }
  }

  true
}

pub fn Tune.note_at(self, slot: Int) -> Note? { @notes.first_where(note => note.covers(slot)) }

// Whether the leap from the last note back to the first is limited.
pub fn Tune.limits_leap_back(self) -> Bool {
  (some(first), some(last)) = (@notes.first(), @notes.last()) else return false
  @limits.covers_repeat and closes_loop(first.start, last.end())
}

// Whether the line ends so far from its start that the leap limit pulls the notes away from it.
pub fn Tune.is_held_by_repeat(self) -> Bool {
  (some(first), some(last)) = (@notes.first(), @notes.last()) else return false
  (some(from), some(to)) = (@line[last.start], @line[first.start]) else return false
  gap = (from - to).abs() * semitones_between(@limits.low, @limits.high) / max_height
  @limits_leap_back() and gap > @limits.leap.semitones + 1
}

// The type's claim speaks of neighboring notes. This is the brief's wording: however long a
// stretch is, if the line never dips along it, no note in it is lower than an earlier one.
pub proof fn rising_stretch_never_falls(tune: Tune, earlier: Int, later: Int) {
  require 0 <= earlier <= later < tune.notes.size
  require rises(tune.line, tune.notes[earlier].start, tune.notes[later].start)
  claim tune.notes[earlier].pitch <= tune.notes[later].pitch

  if earlier < later {
    rising_stretch_never_falls(tune, earlier, later - 1)

    // The line is unbroken, so no breath comes before the last step.
    prove tune.line[tune.notes[later - 1].end()] is not none
  }
}

// That speaks of notes that begin along the stretch. This covers one that's held into it: wherever
// the line has climbed to a note, from however near or far, the step to that note isn't down.
pub proof fn climb_never_ends_in_a_fall(tune: Tune, foot: Slot, index: Int) {
  require 1 <= index < tune.notes.size

  spec top = tune.notes[index].start

  require foot < top and rises(tune.line, foot, top) and tune.line[foot] != tune.line[top]

  claim tune.notes[index - 1].pitch <= tune.notes[index].pitch

  prove tune.line[top - 1] is not none
  prove tune.notes[index - 1].end() == top
}

spec fn rises(line: Line, from: Slot, to: Slot) -> Bool {
  every left in from..=to {
    every right in left..=to {
      line[left] is some(low) and line[right] is some(high) and low <= high
    }
  }
}
