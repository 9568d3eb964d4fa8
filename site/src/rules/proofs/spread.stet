// Why two tunes can be spliced on notes that they share. Each step, and the leap back to the start,
// is then one that one of them already had.
part of spread

spec fn is_spliced(outer: [Note], inner: [Note], from: Int, to: Int, notes: [Note]) -> Bool {
  (every note in notes {
    if from <= note.start < to { inner.has(note) } else { outer.has(note) }
  })
    and (every note in inner {
      if from <= note.start < to { notes.has(note) }
    })
    and (every note in outer {
      if not (from <= note.start < to) { notes.has(note) }
    })
}

spec fn is_ordered(notes: [Note]) -> Bool {
  every later in 0..notes.size {
    every earlier in 0..later { notes[earlier].start < notes[later].start }
  }
}

// It's an end of the tune, or else both tunes begin the same note there.
spec fn is_joint(at: Int, one: Tune, other: Tune) -> Bool {
  at == 0
    or at == slot_count
    or any note in one.notes { note.start == at and other.notes.has(note) }
}

spec fn is_silent(line: Line, from: Int, to: Int) -> Bool {
  every slot in 0..slot_count {
    if from <= slot < to { line[slot] is none }
  }
}

spec fn is_next(line: Line, note: Note, next: Note) -> Bool {
  note.end() <= next.start and is_silent(line, note.end(), next.start)
}

spec fn are_ends(line: Line, first: Note, last: Note) -> Bool {
  is_silent(line, 0, first.start) and is_silent(line, last.end(), slot_count)
}

spec fn can_follow(tune: Tune, note: Note, next: Note) -> Bool {
  tune.limits.leap.allows(note.pitch, next.pitch) and steps_with(tune.line, note, next)
}

proof fn notes_are_apart(tune: Tune, note: Note) {
  require tune.notes.has(note)
  claim tune.line[note.start] is not none and note.end() <= slot_count
  claim tune.line[note.end() - 1] is not none
  claim every other in tune.notes {
    other == note or other.end() <= note.start or note.end() <= other.start
  }
}

proof fn neighbors_follow(tune: Tune, note: Note, next: Note) {
  require tune.notes.has(note) and tune.notes.has(next) and is_next(tune.line, note, next)
  claim can_follow(tune, note, next)

  (some(i), some(j)) = (tune.notes.find(note), tune.notes.find(next)) else return
  prove i < j
  prove tune.line[tune.notes[i + 1].start] is not none
}

proof fn ends_meet(tune: Tune, first: Note, last: Note) {
  require tune.notes.has(first) and tune.notes.has(last) and are_ends(tune.line, first, last)
  claim first == tune.notes[0] and last == tune.notes[tune.notes.size - 1]

  notes_are_apart(tune, tune.notes[0])
  notes_are_apart(tune, tune.notes[tune.notes.size - 1])
}

proof fn splice_keeps_time(
  outer: Tune,
  inner: Tune,
  from: Int,
  to: Int,
  line: Line,
  notes: [Note],
) {
  require is_spliced(outer.notes, inner.notes, from, to, notes) and is_ordered(notes)
  require is_joint(from, outer, inner) and is_joint(to, outer, inner)
  require every slot in 0..slot_count {
    (line[slot] is none)
      == if from <= slot < to { inner.line[slot] is none } else { outer.line[slot] is none }
  }

  claim fits_line(notes, line)
  claim fills_line(notes, line)

  prove every note in outer.notes {
    every other in outer.notes { other.start <= note.start or note.end() <= other.start }
  }

  prove every note in inner.notes {
    every other in inner.notes { other.start <= note.start or note.end() <= other.start }
  }
}

// One of the old tune's steps, which lies clear of the stretch or which the new line still allows.
spec fn is_old_step(from: Int, to: Int, before: Tune, line: Line, note: Note, next: Note) -> Bool {
  before.notes.has(note)
    and before.notes.has(next)
    and (next.start < from
      or to <= note.start
      or ((next.start <= from or to <= note.end()) and moves_with(line, note, next)))
}

proof fn step_follows(from: Int, to: Int, before: Tune, fitted: Tune, note: Note, next: Note) {
  require fitted.limits == before.limits and differs_only_in(from, to, before.line, fitted.line)
  require is_next(fitted.line, note, next)
  require (fitted.notes.has(note) and fitted.notes.has(next))
    or is_old_step(from, to, before, fitted.line, note, next)
  claim can_follow(fitted, note, next)

  is_fitted = fitted.notes.has(note) and fitted.notes.has(next)
  neighbors_follow(if is_fitted { fitted } else { before }, note, next)
}

spec fn has_known_steps(from: Int, to: Int, before: Tune, fitted: Tune, notes: [Note]) -> Bool {
  every note in notes {
    every next in notes {
      if is_next(fitted.line, note, next) {
        (fitted.notes.has(note) and fitted.notes.has(next))
          or is_old_step(from, to, before, fitted.line, note, next)
      }
    }
  }
}

spec fn has_known_ends(before: Tune, fitted: Tune, notes: [Note]) -> Bool {
  every first in notes {
    every last in notes {
      if are_ends(fitted.line, first, last) and are_ends_neighbors(fitted) {
        (fitted.notes.has(first) and fitted.notes.has(last))
          or (before.notes.has(first)
            and before.notes.has(last)
            and are_ends(before.line, first, last))
      }
    }
  }
}

proof fn known_steps_keep_rules(from: Int, to: Int, before: Tune, fitted: Tune, notes: [Note]) {
  require fitted.limits == before.limits and differs_only_in(from, to, before.line, fitted.line)
  require fits_line(notes, fitted.line) and fills_line(notes, fitted.line)
  require every note in notes { before.notes.has(note) or fitted.notes.has(note) }
  require has_known_steps(from, to, before, fitted, notes) and has_known_ends(before, fitted, notes)
  claim keeps_rules(fitted.limits, fitted.line, notes)

  prove every i in 1..notes.size { can_follow(fitted, notes[i - 1], notes[i]) } by {
    step_follows(from, to, before, fitted, notes[i - 1], notes[i])
  }

  if notes.size > 0 {
    (first, last) = (notes[0], notes[notes.size - 1])
    prove are_ends(fitted.line, first, last)
    if fitted.limits.covers_repeat
        and first.start < slots_per_bar
        and last.end() > slot_count - slots_per_bar {
      prove fitted.line[first.start] is not none and fitted.line[last.end() - 1] is not none
      prove are_ends_neighbors(fitted)
      ends_meet(
        if fitted.notes.has(first) and fitted.notes.has(last) { fitted } else { before },
        first,
        last,
      )
      prove fitted.limits.leap.allows(last.pitch, first.pitch)
    }
  }
}

// The change lies between a stop on each side, or an end of a tune that doesn't come round.
proof fn middle_can_change(
  from: Int,
  to: Int,
  before: Tune,
  fitted: Tune,
  behind: Note?,
  ahead: Note?,
  notes: [Note],
) {
  require 0 <= from < to <= slot_count and fitted.limits == before.limits
  require differs_only_in(from, to, before.line, fitted.line)
  require if behind is some(stop) {
    before.notes.has(stop) and stops_behind(stop, from, before, fitted)
  }

  require if ahead is some(stop) {
    before.notes.has(stop) and stops_ahead(stop, to, before, fitted)
  }

  require if are_ends_neighbors(fitted) { (behind is none) == (ahead is none) }

  spec left = behind?.start else 0
  spec right = ahead?.start else slot_count

  require is_spliced(before.notes, fitted.notes, left, right, notes) and is_ordered(notes)

  claim keeps_rules(fitted.limits, fitted.line, notes)

  if behind is some(stop) { notes_are_apart(before, stop) }

  if ahead is some(stop) {
    notes_are_apart(before, stop)
    notes_are_apart(fitted, stop)
  }

  splice_keeps_time(before, fitted, left, right, fitted.line, notes)
  prove has_known_ends(before, fitted, notes)
  known_steps_keep_rules(from, to, before, fitted, notes)
}

// The change has gone round the loop, and the old notes lie between two stops on the same side.
proof fn ends_can_change(
  from: Int,
  to: Int,
  before: Tune,
  fitted: Tune,
  first: Note,
  last: Note,
  notes: [Note],
) {
  require 0 <= from < to <= slot_count and fitted.limits == before.limits
  require differs_only_in(from, to, before.line, fitted.line)
  require before.notes.has(first) and before.notes.has(last) and first.start <= last.start
  require fitted.notes.has(first) and fitted.notes.has(last)
  require stops_ahead(first, to, before, fitted) or stops_behind(last, from, before, fitted)
  require is_spliced(fitted.notes, before.notes, first.start, last.start, notes)
    and is_ordered(notes)
  claim keeps_rules(fitted.limits, fitted.line, notes)

  notes_are_apart(before, first)
  notes_are_apart(before, last)
  notes_are_apart(fitted, last)
  splice_keeps_time(fitted, before, first.start, last.start, fitted.line, notes)
  known_steps_keep_rules(from, to, before, fitted, notes)
}

// Beyond the stretch's edge the line is as it was, so any note that stays there stops the change.
proof fn far_notes_stop(from: Int, to: Int, before: Tune, fitted: Tune) {
  require differs_only_in(from, to, before.line, fitted.line)
  claim every note in before.notes {
    if fitted.notes.has(note) {
      (from < note.end() or stops_behind(note, from, before, fitted))
        and (note.start < to or stops_ahead(note, to, before, fitted))
    }
  }

  prove every note in before.notes {
    every next in before.notes { steps_with(before.line, note, next) }
  } by {
    if note.end() == next.start { neighbors_follow(before, note, next) }
  }
}

// No note that stayed lies between the stretch and the stop on each side.
proof fn middle_is_reached(
  from: Int,
  to: Int,
  before: Tune,
  fitted: Tune,
  left: Int,
  right: Int,
  after: Tune,
) {
  require is_spliced(before.notes, fitted.notes, left, right, after.notes) and left <= from < to
  require every note in before.notes { note.end() > from or note.start < right }
  require every note in before.notes {
    if fitted.notes.has(note) {
      (note.end() > from or note.start <= left) and (note.start < to or right <= note.start)
    }
  }

  claim spreads_from(from, to, before, after)
}

// All the notes that stayed are on one side, from `first` to `last`.
proof fn ends_are_reached(
  from: Int,
  to: Int,
  before: Tune,
  fitted: Tune,
  first: Note,
  last: Note,
  after: Tune,
) {
  require is_spliced(fitted.notes, before.notes, first.start, last.start, after.notes)
  require are_ends_neighbors(after) and from < to
  require before.notes.has(first) and before.notes.has(last)
  require fitted.notes.has(first) and fitted.notes.has(last)
  require to <= first.end() or last.start <= from
  require every note in before.notes {
    if fitted.notes.has(note) and (note.end() <= from or to <= note.start) {
      first.start <= note.start <= last.start
    }
  }

  claim spreads_from(from, to, before, after)
  claim only_puts_back(from, to, before, fitted, after)

  notes_are_apart(fitted, first)
  notes_are_apart(before, first)
}
