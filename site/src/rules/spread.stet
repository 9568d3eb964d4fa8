// How far a change reaches. It spreads from note to note, and stops at the first one that stays.
import ./line { Line, slot_count, slots_per_bar }
import ./note { Note }
import ./tune { Tune, fills_line, fits_line, keeps_rules, moves_with, steps_with }

part proofs/spread

// `fitted` was composed afresh, for a change to the slots from `from` up to `to`. This puts back
// the old notes that lie beyond the nearest one to have stayed, on each side.
pub fn confined(from: Int, to: Int, before: Tune, fitted: Tune) -> Tune {
  proved require 0 <= from < to <= slot_count and fitted.limits == before.limits
  proved require differs_only_in(from, to, before.line, fitted.line)
  claim never panics
  claim result.limits == fitted.limits and result.line == fitted.line
  claim spreads_from(from, to, before, result)
  claim only_puts_back(from, to, before, fitted, result)

  behind = before.notes.filter(note => stops_behind(note, from, before, fitted))
  ahead = before.notes.filter(note => stops_ahead(note, to, before, fitted))
  proof far_notes_stop(from, to, before, fitted)
  prove is_ordered(behind) and is_ordered(ahead)

  // If nothing stops it on one side, it goes on round the loop, and comes in from the other end.
  if fitted.limits_leap_back() and behind.is_empty() != ahead.is_empty() {
    stops = if behind.is_empty() { ahead } else { behind }
    (first, last) = (stops[0], stops[stops.size - 1])
    prove every note in stops { first.start <= note.start <= last.start }
    notes = spliced(fitted.notes, before.notes, first.start, last.start)
    proof ends_can_change(from, to, before, fitted, first, last, notes)
    tune = with_notes(fitted, notes)
    proof ends_are_reached(from, to, before, fitted, first, last, tune)
    return tune
  }

  (left, right) = (behind.last()?.start else 0, ahead.first()?.start else slot_count)
  prove every note in behind { note.start <= left }
  prove every note in ahead { right <= note.start }
  notes = spliced(before.notes, fitted.notes, left, right)
  proof middle_can_change(from, to, before, fitted, behind.last(), ahead.first(), notes)
  tune = with_notes(fitted, notes)
  proof middle_is_reached(from, to, before, fitted, left, right, tune)
  tune
}

fn with_notes(tune: Tune, notes: [Note]) -> Tune {
  proved require keeps_rules(tune.limits, tune.line, notes)
  claim never panics
  claim result.limits == tune.limits and result.line == tune.line and result.notes == notes

  Tune.checked(tune.limits, tune.line, notes) else panic("they're proved to keep the rules")
}

// A note at the very edge of the stretch stops a change too, if the new line allows its old step.
fn stops_behind(note: Note, from: Int, before: Tune, fitted: Tune) -> Bool {
  note.start <= from
    and fitted.notes.has(note)
    and before.notes.all(other => moves_with(fitted.line, other, note))
}

fn stops_ahead(note: Note, to: Int, before: Tune, fitted: Tune) -> Bool {
  to <= note.end()
    and fitted.notes.has(note)
    and before.notes.all(other => moves_with(fitted.line, note, other))
}

// The notes of `inner` that begin from `from` up to `to`, and those of `outer` everywhere else.
fn spliced(outer: [Note], inner: [Note], from: Int, to: Int) -> List<Note> {
  claim if from <= to { is_spliced(outer, inner, from, to, result) }
  claim if from <= to and is_ordered(outer) and is_ordered(inner) { is_ordered(result) }

  outer.filter(note => note.start < from)
    + inner.filter(note => from <= note.start < to)
    + outer.filter(note => to <= note.start)
}

// `after` is `fitted`, except for old notes that are back in their places outside the stretch.
pub spec fn only_puts_back(from: Int, to: Int, before: Tune, fitted: Tune, after: Tune) -> Bool {
  (every note in fitted.notes {
    if before.notes.has(note) or from <= note.start < to { after.notes.has(note) }
  })
    and (every note in after.notes {
      fitted.notes.has(note) or (before.notes.has(note) and not (from <= note.start < to))
    })
}

// That holds for every stretch that takes in all of the line's changes, however tightly.
pub spec fn spreads_from_line(before: Tune, after: Tune) -> Bool {
  every from in 0..slot_count {
    every to in from + 1..=slot_count {
      if differs_only_in(from, to, before.line, after.line) {
        spreads_from(from, to, before, after)
      }
    }
  }
}

pub spec fn differs_only_in(from: Int, to: Int, before: Line, after: Line) -> Bool {
  every slot in 0..slot_count { from <= slot < to or after[slot] == before[slot] }
}

// A note outside the stretch has changed only if all the notes on its way to the stretch have too.
// That way may lead round the loop, while the leap back to the start is limited.
pub spec fn spreads_from(from: Int, to: Int, before: Tune, after: Tune) -> Bool {
  every note in before.notes {
    if after.notes.has(note) {
      true
    } else if to <= note.start {
      none_stay(to, note.start, before, after)
        or (are_ends_neighbors(after)
          and none_stay(0, from, before, after)
          and none_stay(note.end(), slot_count, before, after))
    } else if note.end() <= from {
      none_stay(note.end(), from, before, after)
        or (are_ends_neighbors(after)
          and none_stay(to, slot_count, before, after)
          and none_stay(0, note.start, before, after))
    }
  }
}

spec fn none_stay(from: Int, to: Int, before: Tune, after: Tune) -> Bool {
  every note in before.notes {
    if from <= note.start and note.end() <= to { not after.notes.has(note) }
  }
}

spec fn are_ends_neighbors(tune: Tune) -> Bool {
  tune.limits.covers_repeat
    and (any note in tune.notes { note.start < slots_per_bar })
    and (any note in tune.notes { note.end() > slot_count - slots_per_bar })
}
