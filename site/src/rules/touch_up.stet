// Changing one note by hand. Nothing is composed afresh, so the chords have no say.
import ./contour { has_same_breaths, is_level, level_beneath, moves_no_farther }
import ./limits { Limits }
import ./line { Height, Line, max_height, slots_per_bar }
import ./note { Length, Note }
import ./pitch { Pitch }
import ./row { Row, is_on_row }
import ./song { Outcome, Song }
import ./tune { Tune, fits_line, fills_line, follows_line, limits_leaps, stays_in_range }

part proofs/touch_up

pub type TouchUp = move(to: Pitch) | split | join

pub fn touch_up(song: Song, index: Int, touch: TouchUp) -> Outcome {
  require 0 <= index < song.tune.notes.size
  require if touch is :move(pitch) { song.tune.limits.low <= pitch <= song.tune.limits.high }
  claim never panics

  // It gives just the notes that were asked for, and refuses them only if they leap too far.
  claim if result is :done(after) {
    is_asked_for(song.tune.notes, index, touch, after.tune.notes)
      and after.tune.limits == song.tune.limits
      and after.style == song.style
  }

  claim every notes: List<Note> {
    if is_asked_for(song.tune.notes, index, touch, notes)
        and limits_leaps(notes, song.tune.limits) {
      result is :done(_)
    }
  }

  claim if result is :refused(reason) {
    reason is :too_short | :last_note | :breath | :bar_line | :odd_length(_) | :leap | :leap_back
  }

  // Whatever is asked, nothing is lost but the chosen note, and the one that it's joined to.
  claim if result is :done(after) {
    every i, other in song.tune.notes {
      i == index or (i == index + 1 and touch == :join) or after.tune.notes.has(other)
    }
  }

  claim if touch == :move(song.tune.notes[index].pitch) {
    result == :done(song)
  } else if result is :done(after) {
    has_followed(song.tune.line, after.tune, index, if touch == :split { index + 1 } else { index })
  }

  note = song.tune.notes[index]
  pinned = Note { ..note, is_pinned: true }
  match touch {
    :move(pitch) => {
      if pitch == note.pitch { return :done(song) }
      replace_notes(song, index, 1, [Note { ..pinned, pitch }])
    }
    :split => {
      (first, second) = parts_of(note.length) else return :refused(:too_short)
      replace_notes(song, index, 1, [
        Note { ..pinned, length: first },
        Note { ..pinned, start: note.start + first.slots, length: second },
      ])
    }
    :join => {
      next = song.tune.notes.get(index + 1) else return :refused(:last_note)
      if next.start != note.end() { return :refused(:breath) }
      if next.start % slots_per_bar == 0 { return :refused(:bar_line) }
      slots = note.length.slots + next.length.slots
      length =
        Length.all.first_where(it => it.slots == slots) else return :refused(:odd_length(slots))
      replace_notes(song, index, 2, [Note { ..pinned, length }])
    }
  }
}

spec fn is_asked_for(before: [Note], index: Int, touch: TouchUp, after: [Note]) -> Bool {
  (some(note), some(made)) = (before.get(index), after.get(index)) else return false
  match touch {
    :move(pitch) => keeps_other_notes(before, 1, after, 1, index)
      and made == Note { ..note, pitch, is_pinned: note.is_pinned or pitch != note.pitch }
    :split =>
      keeps_other_notes(before, 1, after, 2, index) and are_parts(made, after[index + 1], note)
    :join => keeps_other_notes(before, 2, after, 1, index) and is_sum(made, note, before[index + 1])
  }
}

// Apart from the notes at `index` that were lost and gained, they're the same notes.
spec fn keeps_other_notes(
  before: [Note],
  lost: Int,
  after: [Note],
  gained: Int,
  index: Int,
) -> Bool {
  0 <= index <= before.size - lost
    and 0 <= lost
    and 0 <= gained
    and after.size == before.size - lost + gained
    and (every i in 0..index { after[i] == before[i] })
    and (every i in index + gained..after.size { after[i] == before[i - gained + lost] })
}

// A dotted note divides two to one, and any other evenly.
spec fn are_parts(first: Note, second: Note, whole: Note) -> Bool {
  ratio = if whole.length is :dotted_quarter | :dotted_half { 2 } else { 1 }
  (first.start == whole.start and first.end() == second.start and second.end() == whole.end())
    and first.length.slots == ratio * second.length.slots
    and (first.pitch == whole.pitch and second.pitch == whole.pitch)
    and (first.is_pinned and second.is_pinned)
}

spec fn is_sum(whole: Note, first: Note, second: Note) -> Bool {
  (whole.start == first.start and first.end() == second.start and second.end() == whole.end())
    and first.start / slots_per_bar == second.start / slots_per_bar
    and whole.pitch == first.pitch
    and whole.is_pinned
}

// The line is level on the row of the notes from `first` to `last`. Anywhere else, it has moved
// only as far as every such line would have to, if the tune is to follow it.
spec fn has_followed(drawn: Line, tune: Tune, first: Int, last: Int) -> Bool {
  (some(opening), some(closing)) = (tune.notes.get(first), tune.notes.get(last)) else return false
  (from, to) = (opening.start, closing.end())
  tune.line[from] is some(level)
    and is_on_row(level, opening.pitch, tune.limits)
    and is_level(tune.line, from, to, level)
    and has_same_breaths(drawn, tune.line)
    and every other: Line {
      if follows_line(tune.notes, other) and is_level(other, from, to, level) {
        moves_no_farther(drawn, tune.line, other)
      }
    }
}

table parts_of(length: Length) -> (Length, Length)? {
  :eighth         => none
  :quarter        => (:eighth, :eighth)
  :dotted_quarter => (:quarter, :eighth)
  :half           => (:quarter, :quarter)
  :dotted_half    => (:half, :quarter)
  :whole          => (:half, :half)
}

// Puts `made`, which share a pitch, in the time of the `count` notes that begin at `index`.
fn replace_notes(song: Song, index: Int, count: Int, made: [Note]) -> Outcome {
  proved require can_replace(song.tune, index, count, made)
  claim never panics
  claim if result is :refused(reason) { reason is :leap | :leap_back }
  claim if result is :done(after) {
    is_replaced(song.tune.notes, index, count, made, after.tune.notes)
      and has_followed(song.tune.line, after.tune, index, index + made.size - 1)
      and after.tune.limits == song.tune.limits
      and after.style == song.style
  }

  claim every notes: List<Note> {
    if is_replaced(song.tune.notes, index, count, made, notes)
        and limits_leaps(notes, song.tune.limits) {
      result is :done(_)
    }
  }

  limits = song.tune.limits
  notes = song.tune.notes[..index] + made + song.tune.notes[index + count..]
  level = Row { limits, pitch: made[0].pitch }.height()
  proof replacement_fits(song.tune, index, count, made, notes)
  proof row_has_room(limits, made[0].pitch, level)
  line = level_beneath(song.tune.line, notes, index, index + made.size - 1, level)
  if Tune.checked(limits, line, notes) is some(tune) { return :done(Song { ..song, tune }) }

  // The line has given way, so a leap is all that can be wrong.
  unlooped = Tune.checked(Limits { ..limits, covers_repeat: false }, line, notes)
  :refused(if unlooped is none { :leap } else { :leap_back })
}
