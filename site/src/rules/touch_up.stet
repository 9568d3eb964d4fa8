// Changing one note by hand. Nothing is composed afresh, so the chords have no say.
import ./contour { level_beneath }
import ./limits { Limits }
import ./line { slots_per_bar }
import ./note { Length, Note }
import ./pitch { Pitch }
import ./row { Row }
import ./song { Song }
import ./tune { Tune }

pub type TouchUp = move(to: Pitch) | split | join

pub type Refusal =
  | too_short
  | last_note
  | breath
  | bar_line
  | odd_length(eighths: Int)
  | leap
  | leap_back

pub type Outcome = done(Song) | refused(Refusal)

pub fn touch_up(song: Song, index: Int, touch: TouchUp) -> Outcome {
  require 0 <= index < song.tune.notes.size
  require if touch is :move(pitch) { song.tune.limits.low <= pitch <= song.tune.limits.high }

  note = song.tune.notes[index]
  pinned = Note { ..note, is_pinned: true }
  match touch {
    :move(pitch) => {
      if pitch == note.pitch { return :done(song) }
      replace_notes(song, index, 1, [Note { ..pinned, pitch }])
    }
    :split => {
      (first, second) = parts_of(note.length) else return :refused(:too_short)
      replace_notes(song, index, 1, [
        Note { ..pinned, length: first },
        Note { ..pinned, start: note.start + first.slots, length: second },
      ])
    }
    :join => {
      next = song.tune.notes.get(index + 1) else return :refused(:last_note)
      if next.start != note.end() { return :refused(:breath) }
      if next.start % slots_per_bar == 0 { return :refused(:bar_line) }
      slots = note.length.slots + next.length.slots
      length =
        Length.all.first_where(it => it.slots == slots) else return :refused(:odd_length(slots))
      replace_notes(song, index, 2, [Note { ..pinned, length }])
    }
  }
}

table parts_of(length: Length) -> (Length, Length)? {
  :eighth         => none
  :quarter        => (:eighth, :eighth)
  :dotted_quarter => (:quarter, :eighth)
  :half           => (:quarter, :quarter)
  :dotted_half    => (:half, :quarter)
  :whole          => (:half, :half)
}

// Puts `made`, which share a pitch, in the time of the `count` notes that begin at `index`.
fn replace_notes(song: Song, index: Int, count: Int, made: [Note]) -> Outcome {
  limits = song.tune.limits
  notes = song.tune.notes[..index] + made + song.tune.notes[index + count..]
  level = Row { limits, pitch: made[0].pitch }.height()
  line = level_beneath(song.tune.line, notes, index, index + made.size - 1, level)
  if Tune.checked(limits, line, notes) is some(tune) { return :done(Song { ..song, tune }) }

  // The line has given way, so a leap is all that can be wrong.
  unlooped = Tune.checked(Limits { ..limits, covers_repeat: false }, line, notes)
  :refused(if unlooped is none { :leap } else { :leap_back })
}
