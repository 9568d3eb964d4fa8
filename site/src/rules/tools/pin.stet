// Pin, which pins or frees the notes that the pen sweeps. It moves nothing, so it's never refused.
import ../line { slot_count }
import ../note { Note }
import ../song { Song }
import ../stroke { Stroke }

pub fn swept_pins(stroke: Stroke, song: Song) -> Song {
  claim has_swept_pins(stroke, song, result)
  claim result.style == song.style and result.tune.limits == song.tune.limits
  claim result.tune.line == song.tune.line

  (first, last) = (stroke.first_slot(), stroke.last_slot())
  met = song.tune.notes.filter(note => note.sounds_in(first, last))
  soonest =
    (if stroke.from.tick <= stroke.to.tick { met.first() } else { met.last() }) else return song
  song.with_pins(first, last, not soonest.is_pinned)
}

// If the first note that Pin meets is pinned it frees, and otherwise it pins. If it meets none, it
// does nothing.
spec fn has_swept_pins(stroke: Stroke, before: Song, after: Song) -> Bool {
  notes = before.tune.notes
  (after == before or any note in notes { meets(stroke, note) }) and every note in notes {
    if meets(stroke, note) and every other in notes {
      not (meets(stroke, other) and is_sooner(stroke, other, note))
    } {
      after == before.with_pins(stroke.first_slot(), stroke.last_slot(), not note.is_pinned)
    }
  }
}

spec fn meets(stroke: Stroke, note: Note) -> Bool {
  claim result == (note.start <= stroke.last_slot() and stroke.first_slot() < note.end())

  prove stroke.sweeps(max(note.start, stroke.first_slot())) or note.start > stroke.last_slot()

  any slot in 0..slot_count { stroke.sweeps(slot) and note.covers(slot) }
}

spec fn is_sooner(stroke: Stroke, note: Note, other: Note) -> Bool {
  if stroke.from.tick <= stroke.to.tick {
    note.start < other.start
  } else {
    note.start > other.start
  }
}
