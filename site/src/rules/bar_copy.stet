// Copying one bar over another. The copy and its original are fixed, and the other bars give way.
import ./compose { compose }
import ./limits { Limits }
import ./line { Bar, Line, slots_per_bar }
import ./note { Note }
import ./song { Song }
import ./style { Style }
import ./tune { Tune }

pub type Outcome = copied(Song) | pin_in_the_way | cannot_join

pub fn copy_bar(song: Song, from: Bar, to: Bar) -> Outcome {
  require from != to

  line = pasted_line(song.tune.line, from, to)
  notes = pasted_notes(song, from, to)

  // A copy redraws its bar, so it may change neither a pin nor the line beneath one.
  if song.around_pins(line) != line or not song.pins().all(pin => notes.has(pin)) {
    return :pin_in_the_way
  }

  var style = song.style
  style.chords[to] = style.chords[from]
  limits = song.tune.limits
  if Tune.checked(limits, line, notes) is some(tune) { return :copied(Song { tune, style }) }
  tune = refitted_around(from, to, limits, line, style, notes) else return :cannot_join
  :copied(Song { tune, style })
}

fn pasted_line(drawn: Line, from: Bar, to: Bar) -> Line {
  var line = drawn
  for i in 0..slots_per_bar {
    line[to * slots_per_bar + i] = drawn[from * slots_per_bar + i]
  }

  line
}

fn pasted_notes(song: Song, from: Bar, to: Bar) -> List<Note> {
  notes = song.tune.notes
  copies = notes.filter(note => note.bar() == from).map(note => {
    start = to * slots_per_bar + note.start % slots_per_bar
    Note { ..note, start, is_pinned: note.is_pinned or song.is_pinned_at(start) }
  })

  notes.filter(note => note.bar() < to) + copies + notes.filter(note => note.bar() > to)
}

// The two bars are pinned while the rest is composed, and then get their own pins back.
fn refitted_around(
  from: Bar,
  to: Bar,
  limits: Limits,
  line: Line,
  style: Style,
  notes: [Note],
) -> Tune? {
  held = notes.map(note => {
    Note { ..note, is_pinned: note.is_pinned or note.bar() == from or note.bar() == to }
  })

  fitted = try compose(limits, line, style, held)
  freed = fitted.notes.map(note => Note { ..note, is_pinned: note.is_pinned and notes.has(note) })
  Tune.checked(limits, line, freed) else panic("no rule depends on a pin")
}
