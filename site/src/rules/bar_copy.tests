import ./flights { opening_song, random_flight }
import ./helpers { can_be_sung }
import ./line { Slot, empty_line }
import ./pitch { pitch_name }
import ./samples { busiest_song, song_of, song_with }

// A plain model, which is written from README.md. It counts slots, and gives a bar's notes their
// places within the bar.
fn notes_in(song: Song, number: Bar) -> List<Note> {
  inside = song.tune.notes.filter(it => 8 * number <= it.start < 8 * number + 8)
  inside.map(it => Note { ..it, start: it.start - 8 * number })
}

fn unpinned(note: Note) -> Note { Note { ..note, is_pinned: false } }

// Checks one copy against the model, and returns the song as it then is.
fn checked_copy(before: Song, from: Bar, to: Bar) -> Song {
  outcome = copy_bar(before, from, to)
  var drawn = before.tune.line, chords = before.style.chords, wanted = notes_in(before, from)
  for i in 0..8 { drawn[8 * to + i] = drawn[8 * from + i] }
  chords[to] = chords[from]
  for pin in notes_in(before, to).filter(it => it.is_pinned) {
    (start, end) = (8 * to + pin.start, 8 * to + pin.end())
    twin = wanted.find_where(it => unpinned(it) == unpinned(pin))
    if twin is some(i) and drawn[start..end] == before.tune.line[start..end] {
      wanted[i] = pin
    } else {
      expect outcome == :refused(:pin_in_the_way(to))
      return before
    }
  }

  var whole = List<Note>()
  for number in 0..8 {
    inside = if number == to { wanted } else { notes_in(before, number) }
    whole.extend(inside.map(it => Note { ..it, start: it.start + 8 * number }))
  }

  fixed = whole.filter(it => it.is_pinned or it.start / 8 == from or it.start / 8 == to)
  if not can_be_sung(before.tune.limits, drawn, fixed) {
    expect outcome == :refused(:cannot_join(from, to))
    return before
  }

  :done(after) = outcome else panic("refused for no reason")
  expect notes_in(after, to) == wanted and notes_in(after, from) == notes_in(before, from)
  expect after.pins() == whole.filter(it => it.is_pinned)
  expect after.tune.line == drawn and after.tune.limits == before.tune.limits
  expect after.style == Style { ..before.style, chords }
  if Tune.checked(before.tune.limits, drawn, whole) is some(tune) { expect after.tune == tune }
  expect copy_bar(after, from, to) == :done(after)
  after
}

fn names(song: Song, number: Bar) -> Text {
  notes_in(song, number).map(it => pitch_name(it.pitch)).join(" ")
}

test "every copy within the opening tune agrees with the model" {
  set_time_limit(120s)
  song = opening_song()
  for from in 0..8 {
    for to in 0..8 {
      if to != from { _ = checked_copy(song, from, to) }
    }
  }
}

type Distance = Int where 1 <= it <= 7
type Step = repeat(Bar, Distance) | pin(Slot)

test "copies agree with the model, one after another, among pins and on any line" (
  scribble: Line,
  seed: u64,
  within: Limits,
  steps: [Step; 6],
) {
  set_time_limit(120s)
  drawn = each(scribble, random_flight(seed))
  var song = song_of(drawn, within: within)
  for step in steps {
    song = match step {
      :repeat(from, distance) => checked_copy(song, from, (from + distance) % 8)
      :pin(slot) => song.with_pins(slot, slot, true)
    }
  }
}

test "the notes beside a copy give way, unless they're pinned, and the rest stay" {
  song = opening_song()
  after = checked_copy(song, 7, 3)
  expect names(song, 2) == "E4 G4 A4 B4 C5 B4" and names(after, 2) == "E4 G4 A4 B4 C5 G4"
  for number in [0, 1, 4, 5, 6, 7] { expect notes_in(after, number) == notes_in(song, number) }
  expect copy_bar(song.with_pins(22, 22, true), 7, 3) == :refused(:cannot_join(7, 3))
}

test "a pin outlasts a copy of the same note, and stops any other" {
  repeated = checked_copy(opening_song(), 0, 2).with_pins(16, 16, true)
  expect copy_bar(repeated, 0, 2) == :done(repeated)

  // Bar 8 also begins on C4, but holds it for longer.
  expect copy_bar(repeated, 7, 2) == :refused(:pin_in_the_way(2))

  // The note is the same, but the line beneath it isn't.
  var drawn = copy repeated.tune.line
  drawn[1] = 270
  bent = repeated.redrawn(drawn).song() else panic("refused")
  expect names(bent, 0) == names(repeated, 0)
    and copy_bar(bent, 0, 2) == :refused(:pin_in_the_way(2))
}

test "a bar isn't copied beside itself if the step back to its start goes against the line" {
  var drawn = empty_line
  for slot, height in [500, 500, 500, 500, 640, 560, 480, 400] { drawn[slot] = height }
  notes = [Note { start: 0, length: :half, pitch: 18 }, Note { start: 4, length: :half, pitch: 19 }]
  song = song_with(drawn, notes)
  expect copy_bar(song, 0, 1) == :refused(:cannot_join(0, 1))
    and names(checked_copy(song, 0, 2), 2) == "G4 A4"
}

test "an empty copy is refused if it would leave two pins too far apart" {
  var drawn = opening_song().tune.line
  drawn[48..56].fill(none)
  song = opening_song().redrawn(drawn).song() else panic("refused")
  expect names(checked_copy(song, 6, 5), 5) == ""
  expect copy_bar(song.with_pins(36, 36, true).with_pins(56, 56, true), 6, 5)
    == :refused(:cannot_join(6, 5))
}

test "copies agree with the model in the busiest tune, over the widest range" {
  set_time_limit(120s)
  song = busiest_song(each(:step, :octave))
  for to in 0..8 {
    if to != 3 { _ = checked_copy(song, 3, to) }
  }
}
