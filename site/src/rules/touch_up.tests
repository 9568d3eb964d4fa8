import ./flights { opening_song, random_flight }
import ./line { Line, Slot, empty_line, slot_count }
import ./pitch { midi_number }
import ./refusal { Refusal }
import ./samples { song_of, song_with }

// A plain model, which is written from README.md. A note is its start, its eighths, its pitch and
// its pin.
type Plain = (Int, Int, Pitch, Bool)

fn plain(song: Song) -> List<Plain> {
  song.tune.notes.map(it => (it.start, it.length.slots, it.pitch, it.is_pinned))
}

// The notes that were asked for, or none if there are no such notes.
fn wanted(before: [Plain], index: Int, touch: TouchUp) -> List<Plain>? {
  var notes = before.list()
  (start, eighths, pitch, _) = before[index]
  match touch {
    :move(to) => if to != pitch { notes[index] = (start, eighths, to, true) }
    :split => {
      if eighths == 1 { return none }
      first = if eighths % 3 == 0 { eighths / 3 * 2 } else { eighths / 2 }
      notes[index] = (start, first, pitch, true)
      notes.insert(index + 1, (start + first, eighths - first, pitch, true))
    }
    :join => {
      (next_start, more, _, _) = try before.get(index + 1)
      if next_start != start + eighths or next_start / 8 != start / 8 { return none }
      if eighths + more is 5 | 7 { return none }
      notes[index] = (start, eighths + more, pitch, true)
      _ = notes.remove(index + 1)
    }
  }

  notes
}

fn too_wide(notes: [Plain], limits: Limits) -> Refusal? {
  numbers = notes.map(it => midi_number(it.2))
  for i in 1..notes.size {
    if (numbers[i] - numbers[i - 1]).abs() > limits.leap.semitones { return :leap }
  }

  last = notes.size - 1
  is_loop = limits.covers_repeat and notes[0].0 < 8 and notes[last].0 >= 56
  if is_loop and (numbers[0] - numbers[last]).abs() > limits.leap.semitones { return :leap_back }
  none
}

// The line is level on the row from `start` to `end`. Any other point that has moved is in the same
// phrase, and couldn't go back by a hair without breaking a rule.
fn expect_least_change(before: Tune, after: Tune, start: Int, end: Int, pitch: Pitch) {
  (low, high) = (before.limits.low, before.limits.high)
  for slot, was in before.line {
    if start <= slot < end {
      expect after.line[slot] == if low == high { 500 } else { 1000 * (pitch - low) / (high - low) }
    } else if after.line[slot] != was {
      expect not before.line[min(slot, start)..max(slot, start) + 1].has(none)
      (some(from), some(to)) = (was, after.line[slot]) else panic("a breath has changed")
      var nearer = after.line
      nearer[slot] = to + (from - to).clamp(-1, 1)
      expect Tune.checked(after.limits, nearer, after.notes) is none
    }
  }
}

// Checks one touch-up against the model, and returns the song as it then is.
fn checked_touch_up(before: Song, index: Int, touch: TouchUp) -> Song {
  outcome = touch_up(before, index, touch)
  notes = wanted(plain(before), index, touch) else {
    expect outcome is :refused(reason) and reason is not (:leap | :leap_back)
    return before
  }

  if too_wide(notes, before.tune.limits) is some(reason) {
    expect outcome == :refused(reason)
    return before
  }

  :done(after) = outcome else panic("refused for no reason")
  expect plain(after) == notes
  expect after.style == before.style and after.tune.limits == before.tune.limits
  if notes == plain(before) {
    expect after == before
  } else {
    (start, eighths, pitch, _) = notes[index]
    end = if touch == :split { before.tune.notes[index].end() } else { start + eighths }
    expect_least_change(before.tune, after.tune, start, end, pitch)
  }

  after
}

test "every touch-up of the opening tune does just what it's told" {
  set_time_limit(120s)
  song = opening_song()
  for index in 0..song.tune.notes.size {
    for touch in song.tune.limits.pitches().map(to => TouchUp.move(to)) + [:split, :join] {
      _ = checked_touch_up(song, index, touch)
    }
  }
}

type Rows = Int where -5 <= it <= 5
type Step = nudge(Slot, Rows) | cut(Slot) | tie(Slot)

test "touch-ups agree with the model, one after another, on any line" (
  scribble: Line,
  seed: u64,
  within: Limits,
  steps: [Step; 12],
) {
  set_time_limit(120s)

  // A faint line hugs the top or the foot of the sky, where there's least room to give way.
  flight = random_flight(seed)
  var faint = empty_line
  for slot, height in flight {
    faint[slot] = height.map(it => it / 50 + 980 * Int(seed % 2))
  }

  drawn = each(scribble, flight, faint)
  var song = song_of(drawn, within: within)
  if song.tune.notes.is_empty() { return }
  for step in steps {
    :nudge(place, _) | :cut(place) | :tie(place) = step
    index = place % song.tune.notes.size
    song = checked_touch_up(song, index, match step {
      :nudge(_, rows) => :move((song.tune.notes[index].pitch + rows).clamp(within.low, within.high))
      :cut(_) => :split
      :tie(_) => :join
    })
  }
}

// Every key from C2 to C6 and back, in eighths, on a line that barely leaves `foot`.
fn longest_scale(foot: Int) -> Song {
  var line = empty_line, notes = List<Note>()
  for slot in 0..slot_count {
    pitch = max(28 - (slot - 28).abs(), 0)
    line[slot] = foot + pitch
    notes.push(Note { start: slot, length: :eighth, pitch, is_pinned: true })
  }

  song_with(line, notes, within: Limits { low: 0, high: 28, leap: :octave })
}

test "the line has room to give way, even along the whole range" {
  set_time_limit(120s)
  song = longest_scale(each(0, 972))
  for index, note in song.tune.notes {
    for touch in [TouchUp.move(max(note.pitch - 1, 0)), :move(min(note.pitch + 1, 28)), :join] {
      _ = checked_touch_up(song, index, touch)
    }
  }
}

test "each refusal gives its own reason" {
  song = opening_song()
  expect touch_up(song, 1, :split) == :refused(:too_short)
  expect touch_up(song, 4, :join) == :refused(:bar_line)
  expect touch_up(song, 7, :join) == :refused(:breath)
  expect touch_up(song, 20, :join) == :refused(:odd_length(5))
  expect touch_up(song, 31, :join) == :refused(:last_note)
  expect touch_up(song, 8, :move(20)) == :refused(:leap)
  expect touch_up(song, 31, :move(19)) == :refused(:leap_back)
}

test "a dotted half and an eighth can't be joined" {
  var line = empty_line
  line[..7].fill(500)
  notes = [
    Note { start: 0, length: :dotted_half, pitch: 14 },
    Note { start: 6, length: :eighth, pitch: 14 },
  ]
  expect touch_up(song_with(line, notes), 0, :join) == :refused(:odd_length(7))
}
