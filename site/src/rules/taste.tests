// Judges whole tunes as a musician would, without the costs that chose them.
import ./flights { random_flight }
import ./limits { Limits, Voice }
import ./line { Height, empty_line }
import ./pitch { midi_number }
import ./rhythm { Pace }
import ./samples { song_of }
import ./song { Song }
import ./style { Landscape, Style }

// Counts for one way of choosing pitches.
data Tally {
  strong_notes: Int = 0,
  strong_in_chord: Int = 0,
  weak_notes: Int = 0,
  weak_in_chord: Int = 0,
  moves: Int = 0,
  steps: Int = 0,
  wide_leaps: Int = 0,
  off_line: Int = 0,
}

// Each chord's notes, in semitones above C.
table triad(chord: Chord) -> [Int; 3] {
  :c       => [0, 4, 7]
  :d_minor => [2, 5, 9]
  :e_minor => [4, 7, 11]
  :f       => [5, 9, 0]
  :g       => [7, 11, 2]
  :a_minor => [9, 0, 4]
}

// The key that's nearest the line where each note begins, which is the tune with no taste at all.
fn nearest_keys(made: Song) -> List<Pitch> {
  (low, high) = (made.tune.limits.low, made.tune.limits.high)
  made.tune.notes.map(note => {
    height = made.tune.line[note.start] else panic("a note needs a line")
    Pitch(low + ((high - low) * height + 500) / 1000)
  })
}

fn Tally.add(edit self, made: Song, keys: [Pitch]) {
  (notes, nearest) = (made.tune.notes, nearest_keys(made))
  for i, note in notes {
    in_chord = triad(made.style.chords[note.start / 8]).count(it => it == midi_number(keys[i]) % 12)
    if note.start % 4 == 0 {
      @strong_notes += 1
      @strong_in_chord += in_chord
    } else {
      @weak_notes += 1
      @weak_in_chord += in_chord
    }

    if (keys[i] - nearest[i]).abs() > 1 { @off_line += 1 }
    if i == 0 or notes[i - 1].end() < note.start { continue }
    semitones = (midi_number(keys[i]) - midi_number(keys[i - 1])).abs()
    if semitones > 0 { @moves += 1 }
    if semitones is 1 | 2 { @steps += 1 }
    if semitones > 5 { @wide_leaps += 1 }
  }
}

// Over the same 42 flights each time, in every voice, and in plain and varied takes.
fn tallies(landscape: Landscape, pace: Pace) -> (Tally, Tally) {
  var chosen = Tally {}, tasteless = Tally {}
  for flight in 0..42 {
    voice = Voice.all[flight % 7]
    within = Limits { low: voice.low, high: voice.high, leap: :octave }
    manner = Style { landscape, chords: landscape.chords, pace, variation: flight % 2 * flight }

    made = song_of(random_flight(u64(flight)), within: within, manner: manner)
    chosen.add(made, made.tune.notes.map(it => it.pitch))
    tasteless.add(made, nearest_keys(made))
  }

  (chosen, tasteless)
}

test "chord notes take the strong beats, and small steps join them, close to the line" {
  set_time_limit(120s)

  // Fewer notes have to cover the same climb, so a calmer tune leaps more.
  (pace, least_steps) = each((Pace.calm, 40), (Pace.flowing, 68), (Pace.lively, 90))
  (chosen, tasteless) = tallies(Landscape.all[each(0..4)], pace)
  expect 100 * chosen.strong_in_chord / chosen.strong_notes >= 90
  expect 100 * tasteless.strong_in_chord / tasteless.strong_notes < 50
  expect 100 * chosen.weak_in_chord / chosen.weak_notes < 67
  expect 100 * chosen.steps / chosen.moves >= least_steps
  expect 100 * chosen.wide_leaps < chosen.moves
  expect 100 * chosen.off_line < 3 * (chosen.strong_notes + chosen.weak_notes)
}

test "a long note on a strong beat is in its own bar's chord, if that's near the line" (
  heights: [Height; 16],
  manner: Style,
) {
  set_time_limit(120s)

  // A breath parts each note from the next, and no leap within an octave is too wide.
  var drawn = empty_line
  for i, height in heights { drawn[4 * i..4 * i + 3].fill(height) }
  within = Limits { low: 14, high: 21, leap: :octave }
  made = song_of(drawn, within: within, manner: manner)
  for note in made.tune.notes.filter(it => it.start % 4 == 0 and it.length.slots == 3) {
    harmony = triad(manner.chords[note.start / 8])
    in_chord = within.pitches().filter(key => harmony.has(midi_number(key) % 12))

    // Only at the edge of the range can every chord note be over a key and a half away.
    is_near = in_chord.any(key => (1000 * (key - 14) - 7 * heights[note.start / 4]).abs() <= 1500)
    expect in_chord.has(note.pitch) or not is_near
  }
}

test "a bar's strong beats move to its new chord, though the notes around it can't" {
  set_time_limit(120s)
  harmony = Chord.all[each(0..6)]
  var strong_notes = 0, in_chord = 0
  for flight in 0..42 {
    before = song_of(random_flight(u64(flight)))
    for hill in 0..8 {
      if before.style.chords[hill] == harmony { continue }
      after = before.with_chord(hill, harmony)
      strong = after.tune.notes.filter(it => it.start == 8 * hill or it.start == 8 * hill + 4)
      strong_notes += strong.size
      in_chord += strong.count(it => triad(harmony).has(midi_number(it.pitch) % 12))
    }
  }

  expect 100 * in_chord / strong_notes >= 80
}
