import ../rules/flights { opening_song, random_flight }
import ../rules/samples { song_of }

const sample = encode(Piece { song: opening_song(), playback: Playback {} })

// How many numbers come before the line's heights.
const first_height = 19

test "a piece reads back" (
  drawn: Line,
  within: Limits,
  manner: Style,
  playback: Playback,
  pinned: Slot,
) {
  set_time_limit(120s)
  made = song_of(drawn, within: within, manner: manner)
  piece = Piece { song: made.with_pins(pinned, pinned + 8, true), playback }
  expect decode(encode(piece)) == piece
}

test "a code that's cut short anywhere is refused" {
  for size in 0..sample.size { expect decode(sample[..size]) is none }
}

test "a wrong digit is refused, or read as just what it says" {
  digit = each("0", "7", "v", "é")
  for at in 0..sample.size {
    damaged = sample[..at] + digit + sample[at + 1..]
    piece = decode(damaged) else continue
    var said = numbers_in(damaged.bytes) else panic("read without its numbers")

    // The one exception is a turn beneath a held note, which is leveled to where the next begins.
    line = piece.song.tune.line
    for note in piece.song.tune.notes {
      for slot in note.start + 1..note.end() {
        if line[slot] is some(height) and height == line[note.end()] {
          said[first_height + slot] = height
        }
      }
    }

    expect encode(piece) == spelled(said)
  }
}

// Old links and saved tunes have to go on meaning the same, so these are written out by hand.
test "a link from the first version still opens" {
  settings = "01" + "2g0200" + "030215" + "0001020304050001" + "0a0l0400"
  heights = "0000v8" + "v9".repeat(61)
  piece = decode(settings + heights + "00010e01" + "02000f00") else panic("refused")
  expect piece.playback == Playback { tempo: 80, instrument: :music_box, has_chords: false }
  expect piece.song.style == Style {
    landscape: :peaks,
    chords: [:c, :d_minor, :e_minor, :f, :g, :a_minor, :c, :d_minor],
    pace: :lively,
    variation: 37,
  }

  expect piece.song.tune.limits == Limits { low: 10, high: 21, leap: :sixth, covers_repeat: false }
  expect piece.song.tune.line[..4] == [0, 0, 1000, none]
  expect piece.song.tune.notes == [
    Note { start: 0, length: :quarter, pitch: 14, is_pinned: true },
    Note { start: 2, length: :eighth, pitch: 15 },
  ]
}

test "an older tune that steps against a turn in its line opens with every note" {
  // Two pinned notes. The first is held while the line goes past the second's height and back.
  (heights, pitch, expected) =
    each(("0k0a050808", 13, [20, 10, 8, 8, 8]), ("000a0f0c0c", 15, [0, 10, 12, 12, 12]))

  settings = "01" + "2g0200" + "030215" + "0001020304050001" + "0a0l0400"
  line = heights + "v9".repeat(59)
  piece =
    decode(settings + line + "00020e01" + "03010{digits[pitch..pitch + 1]}01") else panic("refused")
  expect piece.song.tune.line[..5].filter_map(it => it) == expected
  expect piece.song.tune.notes == [
    Note { start: 0, length: :dotted_quarter, pitch: 14, is_pinned: true },
    Note { start: 3, length: :quarter, pitch, is_pinned: true },
  ]
}

// The line beneath a held note used to be free, so this gives it any heights at all.
test "every older tune opens with its own notes" (seed: u64, heights: [Height; 64]) {
  set_time_limit(120s)
  made = song_of(random_flight(seed))
  var numbers = numbers_for(Piece { song: made, playback: Playback {} })
  for note in made.tune.notes {
    for slot in note.start + 1..note.end() { numbers[first_height + slot] = heights[slot] }
  }

  expect decode(spelled(numbers))?.song.tune.notes == made.tune.notes
}

test "each choice keeps the number that links know it by" {
  expect Instrument.all[..3] == [:voice, :flute, :music_box]
  expect Landscape.all[..4] == [:meadow, :canyon, :moor, :peaks]
  expect Pace.all[..3] == [:calm, :flowing, :lively]
  expect Leap.all[..6] == [:step, :third, :fourth, :fifth, :sixth, :octave]
  expect Length.all[..6] == [:eighth, :quarter, :dotted_quarter, :half, :dotted_half, :whole]
}
