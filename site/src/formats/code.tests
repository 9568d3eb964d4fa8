import ../rules/flights { opening_song }

const sample = encode(Piece { song: opening_song(), playback: Playback {} })

test "a piece reads back" (
  drawn: Line,
  within: Limits,
  manner: Style,
  playback: Playback,
  pinned: Slot,
) {
  set_time_limit(120s)
  made = Song.blank().with_limits(within)?.with_style(manner)?.redrawn(drawn) else panic("refused")
  piece = Piece { song: made.with_pins(pinned, pinned + 8, true), playback }
  expect decode(encode(piece)) == piece
}

test "a code that's cut short anywhere is refused" {
  for size in 0..sample.size { expect decode(sample[..size]) is none }
}

test "a wrong digit is refused, or read as just what it says" {
  digit = each("0", "7", "v", "é")
  for at in 0..sample.size {
    damaged = sample[..at] + digit + sample[at + 1..]
    if decode(damaged) is some(piece) { expect encode(piece) == damaged }
  }
}

// Old links and saved tunes have to go on meaning the same, so these are written out by hand.
test "a link from the first version still opens" {
  settings = "01" + "2g0200" + "030215" + "0001020304050001" + "0a0l0400"
  heights = "0000v8" + "v9".repeat(61)
  piece = decode(settings + heights + "00010e01" + "02000f00") else panic("refused")
  expect piece.playback == Playback { tempo: 80, instrument: :music_box, has_chords: false }
  expect piece.song.style == Style {
    landscape: :peaks,
    chords: [:c, :d_minor, :e_minor, :f, :g, :a_minor, :c, :d_minor],
    pace: :lively,
    variation: 37,
  }

  expect piece.song.tune.limits == Limits { low: 10, high: 21, leap: :sixth, covers_repeat: false }
  expect piece.song.tune.line[..4] == [0, 0, 1000, none]
  expect piece.song.tune.notes == [
    Note { start: 0, length: :quarter, pitch: 14, is_pinned: true },
    Note { start: 2, length: :eighth, pitch: 15 },
  ]
}

test "each choice keeps the number that links know it by" {
  expect Instrument.all[..3] == [:voice, :flute, :music_box]
  expect Landscape.all[..4] == [:meadow, :canyon, :moor, :peaks]
  expect Pace.all[..3] == [:calm, :flowing, :lively]
  expect Leap.all[..6] == [:step, :third, :fourth, :fifth, :sixth, :octave]
  expect Length.all[..6] == [:eighth, :quarter, :dotted_quarter, :half, :dotted_half, :whole]
}
