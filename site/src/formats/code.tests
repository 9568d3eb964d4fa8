import ../rules/flights { opening_song }

const sample = encode(Piece { song: opening_song(), playback: Playback {} })

test "a piece reads back" (
  drawn: Line,
  within: Limits,
  manner: Style,
  playback: Playback,
  pinned: Slot,
) {
  set_time_limit(120s)
  made = Song.blank().with_limits(within)?.with_style(manner)?.redrawn(drawn) else panic("refused")
  piece = Piece { song: made.with_pins(pinned, pinned + 8, true), playback }
  expect decode(encode(piece)) == piece
}

test "a code that's cut short anywhere is refused" {
  for size in 0..sample.size { expect decode(sample[..size]) is none }
}

test "a wrong digit is refused, or read as just what it says" {
  digit = each("0", "7", "v", "é")
  for at in 0..sample.size {
    damaged = sample[..at] + digit + sample[at + 1..]
    if decode(damaged) is some(piece) { expect encode(piece) == damaged }
  }
}
