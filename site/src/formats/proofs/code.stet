// The layout that the writer and the reader are both proved against.
part of code

// How many numbers come before the notes, which have four each.
const head_size = 83

spec fn spells(text: [u8], numbers: [Int]) -> Bool {
  text.size == 2 * numbers.size and every i, number in numbers {
    0 <= number < 32 * 32
      and text[2 * i] == digits[number / 32]
      and text[2 * i + 1] == digits[number % 32]
  }
}

spec fn says(numbers: [Int], piece: Piece) -> Bool {
  notes = piece.song.tune.notes
  numbers.size == head_size + 4 * notes.size
    and says_head(numbers, piece)
    and every i in 0..notes.size { says_note(numbers, head_size + 4 * i, notes[i]) }
}

spec fn says_head(numbers: [Int], piece: Piece) -> Bool {
  numbers.size >= head_size
    and numbers[0] == version
    and says_playback(numbers, 1, piece.playback)
    and says_style(numbers, 4, piece.song.style)
    and says_limits(numbers, 15, piece.song.tune.limits)
    and says_line(numbers, 19, piece.song.tune.line)
}

spec fn says_playback(numbers: [Int], at: Int, playback: Playback) -> Bool {
  0 <= at <= numbers.size - 3
    and numbers[at] == playback.tempo
    and numbers[at + 1] == Int(playback.instrument)
    and numbers[at + 2] == bit(playback.has_chords)
}

spec fn says_style(numbers: [Int], at: Int, style: Style) -> Bool {
  0 <= at <= numbers.size - 11
    and numbers[at] == Int(style.landscape)
    and numbers[at + 1] == Int(style.pace)
    and numbers[at + 2] == style.variation
    and every bar, chord in style.chords { numbers[at + 3 + bar] == Int(chord) }
}

spec fn says_limits(numbers: [Int], at: Int, limits: Limits) -> Bool {
  0 <= at <= numbers.size - 4
    and numbers[at] == limits.low
    and numbers[at + 1] == limits.high
    and numbers[at + 2] == Int(limits.leap)
    and numbers[at + 3] == bit(limits.covers_repeat)
}

spec fn says_line(numbers: [Int], at: Int, line: Line) -> Bool {
  0 <= at <= numbers.size - 64
    and every slot, height in line { numbers[at + slot] == (height else pen_lifted) }
}

spec fn says_note(numbers: [Int], at: Int, note: Note) -> Bool {
  0 <= at <= numbers.size - 4
    and numbers[at] == note.start
    and numbers[at + 1] == Int(note.length)
    and numbers[at + 2] == note.pitch
    and numbers[at + 3] == bit(note.is_pinned)
}
