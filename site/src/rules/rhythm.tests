import ./line { Height, empty_line }

// The lengths, in eighths, of the notes in a first bar whose line carries on level.
fn lengths(heights: [Height], pace: Pace = :flowing) -> List<Int> {
  var drawn = empty_line
  for slot in 0..16 { drawn[slot] = heights[min(slot, 7)] }
  choose_rhythm(drawn, 0, 8, pace, 0).map(span => span.length.slots)
}

test "the steeper the line, the quicker the notes" {
  expect lengths([500, 500, 500, 500, 500, 500, 500, 500]) == [4, 4]
  expect lengths([0, 40, 80, 120, 160, 200, 240, 240]) == [2, 2, 2, 2]
  expect lengths([0, 120, 240, 360, 480, 600, 720, 840]) == [1, 1, 1, 1, 1, 1, 1, 1]
}

test "a note begins on a crest or a dip, even off the beat" {
  expect lengths([500, 510, 520, 580, 520, 510, 500, 490]) == [3, 1, 4]
  expect lengths([500, 490, 480, 420, 480, 490, 500, 510]) == [3, 1, 4]
}

test "a shaky hand makes no extra notes" {
  expect lengths([500, 504, 499, 503, 498, 502, 500, 503]) == [4, 4]
}

test "the pace sets how often a level line is sung again" {
  level: List<Height> = List.filled(8, 500)
  expect lengths(level, pace: :calm) == [8]
  expect lengths(level, pace: :lively) == [2, 2, 2, 2]
}

test "each drawn slot gets just one note" (drawn: Line, pace: Pace, choice: Variation) {
  spans = choose_rhythm(drawn, 0, slot_count, pace, choice)
  for slot, height in drawn {
    expect spans.count(span => span.start <= slot < span.end())
      == if height is none { 0 } else { 1 }
  }
}

test "no variation chops a level line into a run of eighths" (choice: Variation) {
  spans = choose_rhythm([500; slot_count], 0, 16, :flowing, choice)
  for i in 1..spans.size {
    if spans[i].start % 8 != 0 {
      expect spans[i - 1].length != :eighth or spans[i].length != :eighth
    }
  }
}
