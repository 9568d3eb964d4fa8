import ./line { Height }
import ./pitch { Pitch }

const one_octave = Limits { low: 14, high: 21, leap: :third }

fn quarter(start: Int, pitch: Pitch) -> Note { Note { start, length: :quarter, pitch } }

fn line_over(notes: [Note], heights: [Height]) -> Line {
  var line = empty_line
  for i, note in notes {
    for slot in note.start..note.end() { line[slot] = heights[i] }
  }

  line
}

fn is_accepted(notes: [Note], heights: [Height], within: Limits = one_octave) -> Bool {
  Tune.checked(within, line_over(notes, heights), notes) is not none
}

test "a note may touch either end of the range, but not pass it" {
  expect is_accepted([quarter(0, each(14, 21))], [500])
  expect not is_accepted([quarter(0, each(13, 22))], [500])
}

test "the leap limit holds across a breath" {
  expect is_accepted([quarter(0, 14), quarter(20, 16)], [0, 900])
  expect not is_accepted([quarter(0, 14), quarter(20, 17)], [0, 900])
}

test "the leap limit holds round the loop, once the first and last bars have notes" {
  heights: List<Height> = [0, 400, 800]
  closed = [quarter(6, 14), quarter(20, 16), quarter(56, 18)]
  expect not is_accepted(closed, heights)
  expect is_accepted(closed, heights, within: Limits { ..one_octave, covers_repeat: false })
  expect is_accepted([quarter(8, 14), quarter(20, 16), quarter(56, 18)], heights)
  expect is_accepted([quarter(6, 14), quarter(20, 16), quarter(54, 18)], heights)
}

test "a step can't go against the line, unless a breath comes between" {
  expect not is_accepted([quarter(0, 16), quarter(2, 15)], [500, each(500, 501)])
  expect not is_accepted([quarter(0, 15), quarter(2, 16)], [500, each(500, 499)])
  expect is_accepted([quarter(0, 16), quarter(2, 15)], [500, 499])
  expect is_accepted([quarter(0, 16), quarter(3, 15)], [500, 501])
}

test "notes can't overlap or cross a bar line" {
  expect not is_accepted([quarter(0, 14), quarter(1, 14)], [500, 500])
  expect not is_accepted([quarter(7, 14)], [500])
}

test "notes sound just where the line is drawn" {
  notes = [quarter(0, 14)]
  expect Tune.checked(one_octave, empty_line, notes) is none
  expect Tune.checked(one_octave, line_over(notes, [500]), []) is none
}
