import ./line { empty_line }
import ./pitch { Pitch }

// Sings quarter notes along these heights, and levels one of them at 500. A pitch of none is a
// rest.
fn leveled(pitches: [Pitch?], heights: [Height?], index: Int) -> Text {
  var drawn = empty_line, notes = List<Note>()
  for slot, height in heights { drawn[slot] = height }
  for i, pitch in pitches {
    if pitch is some(sung) {
      notes.push(Note { start: 2 * i, length: :quarter, pitch: sung })
    }
  }

  after = level_beneath(drawn, notes, index, index, 500)
  after[..heights.size].map(it => it.map(n => "{n}") else "-").join(" ")
}

test "the line around a leveled note stays, if the tune still follows it" {
  expect leveled([14, 16, 15], [100, 200, 300, 400, 450, 900], 1) == "100 200 500 500 450 900"
  expect leveled([16, 16, 16], [900, 100, 300, 400, 100, 900], 1) == "900 100 500 500 100 900"
}

test "a held note's line gives way just where it had passed the next note" {
  expect leveled([17, 16], [600, 400, 300, 300], 1) == "600 500 500 500"
  expect leveled([15, 16], [400, 600, 700, 700], 1) == "400 500 500 500"
}

test "the line gives way along a run of steps, as far as it has to" {
  expect leveled([19, 18, 17, 16], [600, 550, 450, 400, 350, 300, 250, 200], 3)
    == "600 550 502 501 501 500 500 500"
  expect leveled([16, 17, 18, 19], [200, 250, 300, 350, 400, 450, 550, 600], 0)
    == "500 500 501 350 502 450 550 600"
  expect leveled([16, 15, 14], [800, 750, 700, 650, 600, 400], 0) == "500 500 499 650 498 400"
}

test "a turn, a repeated note or a breath ends it" {
  expect leveled([15, 17, 16], [100, 150, 200, 200, 100, 100], 2) == "100 150 501 500 500 500"
  expect leveled([17, 17, 16], [100, 150, 200, 200, 100, 100], 2) == "100 150 501 500 500 500"
  expect leveled([18, none, 16, none, 14], [100, 100, none, none, 0, 0, none, none, 900, 900], 1)
    == "100 100 - - 500 500 - - 900 900"
}
