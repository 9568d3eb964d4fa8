import ./limits { Limits }
import ./line { empty_line }

fn written(notes: [Note], bar: Bar) -> List<Text> {
  var line = empty_line
  for note in notes { line[note.start..note.end()].fill(500) }
  tune = Tune.checked(Limits { low: 14, high: 21, leap: :third }, line, notes) else panic("refused")
  write_bar(tune, bar).map(it => it.length.label + if it.note is none { " rest" } else { "" })
}

expect written([], 3) == ["whole rest"]

test "rests fill the gaps without hiding a beat" {
  notes = [
    Note { start: 11, length: :quarter, pitch: 14 },
    Note { start: 16, length: :eighth, pitch: 14 },
  ]
  expect written(notes, 1)
    == ["quarter rest", "eighth rest", "quarter", "eighth rest", "quarter rest"]
  expect written(notes, 2) == ["eighth", "eighth rest", "quarter rest", "half rest"]
}
