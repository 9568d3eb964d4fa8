import ./bar_copy { copy_bar }
import ./flights { random_flight }
import ./limits { Limits }
import ./line { Bar, Height, Slot, empty_line }
import ./note { Note }
import ./samples { busiest_song, song_of }
import ./song { Song }
import ./stroke { Point, Stroke, dragged, middle_tick }
import ./style { Style }
import ./tools/line_tool { LineTool }
import ./tools/pin { swept_pins }

fn stays(note: Note, tune: Tune) -> Bool {
  tune.notes.any(it => (it.start, it.length, it.pitch) == (note.start, note.length, note.pitch))
}

// A plain model, which is written from README.md. It walks outward each way from the slots `first`
// to `last`, until a note stays. Every note that neither walk reached has to stay too.
fn expect_no_jump(first: Int, last: Int, before: Tune, after: Tune) {
  ahead = before.notes.filter(it => it.start > last)
  behind = before.notes.filter(it => it.end() <= first)
  is_loop = after.limits.covers_repeat
    and after.line[..8].any(it => it is not none)
    and after.line[56..].any(it => it is not none)
  walks = if is_loop {
    [ahead + behind, (ahead + behind).reversed()]
  } else {
    [ahead, behind.reversed()]
  }

  var unreached = ahead + behind
  for walk in walks {
    for note in walk {
      if stays(note, after) { break }
      unreached.retain(it => it != note)
    }
  }

  expect unreached.filter(it => not stays(it, after)) == []
}

type Reach = Int where -10 <= it <= 10
type Distance = Int where 1 <= it <= 7
type Step = stroke(LineTool, Slot, Reach, Height, Height) | pin(Slot, Reach) | repeat(Bar, Distance)

fn straight(start: Slot, reach: Reach, from: Height, to: Height) -> Stroke {
  dragged([
    Point { tick: middle_tick(start), height: from },
    Point { tick: middle_tick((start + reach).clamp(0, 63)), height: to },
  ])
}

fn checked_step(before: Song, step: Step) -> Song {
  match step {
    :stroke(tool, start, reach, from, to) => {
      :done(after) = tool.applied(straight(start, reach, from, to), before) else return before
      moved = List.filled_by(64, i => i).filter(i => after.tune.line[i] != before.tune.line[i])
      expect_no_jump(moved.first() else 0, moved.last() else -1, before.tune, after.tune)
      after
    }
    :pin(start, reach) => {
      after = swept_pins(straight(start, reach, 0, 0), before)
      expect before.tune.notes.all(it => stays(it, after.tune))
      after
    }
    :repeat(from, distance) => {
      to = (from + distance) % 8
      :done(after) = copy_bar(before, from, to) else return before
      expect_no_jump(8 * to, 8 * to + 7, before.tune, after.tune)
      after
    }
  }
}

test "no stroke or copy changes a note beyond one that stayed, however the tune was made" (
  seed: u64,
  within: Limits,
  manner: Style,
  steps: [Step; 9],
) {
  set_time_limit(120s)
  fitted = song_of(random_flight(seed), within: within)

  // Under another style's chords, many of the notes would rather be somewhere else.
  var song = Song { ..fitted, style: manner }
  for step in steps { song = checked_step(song, step) }
}

test "a change spreads from note to note in the busiest tune, over the widest range" {
  set_time_limit(120s)
  var song = busiest_song(each(:step, :octave))
  for tool in [LineTool.bend, :draw, :erase] {
    for start in [0, 30, 63] { song = checked_step(song, :stroke(tool, start, -3, 0, 1000)) }
  }
}

// A whole note over a level line in each bar, with a digit for its key and one for its height.
fn whole_notes(keys: Str, covers_repeat: Bool, heights: Str) -> Tune {
  var line = empty_line
  for bar in 0..8 {
    line[8 * bar..8 * bar + 8].fill(100 * Int(heights[bar] - '0'))
  }

  notes = List.filled_by(8, bar => {
    Note { start: 8 * bar, length: :whole, pitch: 13 + Int(keys[bar] - '0') }
  })

  Tune.checked(Limits { low: 14, high: 22, leap: :octave, covers_repeat }, line, notes)
    else panic("not a tune")
}

// The line zigzags, so that any low note can follow any high one.
fn confined_to(bar: Bar, fitted: Str, covers_repeat: Bool = true) -> Text {
  before = whole_notes("15151515", covers_repeat, "15151515")
  after = confined(8 * bar, 8 * bar + 8, before, whole_notes(fitted, covers_repeat, "15151515"))
  after.notes.map(it => "{it.pitch - 13}").join("")
}

test "notes beside a change move, as far as the first one that stays" {
  expect confined_to(3, "25262616") == "15262615"
  expect confined_to(3, "26262626") == "26262626"
}

test "a change goes round the loop only while the leap back is limited" {
  expect confined_to(0, "26161526") == "26151526"
  expect confined_to(0, "26161526", covers_repeat: false) == "26151515"
  expect confined_to(7, "26161526") == "26151526"
  expect confined_to(7, "26161526", covers_repeat: false) == "15151526"
}

test "a note at the stretch's edge stops a change, unless its old step is now against the line" {
  expect confined_to(3, "26252626") == "15151515"
  before = whole_notes("15151515", true, "15151515")
  sunk = whole_notes("15555615", true, "15111515")
  expect confined(24, 32, before, sunk) == sunk
}
