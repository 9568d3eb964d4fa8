import ./bar_copy { copy_bar }
import ./flights { random_flight }
import ./limits { Limits }
import ./line { Bar, Height, Slot }
import ./note { Note }
import ./song { Song }
import ./stroke { LineTool, Point, dragged, middle_tick }
import ./style { Style }

fn stays(note: Note, tune: Tune) -> Bool {
  tune.notes.any(it => (it.start, it.length, it.pitch) == (note.start, note.length, note.pitch))
}

// A plain model, which is written from README.md. It walks outward each way from the slots `first`
// to `last`, until a note stays. Every note that neither walk reached has to stay too.
fn expect_no_jump(first: Int, last: Int, before: Tune, after: Tune) {
  ahead = before.notes.filter(it => it.start > last)
  behind = before.notes.filter(it => it.end() <= first)
  is_loop = after.limits.covers_repeat
    and after.line[..8].any(it => it is not none)
    and after.line[56..].any(it => it is not none)
  walks = if is_loop {
    [ahead + behind, (ahead + behind).reversed()]
  } else {
    [ahead, behind.reversed()]
  }

  var unreached = ahead + behind
  for walk in walks {
    for note in walk {
      if stays(note, after) { break }
      unreached.retain(it => it != note)
    }
  }

  expect unreached.filter(it => not stays(it, after)) == []
}

type Reach = Int where -10 <= it <= 10
type Distance = Int where 1 <= it <= 7
type Step = stroke(LineTool, Slot, Reach, Height, Height) | repeat(Bar, Distance)

fn checked_step(before: Song, step: Step) -> Song {
  match step {
    :stroke(tool, start, reach, from, to) => {
      places = [
        Point { tick: middle_tick(start), height: from },
        Point { tick: middle_tick((start + reach).clamp(0, 63)), height: to },
      ]

      after = dragged(tool, places).applied_to(before) else return before
      moved = List.filled_by(64, i => i).filter(i => after.tune.line[i] != before.tune.line[i])
      expect_no_jump(moved.first() else 0, moved.last() else -1, before.tune, after.tune)
      after
    }
    :repeat(from, distance) => {
      to = (from + distance) % 8
      :copied(after) = copy_bar(before, from, to) else return before
      expect_no_jump(8 * to, 8 * to + 7, before.tune, after.tune)
      after
    }
  }
}

test "no stroke or copy changes a note beyond one that stayed, however the tune was made" (
  seed: u64,
  within: Limits,
  manner: Style,
  steps: [Step; 6],
) {
  set_time_limit(120s)
  fitted = Song.blank().with_limits(within)?.redrawn(random_flight(seed)) else panic("refused")

  // Under another style's chords, many of the notes would rather be somewhere else.
  var song = Song { ..fitted, style: manner }
  for step in steps { song = checked_step(song, step) }
}
