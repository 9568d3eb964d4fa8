import ./flights { random_flight }
import ./helpers { can_be_sung }
import ./limits { Leap }
import ./line { Height, Slot, empty_line }
import ./pitch { pitch_name }
import ./samples { song_of }

const octave = Limits { low: 14, high: 21, leap: :step }

fn line_of(heights: [Height?]) -> Line {
  var drawn = empty_line
  for slot, height in heights { drawn[slot] = height }
  drawn
}

fn names(song: Song) -> Text { song.tune.notes.map(it => pitch_name(it.pitch)).join(" ") }

fn scale() -> Song {
  song_of(line_of([0, 143, 286, 429, 571, 714, 857, 1000]), within: octave)
}

fn scale_with_pinned_ends() -> Song { scale().with_pins(0, 0, true).with_pins(7, 7, true) }

expect names(scale()) == "C4 D4 E4 F4 G4 A4 B4 C5"

test "with nothing pinned, any line can be sung" (drawn: Line, within: Limits, manner: Style) {
  set_time_limit(120s)
  expect song_of(drawn, within: within).with_style(manner).tune.line == drawn
}

test "pins never stand in the way of a new style" (drawn: Line, pinned: [Slot; 6], manner: Style) {
  set_time_limit(120s)
  var song = song_of(drawn, within: octave)
  for slot in pinned { song = song.with_pins(slot, slot, true) }
  expect song.with_style(manner).pins() == song.pins()
}

test "a line that can't join two pins is refused" {
  drawn = each(empty_line, line_of([1000, 857, 714, 571, 429, 286, 143, 0]))
  expect scale_with_pinned_ends().redrawn(drawn) == :refused(:pins_too_far_apart(:step))
}

test "a range that leaves out a pin is refused" {
  lower = Limits { ..octave, high: 20 }
  expect scale().with_pins(7, 7, true).with_limits(lower) == :refused(:pin_out_of_range(21))
  expect scale().with_pins(6, 6, true).with_limits(lower) is :done(_)
}

type Margin = Int where 0 <= it <= 4

test "in any new range each pin's line is on its row, and it's refused just if that can't be sung" (
  seed: u64,
  pinned: [Slot; 3],
  margins: [Margin; 2],
  leap: Leap,
) {
  set_time_limit(120s)
  var song = song_of(random_flight(seed), within: Limits { ..octave, leap: :fifth })
  for slot in pinned { song = song.with_pins(slot, slot, true) }

  // The range only just takes in the pins, or has a few keys to spare.
  keys = song.pins().map(it => it.pitch)
  (low, high) = ((keys.min() else 14) - margins[0], (keys.max() else 14) + margins[1])
  within = Limits { low, high, leap }
  var wanted = copy song.tune.line
  for pin in song.pins() {
    if (low, high) == (14, 21) { break }
    level = if low == high { 500 } else { 1000 * (pin.pitch - low) / (high - low) }
    wanted[pin.start..pin.end()].fill(level)
  }

  match song.with_limits(within) {
    :done(after) => expect after.tune.line == wanted and after.pins() == song.pins()
    :refused(_) => expect not can_be_sung(within, wanted, song.pins())
  }
}

test "a bar takes extra notes if that's the only way to reach a pin" {
  gentle = line_of([0, 501, 502, 503, 504, 505, 506, 0, none, none, none, none, 990, 990, 990, 990])
  after = scale_with_pinned_ends().redrawn(gentle).song() else panic("refused")
  expect names(after) == "C4 D4 E4 F4 G4 A4 B4 C5 B4"
  expect after.tune.notes.last()?.length == :half
}

test "redrawing a stretch leaves the rest of the tune alone" {
  var drawn = empty_line
  for slot in 0..slot_count { drawn[slot] = 200 + 70 * (slot % 16 - 8).abs() }
  before = song_of(drawn, within: Limits { ..octave, leap: :octave })
  drawn[26..38].fill(900)
  after = before.redrawn(drawn).song() else panic("refused")
  expect after.tune.notes != before.tune.notes
  for kept in before.tune.notes.filter(it => it.end() <= 24 or it.start >= 40) {
    expect after.tune.notes.has(kept)
  }
}

test "a climb across the whole sky is held to one leap, unless the repeat is let off" {
  var climb = empty_line
  for slot in 0..slot_count { climb[slot] = slot * 1000 / 63 }
  covers_repeat = each(true, false)
  notes = song_of(climb, within: Limits { ..octave, leap: :third, covers_repeat }).tune.notes
  expect notes[notes.size - 1].pitch - notes[0].pitch == if covers_repeat { 2 } else { 7 }
}

// A walk of small moves, which has the gentle turns that a note may be held through.
type Move = Int where -40 <= it <= 40

test "no step goes against the way that the line is moving" (moves: [Move; 63], manner: Style) {
  set_time_limit(120s)
  var heights: List<Height> = [500]
  for i, move in moves { heights.push((heights[i] + move).clamp(0, 1000)) }
  made = song_of(line_of(heights.map(it => some(it))), manner: manner)
  heard = List.filled_by(slot_count, slot => made.tune.note_at(slot)?.pitch else panic("silent"))
  for slot in 1..slot_count {
    expect (heard[slot] - heard[slot - 1]) * (heights[slot] - heights[slot - 1]) >= 0
  }
}

test "a new chord changes only the unpinned pitches of its bar, however the tune was made" (
  seeds: [u64; 2],
  patched: Slot,
  pinned: [Slot; 4],
  within: Limits,
  hill: Bar,
  harmony: Chord,
) {
  set_time_limit(120s)

  // A tune that's been redrawn in one place isn't the one that its line would get afresh.
  var drawn = random_flight(seeds[0])
  var before = song_of(drawn, within: within)
  for slot in patched..min(patched + 6, slot_count) { drawn[slot] = random_flight(seeds[1])[slot] }
  before = before.redrawn(drawn).song() else panic("refused with nothing pinned")
  for slot in pinned { before = before.with_pins(slot, slot, true) }

  after = before.with_chord(hill, harmony)
  expect after.tune.line == drawn and after.style.chords[hill] == harmony
  expect after.tune.notes.map(it => (it.start, it.length))
    == before.tune.notes.map(it => (it.start, it.length))
  expect after.tune.notes.filter(it => it.is_pinned or it.start / 8 != hill)
    == before.tune.notes.filter(it => it.is_pinned or it.start / 8 != hill)
}
