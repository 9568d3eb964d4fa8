// Chooses a rhythm from the line's bends. Every way to divide a bar is given a cost, and the
// cheapest wins. Costs are in the same units as heights.
import ./line { Line, Slot, slot_count, slots_per_bar }
import ./note { Length }
import ./variation { Variation, whim }

// The more that a note costs, the more the line has to move to earn one.
pub table Pace | label: Str | note_cost: Int | usual_longest: Int {
  calm         | "Calm"     | 190            | 8
  flowing      | "Flowing"  | 90             | 4
  lively       | "Lively"   | 28             | 2
}

// A note that has no pitch yet.
pub data Span { start: Slot, length: Length }

pub fn Span.end(self) -> Int { @start + @length.slots }

pub spec fn Span.covers(self, slot: Int) -> Bool { @start <= slot < @end() }

// Each drawn slot from `from` up to `to` is in just one span, and no other slot is in any. The
// spans are in order, and none crosses a bar line.
pub spec fn divides(spans: [Span], line: Line, from: Int, to: Int) -> Bool {
  (every later in 0..spans.size {
    every earlier in 0..later { spans[earlier].end() <= spans[later].start }
  })
    and (every span in spans {
      from <= span.start and span.end() <= to and lies_on(span, line)
    })
    and (every slot in 0..slot_count {
      if from <= slot < to and line[slot] is not none {
        any span in spans { span.covers(slot) }
      }
    })
}

pub spec fn lies_on(span: Span, line: Line) -> Bool {
  span.start / slots_per_bar == (span.end() - 1) / slots_per_bar and every slot in 0..slot_count {
    if span.covers(slot) { line[slot] is not none }
  }
}

data Division { spans: List<Span> = [], cost: Int = 0 }

// Divides whatever is drawn from `from` up to `to` into notes.
pub fn choose_rhythm(
  line: Line,
  from: Int,
  to: Int,
  pace: Pace,
  variation: Variation,
) -> List<Span> {
  proved require 0 <= from <= to <= slot_count
  claim divides(result, line, from, to)

  var spans = List<Span>(), start = from
  for slot in from..to {
    invariant from <= start <= slot and divides(spans, line, from, start)
    invariant start == slot
      or (slot < to and line[slot] is not none and start / slots_per_bar == slot / slots_per_bar)

    if line[slot] is none {
      start = slot + 1
    } else if slot + 1 == to or (slot + 1) % slots_per_bar == 0 or line[slot + 1] is none {
      spans.extend(divide(line, start, slot + 1, pace, variation))
      start = slot + 1
    }
  }

  spans
}

// Divides an unbroken stretch of one bar.
fn divide(line: Line, from: Int, to: Int, pace: Pace, variation: Variation) -> List<Span> {
  proved require 0 <= from < to <= slot_count and from / slots_per_bar == (to - 1) / slots_per_bar
  proved require every slot in from..to { line[slot] is not none }
  claim divides(result, line, from, to)

  // best[n] is the cheapest division of the first n slots.
  var best: List<Division> = [Division {}]
  for end in from + 1..to + 1 {
    invariant best.size == end - from
    invariant every n in 0..best.size { divides(best[n].spans, line, from, from + n) }

    options = Length.all.filter(length => length.slots <= end - from).map(length => {
      span = Span { start: end - length.slots, length }
      before = best[span.start - from]
      Division {
        spans: before.spans + [span],
        cost: before.cost + cost(line, span, pace, variation),
      }
    })

    best.push(options.min_by(it => it.cost) else panic("an eighth note always fits"))
  }

  best[to - from].spans
}

fn cost(line: Line, span: Span, pace: Pace, variation: Variation) -> Int {
  slots = span.length.slots
  ends_phrase = height_if_drawn(line, span.end()) is none

  // A phrase likes to come to rest on a long note, at the height where its line ends.
  length_cost = if ends_phrase {
    70 * max(3 - slots, 0) + drift(line, span) / 2
  } else {
    30 * max(slots - pace.usual_longest, 0)
  }

  // The whims repeat every two bars, so a variation's figures come back, as they do in a song.
  // Eighths get none, since a liking for them would only stutter on one pitch.
  figure = span.start % (2 * slots_per_bar) * slots_per_bar + slots
  whim_cost = if slots == 1 { 0 } else { whim(variation, figure, 80) }

  pace.note_cost
    + drift(line, span)
    + syncopation(span)
    + length_cost
    - bend(line, span.start)
    + whim_cost
}

// How far the line wanders off while a note is held.
fn drift(line: Line, span: Span) -> Int {
  heights = line[span.start..span.end()].filter_map(it => it)
  heights.sum(height => (height - heights[0]).abs())
}

// How strongly the line asks for a new note here. Any corner counts, and a crest or a dip counts
// by how steeply it's reached, so that a shaky hand doesn't make notes.
fn bend(line: Line, slot: Slot) -> Int {
  (some(before), some(here), some(after)) =
    (height_if_drawn(line, slot - 1), line[slot], height_if_drawn(line, slot + 1)) else return 0

  corner = min((2 * here - before - after).abs() / 2, 60)
  is_turning = (here - before) * (after - here) <= 0
  corner + if is_turning { (2 * (here - before).abs() - 30).clamp(0, 160) } else { 0 }
}

// A note is harder to sing if it's held over a stronger beat than it began on.
fn syncopation(span: Span) -> Int {
  position = span.start % slots_per_bar
  middle = slots_per_bar / 2
  off_beat = if position % 2 == 1 { 40 * (span.length.slots - 1) } else { 0 }
  over_middle = if 0 < position < middle < position + span.length.slots { 45 } else { 0 }
  off_beat + over_middle
}

fn height_if_drawn(line: Line, slot: Int) -> Int? {
  if 0 <= slot < slot_count { line[slot] } else { none }
}
