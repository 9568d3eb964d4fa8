// Makes the line follow notes that were set by hand. Everywhere else, the notes follow the line.
import ./line { Height, Line, drawn_height, max_height, slot_count }
import ./note { Note }
import ./tune { fits_line, follows_line, steps_with }

part proofs/contour

pub spec fn has_same_breaths(before: Line, after: Line) -> Bool {
  every slot in 0..slot_count { (after[slot] is none) == (before[slot] is none) }
}

pub spec fn is_level(line: Line, from: Int, to: Int, level: Height) -> Bool {
  every slot in 0..slot_count {
    if from <= slot < to { line[slot] == level }
  }
}

// Wherever `after` has left `before`, `other` has gone the same way, and at least as far.
pub spec fn moves_no_farther(before: Line, after: Line, other: Line) -> Bool {
  every slot in 0..slot_count { lies_between(before[slot], after[slot], other[slot]) }
}

spec fn lies_between(before: Height?, after: Height?, other: Height?) -> Bool {
  (some(from), some(height), some(to)) = (before, after, other) else return after == before
  min(from, to) <= height <= max(from, to)
}

// Levels the line beneath the notes from `first` to `last`, which share a pitch. Then it works
// outward from them, and moves the line just enough that no step goes against it.
pub fn level_beneath(drawn: Line, notes: [Note], first: Int, last: Int, level: Height) -> Line {
  proved require can_level(drawn, notes, first, last, level)
  claim never panics
  claim has_same_breaths(drawn, result) and follows_line(notes, result)
  claim is_level(result, notes[first].start, notes[last].end(), level)
  claim every other: Line {
    if follows_line(notes, other)
        and is_level(other, notes[first].start, notes[last].end(), level) {
      moves_no_farther(drawn, result, other)
    }
  }

  var line = drawn
  line[notes[first].start..notes[last].end()].fill(level)
  given_way_behind(given_way_ahead(line, notes, last), notes, first)
}

fn given_way_ahead(drawn: Line, notes: [Note], last: Int) -> Line {
  proved require can_start_from(drawn, notes, last)
  proved require steps_follow(drawn, notes, last + 2, notes.size)
  claim never panics
  claim has_same_breaths(drawn, result) and is_same(drawn, result, 0, notes[last].end())
  claim steps_follow(result, notes, last + 1, notes.size)
  claim moves_least(drawn, result, notes, last)

  var line = drawn
  for i in last + 1..notes.size {
    invariant has_same_breaths(drawn, line) and is_same(drawn, line, 0, notes[last].end())
    invariant is_same(drawn, line, notes[i - 1].start + 1, slot_count)
    invariant keeps_room(drawn, line, notes[last], notes[i - 1])

    // The steps so far follow the line, and any line that they follow has moved at least as far.
    invariant steps_follow(line, notes, last + 1, i) and moves_least(drawn, line, notes, last)

    give_way_ahead(edit line, notes[i - 1], notes[i])
  }

  line
}

fn given_way_behind(drawn: Line, notes: [Note], first: Int) -> Line {
  proved require can_start_from(drawn, notes, first)
  proved require steps_follow(drawn, notes, 1, first)
  claim never panics
  claim has_same_breaths(drawn, result) and is_same(drawn, result, notes[first].start, slot_count)
  claim steps_follow(result, notes, 1, first + 1)
  claim moves_least(drawn, result, notes, first)

  var line = drawn
  for i in reverse 0..first {
    invariant has_same_breaths(drawn, line) and is_same(drawn, line, notes[first].start, slot_count)
    invariant is_same(drawn, line, 0, notes[i].start)
    invariant keeps_room(drawn, line, notes[first], notes[i])

    give_way_behind(edit line, notes[i], notes[i + 1])
  }

  line
}

// A step doesn't depend on the line beneath the rest of the note that it lands on, so that stays.
fn give_way_ahead(edit line: Line, settled: Note, next: Note) {
  if settled.end() != next.start { return }
  (from, to) = (drawn_height(line, settled.start), drawn_height(line, next.start))
  if next.pitch < settled.pitch { line[next.start] = min(to, from - 1) }
  if next.pitch > settled.pitch { line[next.start] = max(to, from + 1) }
}

// The held note has to begin clear of the height where the step lands, and never pass it.
fn give_way_behind(edit line: Line, held: Note, settled: Note) {
  if held.end() != settled.start { return }
  landing = drawn_height(line, settled.start)
  for slot in held.start..held.end() {
    (height, clearance) = (drawn_height(line, slot), if slot == held.start { 1 } else { 0 })
    if settled.pitch < held.pitch { line[slot] = max(height, landing + clearance) }
    if settled.pitch > held.pitch { line[slot] = min(height, landing - clearance) }
  }
}
