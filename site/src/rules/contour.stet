// Makes the line follow notes that were set by hand. Everywhere else, the notes follow the line.
import ./line { Height, Line, Slot }
import ./note { Note }

// Levels the line beneath the notes from `first` to `last`, which share a pitch. Then it works
// outward from them, and moves the line just enough that no step goes against it.
pub fn level_beneath(drawn: Line, notes: [Note], first: Int, last: Int, level: Height) -> Line {
  var line = drawn
  line[notes[first].start..notes[last].end()].fill(level)
  for i in last + 1..notes.size { give_way_ahead(edit line, notes[i - 1], notes[i]) }
  for i in reverse 0..first { give_way_behind(edit line, notes[i], notes[i + 1]) }
  line
}

// A step doesn't depend on the line beneath the rest of the note that it lands on, so that stays.
fn give_way_ahead(edit line: Line, settled: Note, next: Note) {
  if settled.end() != next.start { return }
  (from, to) = (height_at(line, settled.start), height_at(line, next.start))
  if next.pitch < settled.pitch { line[next.start] = min(to, from - 1) }
  if next.pitch > settled.pitch { line[next.start] = max(to, from + 1) }
}

// The held note has to begin clear of the height where the step lands, and never pass it.
fn give_way_behind(edit line: Line, held: Note, settled: Note) {
  if held.end() != settled.start { return }
  landing = height_at(line, settled.start)
  for slot in held.start..held.end() {
    (height, clearance) = (height_at(line, slot), if slot == held.start { 1 } else { 0 })
    if settled.pitch < held.pitch { line[slot] = max(height, landing + clearance) }
    if settled.pitch > held.pitch { line[slot] = min(height, landing - clearance) }
  }
}

fn height_at(line: Line, slot: Slot) -> Height {
  line[slot] else panic("notes only sound where the line is drawn")
}
