// A slow, plain model that the rules' tests share. It's written from README.md, and calls none of
// the code that it judges.
import ./limits { Limits }
import ./line { Line }
import ./note { Length, Note }
import ./pitch { midi_number }

// Whether any tune at all has this line and these pins. It tries every rhythm and every pitch.
pub fn can_be_sung(limits: Limits, line: Line, pins: [Note]) -> Bool {
  start = line.find_where(it => it is not none) else return true
  openings = notes_from(start, limits, line, pins)
  limits.pitches().any(pitch => {
    endings(openings.filter(it => it.pitch == pitch), limits, line, pins).any(last => {
      is_loop = limits.covers_repeat and start < 8 and last.end() > 56
      not is_loop or (midi_number(last.pitch) - midi_number(pitch)).abs() <= limits.leap.semitones
    })
  })
}

// The last notes of all the tunes that begin with one of these.
fn endings(openings: [Note], limits: Limits, line: Line, pins: [Note]) -> List<Note> {
  var waiting = openings.list()
  for slot, height in line {
    if height is none { continue }
    ended = waiting.filter(it => it.end() <= slot)
    waiting.retain(it => it.end() > slot)
    for next in notes_from(slot, limits, line, pins) {
      if ended.any(last => can_follow(last, next, limits, line)) { waiting.push(next) }
    }
  }

  waiting
}

fn notes_from(start: Int, limits: Limits, line: Line, pins: [Note]) -> List<Note> {
  if pins.first_where(it => it.start == start) is some(pin) {
    return if limits.low <= pin.pitch <= limits.high { [pin] } else { [] }
  }

  var notes = List<Note>()
  for length in Length.all {
    end = start + length.slots
    if start % 8 + length.slots > 8 or line[start..end].has(none) { continue }
    if pins.any(pin => pin.start < end and start < pin.end()) { continue }
    for pitch in limits.low..=limits.high { notes.push(Note { start, length, pitch }) }
  }

  notes
}

fn can_follow(last: Note, next: Note, limits: Limits, line: Line) -> Bool {
  step = midi_number(next.pitch) - midi_number(last.pitch)
  if step.abs() > limits.leap.semitones { return false }
  if step == 0 or last.end() < next.start { return true }
  heights = line[last.start..next.start + 1].map(it => it else panic("a note needs a line"))
  to = heights[heights.size - 1]
  to != heights[0] and to == if step > 0 { heights.max() } else { heights.min() }
}
