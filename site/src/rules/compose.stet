// Turns a line into a tune: first its rhythm, and then its pitches.
import ./limits { Limits }
import ./line { Line, Slot, bar_count, max_height, slot_count, slots_per_bar }
import ./note { Note }
import ./pitch { Pitch }
import ./rhythm { Span, choose_rhythm }
import ./search { Spot, best_pitches }
import ./style { Style }
import ./taste { Ending, Wish }
import ./tune { Tune, closes_loop }

// A note that's waiting for its pitch. `kept` is the note that was there before, if it stays.
data Draft { span: Span, kept: Note? = none }

fn Draft.pin(self) -> Note? {
  if @kept is some(note) and note.is_pinned { note } else { none }
}

// The notes in `kept` keep their rhythm where they can, and the pinned ones always keep
// everything. Returns none if the pins leave no way to keep the rules.
pub fn compose(limits: Limits, line: Line, style: Style, kept: [Note]) -> Tune? {
  claim if result is some(tune) { tune.limits == limits and tune.line == line }
  claim if result is some(tune) {
    every note in kept {
      if note.is_pinned { tune.notes.has(note) }
    }
  }

  drafts = draft_rhythm(line, style, kept)
  if fit(limits, line, style, drafts) is some(tune) { return tune }

  // A pin may be too far to reach in so few notes. So break every bar into eighths, and then give
  // each bar its rhythm back if it can do without them.
  var is_hurried = [true; bar_count]
  var tune = try fit(limits, line, style, hurry(drafts, is_hurried))
  for bar in 0..bar_count {
    invariant every note in kept {
      if note.is_pinned { tune.notes.has(note) }
    }

    is_hurried[bar] = false
    match fit(limits, line, style, hurry(drafts, is_hurried)) {
      some(calmer) => tune = calmer
      none => is_hurried[bar] = true
    }
  }

  tune
}

fn draft_rhythm(line: Line, style: Style, kept: [Note]) -> List<Draft> {
  claim every note in kept {
    any draft in result { draft.kept == note }
  }

  var drafts = List<Draft>(), slot = 0
  for note in kept {
    drafts.extend(new_drafts(line, slot, note.start, style))
    drafts.push(Draft { span: Span { start: note.start, length: note.length }, kept: note })
    slot = note.end()
  }

  drafts + new_drafts(line, slot, slot_count, style)
}

fn new_drafts(line: Line, from: Int, to: Int, style: Style) -> List<Draft> {
  choose_rhythm(line, from, to, style.pace, style.variation).map(span => Draft { span })
}

fn hurry(drafts: [Draft], is_hurried: [Bool]) -> List<Draft> {
  claim every draft in drafts {
    if draft.pin() is not none { result.has(draft) }
  }

  var hurried = List<Draft>()
  for draft in drafts {
    if draft.pin() is none and is_hurried[draft.span.start / slots_per_bar] {
      hurried.extend(eighths(draft.span))
    } else {
      hurried.push(draft)
    }
  }

  hurried
}

fn eighths(span: Span) -> List<Draft> {
  List.filled_by(span.length.slots, i => Draft {
    span: Span { start: span.start + i, length: :eighth },
  })
}

fn fit(limits: Limits, line: Line, style: Style, drafts: [Draft]) -> Tune? {
  claim if result is some(tune) { tune.limits == limits and tune.line == line }
  claim if result is some(tune) {
    every draft in drafts {
      if draft.pin() is some(pin) { tune.notes.has(pin) }
    }
  }

  (some(first), some(last)) =
    (drafts.first(), drafts.last()) else return Tune.checked(limits, line, [])
  is_loop = limits.covers_repeat and closes_loop(first.span.start, last.span.end())
  spots = List.filled_by(drafts.size, i => spot_for(limits, line, style, drafts, i))
  pitches = try best_pitches(spots, limits.leap, is_loop)
  Tune.checked(limits, line, List.filled_by(drafts.size, i => drafts[i].sung_at(pitches[i])))
}

fn Draft.sung_at(self, pitch: Pitch) -> Note {
  @pin() else Note { start: @span.start, length: @span.length, pitch }
}

fn spot_for(limits: Limits, line: Line, style: Style, drafts: [Draft], index: Int) -> Spot {
  draft = drafts[index]
  height = drawn_height(line, draft.span.start)
  follows_breath = index == 0 or drafts[index - 1].span.end() < draft.span.start
  rise = if follows_breath { 0 } else { height - drawn_height(line, drafts[index - 1].span.start) }
  Spot {
    choices: choices_for(draft, limits),
    may_rise: follows_breath or rise > 0,
    may_fall: follows_breath or rise < 0,
    wish: Wish {
      span: draft.span,
      aim: 100 * limits.low + 100 * (limits.high - limits.low) * height / max_height,
      chord: style.chords[draft.span.start / slots_per_bar],
      follows_breath,
      ending: ending_of(draft.span, drafts.get(index + 1)?.span),
      was: draft.kept?.pitch,
      variation: style.variation,
    },
  }
}

fn choices_for(draft: Draft, limits: Limits) -> List<Pitch> {
  if draft.pin() is some(pin) { [pin.pitch] } else { limits.pitches() }
}

fn ending_of(span: Span, next: Span?) -> Ending {
  if next?.start == span.end() { return :no }
  if next is none and span.start >= slot_count - slots_per_bar { :tune } else { :phrase }
}

fn drawn_height(line: Line, slot: Slot) -> Int {
  line[slot] else panic("notes are only drafted where the line is drawn")
}
