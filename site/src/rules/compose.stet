// Turns a line into a tune: first its rhythm, and then its pitches.
import ./limits { Limits }
import ./line {
  Bar, Line, Slot, bar_count, drawn_height, heading, max_height, slot_count, slots_per_bar,
}
import ./note { Note }
import ./pitch { Pitch }
import ./rhythm { Span, choose_rhythm }
import ./search { Spot, best_pitches, is_answer }
import ./style { Style }
import ./taste { Ending, Wish }
import ./tune { Tune, climbs_to, closes_loop, fits_line, keeps_rules, sinks_to }

part proofs/compose

// A note that's waiting for its pitch. `kept` is the note that was there before, if it stays. A
// kept note only prefers its old pitch, unless it's fixed, as every pin is.
data Draft { span: Span, kept: Note? = none, is_fixed: Bool = false }

fn Draft.fixed(self) -> Note? {
  if @is_fixed { @kept } else { none }
}

pub spec fn has_pins(tune: Tune, notes: [Note]) -> Bool {
  every note in notes {
    if note.is_pinned { tune.notes.has(note) }
  }
}

pub spec fn adds_no_pins(tune: Tune, notes: [Note]) -> Bool {
  every note in tune.notes {
    if note.is_pinned { notes.has(note) }
  }
}

// The tune has each of these notes that's pinned or lies in one of these bars.
pub spec fn has_fixed(tune: Tune, notes: [Note], bars: [Bar]) -> Bool {
  every note in notes {
    if note.is_pinned or bars.has(note.start / slots_per_bar) { tune.notes.has(note) }
  }
}

// The two tunes differ only in the pitches of this bar's unpinned notes.
pub spec fn is_same_outside(bar: Bar, before: Tune, after: Tune) -> Bool {
  after.limits == before.limits
    and after.line == before.line
    and after.notes.size == before.notes.size
    and every i, note in before.notes {
      may_move = note.start / slots_per_bar == bar and not note.is_pinned
      after.notes[i] == if may_move { Note { ..note, pitch: after.notes[i].pitch } } else { note }
    }
}

// The notes in `kept` keep their rhythm where they can. Those that are pinned, or lie in one of
// `fixed_bars`, are fixed and keep everything. Returns none if they leave no way to keep the rules.
pub fn compose(
  limits: Limits,
  line: Line,
  style: Style,
  kept: [Note],
  fixed_bars: [Bar] = [],
) -> Tune? {
  proved require fits_line(kept, line)
  claim if result is some(tune) { tune.limits == limits and tune.line == line }
  claim if result is some(tune) { has_fixed(tune, kept, fixed_bars) }
  claim if result is some(tune) { adds_no_pins(tune, kept) }

  // It gives up only if no tune at all, in any rhythm, has this line and these fixed notes.
  claim every tune: Tune {
    if tune.limits == limits and tune.line == line and has_fixed(tune, kept, fixed_bars) {
      result is not none
    }
  }

  // With nothing fixed there's always a tune, if only a chant on one note.
  claim if fixed_bars.is_empty() and kept.all(note => not note.is_pinned) { result is not none }

  drafts = draft_rhythm(line, style, kept, fixed_bars)
  proof chant_can_sing(drafts, limits, line)
  if fit(limits, line, style, drafts) is some(tune) { return tune }

  // A fixed note may be too far to reach in so few notes. So break every bar into eighths, and then
  // give each bar its rhythm back if it can do without them.
  var is_hurried = [true; bar_count]
  quickest = hurry(drafts, is_hurried)

  // Any tune can be reworked in eighths, so if these fail, every rhythm would.
  prove every other: Tune {
    if other.limits == limits and other.line == line and has_fixed(other, kept, fixed_bars) {
      any pitches: List<Pitch> { can_sing(quickest, pitches, limits, line) }
    }
  } by {
    eighths_can_sing(other, quickest)
  }

  var tune = try fit(limits, line, style, quickest)
  for bar in 0..bar_count {
    invariant has_fixed(tune, kept, fixed_bars) and adds_no_pins(tune, kept)

    is_hurried[bar] = false
    match fit(limits, line, style, hurry(drafts, is_hurried)) {
      some(calmer) => tune = calmer
      none => is_hurried[bar] = true
    }
  }

  tune
}

// Chooses the pitches of one bar's unpinned notes afresh, to join the notes around them.
pub fn refit_bar(tune: Tune, style: Style, bar: Bar) -> Tune {
  claim is_same_outside(bar, tune, result)

  drafts = tune.notes.map(note => {
    span = Span { start: note.start, length: note.length }
    is_free = note.start / slots_per_bar == bar and not note.is_pinned
    if is_free { Draft { span } } else { Draft { span, kept: note, is_fixed: true } }
  })

  // The pitches that it has now will always do.
  prove can_sing(drafts, tune.notes.map(note => note.pitch), tune.limits, tune.line)
  guaranteed(fit(tune.limits, tune.line, style, drafts))
}

// Takes the tune from a search that can't come back empty, as each caller has to prove.
pub fn guaranteed(found: Tune?) -> Tune {
  proved require found is not none
  claim never panics
  claim found == result

  found else panic("it's proved to be there")
}

fn draft_rhythm(line: Line, style: Style, kept: [Note], fixed_bars: [Bar]) -> List<Draft> {
  proved require fits_line(kept, line)
  claim is_drafted(result, line, slot_count)
  claim every note in kept {
    any draft in result { draft.kept == note }
  }

  claim every draft in result {
    if draft.kept is some(note) {
      kept.has(note) and draft.is_fixed == (note.is_pinned or fixed_bars.has(note.bar()))
    }
  }

  var drafts = List<Draft>(), slot = 0
  for at, note in kept {
    invariant slot == if at == 0 { 0 } else { kept[at - 1].end() }
    invariant is_drafted(drafts, line, slot)

    drafts.extend(new_drafts(line, slot, note.start, style))
    span = Span { start: note.start, length: note.length }
    is_fixed = note.is_pinned or fixed_bars.has(note.bar())
    drafts.push(Draft { span, kept: note, is_fixed })
    slot = note.end()
  }

  drafts + new_drafts(line, slot, slot_count, style)
}

fn new_drafts(line: Line, from: Int, to: Int, style: Style) -> List<Draft> {
  proved require 0 <= from <= to <= slot_count
  claim is_drafted_between(result, line, from, to)
  claim every draft in result { draft.kept is none }

  choose_rhythm(line, from, to, style.pace, style.variation).map(span => Draft { span })
}

fn hurry(drafts: [Draft], is_hurried: [Bool; bar_count]) -> List<Draft> {
  claim every line: Line {
    if is_drafted(drafts, line, slot_count) { is_drafted(result, line, slot_count) }
  }

  claim every draft in drafts {
    if draft.fixed() is not none { result.has(draft) }
  }

  claim every draft in result {
    is_eighth = draft.fixed() is none and draft.span.length == :eighth
    is_eighth or (drafts.has(draft) and not is_split(draft, is_hurried))
  }

  var hurried = List<Draft>()
  for at, draft in drafts {
    invariant every line: Line {
      if is_drafted(drafts, line, slot_count) {
        is_drafted(hurried, line, if at == 0 { 0 } else { drafts[at - 1].span.end() })
      }
    }

    spec before = hurried
    parts: List<Draft> = if is_split(draft, is_hurried) { eighths(draft.span) } else { [draft] }
    hurried.extend(parts)
    prove every line: Line {
      if is_drafted(drafts, line, slot_count) { is_drafted(hurried, line, draft.span.end()) }
    } by {
      parts_follow(before, parts, drafts, at, line)
    }
  }

  hurried
}

fn is_split(draft: Draft, is_hurried: [Bool; bar_count]) -> Bool {
  draft.fixed() is none and is_hurried[draft.span.start / slots_per_bar]
}

fn eighths(span: Span) -> List<Draft> {
  claim are_eighths_of(result, span)

  List.filled_by(span.length.slots, i => Draft {
    span: Span { start: span.start + i, length: :eighth },
  })
}

fn fit(limits: Limits, line: Line, style: Style, drafts: [Draft]) -> Tune? {
  proved require is_drafted(drafts, line, slot_count)
  claim if result is some(tune) { tune.limits == limits and tune.line == line }
  claim if result is some(tune) {
    every draft in drafts {
      if draft.fixed() is some(fixed) { tune.notes.has(fixed) }
    }
  }

  claim if result is some(tune) {
    tune.notes.size == drafts.size
      and every i, note in tune.notes { note == drafts[i].sung_at(note.pitch) }
  }

  claim every pitches: List<Pitch> {
    if can_sing(drafts, pitches, limits, line) { result is not none }
  }

  (some(first), some(last)) =
    (drafts.first(), drafts.last()) else return Tune.checked(limits, line, [])
  is_loop = limits.covers_repeat and closes_loop(first.span.start, last.span.end())
  spots = List.filled_by(drafts.size, i => spot_for(limits, line, style, drafts, i))

  // The search is asked for just what the rules allow, so the check never turns a good answer down.
  prove every answer: List<Pitch> {
    can_sing(drafts, answer, limits, line)
      == (are_fixed_in_range(drafts, limits) and is_answer(answer, spots, limits.leap, is_loop))
  } by {
    spots_ask_the_same(drafts, spots, answer, limits, line, is_loop)
  }

  pitches = try best_pitches(spots, limits.leap, is_loop)
  notes = List.filled_by(drafts.size, i => drafts[i].sung_at(pitches[i]))
  prove if can_sing(drafts, pitches, limits, line) { keeps_rules(limits, line, notes) } by {
    singing_keeps_rules(drafts, pitches, notes, limits, line)
  }

  Tune.checked(limits, line, notes)
}

fn Draft.sung_at(self, pitch: Pitch) -> Note {
  @fixed() else Note { start: @span.start, length: @span.length, pitch }
}

fn spot_for(limits: Limits, line: Line, style: Style, drafts: [Draft], index: Int) -> Spot {
  proved require is_drafted(drafts, line, slot_count) and 0 <= index < drafts.size
  claim never panics
  claim is_spot_for(result, drafts, index, limits, line)

  // The note is judged on its own beat, against its own bar's chord.
  claim result.wish.span == drafts[index].span
  claim result.wish.chord == style.chords[drafts[index].span.start / slots_per_bar]

  draft = drafts[index]
  height = drawn_height(line, draft.span.start)
  follows_breath = index == 0 or drafts[index - 1].span.end() < draft.span.start
  way = heading(line, drafts[max(index - 1, 0)].span.start, draft.span.start)
  Spot {
    choices: choices_for(draft, limits),
    may_rise: follows_breath or way == :up,
    may_fall: follows_breath or way == :down,
    wish: Wish {
      span: draft.span,
      aim: 100 * limits.low + 100 * (limits.high - limits.low) * height / max_height,
      chord: style.chords[draft.span.start / slots_per_bar],
      follows_breath,
      ending: ending_of(draft.span, drafts.get(index + 1)?.span),
      was: draft.kept?.pitch,
      variation: style.variation,
    },
  }
}

fn choices_for(draft: Draft, limits: Limits) -> List<Pitch> {
  if draft.fixed() is some(fixed) { [fixed.pitch] } else { limits.pitches() }
}

fn ending_of(span: Span, next: Span?) -> Ending {
  if next?.start == span.end() { return :no }
  if next is none and span.start >= slot_count - slots_per_bar { :tune } else { :phrase }
}
