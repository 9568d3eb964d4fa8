// Why `compose` refuses only what can't be sung. Its last resort is a rhythm of fixed notes and
// eighths, and any tune at all can be reworked to fit that rhythm.
part of compose

// The drafts divide this stretch of the line, and a kept note has its own place and length.
spec fn is_drafted_between(drafts: [Draft], line: Line, from: Int, to: Int) -> Bool {
  (every later in 0..drafts.size {
    every earlier in 0..later { drafts[earlier].span.end() <= drafts[later].span.start }
  })
    and (every draft in drafts {
      from <= draft.span.start
        and draft.span.end() <= to
        and rhythm.lies_on(draft.span, line)
        and if draft.kept is some(note) {
          note.start == draft.span.start and note.length == draft.span.length
        }
    })
    and (every slot in 0..slot_count {
      if from <= slot < to and line[slot] is not none {
        any draft in drafts { draft.span.covers(slot) }
      }
    })
}

spec fn is_drafted(drafts: [Draft], line: Line, to: Int) -> Bool {
  is_drafted_between(drafts, line, 0, to)
}

spec fn are_eighths_of(parts: [Draft], span: Span) -> Bool {
  parts.size == span.length.slots and every i, draft in parts {
    draft.kept is none and draft.span.length == :eighth and draft.span.start == span.start + i
  }
}

proof fn parts_follow(done: [Draft], parts: [Draft], drafts: [Draft], at: Int, line: Line) {
  require 0 <= at < drafts.size and is_drafted(drafts, line, slot_count)
  require is_drafted(done, line, if at == 0 { 0 } else { drafts[at - 1].span.end() })
  require parts == [drafts[at]] or are_eighths_of(parts, drafts[at].span)
  claim is_drafted(done + parts, line, drafts[at].span.end())

  span = drafts[at].span
  prove every slot in span.start..span.end() {
    parts[min(slot - span.start, parts.size - 1)].span.covers(slot)
  }
}

// Whether the drafts would keep every rule, and their fixed notes, at these pitches.
spec fn can_sing(drafts: [Draft], pitches: [Pitch], limits: Limits, line: Line) -> Bool {
  pitches.size == drafts.size
    and (every i in 0..drafts.size {
      limits.low <= pitches[i] <= limits.high
        and if drafts[i].fixed() is some(fixed) { pitches[i] == fixed.pitch }
    })
    and (every i in 1..drafts.size {
      can_move(drafts[i - 1].span, pitches[i - 1], drafts[i].span, pitches[i], limits, line)
    })
    and if limits.covers_repeat
        and drafts.size > 0
        and closes_loop(drafts[0].span.start, drafts[drafts.size - 1].span.end()) {
          limits.leap.allows(pitches[drafts.size - 1], pitches[0])
        }
}

spec fn can_move(
  before: Span,
  from: Pitch,
  after: Span,
  to: Pitch,
  limits: Limits,
  line: Line,
) -> Bool {
  limits.leap.allows(from, to)
    and (before.end() < after.start
      or from == to
      or (from < to and climbs_to(line, before.start, after.start))
      or (from > to and sinks_to(line, before.start, after.start)))
}

// Whether the line goes the same way between two slots as a step between two pitches.
spec fn leans(line: Line, left: Slot, right: Slot, from: Pitch, to: Pitch) -> Bool {
  (some(before), some(after)) = (line[left], line[right]) else return false
  (from < to and before < after) or (from > to and before > after)
}

spec fn are_fixed_in_range(drafts: [Draft], limits: Limits) -> Bool {
  every draft in drafts {
    if draft.fixed() is some(fixed) { limits.low <= fixed.pitch <= limits.high }
  }
}

// The spot offers just the pitches and the steps that the rules allow this draft.
spec fn is_spot_for(spot: Spot, drafts: [Draft], index: Int, limits: Limits, line: Line) -> Bool {
  require 0 <= index < drafts.size

  (before, span) = (drafts[max(index - 1, 0)].span, drafts[index].span)
  is_free = index == 0 or before.end() < span.start
  spot.may_rise == (is_free or climbs_to(line, before.start, span.start))
    and spot.may_fall == (is_free or sinks_to(line, before.start, span.start))
    and every pitch: Pitch {
      spot.choices.has(pitch)
        == if drafts[index].fixed() is some(fixed) {
          pitch == fixed.pitch
        } else {
          limits.low <= pitch <= limits.high
        }
    }
}

proof fn spots_ask_the_same(
  drafts: [Draft],
  spots: [Spot],
  pitches: [Pitch],
  limits: Limits,
  line: Line,
  is_loop: Bool,
) {
  require spots.size == drafts.size > 0
  require every i in 0..spots.size { is_spot_for(spots[i], drafts, i, limits, line) }
  require is_loop
    == (limits.covers_repeat
      and closes_loop(drafts[0].span.start, drafts[drafts.size - 1].span.end()))
  claim if can_sing(drafts, pitches, limits, line) {
    are_fixed_in_range(drafts, limits) and is_answer(pitches, spots, limits.leap, is_loop)
  }

  claim if are_fixed_in_range(drafts, limits) and is_answer(pitches, spots, limits.leap, is_loop) {
    can_sing(drafts, pitches, limits, line)
  }
}

proof fn singing_keeps_rules(
  drafts: [Draft],
  pitches: [Pitch],
  notes: [Note],
  limits: Limits,
  line: Line,
) {
  require is_drafted(drafts, line, slot_count) and can_sing(drafts, pitches, limits, line)
  require notes.size == drafts.size
    and every i in 0..notes.size { notes[i] == drafts[i].sung_at(pitches[i]) }
  claim keeps_rules(limits, line, notes)

  prove every i in 0..notes.size {
    notes[i].start == drafts[i].span.start
      and notes[i].length == drafts[i].span.length
      and notes[i].pitch == pitches[i]
  }

  prove fits_line(notes, line)
}

proof fn chant_can_sing(drafts: [Draft], limits: Limits, line: Line) {
  claim if drafts.all(draft => draft.fixed() is none) {
    any pitches: List<Pitch> { can_sing(drafts, pitches, limits, line) }
  }

  if drafts.all(draft => draft.fixed() is none) {
    prove can_sing(drafts, drafts.map(_ => limits.low), limits, line)
  }
}

// The pitch for an eighth inside one of the tune's notes. It takes the step to the next note early,
// at the first place where the line goes that way.
spec fn eighth_pitch(tune: Tune, index: Int, slot: Slot) -> Pitch {
  require 0 <= index < tune.notes.size
  decreases slot

  note = tune.notes[index]
  if slot <= note.start or index + 1 == tune.notes.size { return note.pitch }
  next = tune.notes[index + 1].pitch
  if leans(tune.line, slot - 1, slot, note.pitch, next) {
    next
  } else {
    eighth_pitch(tune, index, slot - 1)
  }
}

// An eighth keeps its note's pitch only while the line hasn't yet got any nearer the next note.
proof fn steps_in_time(tune: Tune, index: Int, slot: Slot) {
  require 0 <= index < tune.notes.size and tune.notes[index].covers(slot)
  decreases slot

  spec note = tune.notes[index]
  spec next = tune.notes[min(index + 1, tune.notes.size - 1)].pitch
  claim eighth_pitch(tune, index, slot) == next
    or (eighth_pitch(tune, index, slot) == note.pitch
      and not leans(tune.line, note.start, slot, note.pitch, next))

  if slot > note.start { steps_in_time(tune, index, slot - 1) }
}

spec fn index_at(tune: Tune, slot: Slot) -> Int {
  claim if tune.line[slot] is not none {
    0 <= result < tune.notes.size and tune.notes[result].covers(slot)
  }

  tune.notes.find_where(note => note.covers(slot)) else 0
}

spec fn pitch_at(tune: Tune, slot: Slot) -> Pitch {
  if tune.line[slot] is none {
    tune.limits.low
  } else {
    eighth_pitch(tune, index_at(tune, slot), slot)
  }
}

// An eighth, or else one of the tune's own notes.
spec fn is_quick(draft: Draft, tune: Tune) -> Bool {
  if draft.fixed() is some(fixed) {
    tune.notes.has(fixed) and fixed.start == draft.span.start and fixed.length == draft.span.length
  } else {
    draft.span.length == :eighth
  }
}

proof fn eighth_is_allowed(tune: Tune, draft: Draft) {
  require is_quick(draft, tune) and tune.line[draft.span.start] is not none
  claim tune.limits.low <= pitch_at(tune, draft.span.start) <= tune.limits.high
  claim if draft.fixed() is some(fixed) { pitch_at(tune, draft.span.start) == fixed.pitch }
}

proof fn eighths_connect(tune: Tune, before: Draft, after: Span) {
  require is_quick(before, tune) and before.span.end() <= after.start
  require tune.line[before.span.start] is not none and tune.line[after.start] is not none
  require every slot in before.span.end()..after.start { tune.line[slot] is none }
  claim can_move(
    before.span,
    pitch_at(tune, before.span.start),
    after,
    pitch_at(tune, after.start),
    tune.limits,
    tune.line,
  )

  (i, j) = (index_at(tune, before.span.start), index_at(tune, after.start))
  steps_in_time(tune, i, before.span.start)
  prove i <= j
  if i == j {
    prove after.start == before.span.start + 1
  } else {
    prove tune.notes[i].end() == before.span.end()
    prove tune.line[tune.notes[i + 1].start] is not none
  }
}

proof fn eighths_can_sing(tune: Tune, drafts: [Draft]) {
  require is_drafted(drafts, tune.line, slot_count)
  require every draft in drafts { is_quick(draft, tune) }
  claim any pitches: List<Pitch> { can_sing(drafts, pitches, tune.limits, tune.line) }

  pitches = drafts.map(draft => pitch_at(tune, draft.span.start))
  prove every i in 0..drafts.size {
    tune.limits.low <= pitches[i] <= tune.limits.high
      and if drafts[i].fixed() is some(fixed) { pitches[i] == fixed.pitch }
  } by {
    eighth_is_allowed(tune, drafts[i])
  }

  prove every i in 1..drafts.size {
    can_move(drafts[i - 1].span, pitches[i - 1], drafts[i].span, pitches[i], tune.limits, tune.line)
  } by {
    eighths_connect(tune, drafts[i - 1], drafts[i].span)
  }

  if drafts.size > 0 {
    (first, last) = (drafts[0].span, drafts[drafts.size - 1].span)
    prove tune.line[first.start] is not none and tune.line[last.start] is not none
    prove tune.line[tune.notes[0].start] is not none
    prove tune.notes[0].start == first.start and index_at(tune, first.start) == 0
    final = tune.notes[tune.notes.size - 1]
    prove tune.line[final.end() - 1] is not none and tune.line[last.end() - 1] is not none
    prove final.end() == last.end()
    prove index_at(tune, last.start) == tune.notes.size - 1
  }

  prove can_sing(drafts, pitches, tune.limits, tune.line)
}
