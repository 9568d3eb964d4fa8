// Copying one bar over another. The copy and its original are fixed, and the other bars give way.
import ./compose { adds_no_pins, compose, has_pins }
import ./limits { Limits }
import ./line { Bar, Line, bar_count, slot_count, slots_per_bar }
import ./note { Note }
import ./song { Outcome, Song }
import ./spread { confined, only_puts_back, spreads_from }
import ./style { Style }
import ./tune { Tune, fills_line, fits_line, keeps_rules }

part proofs/bar_copy

pub fn copy_bar(song: Song, from: Bar, to: Bar) -> Outcome {
  require from != to

  // It gives an exact copy, and is refused only if no tune at all could have one.
  claim if result is :done(after) { has_copy(song, from, to, after.tune) }
  claim every tune: Tune {
    if has_copy(song, from, to, tune) { result is :done(_) }
  }

  claim if result is :done(after) {
    after.style == Style { ..song.style, chords: after.style.chords }
      and every bar in 0..bar_count {
        after.style.chords[bar] == song.style.chords[if bar == to { from } else { bar }]
      }
  }

  // The other bars change only if they have to, and gain no pins.
  claim every tune: Tune {
    if has_copy(song, from, to, tune) and keeps_others(song.tune, to, tune) {
      result is :done(after) and keeps_others(song.tune, to, after.tune)
    }
  }

  claim if result is :done(after) {
    every note in after.pins() {
      note.start / slots_per_bar == to or song.tune.notes.has(note)
    }
  }

  claim if result is :done(after) {
    spreads_from(to * slots_per_bar, (to + 1) * slots_per_bar, song.tune, after.tune)
  }

  claim if result is :refused(reason) {
    reason == :pin_in_the_way(to) or reason == :cannot_join(from, to)
  }

  // Nobody is told to unpin a note in a bar that has no pin.
  claim if result is :refused(:pin_in_the_way(_)) {
    any pin in song.pins() { pin.start / slots_per_bar == to }
  }

  line = pasted_line(song.tune.line, from, to)
  notes = pasted_notes(song, from, to)
  prove every tune: Tune {
    if has_copy(song, from, to, tune) {
      is_fitted_around(from, to, song.tune.limits, line, notes, tune)
        and (every pin in song.tune.notes {
          if pin.is_pinned { notes.has(pin) }
        })
        and if keeps_others(song.tune, to, tune) { keeps_rules(song.tune.limits, line, notes) }
    }
  } by {
    copies_agree(song, from, to, line, notes, tune)
  }

  // A copy redraws its bar, so it may change neither a pin nor the line beneath one.
  if song.around_pins(line) != line or not song.pins().all(pin => notes.has(pin)) {
    return :refused(:pin_in_the_way(to))
  }

  var style = song.style
  style.chords[to] = style.chords[from]
  limits = song.tune.limits
  if Tune.checked(limits, line, notes) is some(tune) { return :done(Song { tune, style }) }
  fitted = refitted_around(from, to, limits, line, style, notes)
    else return :refused(:cannot_join(from, to))
  tune = confined(to * slots_per_bar, (to + 1) * slots_per_bar, song.tune, fitted)
  proof copy_is_still_there(song, from, to, fitted, tune)
  :done(Song { tune, style })
}

// The tune has the song's original, its copy and all of its pins.
spec fn has_copy(song: Song, from: Bar, to: Bar, tune: Tune) -> Bool {
  tune.limits == song.tune.limits
    and is_line_copied(song.tune.line, from, to, tune.line)
    and is_bar_kept(song.tune.notes, from, tune.notes)
    and are_notes_copied(song, from, to, tune.notes)
    and has_pins(tune, song.tune.notes)
    and every slot in 0..slot_count {
      if song.is_pinned_at(slot) { tune.line[slot] == song.tune.line[slot] }
    }
}

spec fn is_line_copied(before: Line, from: Bar, to: Bar, after: Line) -> Bool {
  every slot in 0..slot_count {
    after[slot]
      == before[if slot / slots_per_bar == to { slot + (from - to) * slots_per_bar } else { slot }]
  }
}

spec fn is_bar_kept(before: [Note], bar: Int, after: [Note]) -> Bool {
  (every note in before {
    if note.start / slots_per_bar == bar { after.has(note) }
  })
    and (every note in after {
      if note.start / slots_per_bar == bar { before.has(note) }
    })
}

spec fn keeps_others(before: Tune, to: Bar, after: Tune) -> Bool {
  every bar in 0..bar_count { bar == to or is_bar_kept(before.notes, bar, after.notes) }
}

spec fn are_notes_copied(song: Song, from: Bar, to: Bar, after: [Note]) -> Bool {
  (every original in song.tune.notes {
    if original.start / slots_per_bar == from {
      any note in after { is_twin(song, original, to - from, note) }
    }
  })
    and (every note in after {
      if note.start / slots_per_bar == to {
        any original in song.tune.notes { is_twin(song, original, to - from, note) }
      }
    })
}

// The same note, so many bars later. It's pinned if its original is, or if a pin was there already.
spec fn is_twin(song: Song, original: Note, bars: Int, note: Note) -> Bool {
  note.start == original.start + bars * slots_per_bar
    and (note.pitch == original.pitch and note.length == original.length)
    and note.is_pinned == (original.is_pinned or song.is_pinned_at(note.start))
}

fn pasted_line(drawn: Line, from: Bar, to: Bar) -> Line {
  claim is_line_copied(drawn, from, to, result)

  var line = drawn
  for i in 0..slots_per_bar {
    line[to * slots_per_bar + i] = drawn[from * slots_per_bar + i]
  }

  line
}

fn pasted_notes(song: Song, from: Bar, to: Bar) -> List<Note> {
  claim are_notes_copied(song, from, to, result)
  claim every bar in 0..bar_count { bar == to or is_bar_kept(song.tune.notes, bar, result) }
  claim every line: Line {
    if is_line_copied(song.tune.line, from, to, line) {
      fits_line(result, line) and fills_line(result, line)
    }
  }

  notes = song.tune.notes
  copies = notes.filter(note => note.bar() == from).map(note => {
    start = to * slots_per_bar + note.start % slots_per_bar
    Note { ..note, start, is_pinned: note.is_pinned or song.is_pinned_at(start) }
  })

  earlier = notes.filter(note => note.bar() < to)
  later = notes.filter(note => note.bar() > to)

  // Each part is in order and keeps to its own bars, so they're in order when they're joined.
  prove are_apart(earlier) and are_apart(copies) and are_apart(later)
  proof joined_are_apart(earlier, copies, to * slots_per_bar)
  proof joined_are_apart(earlier + copies, later, (to + 1) * slots_per_bar)
  earlier + copies + later
}

// Composes the other bars again, around the copy and its original.
fn refitted_around(
  from: Bar,
  to: Bar,
  limits: Limits,
  line: Line,
  style: Style,
  notes: [Note],
) -> Tune? {
  proved require fits_line(notes, line) and fills_line(notes, line)
  claim if result is some(tune) { is_fitted_around(from, to, limits, line, notes, tune) }
  claim if result is some(tune) { adds_no_pins(tune, notes) }
  claim every tune: Tune {
    if is_fitted_around(from, to, limits, line, notes, tune) { result is not none }
  }

  fitted = try compose(limits, line, style, notes, fixed_bars: [from, to])
  proof fixed_bar_is_kept(notes, from, fitted)
  proof fixed_bar_is_kept(notes, to, fitted)
  fitted
}
