// Why a copy is exact, and is refused only if it can't be sung.
part of bar_copy

spec fn is_fitted_around(
  from: Bar,
  to: Bar,
  limits: Limits,
  line: Line,
  notes: [Note],
  tune: Tune,
) -> Bool {
  tune.limits == limits
    and tune.line == line
    and has_pins(tune, notes)
    and is_bar_kept(notes, from, tune.notes)
    and is_bar_kept(notes, to, tune.notes)
}

spec fn are_apart(notes: [Note]) -> Bool {
  every later in 0..notes.size {
    every earlier in 0..later { notes[earlier].end() <= notes[later].start }
  }
}

proof fn joined_are_apart(left: [Note], right: [Note], border: Int) {
  require are_apart(left) and are_apart(right)
  require every note in left { note.end() <= border }
  require every note in right { border <= note.start }
  claim are_apart(left + right)
}

// Any tune that has the copy agrees with what was pasted, wherever that's fixed.
proof fn copies_agree(song: Song, from: Bar, to: Bar, line: Line, notes: [Note], tune: Tune) {
  require from != to and has_copy(song, from, to, tune)
  require is_line_copied(song.tune.line, from, to, line) and fits_line(notes, line)
  require are_notes_copied(song, from, to, notes)
  require every bar in 0..bar_count { bar == to or is_bar_kept(song.tune.notes, bar, notes) }
  claim is_fitted_around(from, to, song.tune.limits, line, notes, tune)
  claim every pin in song.tune.notes {
    if pin.is_pinned { notes.has(pin) }
  }

  claim if keeps_others(song.tune, to, tune) { keeps_rules(song.tune.limits, line, notes) }

  prove is_bar_kept(notes, to, tune.notes)
  prove every note in notes { note.bar() == to or song.tune.notes.has(note) }
  prove every note in song.tune.notes { note.bar() == to or notes.has(note) }

  if keeps_others(song.tune, to, tune) {
    prove every note in notes { is_bar_kept(notes, note.bar(), tune.notes) }
    same_notes_same_order(notes, tune.notes, line, min(notes.size, tune.notes.size))
  }
}

proof fn same_notes_same_order(ours: [Note], theirs: [Note], line: Line, count: Int) {
  require fits_line(ours, line) and fits_line(theirs, line)
  require (every note in ours { theirs.has(note) }) and (every note in theirs { ours.has(note) })
  require 0 <= count <= min(ours.size, theirs.size)
  claim every i in 0..count { ours[i] == theirs[i] }
  claim (count == ours.size) == (count == theirs.size)

  if count > 0 { same_notes_same_order(ours, theirs, line, count - 1) }
}

// The bar's fixed notes cover its line, which leaves no room there for any other.
proof fn fixed_bar_is_kept(notes: [Note], bar: Bar, fitted: Tune) {
  require fits_line(notes, fitted.line) and fills_line(notes, fitted.line)
  require every note in notes {
    if note.bar() == bar { fitted.notes.has(note) }
  }

  claim is_bar_kept(notes, bar, fitted.notes)

  prove every note in fitted.notes { fitted.line[note.start] is not none }
}

// Putting back old notes touches neither the copy nor its original, nor any pin.
proof fn copy_is_still_there(song: Song, from: Bar, to: Bar, fitted: Tune, tune: Tune) {
  require has_copy(song, from, to, fitted)
  require tune.limits == fitted.limits and tune.line == fitted.line
  require only_puts_back(to * slots_per_bar, (to + 1) * slots_per_bar, song.tune, fitted, tune)
  claim has_copy(song, from, to, tune)
}
