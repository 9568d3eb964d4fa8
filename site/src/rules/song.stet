// A tune with its style, and the ways to change one. A change that can be refused returns an
// Outcome, and the others return a Song.
import ./chord { Chord }
import ./compose { compose, guaranteed, has_pins, is_same_outside, refit_bar }
import ./limits { Limits, Voice }
import ./line { Bar, Line, slot_count }
import ./note { Note }
import ./refusal { Refusal }
import ./row { Row, is_on_row }
import ./spread { confined, spreads_from_line }
import ./style { Landscape, Style }
import ./tune { Tune, stays_in_range }
import ./variation { next_variation }

pub data Song { tune: Tune, style: Style }

pub type Outcome = done(Song) | refused(Refusal)

pub fn Outcome.song(self) -> Song? {
  if self is :done(song) { song } else { none }
}

pub fn Song.blank() -> Song {
  Song {
    tune: Tune.silent(Limits { low: Voice.mezzo.low, high: Voice.mezzo.high, leap: :fifth }),
    style: Style { landscape: :meadow, chords: Landscape.meadow.chords },
  }
}

pub fn Song.pins(self) -> List<Note> { @tune.notes.filter(note => note.is_pinned) }

pub fn Song.is_pinned_at(self, slot: Int) -> Bool {
  // The claims about a new line let these slots off, so there mustn't be any more of them.
  claim result == any note in @tune.notes {
    note.is_pinned and note.start <= slot < note.start + note.length.slots
  }

  @tune.notes.any(note => note.is_pinned and note.covers(slot))
}

// Each pinned note is still there, with its pitch, its place, its length and its pin.
pub spec fn keeps_pins(before: Song, after: Song) -> Bool {
  has_pins(after.tune, before.tune.notes)
}

// Whether any tune at all has these limits, this line and the song's pins.
pub spec fn Song.has_tune_for(self, limits: Limits, line: Line) -> Bool {
  any tune: Tune {
    tune.limits == limits and tune.line == line and has_pins(tune, @tune.notes)
  }
}

pub fn Song.redrawn(self, drawn: Line) -> Outcome {
  claim (result is :done(_)) == @has_tune_for(@tune.limits, @around_pins(drawn))
  claim if result is :refused(reason) { reason == :pins_too_far_apart(@tune.limits.leap) }
  claim if @pins().is_empty() { result is :done(_) }
  claim if result is :done(after) { keeps_pins(self, after) }
  claim if result is :done(after) { after.tune.limits == @tune.limits and after.style == @style }
  claim if result is :done(after) { spreads_from_line(@tune, after.tune) }

  claim if result is :done(after) {
    every slot in 0..slot_count { @is_pinned_at(slot) or after.tune.line[slot] == drawn[slot] }
  }

  line = @around_pins(drawn)
  changed = List.filled_by(slot_count, slot => line[slot] != @tune.line[slot])
  (some(first), some(last)) =
    (changed.find(true), changed.find_last_where(it => it)) else return :done(self)
  kept = @tune.notes.filter(note => note.is_pinned or is_clear_of_change(note, @tune.line, line))
  fitted = compose(@tune.limits, line, @style, kept)
    else return :refused(:pins_too_far_apart(@tune.limits.leap))
  :done(Song { tune: confined(first, last + 1, @tune, fitted), style: @style })
}

// A pin holds the line beneath it too. Otherwise a new line could rise where two pins fall.
pub fn Song.around_pins(self, drawn: Line) -> Line {
  claim every slot in 0..slot_count {
    result[slot] == if @is_pinned_at(slot) { @tune.line[slot] } else { drawn[slot] }
  }

  var line = drawn
  for slot in 0..slot_count {
    if @is_pinned_at(slot) { line[slot] = @tune.line[slot] }
  }

  line
}

// Whether the line is as it was beneath the note, and for one slot on each side.
fn is_clear_of_change(note: Note, before: Line, after: Line) -> Bool {
  (from, to) = (max(note.start - 1, 0), min(note.end() + 1, slot_count))
  before[from..to] == after[from..to]
}

// It's never refused, since the tune that's there now keeps the rules in any style.
pub fn Song.with_style(self, style: Style) -> Song {
  claim keeps_pins(self, result)
  claim result.style == style and result.tune.limits == @tune.limits
  claim result.tune.line == @tune.line

  if style == @style { return self }
  Song { tune: guaranteed(compose(@tune.limits, @tune.line, style, @pins())), style }
}

// A new chord on one hill may move that bar's unpinned notes up or down, and does nothing else.
pub fn Song.with_chord(self, bar: Bar, chord: Chord) -> Song {
  claim keeps_pins(self, result)
  claim is_same_outside(bar, @tune, result.tune)
  claim result.style == Style { ..@style, chords: result.style.chords }
  claim every i, was in @style.chords {
    result.style.chords[i] == if i == bar { chord } else { was }
  }

  var style = @style
  style.chords[bar] = chord
  if style == @style { return self }
  Song { tune: refit_bar(@tune, style, bar), style }
}

// In a new range, the line beneath each pin lies level on that pin's row. All the rest of it stays.
spec fn Song.is_line_for(self, limits: Limits, line: Line) -> Bool {
  if limits.low == @tune.limits.low and limits.high == @tune.limits.high {
    return line == @tune.line
  }

  every slot in 0..slot_count {
    (@is_pinned_at(slot) or line[slot] == @tune.line[slot]) and every note in @tune.notes {
      if note.is_pinned and note.covers(slot) {
        line[slot] is some(height) and is_on_row(height, note.pitch, limits)
      }
    }
  }
}

pub fn Song.with_limits(self, limits: Limits) -> Outcome {
  claim if result is :done(after) { @is_line_for(limits, after.tune.line) }
  claim every line: Line {
    if @is_line_for(limits, line) and @has_tune_for(limits, line) { result is :done(_) }
  }

  claim if @pins().is_empty() { result is :done(_) }
  claim if result is :done(after) { keeps_pins(self, after) }
  claim if result is :done(after) { after.style == @style and after.tune.limits == limits }
  claim (result is :refused(:pin_out_of_range(_))) == not stays_in_range(@pins(), limits)

  if limits == @tune.limits { return :done(self) }
  if @pins().first_where(pin => not (limits.low <= pin.pitch <= limits.high)) is some(pin) {
    return :refused(:pin_out_of_range(pin.pitch))
  }

  tune = compose(limits, @line_within(limits), @style, @pins())
    else return :refused(:pins_too_far_apart(limits.leap))
  :done(Song { tune, style: @style })
}

// A height is a share of the range, so a new range moves a pin's row, and its line has to go too.
fn Song.line_within(self, limits: Limits) -> Line {
  proved require stays_in_range(@pins(), limits)
  claim @is_line_for(limits, result)

  if limits.low == @tune.limits.low and limits.high == @tune.limits.high { return @tune.line }
  var line = @tune.line
  for slot in 0..slot_count {
    if @tune.note_at(slot) is some(note) and note.is_pinned {
      line[slot] = Row { limits, pitch: note.pitch }.height()
    }
  }

  line
}

// Pins or frees each note that sounds in any slot from `first` to `last`, and moves none.
pub fn Song.with_pins(self, first: Int, last: Int, is_pinned: Bool) -> Song {
  claim never panics
  claim result.style == @style and result.tune.limits == @tune.limits
  claim result.tune.line == @tune.line and result.tune.notes.size == @tune.notes.size
  claim every i in 0..@tune.notes.size {
    Note { ..result.tune.notes[i], is_pinned } == Note { ..@tune.notes[i], is_pinned }
  }

  claim every i, note in @tune.notes {
    is_swept = note.start <= last and note.end() > first
    result.tune.notes[i].is_pinned == if is_swept { is_pinned } else { note.is_pinned }
  }

  notes = @tune.notes.map(note => {
    if note.sounds_in(first, last) { Note { ..note, is_pinned } } else { note }
  })

  tune = Tune.checked(@tune.limits, @tune.line, notes) else panic("no rule depends on a pin")
  Song { tune, style: @style }
}

// The next variation that sounds different, if a few tries find one.
pub fn Song.varied(self) -> Outcome {
  claim if result is :done(after) { keeps_pins(self, after) }
  claim if result is :done(after) {
    after.tune.notes != @tune.notes
      and after.tune.limits == @tune.limits
      and after.tune.line == @tune.line
      and after.style == Style { ..@style, variation: after.style.variation }
  }

  if @tune.notes.all(note => note.is_pinned) { return :refused(:all_pinned) }
  var style = @style
  for _ in 0..30 {
    style.variation = next_variation(style.variation)
    next = @with_style(style)
    if next.tune != @tune { return :done(next) }
  }

  :refused(:no_new_take)
}
