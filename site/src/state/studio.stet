// The changes that someone can ask for. rules/refusal.stet has each reason for refusing one.
import widgets/toasts
import ../rules/bar_copy
import ../rules/chord { Chord }
import ../rules/flights { random_flight }
import ../rules/limits { Limits }
import ../rules/line { Bar, empty_line, slot_count }
import ../rules/refusal { Refusal }
import ../rules/rhythm { Pace }
import ../rules/song { Outcome }
import ../rules/style { Landscape, Style }
import ./notebook

// Makes the change, or says why not.
pub fn settle(outcome: Outcome) {
  match outcome {
    :done(next) => notebook.set_song(next)
    :refused(reason) => refuse(reason)
  }
}

pub fn refuse(reason: Refusal) {
  toasts.show(reason.explanation(notebook.current.tune), duration: 8s)
}

pub fn clear() { settle(notebook.current.redrawn(empty_line)) }

pub fn surprise() {
  settle(notebook.current.redrawn(random_flight(u64(Random.below(1_000_000)))))
}

pub fn vary() { settle(notebook.current.varied()) }

pub fn set_limits(limits: Limits) { settle(notebook.current.with_limits(limits)) }

// On a phone the copy may be out of sight, so the page says what it did.
pub fn copy_bar(from: Bar, to: Bar) {
  outcome = bar_copy.copy_bar(notebook.current, from, to)
  if outcome == :done(notebook.current) {
    return toasts.show("Bar {to + 1} is already the same as bar {from + 1}.")
  }

  settle(outcome)
  if outcome is :done(_) { toasts.show("Copied bar {from + 1} to bar {to + 1}.") }
}

// The changes from here on are never refused.

pub fn unpin_all() {
  notebook.set_song(notebook.current.with_pins(0, slot_count - 1, false))
}

pub fn set_chord(bar: Bar, chord: Chord) {
  notebook.set_song(notebook.current.with_chord(bar, chord))
}

pub fn set_landscape(landscape: Landscape) {
  restyle(it => it = Style { ..it, landscape, chords: landscape.chords })
}

pub fn set_pace(pace: Pace) { restyle(it => it.pace = pace) }

fn restyle(adjust: fn(edit Style)) {
  var next = copy notebook.current.style
  adjust(edit next)
  notebook.set_song(notebook.current.with_style(next))
}
