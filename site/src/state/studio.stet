// The changes that someone can ask for. One that the rules refuse is explained instead.
import widgets/toasts
import ../rules/bar_copy
import ../rules/chord { Chord }
import ../rules/flights { random_flight }
import ../rules/limits { Leap, Limits }
import ../rules/line { Bar, empty_line, slot_count }
import ../rules/pitch { pitch_name }
import ../rules/rhythm { Pace }
import ../rules/song { Song }
import ../rules/style { Landscape, Style }
import ../rules/touch_up { Outcome, Refusal }
import ./notebook

pub fn change(outcome: Song?) {
  next = outcome else return refuse(too_far_apart(notebook.current.tune.limits.leap))
  notebook.set_song(next)
}

fn refuse(reason: Str) { toasts.show(reason, duration: 8s) }

pub fn refuse_bend() { refuse("That note is pinned. Unpin it first.") }

pub fn refuse_unchosen() { refuse("Choose a note first, with the Note tool.") }

fn too_far_apart(leap: Leap) -> Text {
  "That leaves no way from pin to pin that follows the line and leaps {leap.label} at most. "
    + "Unpin a note, or allow bigger leaps."
}

pub fn settle(outcome: Outcome) {
  match outcome {
    :done(next) => notebook.set_song(next)
    :refused(reason) => refuse(explain(reason, notebook.current.tune.limits.leap))
  }
}

fn explain(reason: Refusal, leap: Leap) -> Text {
  match reason {
    :too_short => "An eighth note is too short to split."
    :last_note => "That's the last note, so there's none to join it to."
    :breath => "Notes can't be joined across a breath."
    :bar_line => "Notes can't be joined across a bar line."
    :odd_length(eighths) => "Those two add up to {eighths} eighths, and no one note is that long."
    :leap => "That would make a leap over the limit, which is {leap.label}."
    :leap_back => "That would put the leap back to the start over the limit, which is {leap.label}."
  }
}

pub fn clear() { change(notebook.current.redrawn(empty_line)) }

pub fn unpin_all() { notebook.set_song(notebook.current.with_pins(0, slot_count - 1, false)) }

pub fn surprise() {
  change(notebook.current.redrawn(random_flight(u64(Random.below(1_000_000)))))
}

fn restyle(adjust: fn(edit Style)) {
  var next = copy notebook.current.style
  adjust(edit next)
  notebook.set_song(notebook.current.with_style(next))
}

pub fn set_landscape(landscape: Landscape) {
  restyle(it => it = Style { ..it, landscape, chords: landscape.chords })
}

pub fn set_chord(bar: Bar, chord: Chord) { notebook.set_song(notebook.current.with_chord(bar, chord)) }
pub fn set_pace(pace: Pace) { restyle(it => it.pace = pace) }

// On a phone the copy may be out of sight, so the page says what it did.
pub fn copy_bar(from: Bar, to: Bar) {
  match bar_copy.copy_bar(notebook.current, from, to) {
    :copied(next) => {
      if next == notebook.current {
        return toasts.show("Bar {to + 1} is already the same as bar {from + 1}.")
      }

      notebook.set_song(next)
      toasts.show("Copied bar {from + 1} to bar {to + 1}.")
    }
    :pin_in_the_way =>
      refuse("That copy would change a pinned note in bar {to + 1}. Unpin it first.")
    :cannot_join => refuse(cannot_join(from, to, notebook.current))
  }
}

fn cannot_join(from: Bar, to: Bar, song: Song) -> Text {
  "Bar {from + 1} can't be copied to bar {to + 1}. There's no way to join it up that follows the "
    + "line and leaps {song.tune.limits.leap.label} at most. "
    + (if song.pins().is_empty() { "Change" } else { "Unpin a note, change" })
    + " how bar {from + 1} begins or ends, or allow bigger leaps."
}

pub fn vary() {
  if notebook.current.tune.notes.all(note => note.is_pinned) {
    return refuse("There's no other way to sing this. Draw more, or unpin some notes.")
  }

  next = notebook.current.varied()
    else return refuse("No new take turned up. Try bending a note, or another chord or rhythm.")
  change(next)
}

pub fn set_limits(limits: Limits) {
  if notebook.current.pins().first_where(it => not (limits.low <= it.pitch <= limits.high))
      is some(pin) {
    return refuse("A pinned {pitch_name(pin.pitch)} is outside that range. Unpin it first.")
  }

  next = notebook.current.with_limits(limits) else return refuse(too_far_apart(limits.leap))
  change(next)
}
