// Every reason that a change can be refused for, and the words that the page gives it.
import ./limits { Leap }
import ./line { Bar }
import ./pitch { Pitch, pitch_name }
import ./tune { Tune }

pub type Refusal =
  // A new line or new limits. The leap is the limit that they'd have to keep.
  | pins_too_far_apart(leap: Leap)
  | pin_out_of_range(pitch: Pitch)
  | bend_on_pin
  // A new take
  | all_pinned
  | no_new_take
  // A copy
  | pin_in_the_way(to: Bar)
  | cannot_join(from: Bar, to: Bar)
  // A touch-up
  | nothing_chosen
  | too_short
  | last_note
  | breath
  | bar_line
  | odd_length(eighths: Int)
  | leap
  | leap_back

// `tune` is the one that the change was refused for.
pub fn Refusal.explanation(self, tune: Tune) -> Text {
  limit = tune.limits.leap.label
  match self {
    :pins_too_far_apart(leap) => "That leaves no way from pin to pin that follows the line and "
      + "leaps {leap.label} at most. Unpin a note, or allow bigger leaps."
    :pin_out_of_range(pitch) =>
      "A pinned {pitch_name(pitch)} is outside that range. Unpin it first."
    :bend_on_pin => "That note is pinned. Unpin it first."
    :all_pinned => "There's no other way to sing this. Draw more, or unpin some notes."
    :no_new_take => "No new take turned up. Try bending a note, or another chord or rhythm."
    :pin_in_the_way(to) => "That copy would change a pinned note in bar {to + 1}. Unpin it first."
    :cannot_join(from, to) => "Bar {from + 1} can't be copied to bar {to + 1}. There's no way to "
      + "join it up that follows the line and leaps {limit} at most. "
      + (if tune.notes.any(note => note.is_pinned) { "Unpin a note, change" } else { "Change" })
      + " how bar {from + 1} begins or ends, or allow bigger leaps."
    :nothing_chosen => "Choose a note first, with the Note tool."
    :too_short => "An eighth note is too short to split."
    :last_note => "That's the last note, so there's none to join it to."
    :breath => "Notes can't be joined across a breath."
    :bar_line => "Notes can't be joined across a bar line."
    :odd_length(eighths) => "Those two add up to {eighths} eighths, and no one note is that long."
    :leap => "That would make a leap over the limit, which is {limit}."
    :leap_back => "That would put the leap back to the start over the limit, which is {limit}."
  }
}
