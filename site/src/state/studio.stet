// The song that's being worked on, and its history.
import extra/undo { History }
import widgets/toasts
import ../rules/flights { opening_song }
import ../rules/limits { Leap }
import ../rules/line { empty_line, slot_count }
import ../rules/song { Song }

pub var current = opening_song()
var history = History<Song>.new(max_steps: 200)

pub live can_undo = @history.can_undo()
pub live can_redo = @history.can_redo()

// Makes a change as one step of the history. If the rules gave none, it says why instead.
pub fn change(outcome: Song?) {
  next = outcome else return refuse(too_far_apart(@current.tune.limits.leap))
  if next == @current { return }
  @history.record(@current)
  @current = next
}

pub fn step_back() { @history.undo(edit @current) }
pub fn step_forward() { @history.redo(edit @current) }

fn refuse(reason: Str) { toasts.show(reason, duration: 8s) }

fn too_far_apart(leap: Leap) -> Text {
  "That leaves no way from pin to pin that follows the line and leaps {leap.label} at most. "
    + "Unpin a note, or allow bigger leaps."
}

pub fn clear() { change(@current.redrawn(empty_line)) }

pub fn unpin_all() { change(@current.with_pins(0, slot_count - 1, false)) }
