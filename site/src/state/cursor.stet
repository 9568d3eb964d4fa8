// The keyboard's way to hold the pen: the arrows move it, and Enter puts it down or lifts it.
import ../rules/line { Slot, slot_count }
import ../rules/row { Row }
import ../rules/stroke { middle_tick }
import ./notebook
import ./pen { Place }
import ./player

// No real pointer has this id.
const keyboard = -2

var slot: Slot = 0

// It's none until the task below first runs, since a link's tune isn't open before then.
var last_row: Row? = none

live limits = notebook.current.tune.limits
live row = @last_row?.nearest_in(@limits) else Row.middle(@limits)

pub live place = Place { tick: middle_tick(@slot), altitude: @row.height() }

// Each new range takes the pen from the row that it had in the one before.
task follow_range {
  restart on @limits

  @last_row = @row
}

// A pointer gives the sky the focus too, and then the cursor would only be in the way.
pub var is_wanted = true

// A pointer takes the pen over, so a stroke that the keys began is dropped.
pub fn put_away() {
  @is_wanted = false
  pen.lose(keyboard)
}

pub fn steer(event: KeyEvent) {
  if event.alt or event.ctrl or event.meta { return }
  match event.key {
    "ArrowLeft" => move(-1, 0)
    "ArrowRight" => move(1, 0)
    "ArrowUp" => move(0, 1)
    "ArrowDown" => move(0, -1)
    "Enter" => if not event.repeat { press_or_lift() }
    else => return
  }

  @is_wanted = true
  player.stop_following()
  Window.scroll_into_view("cursor")
  event.prevent_default()
}

fn move(slots: Int, keys: Int) {
  @slot = (@slot + slots).clamp(0, slot_count - 1)
  @last_row = @row.moved(keys)
  pen.move(keyboard, @place)
}

fn press_or_lift() {
  if pen.is_down { return pen.lift(keyboard) }

  // The pen goes to the row of a note that it takes hold of, so that both stop at the same time.
  if pen.tool == :note and notebook.current.tune.note_at(@slot) is some(note) {
    @last_row = Row { limits: @limits, pitch: note.pitch }
  }

  pen.press(keyboard, @place)
}

pub fn leave() {
  @is_wanted = true
  pen.lose(keyboard)
}
