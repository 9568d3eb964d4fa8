// The tool in hand, and the pointer that holds it. A press begins a stroke or takes hold of a note,
// so at most one of open_stroke and held_note is under way.
import ../rules/grip { Altitude }
import ../rules/line { Slot, max_height }
import ../rules/stroke { Point, Tick, ticks_per_slot }
import ./chosen_note
import ./held_note
import ./notebook
import ./open_stroke

pub data Place { tick: Tick, altitude: Altitude }

pub fn Place.slot(self) -> Slot { @tick / ticks_per_slot }

// A stroke that's dragged out of the sky stays at its edge.
fn Place.in_sky(self) -> Point {
  Point { tick: @tick, height: @altitude.clamp(0, max_height) }
}

pub table Tool | label: Str {
  draw         | "Draw"
  bend         | "Bend"
  pin          | "Pin"
  erase        | "Erase"
  note         | "Note"
}

pub var tool = Tool.draw

// Which pointer holds the pen, so that a second finger or a palm can't snatch it.
var holder = 0

pub live is_down = open_stroke.stroke is not none or held_note.note is not none

// What lifting the pen now would do.
live outcome = open_stroke.outcome else held_note.outcome

// The song with the stroke or the move so far, which is what's shown and played.
pub live preview = @outcome?.song() else notebook.current

pub live is_blocked = @outcome is some(:refused(_))

pub fn pick_up(next: Tool) {
  @tool = next
  if next == :note { return }
  chosen_note.choose(none)
  held_note.cancel()
}

pub fn press(pointer: Int, at: Place) {
  if @is_down and pointer != @holder { return }
  @holder = pointer
  cancel()
  match @tool {
    :draw => open_stroke.begin(:redraw(:draw), at.in_sky())
    :bend => open_stroke.begin(:redraw(:bend), at.in_sky())
    :erase => open_stroke.begin(:redraw(:erase), at.in_sky())
    :pin => open_stroke.begin(:pin, at.in_sky())
    :note => {
      found = notebook.current.tune.note_at(at.slot())
      chosen_note.choose(found)
      if found is some(note) { held_note.begin(note, at.altitude) }
    }
  }
}

pub fn move(pointer: Int, to: Place) {
  if pointer != @holder { return }
  open_stroke.move(to.in_sky())
  held_note.move(to.altitude)
}

pub fn lift(pointer: Int) {
  if pointer != @holder { return }
  open_stroke.finish()
  held_note.finish()
}

pub fn lose(pointer: Int) {
  if pointer == @holder { cancel() }
}

pub fn cancel() {
  open_stroke.cancel()
  held_note.cancel()
}

// A button that's let go in another window is never reported.
task cancel_on_leaving {
  loop {
    await Window.wait_for(["blur"])
    cancel()
  }
}
