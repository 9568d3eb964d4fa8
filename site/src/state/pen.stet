// The stroke that's under way. It changes nothing until the pen is lifted.
import ../rules/stroke { Point, Stroke, Tool }
import ./notebook
import ./studio

pub var tool = Tool.draw
pub var under_way: Stroke? = none

// Which pointer holds the pen, so that a second finger or a palm can't snatch it.
var holder = 0

live outcome = if @under_way is some(it) {
  it.applied_to(notebook.current)
} else {
  some(notebook.current)
}

// The song with the stroke so far, which is what's shown and played.
pub live preview = @outcome else notebook.current

pub live is_blocked = @outcome is none

// The start and the pitch of the note at the pen's tip.
pub live touched = if @under_way is some(it) {
  @preview.tune.note_at(it.working_slot()).map(note => (note.start, note.pitch))
} else {
  none
}

pub fn choose(next: Tool) { @tool = next }

pub fn press(pointer: Int, at: Point) {
  if @under_way is not none and pointer != @holder { return }
  @under_way = Stroke(@tool, at)
  @holder = pointer
}

pub fn move(pointer: Int, to: Point) {
  if pointer == @holder and edit @under_way is some(it) { it.move_to(to) }
}

pub fn lift(pointer: Int) {
  if pointer != @holder { return }
  stroke = @under_way else return
  next = @outcome
  @under_way = none
  if stroke.pulls_on_pin(notebook.current) { studio.refuse_bend() } else { studio.change(next) }
}

pub fn lose(pointer: Int) {
  if pointer == @holder { cancel() }
}

pub fn cancel() { @under_way = none }

// A button that's let go in another window is never reported.
task cancel_on_leaving {
  loop {
    await Window.wait_for(["blur"])
    cancel()
  }
}
