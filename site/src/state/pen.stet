// The stroke or the move that's under way. It changes nothing until the pen is lifted.
import ../rules/grip { Altitude, Grip }
import ../rules/line { Slot, max_height }
import ../rules/note { Note }
import ../rules/song { Outcome }
import ../rules/stroke { Point, Stroke, Tick, ticks_per_slot }
import ../rules/tools/line_tool { LineTool }
import ../rules/tools/pin { swept_pins }
import ../rules/touch_up { TouchUp, touch_up }
import ./notebook
import ./player
import ./studio

pub data Place { tick: Tick, altitude: Altitude }

pub fn Place.slot(self) -> Slot { @tick / ticks_per_slot }

// A stroke that's dragged out of the sky stays at its edge.
fn Place.in_sky(self) -> Point {
  Point { tick: @tick, height: @altitude.clamp(0, max_height) }
}

pub table Tool | label: Str {
  draw         | "Draw"
  bend         | "Bend"
  pin          | "Pin"
  erase        | "Erase"
  note         | "Note"
}

type Purpose = redraw(LineTool) | pin
type Work = drawing(Purpose, Stroke) | holding(Grip)

pub var tool = Tool.draw
var work: Work? = none

// Which pointer holds the pen, so that a second finger or a palm can't snatch it.
var holder = 0

// Where the chosen note begins, so that it's still chosen after a touch-up or an Undo.
var chosen_start: Slot? = none

pub live is_down = @work is not none
pub live under_way = if @work is some(:drawing(_, it)) { some(it) } else { none }
live grip = if @work is some(:holding(it)) { some(it) } else { none }

// The held note, on the row that it has reached, even if it can't be left there.
pub live held = @grip.map(it => Note { ..it.note, pitch: it.pitch(notebook.current.tune.limits) })

// What lifting the pen now would do.
live outcome: Outcome? = match @work {
  some(:drawing(:redraw(line_tool), stroke)) => line_tool.applied(stroke, notebook.current)
  some(:drawing(:pin, stroke)) => Outcome.done(swept_pins(stroke, notebook.current))
  some(:holding(it)) => it.applied_to(notebook.current)
  none => none
}

// The song with the stroke or the move so far, which is what's shown and played.
pub live preview = @outcome?.song() else notebook.current

pub live is_blocked = @outcome is some(:refused(_))
pub live refused_note = if @is_blocked { @held } else { none }

pub live chosen = @preview.tune.notes.first_where(note => note.start == @chosen_start)

// The line that a stroke would leave, if its pins didn't rule that out.
pub live refused_line = if @is_blocked and @work is some(:drawing(:redraw(line_tool), stroke)) {
  some(notebook.current.around_pins(line_tool.line_for(stroke, notebook.current)))
} else {
  none
}

pub live working_slot: Int? = match @work {
  some(:drawing(:redraw(line_tool), stroke)) => line_tool.working_slot(stroke)
  some(:drawing(:pin, stroke)) => stroke.to.slot()
  else => none
}

// The start and the pitch of the note at the pen's tip.
pub live touched = if @working_slot is some(slot) {
  @preview.tune.note_at(slot).map(note => (note.start, note.pitch))
} else {
  none
}

pub fn choose(next: Tool) {
  @tool = next
  if next == :note { return }
  @chosen_start = none
  let_go()
}

pub fn press(pointer: Int, at: Place) {
  if @is_down and pointer != @holder { return }
  @holder = pointer
  match @tool {
    :draw => @work = :drawing(:redraw(:draw), Stroke(at.in_sky()))
    :bend => @work = :drawing(:redraw(:bend), Stroke(at.in_sky()))
    :erase => @work = :drawing(:redraw(:erase), Stroke(at.in_sky()))
    :pin => @work = :drawing(:pin, Stroke(at.in_sky()))
    :note => {
      found = notebook.current.tune.note_at(at.slot())
      @chosen_start = found?.start
      @work = found.map(note => Work.holding(Grip { note, from: at.altitude, to: at.altitude }))
      sound_held()
    }
  }
}

pub fn move(pointer: Int, to: Place) {
  if pointer != @holder { return }
  if edit @work is some(:drawing(_, it)) { it.move_to(to.in_sky()) }
  was = @held
  if edit @work is some(:holding(it)) { it.to = to.altitude }
  if @held != was { sound_held() }
}

fn sound_held() {
  if @held is some(note) { player.sound_chosen(note.pitch) }
}

pub fn lift(pointer: Int) {
  if pointer != @holder { return }
  (finished, answer) = (@work, @outcome)
  @work = none
  if finished is some(:drawing(:redraw(line_tool), stroke))
      and line_tool.pulls_on_pin(stroke, notebook.current) {
    return studio.refuse(:bend_on_pin)
  }

  if answer is some(it) { studio.settle(it) }
}

// A move that's under way hasn't been set, so it's dropped first.
pub fn touch_up_chosen(touch: TouchUp) {
  let_go()
  index = notebook.current.tune.notes.find_where(note => note.start == @chosen_start)
    else return studio.refuse(:nothing_chosen)
  answer = touch_up(notebook.current, index, touch)
  studio.settle(answer)

  // Split chooses a new note, and Join keeps the one that was chosen.
  if touch == :split and answer is :done(song) { player.sound_chosen(song.tune.notes[index].pitch) }
}

pub fn lose(pointer: Int) {
  if pointer == @holder { cancel() }
}

pub fn cancel() { @work = none }

fn let_go() {
  if @grip is not none { cancel() }
}

// A shortcut or another tab may change the tune, and then the move was meant for another one.
task let_go_on_change {
  restart on notebook.current

  let_go()

  // Once the chosen note is gone, one that begins there later isn't chosen.
  if @chosen is none { @chosen_start = none }
}

// A button that's let go in another window is never reported.
task cancel_on_leaving {
  loop {
    await Window.wait_for(["blur"])
    cancel()
  }
}
