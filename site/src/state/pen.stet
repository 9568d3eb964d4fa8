// The stroke or the move that's under way. It changes nothing until the pen is lifted.
import ../rules/grip { Altitude, Grip }
import ../rules/line { Slot, max_height }
import ../rules/note { Note }
import ../rules/stroke { Point, Stroke, Tick, Tool, ticks_per_slot }
import ../rules/touch_up { TouchUp, touch_up }
import ./notebook
import ./player
import ./studio

pub data Place { tick: Tick, altitude: Altitude }

pub fn Place.slot(self) -> Slot { @tick / ticks_per_slot }

// A stroke that's dragged out of the sky stays at its edge.
fn Place.in_sky(self) -> Point {
  Point { tick: @tick, height: @altitude.clamp(0, max_height) }
}

type Work = drawing(Stroke) | holding(Grip)

pub var tool = Tool.draw
var work: Work? = none

// Which pointer holds the pen, so that a second finger or a palm can't snatch it.
var holder = 0

// Where the chosen note begins, so that it's still chosen after a touch-up or an Undo.
var chosen_start: Slot? = none

pub live is_down = @work is not none
pub live under_way = if @work is some(:drawing(it)) { some(it) } else { none }
live grip = if @work is some(:holding(it)) { some(it) } else { none }

// The held note, on the row that it has reached, even if it can't be left there.
pub live held = @grip.map(it => Note { ..it.note, pitch: it.pitch(notebook.current.tune.limits) })

live moved = if @grip is some(it) { it.applied_to(notebook.current) } else { none }

live outcome = if @under_way is some(it) {
  it.applied_to(notebook.current)
} else {
  match @moved {
    some(:done(song)) => some(song)
    some(:refused(_)) => none
    none => some(notebook.current)
  }
}

// The song with the stroke or the move so far, which is what's shown and played.
pub live preview = @outcome else notebook.current

pub live is_blocked = @outcome is none
pub live refused_note = if @is_blocked { @held } else { none }

pub live chosen = @preview.tune.notes.first_where(note => note.start == @chosen_start)

// The start and the pitch of the note at the pen's tip.
pub live touched = if @under_way is some(it) {
  @preview.tune.note_at(it.working_slot()).map(note => (note.start, note.pitch))
} else {
  none
}

pub fn choose(next: Tool) {
  @tool = next
  if next == :note { return }
  @chosen_start = none
  let_go()
}

pub fn press(pointer: Int, at: Place) {
  if @is_down and pointer != @holder { return }
  @holder = pointer
  if @tool.line_tool is some(line_tool) {
    @work = :drawing(Stroke(line_tool, at.in_sky()))
  } else {
    found = notebook.current.tune.note_at(at.slot())
    @chosen_start = found?.start
    @work = found.map(note => Work.holding(Grip { note, from: at.altitude, to: at.altitude }))
    sound_held()
  }
}

pub fn move(pointer: Int, to: Place) {
  if pointer != @holder { return }
  if edit @work is some(:drawing(it)) { it.move_to(to.in_sky()) }
  was = @held
  if edit @work is some(:holding(it)) { it.to = to.altitude }
  if @held != was { sound_held() }
}

fn sound_held() {
  if @held is some(note) { player.sound_chosen(note.pitch) }
}

pub fn lift(pointer: Int) {
  if pointer != @holder { return }
  (drawn, next, touched_up) = (@under_way, @outcome, @moved)
  @work = none
  if touched_up is some(it) { return studio.settle(it) }
  stroke = drawn else return
  if stroke.pulls_on_pin(notebook.current) { studio.refuse_bend() } else { studio.change(next) }
}

// A move that's under way hasn't been set, so it's dropped first.
pub fn touch_up_chosen(touch: TouchUp) {
  let_go()
  index = notebook.current.tune.notes.find_where(note => note.start == @chosen_start)
    else return studio.refuse_unchosen()
  answer = touch_up(notebook.current, index, touch)
  studio.settle(answer)

  // Split chooses a new note, and Join keeps the one that was chosen.
  if touch == :split and answer is :done(song) { player.sound_chosen(song.tune.notes[index].pitch) }
}

pub fn lose(pointer: Int) {
  if pointer == @holder { cancel() }
}

pub fn cancel() { @work = none }

fn let_go() {
  if @grip is not none { cancel() }
}

// A shortcut or another tab may change the tune, and then the move was meant for another one.
task let_go_on_change {
  restart on notebook.current

  let_go()

  // Once the chosen note is gone, one that begins there later isn't chosen.
  if @chosen is none { @chosen_start = none }
}

// A button that's let go in another window is never reported.
task cancel_on_leaving {
  loop {
    await Window.wait_for(["blur"])
    cancel()
  }
}
