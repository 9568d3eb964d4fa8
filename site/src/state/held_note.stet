// The note that Note is holding, to move it up or down. It changes nothing until it's finished.
import ../rules/grip { Altitude, Grip }
import ../rules/note { Note }
import ./notebook
import ./player
import ./studio

var grip: Grip? = none

// The note on the row that it has reached, even if it can't be left there.
pub live note = @grip.map(it => Note { ..it.note, pitch: it.pitch(notebook.current.tune.limits) })

// What finishing the move now would do.
pub live outcome = if @grip is some(it) { it.applied_to(notebook.current) } else { none }

pub live refused_note = if @outcome is some(:refused(_)) { @note } else { none }

pub fn begin(found: Note, at: Altitude) {
  @grip = Grip { note: found, from: at, to: at }
  sound()
}

pub fn move(to: Altitude) {
  was = @note
  if edit @grip is some(it) { it.to = to }
  if @note != was { sound() }
}

fn sound() {
  if @note is some(it) { player.sound_chosen(it.pitch) }
}

pub fn finish() {
  answer = @outcome
  cancel()
  if answer is some(it) { studio.settle(it) }
}

pub fn cancel() { @grip = none }

// A shortcut or another tab may change the tune, and then the move was meant for another one.
task cancel_on_change {
  restart on notebook.current

  cancel()
}
