// The note that was last pressed with Note, which Split and Join work on.
import ../rules/line { Slot }
import ../rules/note { Note }
import ../rules/touch_up { TouchUp, touch_up }
import ./held_note
import ./notebook
import ./pen
import ./player
import ./studio

// Where the note begins, so that it's still chosen after a touch-up or an Undo.
var start: Slot? = none

pub live note = pen.preview.tune.notes.first_where(it => it.start == @start)

pub fn choose(found: Note?) { @start = found?.start }

// A move that's under way hasn't been set, so it's dropped first.
pub fn apply(touch: TouchUp) {
  held_note.cancel()
  index = notebook.current.tune.notes.find_where(it => it.start == @start)
    else return studio.refuse(:nothing_chosen)
  outcome = touch_up(notebook.current, index, touch)
  studio.settle(outcome)

  // Split chooses a new note, and Join keeps the one that was chosen.
  if touch == :split and outcome is :done(song) {
    player.sound_chosen(song.tune.notes[index].pitch)
  }
}

// Once the chosen note is gone, one that begins there later isn't chosen.
task forget_when_gone {
  restart on notebook.current

  if @note is none { choose(none) }
}
