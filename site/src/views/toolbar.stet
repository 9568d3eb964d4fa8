import icons { Icon }
import ../state/chosen_note
import ../state/notebook
import ../state/pen { Tool }
import ../state/player
import ../state/studio

pub view Toolbar() {
  live pin_count = notebook.current.pins().size

  <div class="toolbar">
    <button class="primary play" on.click={player.toggle()}>
      <Icon name={if player.is_playing { icons.square } else { icons.play }}/>
      if player.is_playing { "Stop" } else { "Play" }
    </button>
    <div class="segmented tools" role="group" aria-label="Tool">
      for tool in Tool.all {
        <button aria-pressed={pen.tool == tool} on.click={pen.pick_up(tool)}>
          <Icon name={icon_of(tool)}/>{tool.label}
        </button>
      }
    </div>
    <div class="tool-options">
      if pen.tool == :note { <TouchUps/> }
      <p class="hint">
        if pen.tool == :draw and notebook.current.tune.is_held_by_repeat() {
          "Your line ends far from its start, so the notes lean in to loop within "
          "{notebook.current.tune.limits.leap.label}."
        } else {
          {hint(pen.tool)}
        }
      </p>
    </div>
    <div class="actions">
      if @pin_count > 0 {
        <button class="ghost" on.click={studio.unpin_all()}>
          <Icon name={icons.pin_off}/>"Unpin {@pin_count}"
        </button>
      }
      <button class="ghost" data-tip="Sing the same line another way" on.click={studio.vary()}>
        <Icon name={icons.shuffle}/>"New take"
      </button>
      <button class="ghost" data-tip="Let the wind draw a flight" on.click={studio.surprise()}>
        <Icon name={icons.wind}/>"Surprise me"
      </button>
      <button
        class="ghost"
        data-tip="Erase everything that isn't pinned"
        disabled={notebook.current.tune.notes.size == @pin_count}
        on.click={studio.clear()}
      >
        <Icon name={icons.trash_2}/>"Clear"
      </button>
      <button
        class="ghost icon"
        aria-label="Undo"
        data-tip="Undo"
        disabled={not notebook.can_undo}
        on.click={notebook.step_back()}
      >
        <Icon name={icons.undo_2}/>
      </button>
      <button
        class="ghost icon"
        aria-label="Redo"
        data-tip="Redo"
        disabled={not notebook.can_redo}
        on.click={notebook.step_forward()}
      >
        <Icon name={icons.redo_2}/>
      </button>
    </div>
  </div>
}

view TouchUps() {
  <button
    class="touch-up"
    data-tip="Cut the chosen note in two"
    disabled={chosen_note.note is none}
    on.click={chosen_note.apply(:split)}
  >
    <Icon name={icons.scissors}/>"Split"
  </button>
  <button
    class="touch-up"
    data-tip="Join the chosen note to the next"
    disabled={chosen_note.note is none}
    on.click={chosen_note.apply(:join)}
  >
    <Icon name={icons.link_2}/>"Join"
  </button>
}

table icon_of(tool: Tool) -> icons.Drawing {
  :draw  => icons.pencil
  :bend  => icons.move_vertical
  :pin   => icons.pin
  :erase => icons.eraser
  :note  => icons.music_2
}

table hint(tool: Tool) -> Str {
  :draw  => "Drag across the sky to draw. Lift the pen for a breath."
  :bend  => "Pull the line up or down, and the notes nearby are refitted to it."
  :pin   => "Tap or sweep notes to keep them. Do it again to free them."
  :erase => "Tap or sweep the line to leave a rest."
  :note  => "Tap a note, or drag it to an exact row. Unlike Bend, this moves no other."
}
