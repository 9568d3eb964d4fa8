import icons { Icon }
import widgets/dialog
import widgets/shortcuts
import ../state/commands

pub view Help() {
  var is_open = false

  <button class="ghost" aria-label="How it works" on.click={@is_open = true}>
    <Icon name={icons.circle_question_mark}/><span class="wide-only">"How it works"</span>
  </button>
  if @is_open {
    <dialog.Dialog class="help" aria-label="Help" on.close={@is_open = false}>
      <h2 tabindex="-1" autofocus>"How it works"</h2>
      <div class="pages"><Guide/><Keys/></div>
      <button class="primary" on.click={@is_open = false}>"Back to the sky"</button>
    </dialog.Dialog>
  }
}

view Guide() {
  <div class="stack">
    <p>
      <b>"Draw the shape of a tune. "</b>
      "Higher in the sky is higher in the voice. Steep slopes and sharp bends make quick notes, "
      "a level line holds its pitch, and lifting the pen leaves a breath."
    </p>
    <p>
      <b>"Each hill is one bar, with one chord. "</b>
      "The dotted lanes above it are that chord's notes. The tune leans toward them on strong "
      "beats, so a note may sit a little off your line."
    </p>
    <p>
      <b>"Pin what you like, and redraw the rest. "</b>
      "The pen passes over pinned notes without a mark. If a stroke leaves no singable way from "
      "one pin to the next, it turns red and isn't kept."
    </p>
    <p>
      <b>"Finish it by hand. "</b>
      "Bend pulls the line, and leaves the notes to the chords. Note moves, splits or joins just "
      "the note that you choose, and pins it. The line then follows the note."
    </p>
    <p>
      <b>"Repeat a bar. "</b>
      "Press its hill's chord, and choose a bar to copy it to. That bar gets its notes, line and "
      "chord, unless a pin is in the way. Afterwards each can be changed by itself."
    </p>
    <p>
      <b>"Take it to a piano. "</b>
      "Every tune here can be played on the white keys."
    </p>
  </div>
}

view Keys() {
  <div class="stack">
    <shortcuts.Sheet commands={commands.all}/>
    <p class="muted">
      "To draw by keyboard, Tab to the sky. The arrows move the pen, Enter puts it down or lifts "
      "it, and Escape drops the stroke."
    </p>
    <p class="muted">
      "With Note, Enter takes hold of the note at the pen, Up and Down move it a row, and Enter "
      "sets it."
    </p>
  </div>
}
