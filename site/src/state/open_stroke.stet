// The stroke that's under way, with any tool but Note. It changes nothing until it's finished.
import ../rules/song { Outcome }
import ../rules/stroke { Point, Stroke }
import ../rules/tools/line_tool { LineTool }
import ../rules/tools/pin { swept_pins }
import ./notebook
import ./studio

pub type Purpose = redraw(LineTool) | pin

// A stroke keeps the purpose that it began with, even if a key picks up another tool.
var work: (Purpose, Stroke)? = none

pub live stroke = @work?.1

// What finishing it now would do.
pub live outcome: Outcome? = match @work {
  some((:redraw(tool), it)) => tool.applied(it, notebook.current)
  some((:pin, it)) => Outcome.done(swept_pins(it, notebook.current))
  none => none
}

// The line that it would leave, if the pins didn't rule that out.
pub live refused_line = if @outcome is some(:refused(_)) and @work is some((:redraw(tool), it)) {
  some(notebook.current.around_pins(tool.line_for(it, notebook.current)))
} else {
  none
}

// The slot whose note it's working on.
pub live working_slot: Int? = match @work {
  some((:redraw(tool), it)) => tool.working_slot(it)
  some((:pin, it)) => it.to.slot()
  none => none
}

pub fn begin(purpose: Purpose, at: Point) { @work = (purpose, Stroke(at)) }

pub fn move(to: Point) {
  if edit @work is some((_, it)) { it.move_to(to) }
}

pub fn finish() {
  (some((purpose, finished)), some(answer)) = (@work, @outcome) else return
  cancel()
  if purpose is :redraw(tool) and tool.pulls_on_pin(finished, notebook.current) {
    studio.refuse(:bend_on_pin)
  } else {
    studio.settle(answer)
  }
}

pub fn cancel() { @work = none }
