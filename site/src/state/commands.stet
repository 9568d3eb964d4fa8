// The page's keyboard shortcuts.
import widgets/shortcuts { Command, Listener }
import ./chosen_note
import ./notebook
import ./pen { Tool }
import ./player
import ./studio

pub type Order = play | pick_up(Tool) | split | join | vary | surprise | undo | redo

pub live all: List<Command<Order>> = [
  Command { id: :play, label: "Play or stop", keys: "space" },
  Command { id: :pick_up(:draw), label: "Draw", keys: "d" },
  Command { id: :pick_up(:bend), label: "Bend", keys: "b" },
  Command { id: :pick_up(:pin), label: "Pin", keys: "p" },
  Command { id: :pick_up(:erase), label: "Erase", keys: "e" },
  Command { id: :pick_up(:note), label: "Note", keys: "t" },
  Command { id: :split, label: "Split the chosen note", keys: "x" },
  Command { id: :join, label: "Join it to the next", keys: "j" },
  Command { id: :vary, label: "New take", keys: "n" },
  Command { id: :surprise, label: "Surprise me", keys: "s" },
  Command { id: :undo, label: "Undo", keys: "mod+z" },
  Command { id: :redo, label: "Redo", keys: "mod+shift+z" },
]

var listener = Listener()

pub fn hear(event: KeyEvent) {
  if event.key == "Escape" { return pen.cancel() }

  // An open menu needs Space for picking its items.
  if not Window.find("[role=menu]", "role").is_empty() { return }
  order = @listener.press(event, @all) else return
  if event.repeat and order is not :undo | :redo { return }
  match order {
    :play => player.toggle()
    :pick_up(tool) => pen.pick_up(tool)
    :split => chosen_note.apply(:split)
    :join => chosen_note.apply(:join)
    :vary => studio.vary()
    :surprise => studio.surprise()
    :undo => if pen.is_down { pen.cancel() } else { notebook.step_back() }
    :redo => notebook.step_forward()
  }
}
