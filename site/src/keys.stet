// The keyboard's shortcuts.
import widgets/shortcuts { Command }
import ./edits
import ./painter
import ./stroke { Tool }

type Shortcut = undo | redo | cancel | tool(Tool)

var listener = shortcuts.Listener()

fn commands() -> List<Command<Shortcut>> {
  var all =
    Tool.all.map(tool => Command { id: Shortcut.tool(tool), label: tool.label, keys: tool.key })
  all.push(Command { id: Shortcut.undo, label: "Undo", keys: "mod+z" })
  all.push(Command { id: Shortcut.redo, label: "Redo", keys: "mod+shift+z" })
  all.push(Command { id: Shortcut.redo, label: "Redo", keys: "mod+y" })
  if painter.is_painting {
    all.push(Command { id: Shortcut.cancel, label: "Drop the stroke", keys: "escape" })
  }

  all
}

pub fn press(event: KeyEvent) {
  match @listener.press(event, commands()) else return {
    // In the middle of a stroke, that stroke is the latest thing to take back.
    :undo if painter.is_painting => painter.drop_stroke()
    :undo => edits.undo()
    :redo => edits.redo()
    :cancel => painter.drop_stroke()
    :tool(tool) => painter.pick_up(tool)
  }
}
