// Everything that the buttons round the ball do. Most have a key too.
import widgets/shortcuts

import ./brush
import ./work

pub table Command | label: Str | keys: Str {
  pen             | "Pen"      | "p"
  line            | "Line"     | "l"
  ring            | "Ring"     | "r"
  undo            | "Undo"     | "mod+z"
  redo            | "Redo"     | "mod+shift+z"
  clear           | "Clear"    | ""
}

pub fn with_keys() -> List<shortcuts.Command<Command>> {
  Command.all.map(id => shortcuts.Command { id, label: id.label, keys: id.keys })
}

pub fn run(command: Command) {
  match command {
    :pen => brush.set_tool(:draw(:freehand))
    :line => brush.set_tool(:draw(:straight))
    :ring => brush.set_tool(:draw(:ring))
    :undo => work.undo()
    :redo => work.redo()
    :clear => work.clear()
  }
}

// This is none for a command that doesn't stay on.
pub fn is_on(command: Command) -> Bool? {
  match command {
    :pen => brush.tool == :draw(:freehand)
    :line => brush.tool == :draw(:straight)
    :ring => brush.tool == :draw(:ring)
    else => none
  }
}

pub fn is_available(command: Command) -> Bool {
  match command {
    :undo => work.can_undo
    :redo => work.can_redo
    :clear => not work.design.strokes.is_empty()
    else => true
  }
}
