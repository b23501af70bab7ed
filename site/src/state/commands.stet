// Everything that the buttons round the ball do. Most have a key too.
import widgets/shortcuts

import ../rules/camera { greatest_zoom }
import ./brush
import ./pointer
import ./history
import ./viewpoint
import ./work

const zoom_step = 1.6

pub table Command | label: Str         | keys: Str {
  pen             | "Pen"              | "p"
  line            | "Line"             | "l"
  ring            | "Ring"             | "r"
  erase           | "Erase"            | "e"
  turn            | "Turn"             | "t"
  undo            | "Undo"             | "mod+z"
  redo            | "Redo"             | "mod+shift+z"
  clear           | "Clear"            | ""
  spin            | "Spin"             | "s"
  guides          | "Guides"           | "g"
  zoom_in         | "Zoom in"          | "plus"
  zoom_out        | "Zoom out"         | "-"
  cancel          | "Drop this stroke" | "escape"
}

pub fn for_help() -> List<shortcuts.Command<Command>> { Command.all.map(id => bound(id, id.keys)) }

// Many keyboards type + with Shift, which makes it a different shortcut.
pub fn with_keys() -> List<shortcuts.Command<Command>> {
  for_help() + [bound(:zoom_in, "shift+plus")]
}

fn bound(id: Command, keys: Str) -> shortcuts.Command<Command> {
  shortcuts.Command { id, label: id.label, keys }
}

pub fn run(command: Command) {
  match command {
    :pen => brush.set_tool(:draw(:freehand))
    :line => brush.set_tool(:draw(:straight))
    :ring => brush.set_tool(:draw(:ring))
    :erase => brush.set_tool(:erase)
    :turn => brush.set_tool(:turn)
    :undo => work.retrace(:back)
    :redo => work.retrace(:forward)
    :clear => work.clear()
    :spin => viewpoint.set_spinning(not viewpoint.is_spinning)
    :guides => viewpoint.toggle_guides()
    :zoom_in => viewpoint.zoom_by(zoom_step)
    :zoom_out => viewpoint.zoom_by(1.0 / zoom_step)
    :cancel => pointer.cancel()
  }
}

// This is none for a command that doesn't stay on.
pub fn is_on(command: Command) -> Bool? {
  match command {
    :pen => brush.tool == :draw(:freehand)
    :line => brush.tool == :draw(:straight)
    :ring => brush.tool == :draw(:ring)
    :erase => brush.tool == :erase
    :turn => brush.tool == :turn
    :spin => viewpoint.is_spinning
    :guides => viewpoint.shows_guides
    else => none
  }
}

pub fn is_available(command: Command) -> Bool {
  match command {
    :undo => history.can_step(:back)
    :redo => history.can_step(:forward)
    :clear => not work.design.strokes.is_empty()
    :zoom_in => viewpoint.camera.zoom < greatest_zoom
    :zoom_out => viewpoint.camera.zoom > 1.0
    else => true
  }
}
