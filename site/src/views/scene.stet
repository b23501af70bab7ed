// The ball, with its tools round it and a line of help below.
import icons { Icon }

import ../state/brush { Tool }
import ../state/commands { Command }
import ../state/pointer
import ../state/work
import ./stage { Stage }

pub view Scene() {
  <section class="scene">
    <Stage/>
    <div class="toolbar tools" role="group" aria-label="Tools">
      <Button command={:pen}><Icon name={icons.pencil}/></Button>
      <Button command={:line}><Icon name={icons.slash}/></Button>
      <Button command={:ring}><Icon name={icons.circle_dot}/></Button>
      <Button command={:erase}><Icon name={icons.eraser}/></Button>
      <Button command={:turn}><Icon name={icons.hand}/></Button>
      <hr/>
      <Button command={:undo}><Icon name={icons.undo_2}/></Button>
      <Button command={:redo}><Icon name={icons.redo_2}/></Button>
      <Button command={:clear}><Icon name={icons.trash_2}/></Button>
    </div>
    <div class="toolbar looks" role="group" aria-label="View">
      <Button command={:spin}><Icon name={icons.rotate_3d}/></Button>
      <Button command={:guides}><Icon name={icons.globe}/></Button>
      <Button command={:zoom_in}><Icon name={icons.zoom_in}/></Button>
      <Button command={:zoom_out}><Icon name={icons.zoom_out}/></Button>
    </div>
    <footer>
      <p class="hint">
        {hint(brush.tool, work.design.symmetry.has_mirrors, brush.color == work.design.paper)}
      </p>
      <Tally/>
    </footer>
  </section>
}

view Button(command: Command, children: view()) {
  <button
    class="plain"
    aria-pressed={commands.is_on(command)}
    disabled={not commands.is_available(command)}
    on.click={commands.run(command)}
  >
    children()
    {command.label}
  </button>
}

table hint(tool: Tool, has_mirrors: Bool, ink_matches_ball: Bool) -> Str {
  :erase       | _     | _    => "Click any copy of a stroke to erase them all."
  :turn        | _     | _    => "Drag to turn the ball. With any tool, you can also drag beside it."
  _            | _     | true => "This ink is the ball’s own color, so it shows only over other ink."
  :draw(:ring) | _     | _    => "Drag out from the ring’s center. Click for a dot."
  _            | true  | _    => "Draw on the ball. Go from mirror to mirror, and the copies join up."
  _            | false | _    => "Draw on the ball. The copies wheel round the small circles."
}

view Tally() {
  <p class="tally">
    if pointer.wet_mark is some(mark) {
      "This stroke has {mark.copies.size} copies"
    } else {
      copies = work.marks.sum(mark => mark.copies.size)
      "{work.marks.size.with_noun("stroke", "strokes")}, {copies.with_commas()} copies"
    }
  </p>
}
