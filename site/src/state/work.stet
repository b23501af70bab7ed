// The design that's being worked on, which is kept in the browser, and its history.
import storage
import extra/undo { History }

import ../rules/design { Color, Design, Stroke }
import ../rules/mark
import ../rules/patterns { Pattern }
import ../rules/symmetry { Symmetry }

var history = History<Design>.new(max_steps: 200)

// Undo mustn't take back what was drawn in another tab.
live saved = storage.slot("design", Pattern.starlight.design(), on.outside_change: @history.clear())

pub live design = @saved.value
pub live marks = mark.all_of(@design)
pub live can_undo = @history.can_undo()
pub live can_redo = @history.can_redo()

pub fn add(stroke: Stroke) {
  change_to(Design { ..@design, strokes: @design.strokes + [stroke] })
}

pub fn erase(position: Int) {
  var strokes = copy @design.strokes
  _ = strokes.remove(position)
  change_to(Design { ..@design, strokes })
}

pub fn clear() { change_to(Design { ..@design, strokes: [] }) }

pub fn set_symmetry(symmetry: Symmetry) { change_to(Design { ..@design, symmetry }) }

pub fn set_paper(paper: Color) { change_to(Design { ..@design, paper }) }

pub fn change_to(changed: Design) {
  if changed == @design { return }
  @history.record(@design)
  @saved.set(changed)
}

pub fn undo() {
  var earlier = copy @design
  if @history.undo(edit earlier) { @saved.set(earlier) }
}

pub fn redo() {
  var later = copy @design
  if @history.redo(edit later) { @saved.set(later) }
}
