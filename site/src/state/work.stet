// The design that's being worked on, which is kept in the browser, and its history.
import storage
import extra/undo { History }
import widgets/dialog

import ../rules/design { Color, Design, Stroke }
import ../rules/mark
import ../rules/patterns { Pattern }
import ../rules/shelf
import ../rules/symmetry { Symmetry }
import ./earlier
import ./unreadable

const storage_key = "design"

var history = History<Design>.new(max_steps: 200)

// Undo mustn't take back what was drawn in another tab.
live saved =
  storage.slot(storage_key, Pattern.starlight.design(), on.outside_change: @history.clear())

pub live design = @saved.value
pub live marks = mark.all_of(@design)
pub live can_undo = @history.can_undo()
pub live can_redo = @history.can_redo()

task report_unreadable {
  run while @saved.is_unreadable

  if Storage.get(:local, storage_key) is some(text) { unreadable.report(:current, text) }
}

pub fn add(stroke: Stroke) {
  change_to(Design { ..@design, strokes: @design.strokes + [stroke] })
}

pub fn erase(position: Int) {
  var strokes = copy @design.strokes
  _ = strokes.remove(position)
  change_to(Design { ..@design, strokes })
}

pub fn set_symmetry(symmetry: Symmetry) { change_to(Design { ..@design, symmetry }) }

pub fn set_paper(paper: Color) { change_to(Design { ..@design, paper }) }

pub action clear() {
  restart if running

  _ = await replace(Design { ..@design, strokes: [] })
}

// Puts another ball in this one's place, and this one among the earlier balls. Returns false if
// there's no room for it there, and its maker won't give it up.
pub fn replace(next: Design, is_earlier: Bool = false) -> Bool {
  // This tab may have missed what another has drawn.
  @saved.read_again()
  ball = @design
  if ball == next { return true }
  chosen: Design? = if is_earlier { copy next } else { none }
  if shelf.is_drawn(ball) and not earlier.keep(ball, chosen) {
    if not await ask_to_give_up() { return false }

    // The answer was about that ball, and not one that another tab has made of it since.
    @saved.read_again()
    if @design != ball { return await replace(next, is_earlier) }
  }

  swap(ball, next)
  true
}

fn swap(ball: Design, next: Design) {
  @history.record(ball)
  @saved.set(next)
}

fn ask_to_give_up() -> Bool {
  await dialog.confirm(
    "Replace this ball without keeping it?",
    detail: "The browser can’t keep this ball in Earlier balls. To keep it as a file, cancel and choose Save.",
    accept: "Replace",
    is_destructive: true,
  )
}

fn change_to(changed: Design) {
  if changed == @design { return }
  @history.record(@design)
  @saved.set(changed)
}

pub fn undo() {
  var previous = copy @design
  if @history.undo(edit previous) { @saved.set(previous) }
}

pub fn redo() {
  var later = copy @design
  if @history.redo(edit later) { @saved.set(later) }
}
