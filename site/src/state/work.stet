// The design that's being worked on, which is kept in the browser, and its history.
import json
import storage
import extra/undo { History }
import widgets/dialog

import ../rules/design { Color, Design, Stroke }
import ../rules/mark
import ../rules/patterns { Pattern }
import ../rules/shelf
import ../rules/symmetry { Symmetry }
import ./earlier
import ./unreadable

const storage_key = "design"

var history = History<Design>.new(max_steps: 200)

live saved = storage.slot(storage_key, Pattern.starlight.design(), on.outside_change: take_up())

// The stored text that this tab may save over, since it saved it, took it up or asked about it.
var expendable = stored_text()

pub live design = @saved.value
pub live marks = mark.all_of(@design)
pub live can_undo = @history.can_undo()
pub live can_redo = @history.can_redo()

task report_unreadable {
  run while @saved.is_unreadable

  if stored_text() is some(text) { unreadable.report(:current, text) }
}

fn stored_text() -> Text? { Storage.get(:local, storage_key) }

// Undo mustn't take back what was drawn in another tab.
fn take_up() {
  @history.clear()
  @expendable = stored_text()
}

pub fn add(stroke: Stroke) {
  change_to(Design { ..@design, strokes: @design.strokes + [stroke] })
}

pub fn erase(position: Int) {
  var strokes = copy @design.strokes
  _ = strokes.remove(position)
  change_to(Design { ..@design, strokes })
}

pub fn set_symmetry(symmetry: Symmetry) { change_to(Design { ..@design, symmetry }) }

pub fn set_paper(paper: Color) { change_to(Design { ..@design, paper }) }

pub action clear() {
  restart if running

  _ = await replace(Design { ..@design, strokes: [] })
}

// Puts another ball in this one's place, and this one among the earlier balls. Returns false if
// there's no room there for a ball that would be lost, and its maker won't give it up.
pub fn replace(next: Design, is_earlier: Bool = false) -> Bool {
  // This tab may have missed what another has drawn.
  @saved.read_again()
  ball = @design
  if ball == next { return true }
  chosen: Design? = if is_earlier { copy next } else { none }
  is_drawn = shelf.is_drawn(ball)
  is_kept = is_drawn and earlier.keep(ball, chosen)
  if is_drawn and not is_kept {
    if not await ask_about_this_ball() { return false }

    // The answer was about that ball, and not one that another tab has made of it since.
    @saved.read_again()
    if @design != ball { return await replace(next, is_earlier) }
  }

  if not await make_way(chosen) { return false }

  // Making way, or another tab during its question, may have pushed this ball out of the row.
  if is_kept and not earlier.has(ball) { return await replace(next, is_earlier) }
  swap(ball, next)
  true
}

fn swap(ball: Design, next: Design) {
  @history.record(ball)
  save(next)
}

action change_to(changed: Design) {
  overlap if running

  if changed == @design or not await make_way() { return }
  @history.record(@design)
  save(changed)
}

pub action undo() {
  overlap if running

  if not @can_undo or not await make_way() { return }
  var previous = copy @design
  if @history.undo(edit previous) { save(previous) }
}

pub action redo() {
  overlap if running

  if not @can_redo or not await make_way() { return }
  var later = copy @design
  if @history.redo(edit later) { save(later) }
}

fn save(ball: Design) {
  @saved.set(ball)
  if not @saved.has_failed { @expendable = stored_text() }
}

// A drawn ball that another tab has saved, and this one hasn't taken up. That happens while this
// tab has changes that it couldn't save, or if it was asleep.
fn other_ball() -> Design? {
  text = try stored_text()
  if text == @expendable { return none }
  ball = try json.try_decode<Design>(text)
  if shelf.is_drawn(ball) and ball != @design { ball } else { none }
}

// Puts such a ball among the earlier balls, or asks, before it's saved over. Returns false if the
// change is off, as it is too if this tab takes up a different ball during the question.
fn make_way(chosen: Design? = none) -> Bool {
  loop {
    other = other_ball() else return true
    if earlier.keep(other, chosen) { return true }
    (ball, text) = (copy @design, stored_text())
    if not await ask_about_other_ball() or @design != ball { return false }
    @expendable = text
  }
}

fn ask_about_this_ball() -> Bool {
  await dialog.confirm(
    "Replace this ball without keeping it?",
    detail: "The browser can’t keep this ball in Earlier balls. To keep it as a file, cancel and choose Save.",
    accept: "Replace",
    is_destructive: true,
  )
}

fn ask_about_other_ball() -> Bool {
  await dialog.confirm(
    "Replace another tab’s ball without keeping it?",
    detail: "Another tab has saved a different ball, which the browser can’t keep in Earlier balls."
      + " To keep it as a file, cancel and choose Save in that tab or a new one.",
    accept: "Replace",
    is_destructive: true,
  )
}
