// The design that's being worked on, and every way to change it: an edit, a step through its
// history, or another ball in its place.
//
// None of them may lose a drawn ball unasked. The claims at the top of app.stet guard that, by
// saying what has to come before `swap` and `saving.save`, and who may call `change_to`.
import ../rules/design { Color, Design, Stroke }
import ../rules/mark
import ../rules/shelf
import ../rules/symmetry { Symmetry }
import ./earlier
import ./history { Direction }
import ./questions
import ./saving

pub live design = saving.ball
pub live marks = mark.all_of(@design)

pub fn add(stroke: Stroke) {
  change_to(Design { ..@design, strokes: @design.strokes + [stroke] })
}

pub fn erase(position: Int) {
  var strokes = copy @design.strokes
  _ = strokes.remove(position)
  change_to(Design { ..@design, strokes })
}

pub fn set_symmetry(symmetry: Symmetry) { change_to(Design { ..@design, symmetry }) }

pub fn set_paper(paper: Color) { change_to(Design { ..@design, paper }) }

action change_to(changed: Design) {
  overlap if running

  if changed == @design or not await saving.make_way() { return }
  history.record(@design)
  saving.save(changed)
}

// Undo and Redo.
pub action retrace(direction: Direction) {
  overlap if running

  if not history.can_step(direction) or not await saving.make_way() { return }
  if history.step(direction, @design) is some(ball) { saving.save(ball) }
}

pub action clear() {
  restart if running

  _ = await replace(Design { ..@design, strokes: [] })
}

// Brings back an earlier ball, which keeps its place in the row.
pub fn bring_back(ball: Design) { _ = await replace(ball, chosen: copy ball) }

// Puts another ball in this one's place, and this one among the earlier balls, where it won't push
// out `chosen`. Returns false if a ball would be lost, and its maker won't give it up.
pub fn replace(next: Design, chosen: Design? = none) -> Bool {
  while saving.latest() != next {
    ball = copy @design
    match await put_by(ball, chosen) {
      :safe => {
        swap(ball, next)
        break
      }
      :refused => return false
      :overtaken => continue
    }
  }

  true
}

// If it's overtaken, the ball or the row has changed meanwhile, and it all has to be done again.
type Outcome = safe | refused | overtaken

// Sees that this ball, and any other tab's, is among the earlier balls or has been given up.
fn put_by(ball: Design, chosen: Design?) -> Outcome {
  is_drawn = shelf.is_drawn(ball)
  is_kept = is_drawn and earlier.keep(ball, chosen)
  if is_drawn and not is_kept {
    if not await questions.give_up_this_ball() { return :refused }

    // The answer was about that ball, and not one that another tab has made of it since.
    if saving.latest() != ball { return :overtaken }
  }

  if not await saving.make_way(chosen) { return :refused }

  // Making way, or another tab during its question, may have pushed this ball out of the row.
  if is_kept and not earlier.has(ball) { :overtaken } else { :safe }
}

fn swap(ball: Design, next: Design) {
  history.record(ball)
  saving.save(next)
}
