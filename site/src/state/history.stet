// The balls that Undo and Redo go through. work.stet takes the steps.
import extra/undo { History }

import ../rules/design { Design }

pub type Direction = back | forward

var balls = History<Design>.new(max_steps: 200)

pub fn record(before: Design) { @balls.record(before) }

pub fn clear() { @balls.clear() }

pub fn can_step(direction: Direction) -> Bool {
  if direction == :back { @balls.can_undo() } else { @balls.can_redo() }
}

// The ball that's one step from this one, if there is one.
pub fn step(direction: Direction, take ball: Design) -> Design? {
  has_stepped = if direction == :back { @balls.undo(edit ball) } else { @balls.redo(edit ball) }
  if has_stepped { ball } else { none }
}
