// Where the ball is seen from, and its slow spin.
import extra/gestures

import ../rules/camera { Camera, Pixel }
import ./work

// In radians a second.
const spin_speed = 0.2

// A ball with more points than this may spin jerkily, so it waits to be asked.
const most_points_to_spin = 200_000

pub var camera = Camera {}

pub var is_spinning = not Window.matches_media("(prefers-reduced-motion: reduce)")
  and work.marks.sum(mark => mark.point_count()) <= most_points_to_spin

pub var shows_guides = true

pub fn resize(stage: Pixel) { @camera.stage = stage }

pub fn set_spinning(is_on: Bool) { @is_spinning = is_on }

pub fn toggle_guides() { @shows_guides = not @shows_guides }

pub fn zoom_by(factor: F64) { @camera.zoom_by(factor) }

// Follows a drag, a pinch or the wheel.
pub fn follow(motion: gestures.Motion) {
  turn_by(motion.dx / @camera.radius(), motion.dy / @camera.radius())
  zoom_by(motion.scale)
}

pub fn turn_by(right: F64, down: F64) {
  @is_spinning = false
  @camera.turn_by(right, down)
}

task spin {
  run while @is_spinning

  var last_frame = await Window.next_frame()
  loop {
    now = await Window.next_frame()

    // A hidden tab gets no frames, so a long gap counts as a short one.
    @camera.turn_by(spin_speed * min(now - last_frame, 100.0) / 1000.0, 0.0)
    last_frame = now
  }
}
