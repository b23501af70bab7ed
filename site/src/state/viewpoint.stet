// Where the ball is seen from, and its slow spin.
import ../rules/camera { Camera, Pixel }

// In radians a second.
const spin_speed = 0.2

pub var camera = Camera {}
pub var is_spinning = not Window.matches_media("(prefers-reduced-motion: reduce)")

pub fn resize(stage: Pixel) { @camera.stage = stage }

pub fn set_spinning(is_on: Bool) { @is_spinning = is_on }

task spin {
  run while @is_spinning

  var last_frame = await Window.next_frame()
  loop {
    now = await Window.next_frame()

    // A hidden tab gets no frames, so a long gap counts as a short one.
    @camera.turn_by(spin_speed * min(now - last_frame, 100.0) / 1000.0, 0.0)
    last_frame = now
  }
}
