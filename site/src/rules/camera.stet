// How the ball is seen: from far off, with its top always toward the top of the screen.
import math { pi, tau }
import vectors { Vec2, vec2, vec3 }

import ./design { Reach, greatest_reach }
import ./sphere { Motion, Point }

// A position on the screen, measured from the top left corner of the stage.
pub type Pixel = Vec2<F64>

pub const greatest_zoom = 4.0
const reach_in_pixels = 13.0

// `spin` carries the ball's front to the right, and `tilt` brings its top into view.
pub data Camera {
  stage: Pixel = vec2(600.0, 600.0),
  spin: F64 = 0.0,
  tilt: F64 = 0.3,
  zoom: F64 = 1.0,
}

pub fn Camera.center(self) -> Pixel { @stage / 2.0 }

// The ball's radius in pixels.
pub fn Camera.radius(self) -> F64 { max(min(@stage.x * 0.46, @stage.y * 0.44) * @zoom, 1.0) }

// How near a mirror has to be to catch an end, in radii of the ball.
pub fn Camera.reach(self) -> Reach {
  // These are README.md's numbers, written out so that they don't change with the constants.
  claim if 162.5 <= @radius() <= 1e6 { (result * @radius() - 13.0).abs() <= 1e-9 }
  claim if @radius() < 162.5 { (result - 0.08).abs() <= 1e-12 }

  min(reach_in_pixels / @radius(), greatest_reach)
}

// Moves the ball to face the screen, with z toward the viewer.
pub fn Camera.motion(self) -> Motion {
  sphere.turn(sphere.east, @tilt).times(sphere.turn(sphere.top, @spin))
}

pub fn Camera.is_on_ball(self, pixel: Pixel) -> Bool { (pixel - @center()).length() <= @radius() }

// The point of the ball that's seen at a pixel. Off the ball, it's the nearest point of the rim.
pub fn Camera.point_at(self, pixel: Pixel) -> Point {
  flat = (pixel - @center()) / @radius()
  seen = vec3(flat.x, -flat.y, max(1.0 - flat.length_squared(), 0.0).sqrt())
  @motion().transpose().apply(sphere.toward(seen))
}

pub fn Camera.turn_by(edit self, right: F64, down: F64) {
  @spin = (@spin + right).floor_mod(tau)
  @tilt = (@tilt + down).clamp(-pi / 2.0, pi / 2.0)
}

pub fn Camera.zoom_by(edit self, factor: F64) { @zoom = (@zoom * factor).clamp(1.0, greatest_zoom) }

// The part of a patch's outline that faces the viewer, closed along the ball's rim.
pub fn near_side(outline: [Point]) -> List<Point> {
  var kept = List<Point>()
  for i in 1..outline.size {
    (from, to) = (outline[i - 1], outline[i])
    if (from.z > 0.0) != (to.z > 0.0) {
      kept.push(sphere.toward(from.mix(to, from.z / (from.z - to.z))))
    }

    if to.z > 0.0 { kept.push(to) }
  }

  if not kept.is_empty() { kept.push(kept[0]) }
  sphere.in_short_steps(kept)
}
