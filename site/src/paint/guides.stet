// Paints what helps with drawing but is never printed: the mirrors, and where an end will land.
import browser
import math { pi, tau }

import ../rules/camera { Camera }
import ../rules/copies
import ../rules/design { Color }
import ../rules/snap
import ../rules/sphere { Point }
import ../rules/symmetry { Symmetry }
import ./canvas { Pen }

// Without mirrors, the hubs show what the copies will turn about.
pub fn scaffold(pen: Pen, camera: Camera, symmetry: Symmetry) {
  pen.begin_path()
  for mirror in symmetry.mirrors() { trace_mirror(pen, camera, mirror) }
  if not symmetry.has_mirrors {
    for hub in symmetry.hubs() { trace_spot(pen, camera, hub, 2.5) }
  }

  // A light line on a dark one shows on any color.
  stroke(pen, camera, "rgb(20 16 40 / 0.16)", 2.6)
  stroke(pen, camera, "rgb(255 255 255 / 0.4)", 0.9)
}

// Lights up the mirrors that have caught an end, and shows where each copy of that end will be.
pub fn landing(pen: Pen, camera: Camera, symmetry: Symmetry, point: Point, color: Color) {
  pen.begin_path()
  for mirror in symmetry.mirrors() {
    if snap.is_on(point, mirror) { trace_mirror(pen, camera, mirror) }
  }

  stroke(pen, camera, "rgb(255 170 40 / 0.4)", 5.0)
  stroke(pen, camera, "#fff1bf", 1.6)

  pen.begin_path()
  for motion in copies.distinct([point], symmetry.motions()) {
    trace_spot(pen, camera, motion.apply(point), 3.0)
  }

  stroke(pen, camera, "rgb(20 16 40 / 0.6)", 2.0)
  pen.fill_style = color.hex
  pen.fill()
}

// A mirror is a circle round the ball, whose near half looks like half of an ellipse.
fn trace_mirror(pen: Pen, camera: Camera, mirror: Point) {
  normal = camera.motion().apply(mirror)
  slant = normal.y.atan2(normal.x) + (if normal.z < 0.0 { -pi } else { pi }) / 2.0
  pen.move_to(slant.cos(), slant.sin())
  pen.ellipse(0, 0, 1, max(normal.z.abs(), 1e-4), slant, 0, pi)
}

fn trace_spot(pen: Pen, camera: Camera, point: Point, pixels: F64) {
  seen = camera.motion().apply(point)
  if seen.z < 0.15 { return }
  radius = pixels / camera.radius()
  pen.move_to(seen.x + radius, seen.y)
  pen.arc(seen.x, seen.y, radius, 0, tau)
}

fn stroke(pen: Pen, camera: Camera, color: Str, pixels: F64) {
  pen.stroke_style = color
  pen.line_width = pixels / camera.radius()
  pen.stroke()
}
