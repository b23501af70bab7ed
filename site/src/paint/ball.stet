// Paints the ball: its paper, its ink, the light on it and the thread that it hangs by.
import browser
import math { pi, tau }

import ../rules/camera { Camera, near_side }
import ../rules/design { Color }
import ../rules/mark { Mark }
import ../rules/patch { Patch }
import ../rules/sphere { Motion, Point }
import ./canvas { Pen }

// Has the pen measure from the ball's center, in radii, with y going up.
pub fn aim(pen: Pen, camera: Camera) {
  pen.translate(camera.center().x, camera.center().y)
  pen.scale(camera.radius(), -camera.radius())
}

pub fn paper(pen: Pen, color: Color) {
  pen.fill_style = color.hex
  fill_disc(pen)
}

pub fn ink(pen: Pen, camera: Camera, mark: Mark) {
  facing = camera.motion()
  pen.fill_style = mark.color.hex
  for placing in mark.copies {
    motion = facing.times(placing)
    for patch in mark.patches {
      if is_hidden(patch, motion) { continue }
      pen.begin_path()
      trace_patch(pen, patch.moved(motion))
      pen.fill()
    }
  }

  wedge = mark.wedge else return
  pen.begin_path()
  for placing in mark.copies {
    motion = facing.times(placing)
    if not is_hidden(wedge, motion) { trace_patch(pen, wedge.moved(motion)) }
  }

  pen.fill()
}

// Dims everything but one mark.
pub fn single_out(pen: Pen, camera: Camera, mark: Mark) {
  pen.fill_style = "rgb(70 66 88 / 0.65)"
  fill_disc(pen)
  ink(pen, camera, mark)
}

fn is_hidden(patch: Patch, motion: Motion) -> Bool {
  motion.apply(patch.center).z < -patch.spread.sin()
}

fn trace_patch(pen: Pen, seen: Patch) {
  is_all_near = seen.center.z > seen.spread.sin()
  if is_all_near { follow(pen, seen.outline) } else { follow(pen, near_side(seen.outline)) }
}

fn follow(pen: Pen, outline: [Point]) {
  start = outline.first() else return
  pen.move_to(start.x, start.y)
  for point in outline[1..] { pen.line_to(point.x, point.y) }
}

pub fn light(pen: Pen) {
  shade = pen.create_radial_gradient(-0.3, 0.35, 0.1, -0.12, 0.14, 1.2)
  shade.add_color_stop(0, "rgb(8 6 24 / 0)")
  shade.add_color_stop(0.5, "rgb(8 6 24 / 0.06)")
  shade.add_color_stop(0.8, "rgb(8 6 24 / 0.34)")
  shade.add_color_stop(1, "rgb(8 6 24 / 0.7)")
  pen.fill_style = shade
  fill_disc(pen)

  gleam = pen.create_radial_gradient(-0.42, 0.48, 0, -0.36, 0.42, 0.55)
  gleam.add_color_stop(0, "rgb(255 250 235 / 0.34)")
  gleam.add_color_stop(0.35, "rgb(255 250 235 / 0.12)")
  gleam.add_color_stop(1, "rgb(255 250 235 / 0)")
  pen.fill_style = gleam
  fill_disc(pen)

  // Light from behind sets a dark ball off from the dark room.
  rim = pen.create_radial_gradient(0, 0, 0.93, 0, 0, 1)
  rim.add_color_stop(0, "rgb(255 220 170 / 0)")
  rim.add_color_stop(0.7, "rgb(255 220 170 / 0.05)")
  rim.add_color_stop(1, "rgb(255 220 170 / 0.2)")
  pen.fill_style = rim
  fill_disc(pen)
}

fn fill_disc(pen: Pen) {
  pen.begin_path()
  pen.arc(0, 0, 1, 0, tau)
  pen.fill()
}

const brass_radius = 0.07

// The brass cap fades as the top comes into view, so that it never hides a place to draw.
pub fn hanger(pen: Pen, camera: Camera) {
  (rise, squash) = (camera.tilt.cos(), camera.tilt.sin().abs() * brass_radius)
  brass = pen.create_linear_gradient(-brass_radius, 0, brass_radius, 0)
  brass.add_color_stop(0, "#a87b2a")
  brass.add_color_stop(0.3, "#ffeaa8")
  brass.add_color_stop(1, "#6e4b14")

  pen.save()
  pen.global_alpha = (3.0 - 3.0 * camera.tilt.abs()).clamp(0.0, 1.0)
  if camera.tilt < 0.0 { keep_behind_ball(pen) }
  pen.fill_style = brass
  pen.begin_path()
  pen.ellipse(0, 0.995 * rise, brass_radius, squash, 0, pi, tau)
  pen.ellipse(0, 1.075 * rise, brass_radius, squash, 0, 0, pi)
  pen.fill()
  pen.fill_style = "#e9c874"
  pen.begin_path()
  pen.ellipse(0, 1.075 * rise, brass_radius, squash, 0, 0, tau)
  if camera.tilt > 0.0 { pen.fill() }
  thread(pen, 1.075 * rise)
  pen.restore()
}

fn thread(pen: Pen, foot: F64) {
  pen.stroke_style = "#c9a24d"
  pen.line_width = 0.008
  pen.begin_path()
  pen.arc(0, foot + 0.026, 0.026, pi / 2.0, pi / 2.0 + tau)
  pen.line_to(0, 4)
  pen.stroke()
}

fn keep_behind_ball(pen: Pen) {
  pen.begin_path()
  pen.arc(0, 0, 1, 0, tau)
  pen.rect(-1, -1, 2, 5)
  pen.clip(:evenodd)
}
