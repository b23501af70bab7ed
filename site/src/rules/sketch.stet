// A stroke that's still being drawn.
import math { pi }

import ./curve
import ./design { Radius, Shape, belt_radius }
import ./sphere { Point }

pub type Form = freehand | straight | ring

// A pointer trembles by about this many pixels.
const tremor = 4.0

// `pixel` is the length on the ball of one pixel of the screen. The pointer has been along `trail`,
// and is now at `tip`.
pub type Sketch { form: Form, pixel: F64, trail: List<Point>, tip: Point }
  claim not @trail.is_empty()

pub fn Sketch.new(form: Form, start: Point, pixel: F64) -> Sketch {
  Sketch { form, pixel, trail: [start], tip: start }
}

fn Sketch.start(self) -> Point { @trail[0] }

pub fn Sketch.move_to(edit self, point: Point) {
  @tip = point
  if sphere.distance(@trail[@trail.size - 1], point) >= tremor * @pixel { @trail.push(point) }
}

// A press that went nowhere is a dot, whatever the form.
pub fn Sketch.shape(self) -> Shape {
  spec dragged = sphere.distance(@trail[0], @tip)
  claim (result is :ring(_, _)) == (@form == :ring and dragged >= 4.0 * @pixel)

  // Only where the pointer is now counts, so a belt that's dragged back is a ring again.
  claim if result is :ring(center, radius) {
    identical(center, design.spot_at(@trail[0]))
      and radius == if dragged >= 85.0.to_radians() { pi / 2.0 } else { dragged }
  }

  span = sphere.distance(@start(), @tip)
  match @form {
    :freehand if @trail.size > 1 => design.line_through(@tidy_trail())
    :straight if span >= tremor * @pixel => design.line_through([@start(), @tip])
    :ring if span >= tremor * @pixel => :ring(design.spot_at(@start()), ring_radius(span))
    else => :dot(design.spot_at(@start()))
  }
}

// Nobody could stop at exactly a quarter turn, so a ring that comes near it is a belt.
fn ring_radius(span: F64) -> Radius {
  if span >= 85.0.to_radians() { belt_radius } else { span }
}

fn Sketch.tidy_trail(self) -> List<Point> {
  curve.simplified(curve.smoothed(@trail[..@trail.size - 1] + [@tip]), 0.3 * @pixel)
}
