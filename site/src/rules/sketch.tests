import math { tau }
import vectors { vec2 }

import ./camera { Camera }
import ./mark { Mark }
import ./patch
import ./places { Place, at, covers }
import ./symmetry { Symmetry }

fn shape_of(form: Form, points: [Point]) -> Shape {
  var sketch = Sketch(form, points[0], 0.003)
  for point in points { sketch.move_to(point) }
  sketch.shape()
}

test "a press that only trembles is a dot" {
  expect shape_of(each(Form.all), [at(0.0, 0.0), at(0.3, 0.2)]) == :dot(sphere.front)
}

test "a straight line ignores the way that the pointer went" {
  shape = shape_of(:straight, [at(0.0, 0.0), at(30.0, 5.0), at(0.0, 20.0)])
  expect shape == design.line_through([at(0.0, 0.0), at(0.0, 20.0)])
}

// The radius, in degrees, of a ring that's drawn from the top through these latitudes.
fn ring_through(latitudes: [F64]) -> F64 {
  shape = shape_of(:ring, [sphere.top] + latitudes.map(latitude => at(latitude, 0.0)))
  :ring(_, radius) = shape else panic("the Ring draws a ring")
  radius.to_degrees()
}

test "a ring follows the pointer under 85 degrees, however far out it has been" {
  degrees = each(10.0, 45.0, 83.0, 84.0, 84.999)
  expect ring_through([90.0 - degrees]).is_near(degrees, 1e-9)
  expect ring_through([0.0, -30.0, 90.0 - degrees]).is_near(degrees, 1e-9)
}

test "from 85 degrees on, a ring is a belt and gets no larger" {
  expect ring_through([each(4.999, 4.0, 0.0, -30.0, -90.0)]) == 90.0
}

test "a freehand line needs no points along a straight stretch, and ends where the pointer did" {
  shape = shape_of(:freehand, List.filled_by(101, i => at(0.0, F64(i) * 0.25)))
  expect shape == design.line_through([at(0.0, 0.0), at(0.0, 25.0)])
}

test "a freehand line that goes out and comes back keeps its far end" {
  shape = shape_of(:freehand, List.filled_by(41, i => at(0.0, F64(20 - (i - 20).abs()))))
  expect shape is :line(spots) and spots.any(spot => sphere.distance(spot, at(0.0, 20.0)) < 0.01)
}

test "whatever the pointer does makes a mark" (
  form: Form,
  places: [Place; 4],
  symmetry: Symmetry,
  is_filled: Bool,
) {
  shape = shape_of(form, places.map(place => place.point()))
  mark = Mark(design.Stroke { shape, color: :gold, width: 0.2, reach: 0.08, is_filled }, symmetry)
  expect symmetry.motions().size % mark.copies.size == 0
  expect not mark.patches.is_empty()
  expect mark.ink().all(it => it.spread <= patch.widest_spread + 1e-9)
}

// The pointer runs off the ball on the right and on the left, where the line follows the rim.
test "a freehand oval that's drawn from rim to rim is filled along its whole length" {
  camera = Camera { tilt: 0.0 }
  oval = List.filled_by(81, i => {
    angle = tau * F64(i) / 80.0
    camera.point_at(camera.center() + vec2(1.1 * angle.sin(), 0.12 * angle.cos()) * camera.radius())
  })

  shape = shape_of(:freehand, oval)
  stroke = design.Stroke { shape, color: :gold, width: 0.005, reach: 0.0, is_filled: true }
  ink = Mark(stroke, Symmetry { solid: :tetrahedron, has_mirrors: false }).ink()
  for longitude in -80..=80 by 10 {
    expect [-9.0, -2.0, 2.0, 9.0].map(latitude => covers(ink, at(latitude, F64(longitude))))
      == [false, true, true, false]
  }
}
