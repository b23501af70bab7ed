import ./places { Place, at, covers }

// The distance from a point to the nearest part of a line.
fn distance_to(line: [Point], point: Point) -> F64 {
  var least = sphere.distance(line[0], point)
  for i in 1..line.size {
    (from, to) = (line[i - 1], line[i])
    least = min(least, sphere.distance(to, point))
    if sphere.is_same(from, to) { continue }
    pole = sphere.toward(from.cross(to))
    is_beside = from.cross(point).dot(pole) > 0.0 and point.cross(to).dot(pole) > 0.0
    if is_beside { least = min(least, point.dot(pole).abs().asin()) }
  }

  least
}

type Nudge = Int where -9 <= it <= 9

test "a ribbon covers what's under the pen, and nothing else" (
  start: Place,
  moves: [(Nudge, Nudge); 6],
) {
  var line: List<Point> = [start.point()], latitude = start.latitude, longitude = start.longitude
  for (up, right) in moves {
    latitude += up
    longitude += right
    line.push(at(F64(latitude), F64(longitude)))
  }

  patches = ribbon(line, 0.1)
  for probe in circle(line[3], 0.04) + circle(line[3], 0.07) + circle(line[6], 0.06) {
    away = distance_to(line, probe)

    // The pen's round edge is made of straight steps, which may be out by 4%.
    if not away.is_near(0.05, 0.002) { expect covers(patches, probe) == (away < 0.05) }
  }
}

test "a ribbon right round the ball has no gaps" {
  patches = ribbon([at(0.0, 0.0), at(0.0, 120.0), at(0.0, 240.0), at(0.0, 0.0)], 0.02)
  for degrees in 0..360 { expect covers(patches, at(0.5, F64(degrees))) }
  expect not covers(patches, at(0.7, 30.0))
}

test "a line that goes nowhere is a dot" {
  patches = ribbon([sphere.front, sphere.front], 0.1)
  expect covers(patches, at(2.7, 0.0)) and not covers(patches, at(3.0, 0.0))
}

test "a line that doubles back has a round tip" {
  expect covers(ribbon([at(0.0, 0.0), at(-1.0, 0.0), at(0.0, 0.0)], 0.1), at(-3.3, 0.1))
}

test "a line can join opposite points" {
  expect covers(ribbon([sphere.front, -sphere.front], 0.1), at(1.0, 180.0))
}

test "any loop's patch stays within half of the ball" (first: Place, rest: List<Place>) {
  patch = inside([first.point()] + rest.map(place => place.point()))
  expect patch.spread <= widest_spread + 1e-9
  expect patch.outline.all(point => sphere.distance(point, patch.center) <= patch.spread + 1e-9)
}

// How far a filling's outline is from the point of its loop that it misses by most.
fn shortfall(corners: [Point]) -> F64 {
  outline = inside(corners).outline
  border = sphere.in_short_steps(corners + [corners[0]])
  border.map(point => distance_to(outline, point)).max() else pi
}

// A place on the half of the ball that's in view. Beyond the rim, a stroke follows the rim.
fn in_view(place: Place) -> Point {
  at(F64(place.latitude).clamp(-89.99, 89.99), F64(place.longitude).clamp(-89.99, 89.99))
}

// The finest pen covers 0.0024 to each side of its line.
test "a loop that's all in view is filled as far as the pen's line, and not round the back" (
  places: [Place; 5],
) {
  corners = places.map(in_view)
  expect shortfall(corners) <= 0.002
  expect not covers([inside(corners)], -sphere.front)
}

test "a loop that's within 89 degrees of some point is filled right up to its line" (
  middle: Place,
  places: [Place; 5],
) {
  center = middle.point()
  corners = places.map(place => {
    heading = veer(sphere.across(center), center, F64(place.longitude).to_radians())
    sphere.walk(center, heading, F64(min(90 - place.latitude, 89)).to_radians())
  })

  expect shortfall(corners) <= 1e-9
}

// Rings stopped at 1.45 before there were belts, and were filled as any other loop is.
test "a ring that was saved before there were belts has the filling that it had" (center: Place) {
  radius = each(0.0, 0.01, 0.62, 1.45)
  expect disc(center.point(), radius).outline == inside(circle(center.point(), radius)).outline
}

test "the eraser finds a filling that reaches the rim, and nothing opposite it" {
  filling = inside([at(0.0, 0.0), at(-30.0, -90.0), at(-30.0, 90.0), at(60.0, 90.0), at(90.0, 0.0)])
  expect filling.touches(at(15.0, 89.5), 0.02) and not filling.touches(-at(15.0, 89.5), 0.02)
}
