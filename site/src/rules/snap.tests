import ./places { Place, at }
import ./solid { Solid }

// The octahedron has a mirror at every 45 degrees of longitude, and one round the equator.
const octahedron = Symmetry { solid: :octahedron }
const three_degrees = 0.0523

test "an end within reach of one mirror drops straight onto it" {
  expect sphere.is_same(end(at(2.9, 20.0), octahedron.mirrors(), three_degrees), at(0.0, 20.0))
}

test "an end that's just out of reach stays where it is" {
  expect end(at(3.1, 20.0), octahedron.mirrors(), three_degrees) == at(3.1, 20.0)
}

test "an end within reach of two mirrors goes to the nearer, and not to their crossing" {
  expect sphere.is_same(end(at(1.0, 43.0), octahedron.mirrors(), three_degrees), at(0.0, 43.0))
  expect sphere.distance(end(at(2.0, 44.0), octahedron.mirrors(), three_degrees), at(2.0, 45.0))
    < 1e-4
}

test "the earlier mirror wins a tie" {
  expect nearest_mirror(sphere.top, [sphere.east, sphere.front], 0.1) == 0
}

test "the middle of a line takes its share of the move" {
  snapped =
    line([at(2.0, 30.0), at(6.0, 30.0), at(18.0, 30.0)], octahedron.mirrors(), three_degrees)
  expect sphere.distance(snapped[1], at(4.5, 30.0)) < 1e-3
}

test "a center goes to a hub within reach, or else to a mirror" {
  expect sphere.is_same(center(at(1.0, 43.0), octahedron, three_degrees), at(0.0, 45.0))
  expect sphere.is_same(center(at(1.0, 41.0), octahedron, three_degrees), at(0.0, 41.0))
}

test "a snapped end meets its own reflection, and hasn't moved far" (place: Place, solid: Solid) {
  mirrors = Symmetry { solid }.mirrors()
  nearest = nearest_mirror(place.point(), mirrors, 0.1) else return
  snapped = end(place.point(), mirrors, 0.1)
  expect sphere.is_same(sphere.reflection(mirrors[nearest]).apply(snapped), snapped)
  expect sphere.distance(place.point(), snapped).sin() <= 0.1
}

test "a snapped center is on the nearest mirror, even at a hub" (place: Place, solid: Solid) {
  symmetry = Symmetry { solid }
  nearest = nearest_mirror(place.point(), symmetry.mirrors(), 0.1) else return
  expect gap(center(place.point(), symmetry, 0.1), symmetry.mirrors()[nearest]) < 1e-12
}

test "a point that's a hair off a mirror isn't on it" {
  expect is_on(at(1e-8, 20.0), sphere.top) and not is_on(at(1e-7, 20.0), sphere.top)
}
