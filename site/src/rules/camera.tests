import ./patch
import ./places { Place, surrounds_origin }

test "a large disc shows just where it's on the near side" (center: Place, probe: Place) {
  point = probe.point()
  away = sphere.distance(center.point(), point)
  radius = each(1.3, patch.widest_spread)
  if point.z < 0.1 or away.is_near(radius, 0.02) { return }
  seen = near_side(patch.inside(patch.circle(center.point(), radius)).outline)
  expect surrounds_origin(seen.map(it => (it.x - point.x, it.y - point.y))) == (away < radius)
}

test "the ball tilts no further than to show its top" {
  var camera = Camera {}
  camera.turn_by(1.0, 5.0)
  expect sphere.is_same(camera.motion().apply(sphere.top), sphere.front)
}
