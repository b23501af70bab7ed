// Follows the rounding of an end as it drops onto a mirror.
part of snap

proof fn toward_is_unit(direction: Spot) {
  claim is_unit(sphere.toward(direction))

  prove direction.x * direction.x <= 1.02
  prove direction.y * direction.y <= 1.02
  prove direction.z * direction.z <= 1.02
  prove direction.x.abs() <= 1.02
  prove direction.y.abs() <= 1.02
  prove direction.z.abs() <= 1.02
  prove 0.99 <= direction.length() <= 1.01
}

proof fn drop_lands(point: Point, mirror: Point, reach: Reach) {
  require is_unit(point), is_unit(mirror), gap(point, mirror) <= reach

  spec dropped = drop_onto(mirror, point)
  spec after = sphere.toward(dropped)
  claim has_landed(point, after, mirror, reach)

  // These are the sine and the cosine of the angle that the point moves through.
  spec sine = point.dot(mirror)
  spec cosine = dropped.length()
  prove (dropped.length_squared() - (1.0 - sine * sine)).abs() <= 1e-11
  prove 0.99 <= cosine <= 1.01
  prove (after.dot(mirror) * cosine - dropped.dot(mirror)).abs() <= 1e-12
  prove gap(after, mirror) <= 1e-10
  prove (dropped.dot(point) - dropped.length_squared()).abs() <= 1e-11
  prove (after.dot(point) - cosine).abs() <= 2e-11
  prove is_unit(after)
  chord_squared(after, point, cosine)
  root_completes(sine, dropped.length_squared())
  chord_is_short(sine, cosine, (after - point).length(), reach)
}

// The law of cosines.
proof fn chord_squared(a: Point, b: Point, cosine: F64) {
  require is_unit(a), is_unit(b), 0.99 <= cosine <= 1.01, (a.dot(b) - cosine).abs() <= 2e-11

  spec chord = (a - b).length()
  claim 0.0 <= chord <= 4.0
  claim (chord * chord - (2.0 - 2.0 * cosine)).abs() <= 1e-10
}

proof fn root_completes(sine: F64, rest: F64) {
  require sine.abs() <= 1.0, 0.9 <= rest <= 1.1, (rest - (1.0 - sine * sine)).abs() <= 1e-11
  claim (sine * sine + rest.sqrt() * rest.sqrt() - 1.0).abs() <= 2e-11
}

// A small angle's chord is hardly longer than its sine.
proof fn chord_is_short(sine: F64, cosine: F64, chord: F64, reach: Reach) {
  require sine.abs() <= reach, 0.99 <= cosine <= 1.01, 0.0 <= chord <= 4.0
  require (sine * sine + cosine * cosine - 1.0).abs() <= 2e-11
  require (chord * chord - (2.0 - 2.0 * cosine)).abs() <= 1e-10
  claim chord <= 1.01 * reach + 2e-5

  prove sine * sine <= reach * reach + 1e-15
  prove (1.0 - cosine) * (1.0 + cosine) <= reach * reach + 3e-11
  prove (1.0 - cosine) * 1.99 <= reach * reach + 4e-11 by { cases cosine < 1.0 }
  prove chord * chord <= 1.02 * reach * reach + 2e-10

  spec limit = 1.01 * reach + 2e-5
  prove chord * chord + 1e-10 <= limit * limit
}
