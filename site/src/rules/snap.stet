// Draws the ends of a line onto the mirrors that they're near, so that its copies join.
import ./design { Reach, Spot }
import ./sphere { Point, is_unit }
import ./symmetry { Symmetry }

part proofs/snap

// How far a point is from a mirror's plane.
fn gap(point: Point, mirror: Point) -> F64 { point.dot(mirror).abs() }

pub fn is_on(point: Point, mirror: Point) -> Bool { gap(point, mirror) < 1e-9 }

// The position of the nearest mirror, if that's within reach. The earlier one wins a tie.
fn nearest_mirror(point: Point, mirrors: [Point], reach: F64) -> Int? {
  claim match result {
    some(chosen) =>
      0 <= chosen < mirrors.size and is_nearest(mirrors[chosen], point, mirrors, reach)
    none => is_out_of_reach(point, mirrors, reach)
  }

  var nearest: Int? = none, least = reach
  for i, mirror in mirrors {
    invariant match nearest {
      some(chosen) => 0 <= chosen < i
        and identical(least, gap(point, mirrors[chosen]))
        and is_nearest(mirrors[chosen], point, mirrors[..i], reach)
      none => is_out_of_reach(point, mirrors[..i], reach)
    }

    away = gap(point, mirror)
    if away <= reach and (nearest is none or away < least) {
      nearest = i
      least = away
    }
  }

  nearest
}

// Where the end of a line goes.
pub fn end(point: Point, mirrors: [Point], reach: F64) -> Point {
  claim is_snapped(point, result, mirrors, reach)

  nearest = nearest_mirror(point, mirrors, reach) else return point
  sphere.toward(drop_onto(mirrors[nearest], point))
}

// Snaps both ends of a line. The points between them share the move, so that it leaves no kink.
pub fn line(points: [Point], mirrors: [Point], reach: F64) -> List<Point> {
  require points.size >= 2
  claim result.size == points.size
  claim is_snapped(points[0], result[0], mirrors, reach)
  claim is_snapped(points[points.size - 1], result[points.size - 1], mirrors, reach)

  last = points.size - 1
  (start, finish) = (end(points[0], mirrors, reach), end(points[last], mirrors, reach))
  length = sphere.length_of(points)
  var snapped: List<Point> = [start], covered = 0.0
  for i in 1..last {
    covered += sphere.distance(points[i - 1], points[i])
    share = if length > 0.0 { covered / length } else { 0.0 }
    snapped.push(sphere.toward(points[i] + (start - points[0]).mix(finish - points[last], share)))
  }

  snapped.push(finish)
  snapped
}

// Where the center of a dot or a ring goes. Nobody could hit a hub exactly, so one that's within
// reach comes before the mirrors that cross there.
pub fn center(point: Point, symmetry: Symmetry, reach: F64) -> Point {
  claim is_centered(point, result, symmetry, reach)

  hub = symmetry.hubs().first_where(it => sphere.distance(it, point) <= reach)
  hub else end(point, symmetry.mirrors(), reach)
}

// The nearest point of a mirror's plane.
fn drop_onto(mirror: Point, point: Point) -> Point {
  claim if is_unit(mirror) and is_unit(point) { gap(result, mirror) <= 1e-11 }

  point - mirror * point.dot(mirror)
}

// What someone who's drawing relies on, whichever mirror is chosen: an end that moves at all lands
// on a mirror, and isn't carried much further than the reach.
pub proof fn lands_nearby(spot: Spot, mirrors: [Point], reach: Reach, after: Point) {
  spec before = sphere.toward(spot)

  require every mirror in mirrors { is_unit(mirror) }
  require is_snapped(before, after, mirrors, reach)

  claim identical(after, before)
    or any mirror in mirrors { has_landed(before, after, mirror, reach) }

  toward_is_unit(spot)
  prove every mirror in mirrors {
    if gap(before, mirror) <= reach {
      has_landed(before, sphere.toward(drop_onto(mirror, before)), mirror, reach)
    }
  } by {
    drop_lands(before, mirror, reach)
  }
}

spec fn has_landed(before: Point, after: Point, mirror: Point, reach: F64) -> Bool {
  is_on(after, mirror)
    and gap(after, mirror) <= 1e-10
    and (after - before).length() <= 1.01 * reach + 2e-5
}

// The rule for an end: it stays where it is, unless it can drop onto the nearest mirror.
pub spec fn is_snapped(before: Point, after: Point, mirrors: [Point], reach: F64) -> Bool {
  if is_out_of_reach(before, mirrors, reach) { return identical(after, before) }
  any mirror in mirrors {
    is_nearest(mirror, before, mirrors, reach)
      and identical(after, sphere.toward(drop_onto(mirror, before)))
  }
}

// The rule for a center: it goes to a hub that's within reach, or else follows the rule for an end.
pub spec fn is_centered(before: Point, after: Point, symmetry: Symmetry, reach: F64) -> Bool {
  if every hub in symmetry.hubs() { not (sphere.distance(hub, before) <= reach) } {
    return is_snapped(before, after, symmetry.mirrors(), reach)
  }

  any hub in symmetry.hubs() {
    sphere.distance(hub, before) <= reach and identical(after, hub)
  }
}

spec fn is_nearest(mirror: Point, point: Point, mirrors: [Point], reach: F64) -> Bool {
  gap(point, mirror) <= reach
    and every other in mirrors { not (gap(point, other) < gap(point, mirror)) }
}

spec fn is_out_of_reach(point: Point, mirrors: [Point], reach: F64) -> Bool {
  every mirror in mirrors { not (gap(point, mirror) <= reach) }
}
