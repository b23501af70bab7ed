import extra/space { Mat3 }

import ./design { Stroke }
import ./mark
import ./patch
import ./patterns { Pattern }
import ./places { Place, at, covers, is_filled, is_near_outline }
import ./symmetry { Symmetry }

fn strips_of(patches: [Patch], count: StripCount) -> List<Strip> {
  unwrap([Mark { color: :gold, patches, copies: [Mat3.identity()] }], count)
}

// The color of the paper that would be glued at this latitude and longitude.
fn glued_at(strips: [Strip], latitude: F64, longitude: F64) -> Color? {
  degrees_each = 360.0 / F64(strips.size)
  from_back = (longitude + 180.0).floor_mod(360.0)
  strip = (from_back / degrees_each).floor()
  y = latitude.to_radians()
  x = (from_back - (strip + 0.5) * degrees_each).to_radians() * y.cos()
  blot = try strips[strip.to_int_clamped()].blots.last_where(it => is_filled(it.loops, vec2(x, y)))
  blot.color
}

test "the strips have ink just where the ball does" (
  corners: [Place; 4],
  count: StripCount,
  has_filling: Bool,
) {
  line = corners.map(place => place.point())
  patches: List<Patch> = if has_filling { [patch.inside(line)] } else { patch.ribbon(line, 0.2) }
  strips = strips_of(patches, count)
  for latitude in [-89.0, -80.0, -45.0, 1.0, 50.0, 85.0, 89.5] {
    for longitude in [-179.9, -89.9, -0.1, 31.0, 100.3, 179.9] {
      point = at(latitude, longitude)
      agrees = (glued_at(strips, latitude, longitude) is not none) == covers(patches, point)

      // On a ball of 80 mm, this slack is a twentieth of a millimeter.
      expect agrees or patches.any(it => is_near_outline(it, point, 0.00125))
    }
  }
}

// Whether the strips agree with the ball just over 0.05 mm to each side of each step of an outline.
fn has_true_edges(patch: Patch, count: StripCount) -> Bool {
  strips = strips_of([patch], count)
  for i in 1..patch.outline.size {
    (from, to) = (patch.outline[i - 1], patch.outline[i])
    if sphere.distance(from, to) < 1e-6 { continue }
    for aside in [-0.00126, 0.00126] {
      point = sphere.toward(from.mix(to, 0.4937) + sphere.toward(from.cross(to)) * aside)
      (latitude, longitude) = (point.y.asin().to_degrees(), point.x.atan2(point.z).to_degrees())

      // Paper and ink follow a seam's curve in straight steps, which fall up to 0.004 mm short.
      strips_along = (longitude + 180.0) / 360.0 * F64(count)
      from_seam = (strips_along - strips_along.round()).abs() * tau / F64(count)
      if from_seam * latitude.to_radians().cos() < 0.00011 { continue }
      agrees = (glued_at(strips, latitude, longitude) is not none) == covers([patch], point)
      if not agrees and not is_near_outline(patch, point, 0.00125) { return false }
    }
  }

  true
}

test "the ink's edges are within 0.05 mm on a ball of 80 mm" (
  corners: [Place; 3],
  count: StripCount,
) {
  expect has_true_edges(patch.inside(corners.map(place => place.point())), count)
}

// This has an edge that grazes a seam.
expect has_true_edges(patch.inside([at(0.0, 180.0), at(85.0, -139.0), at(0.0, 24.0)]), 6)

test "a disc on a pole colors the tip of every strip, and a ring leaves the tips bare" {
  pole = each(1.0, -1.0)
  circle = patch.circle(sphere.top * pole, 20.0.to_radians())
  (disc, ring) = (strips_of([patch.inside(circle)], 12), strips_of(patch.ribbon(circle, 0.02), 12))
  for degrees in 7..360 by 30 {
    longitude = F64(degrees)
    expect [89.0, 70.2, 69.0, -89.0].map(it => glued_at(disc, it * pole, longitude) == :gold)
      == [true, true, false, false]
    expect [89.0, 70.2, 69.0, -89.0].map(it => glued_at(ring, it * pole, longitude) == :gold)
      == [false, true, false, false]
  }
}

test "a wide line beside a seam spills onto the next strip" {
  strips = strips_of(patch.ribbon([at(-20.0, 29.0), at(20.0, 29.0)], 4.0.to_radians()), 12)
  expect glued_at(strips, 0.0, 30.8) == :gold and glued_at(strips, 0.0, 31.2) is none
}

test "every pattern has the same colors on both sides of every seam" {
  strips = unwrap(mark.all_of(each(Pattern.all).design()), 8)
  for seam in 0..360 by 45 {
    for degrees in -88..88 by 7 {
      (latitude, longitude) = (F64(degrees) + 0.3, F64(seam))
      leaving = glued_at(strips, latitude, longitude - 0.01)

      // The two probes are a little apart, so the edge of a slanting line can pass between them.
      expect [-0.02, 0.02].any(
        rise => glued_at(strips, latitude + rise, longitude + 0.01) == leaving
      )
    }
  }
}

fn area_of(edge: [Flat]) -> F64 {
  var area = 0.0
  for i, corner in edge { area += corner.cross(edge[(i + 1) % edge.size]) / 2.0 }
  area
}

test "the strips add up to the ball's area" (count: StripCount) {
  expect (area_of(border(count)) * F64(count)).is_near(4.0 * pi, 0.005)
}

// The filling stops 0.0018 short of the middle of its line, which leaves out an area of 0.011.
test "a belt's filling takes half of the paper, on the side of its center" (
  center: Place,
  count: StripCount,
) {
  half = patch.disc(center.point(), pi / 2.0)
  strips = strips_of([half], count)
  var area = 0.0
  for corners in strips.flat_map(it => it.blots).flat_map(it => it.loops) {
    area += area_of(corners)
  }

  expect (area + 0.011).is_near(2.0 * pi, 0.005)
  expect has_true_edges(half, count)
}

fn filled_mark(line: [Point], symmetry: Symmetry) -> Mark {
  shape = design.line_through(line)
  Mark(Stroke { shape, color: :gold, width: 0.005, reach: 0.02, is_filled: true }, symmetry)
}

// The equator reflects each loop onto one that goes round the other way.
test "the copies of a filled figure 8 don't cancel" {
  line = [at(20.0, 0.0), at(10.0, 8.0), at(-10.0, -8.0), at(-20.0, 0.0)]
  strips = unwrap([filled_mark(line, Symmetry { solid: :octahedron })], 12)
  expect glued_at(strips, each(10.0, -10.0), each(3.0, -3.0)) == :gold
}

test "the strips have every copy of a filled line, and no other ink" (
  symmetry: Symmetry,
  bend: Place,
  count: StripCount,
) {
  tile = symmetry.solid.tile()
  ends = [tile.edge, tile.face].map(hub => sphere.halfway(tile.corner, hub))
  star = filled_mark([ends[0], sphere.toward(ends[0] + bend.point() * 0.4), ends[1]], symmetry)
  patches = star.copies.flat_map(motion => star.ink().map(it => it.moved(motion)))
  strips = unwrap([star], count)
  for latitude in [-89.0, -60.0, -25.0, -5.0, 20.0, 50.0, 80.0] {
    // None of these is right on a seam, where there's only the paper's edge to look at.
    for longitude in [-179.9, -110.0, -0.1, 31.0, 70.3, 140.1] {
      point = at(latitude, longitude)
      agrees = (glued_at(strips, latitude, longitude) == :gold) == covers(patches, point)
      expect agrees or patches.any(it => is_near_outline(it, point, 0.00125))
    }
  }
}

// The heights, on paper, at which an outline comes to one edge of a strip or leaves it.
fn heights_on_edge(strip: Strip, side: F64, count: StripCount) -> List<F64> {
  var heights = List<F64>()
  for corners in strip.blots.flat_map(blot => blot.loops) {
    is_on_edge = corners.map(it => it.x.is_near(side * pi / F64(count) * it.y.cos(), 1e-12))
    for i, corner in corners {
      (before, after) = ((i + corners.size - 1) % corners.size, (i + 1) % corners.size)
      if is_on_edge[i] and not (is_on_edge[before] and is_on_edge[after]) { heights.push(corner.y) }
    }
  }

  heights.sorted()
}

test "both edges of a slanting line leave each strip where they enter the next" (
  count: StripCount,
) {
  strips = strips_of(patch.ribbon(patch.circle(at(50.0, 17.0), 1.3), 0.03), count)
  for i, strip in strips {
    leaving = heights_on_edge(strip, 1.0, count)
    expect leaving.size >= 2 and leaving == heights_on_edge(strips[(i + 1) % count], -1.0, count)
  }
}
