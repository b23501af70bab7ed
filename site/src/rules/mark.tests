import json
import math { pi }

import ./design { Shape }
import ./places { Place, at, covers }
import ./solid { Solid }

// The octahedron has a mirror at every 45 degrees of longitude.
const octahedron = Symmetry { solid: :octahedron }

fn stroke_of(shape: Shape, is_filled: Bool = false) -> Stroke {
  Stroke { shape, color: :gold, width: 0.02, reach: 0.05, is_filled }
}

fn has_ink(mark: Mark, point: Point) -> Bool {
  mark.copies.any(motion => covers(mark.ink().map(it => it.moved(motion)), point))
}

test "a line that stops short of two mirrors joins its copies in a ring" {
  stroke = stroke_of(:line([at(70.0, 6.0), at(70.0, 39.0)]))
  snapped = Mark(stroke, octahedron)
  loose = Mark(Stroke { ..stroke, reach: 0.0 }, octahedron)
  for longitude in 0..360 by 45 {
    joint = at(70.1, F64(longitude))
    expect has_ink(snapped, joint) and has_ink(snapped, -joint)
    expect not has_ink(loose, joint)
  }
}

test "a line with both ends near one mirror lies along it, and has half the copies" {
  expect Mark(stroke_of(:line([at(70.0, 3.0), at(55.0, -2.0)])), octahedron).copies.size == 24
}

test "without mirrors, a line's ends stay where they were drawn" {
  ends: List<Point> = [at(70.0, 3.0), at(55.0, -2.0)]
  anchors =
    anchors_of(stroke_of(:line([ends[0], ends[1]])), Symmetry { ..octahedron, has_mirrors: false })
  expect sphere.is_same(anchors[0], ends[0]) and sphere.is_same(anchors[1], ends[1])
}

test "a filled line between two mirrors fills the star that it makes" {
  shape = Shape.line([at(60.0, 1.0), at(75.0, 44.0)])
  expect not has_ink(Mark(stroke_of(shape), octahedron), at(85.0, 100.0))
  star = Mark(stroke_of(shape, is_filled: true), octahedron)
  expect has_ink(star, at(85.0, 100.0)) and has_ink(star, at(65.0, 91.0))
  expect not has_ink(star, at(70.0, 134.0))
}

test "a filled line that returns to its mirror fills only its own bulge" {
  petal = Mark(
    stroke_of(:line([at(75.0, 1.0), at(65.0, 15.0), at(55.0, 1.0)]), is_filled: true),
    octahedron,
  )
  expect has_ink(petal, at(65.0, 7.0)) and has_ink(petal, at(65.0, -7.0))
  expect not has_ink(petal, at(82.0, 3.0))
}

test "a ring near a corner is centered on it, and drawn once for each corner" {
  ring = Mark(stroke_of(:ring(at(88.0, 20.0), 10.0.to_radians())), octahedron)
  expect ring.copies.size == 6
  expect has_ink(ring, at(-80.0, 200.0)) and not has_ink(ring, at(85.0, 0.0))
}

test "a design reads back as it was written, and a point off the ball is refused" {
  ball = Design { symmetry: octahedron, paper: :pine, strokes: [stroke_of(:dot(sphere.top))] }
  text = json.encode(ball)
  expect json.try_decode<Design>(text) == ball
  expect json.try_decode<Design>(text.replace("1", "0")) is none
}

fn belt(center: Point, is_filled: Bool = false) -> Stroke {
  stroke_of(:ring(center, pi / 2.0), is_filled: is_filled)
}

test "a belt reads back exactly, and a ring that's any larger is refused" {
  ball = Design { symmetry: octahedron, paper: :pine, strokes: [belt(sphere.top)] }
  text = json.encode(ball)
  expect json.try_decode<Design>(text) == ball
  larger = each("1.5707963267948968", "1.571", "3")
  expect json.try_decode<Design>(text.replace("1.5707963267948966", larger)) is none
}

// The line reaches 0.01 to each side.
test "a belt is as far from its center as from the opposite point, and fills its center's half" (
  center: Place,
  symmetry: Symmetry,
  is_filled: Bool,
) {
  stroke = belt(center.point(), is_filled: is_filled)
  (ink, snapped) = (Mark(stroke, symmetry).ink(), anchors_of(stroke, symmetry)[0])
  for past_line in [-1.5, -0.7, -0.0101, -0.0099, 0.0, 0.0099, 0.0101, 0.7, 1.5] {
    is_inked = past_line.abs() < 0.01 or (is_filled and past_line < 0.0)
    for point in patch.circle(snapped, pi / 2.0 + past_line) {
      expect covers(ink, point) == is_inked
      expect ink.any(it => it.touches(point, 0.0)) == is_inked
    }
  }
}

fn copy_counts(stroke: Stroke, has_mirrors: Bool) -> List<Int> {
  Solid.all.map(solid => Mark(stroke, Symmetry { solid, has_mirrors }).copies.size)
}

// Every solid but the tetrahedron has its corners in opposite pairs.
test "opposite corners share a belt, but not a filled one, or a ring that's nearly one" {
  has_mirrors = each(true, false)
  expect copy_counts(belt(sphere.top), has_mirrors) == [4, 4, 3, 10, 6]
  expect copy_counts(belt(sphere.top, is_filled: true), has_mirrors) == [4, 8, 6, 20, 12]
  expect copy_counts(stroke_of(:ring(sphere.top, 1.57)), has_mirrors) == [4, 8, 6, 20, 12]
}

// With their mirrors, the same four solids take every point to its opposite.
test "a belt in no special place has a copy for every motion, or for every two" {
  stroke = Stroke { ..belt(at(20.0, 20.0)), reach: 0.0 }
  expect copy_counts(stroke, false) == [12, 24, 24, 60, 60]
  expect copy_counts(stroke, true) == [24, 24, 24, 60, 60]
}

test "each circle that a motion takes a belt to is drawn just once" (
  center: Place,
  symmetry: Symmetry,
) {
  stroke = belt(center.point())
  (mark, snapped) = (Mark(stroke, symmetry), anchors_of(stroke, symmetry)[0])
  line = patch.circle(snapped, pi / 2.0)
  for motion in symmetry.motions() {
    pole = motion.apply(snapped)
    expect mark.copies.count(kept => line.all(it => kept.apply(it).dot(pole).abs() < 1e-9)) == 1
  }
}

test "a filled belt's copies cover the ball" (center: Place, symmetry: Symmetry, probe: Place) {
  expect has_ink(Mark(belt(center.point(), is_filled: true), symmetry), probe.point())
}

test "a star is found by its filling, in any copy" {
  star = Mark(stroke_of(:line([at(60.0, 1.0), at(75.0, 44.0)]), is_filled: true), octahedron)
  expect find_at([star], at(-85.0, 100.0), 0.001) == 0
  expect find_at([star], at(70.0, 134.0), 0.001) is none
}

// Lines between hubs have the most copies whose points coincide.
test "a copy that's left out would have added no ink" {
  symmetry = Symmetry { solid: each(Solid.all), has_mirrors: each(true, false) }
  tile = symmetry.solid.tile()
  start = each(tile.corner, tile.edge, tile.face)
  for finish in symmetry.hubs() {
    mark = Mark(stroke_of(:line([start, finish]), is_filled: true), symmetry)
    for patch in mark.ink() {
      if not patch.touches(patch.center, 0.0) { continue }
      expect symmetry.motions()
        .all(motion => find_at([mark], motion.apply(patch.center), 0.001) == 0)
    }
  }
}

test "a line from the top to the bottom has a copy for each way round" {
  expect Mark(stroke_of(:line([sphere.top, -sphere.top])), octahedron).copies.size == 3 * 4
}
