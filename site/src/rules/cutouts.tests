// Each piece is compared with the ball itself, at the place where it's glued.
import extra/space { Mat3 }

import ./design { Color }
import ./mark { Mark }
import ./patch
import ./patterns { Pattern }
import ./places { Place, at, covers, is_filled, is_near_outline }
import ./sphere { Point }

// A berry filling, and on top of it a wide gold line.
fn marks_through(corners: [Place]) -> List<Mark> {
  line = corners.map(place => place.point())
  [
    Mark { color: :berry, patches: [patch.inside(line)], copies: [Mat3.identity()] },
    Mark { color: :gold, patches: patch.ribbon(line, 0.2), copies: [Mat3.identity()] },
  ]
}

fn is_inside(cutout: Cutout, spot: Flat) -> Bool {
  is_filled([cutout.edge], spot) and (cutout.hole.is_empty() or not is_filled([cutout.hole], spot))
}

fn ink_at(cutout: Cutout, spot: Flat) -> Color? {
  cutout.blots.last_where(blot => is_filled(blot.loops, spot))?.color
}

// Whether the paper has the ball's ink, give or take 0.05 mm on a ball of 80 mm.
fn shows(cutout: Cutout, spot: Flat, marks: [Mark], point: Point) -> Bool {
  drawn = marks.last_where(mark => covers(mark.patches, point))?.color
  ink_at(cutout, spot) == drawn
    or marks.any(mark => mark.patches.any(it => is_near_outline(it, point, 0.00125)))
}

fn width_at(chosen: Plan, y: F64) -> F64 {
  chosen.size.circumference() / F64(chosen.strip_count) * (y / chosen.size.radius()).cos()
}

// Whether a strip should reach this height.
fn is_on_strips(chosen: Plan, y: F64) -> Bool {
  radius = chosen.size.radius()
  past_rim = y.abs() - 70.0.to_radians() * radius
  not is_in_neck(chosen, y / radius)
    and (not chosen.has_caps or past_rim < F64(chosen.overlap_halves) / 2.0)
}

fn is_in_neck(chosen: Plan, latitude: F64) -> Bool {
  latitude > 0.0 and 2.0 * chosen.size.radius() * latitude.cos() < F64(chosen.neck)
}

// The point that a strip covers at this height, so far from its left edge.
fn under(chosen: Plan, position: Int, y: F64, from_left: F64) -> Point {
  strips_along = F64(position) + from_left / width_at(chosen, y)
  at(
    (y / chosen.size.radius()).to_degrees(),
    360.0 * strips_along / F64(chosen.strip_count) - 180.0,
  )
}

test "joined strips show the ball, and so does any gap of under 0.3 mm" (
  any_plan: Plan,
  corners: [Place; 4],
) {
  chosen = Plan { ..any_plan, overlap_halves: 0 }
  marks = marks_through(corners)
  cutout = joined(gores.unwrap(marks, chosen.strip_count), 2, 5, chosen)
  pitch = width_at(chosen, 0.0)
  for degrees in [-68.0, -30.0, -14.3, -5.1, -2.2, 1.3, 4.4, 9.3, 20.1, 47.0, 68.0] {
    y = degrees.to_radians() * chosen.size.radius()
    width = width_at(chosen, y)
    for position in 2..5 {
      left = F64(position - 2) * pitch - width / 2.0
      for from_left in [0.02, width * 0.4, width - 0.02] {
        spot = vec2(left + from_left, y)
        expect is_inside(cutout, spot)
        expect shows(cutout, spot, marks, under(chosen, position, y, from_left))
      }

      gap = vec2(left + (width + pitch) / 2.0, y)
      if position < 4 and pitch - width < 0.3 {
        expect is_inside(cutout, gap)
          and shows(cutout, gap, marks, under(chosen, position, y, width))
      } else if pitch - width > 0.02 {
        expect not is_inside(cutout, gap) and ink_at(cutout, gap) is none
      }
    }
  }
}

type Flap = Int where 1 <= it <= 6

test "a loose strip shows the ball, and its flap shows the next strip" (
  any_plan: Plan,
  overlap_halves: Flap,
  corners: [Place; 4],
) {
  chosen = Plan { ..any_plan, overlap_halves }
  marks = marks_through(corners)
  strips = gores.unwrap(marks, chosen.strip_count)
  for position in [0, 3, chosen.strip_count - 1] {
    cutout = loose(strips, position, chosen)
    for degrees in [-88.0, -83.0, -68.0, -45.0, -5.1, 1.3, 20.1, 47.0, 68.0, 79.0, 86.0] {
      y = degrees.to_radians() * chosen.size.radius()
      width = width_at(chosen, y)
      whole = width + min(F64(overlap_halves) / 2.0, width)
      if not is_on_strips(chosen, y) {
        expect span_at(cutout, y) == 0.0
        continue
      }

      for from_left in [0.02, width - 0.02, width + 0.02, (width + whole) / 2.0, whole - 0.02] {
        spot = vec2(from_left - width / 2.0, y)
        expect is_inside(cutout, spot)
        expect shows(cutout, spot, marks, under(chosen, position, y, from_left))
      }

      expect [-0.02, whole + 0.02].all(it => not is_inside(cutout, vec2(it - width / 2.0, y)))
    }
  }
}

// Spots that are so many degrees from a cap's middle, and the points that they're glued to. Someone
// outside the ball is facing the pole, with the ball's east on their right.
fn round_cap(pole: Pole, chosen: Plan, distances: [F64]) -> List<(Flat, Point)> {
  center = if pole == :top { sphere.top } else { -sphere.top }
  (right, up) = (sphere.east, center.cross(sphere.east))
  distances.flat_map(degrees => {
    List.filled_by(15, step => {
      // None of these is right on a seam, where `is_filled` can't say which loop has the spot.
      bearing = (7.37 + 25.0 * F64(step)).to_radians()
      (x, y, away) = (bearing.cos(), bearing.sin(), degrees.to_radians())
      (vec2(x, y) * (away * chosen.size.radius()), sphere.walk(center, right * x + up * y, away))
    })
  })
}

test "a cap shows the ball from outside, at true distances, except for the neck" (
  any_plan: Plan,
  pole: Pole,
  corners: [Place; 4],
) {
  chosen = Plan { ..any_plan, has_caps: true }
  marks = marks_through(corners)
  cutout = cap(gores.unwrap(marks, chosen.strip_count), pole, chosen)
  expect round_cap(pole, chosen, [20.1]).all(((spot, _)) => not is_inside(cutout, spot))
  for (spot, point) in round_cap(pole, chosen, [0.4, 3.1, 7.7, 13.9, 14.6, 17.0, 19.9]) {
    expect shows(cutout, spot, marks, point)

    // The hole's edge is drawn in straight steps, which fall up to 0.003 mm short.
    if -0.003 < spot.length() - chosen.hole_radius() < 0.0 { continue }
    expect is_inside(cutout, spot) == not is_in_neck(chosen, point.y.asin())
  }
}

test "Peppermint's swirls turn the same way on both caps as on the ball" {
  chosen = Plan { overlap_halves: 4, has_caps: true, neck: 14 }
  marks = mark.all_of(Pattern.peppermint.design())
  spread_out = marks.map(it => {
    patches = it.copies.flat_map(motion => it.ink().map(part => part.moved(motion)))
    Mark { color: it.color, patches, copies: [Mat3.identity()] }
  })

  pole = each(Pole.all)
  cutout = cap(gores.unwrap(marks, 12), pole, chosen)
  seen = round_cap(pole, chosen, [11.0, 15.0, 19.0])
  expect seen.all(((spot, point)) => shows(cutout, spot, spread_out, point))

  // No turn of the cap would make its mirror image pass.
  for degrees in 0..72 by 3 {
    mirror = vec2(F64(degrees).to_radians().cos(), F64(degrees).to_radians().sin())
    expect seen.any(((spot, _)) => {
      ink_at(cutout, spot) != ink_at(cutout, spot - mirror * (2.0 * spot.dot(mirror)))
    })
  }
}

fn blank(part: Part, chosen: Plan) -> Cutout {
  Cutout(part, gores.unwrap([], chosen.strip_count), chosen)
}

// From the first place where a level line meets the edge to the last.
fn span_at(cutout: Cutout, y: F64) -> F64 {
  var crossings = List<F64>()
  for i, from in cutout.edge {
    to = cutout.edge[(i + 1) % cutout.edge.size]
    if (from.y <= y) != (to.y <= y) {
      crossings.push(from.mix(to, (y - from.y) / (to.y - from.y)).x)
    }
  }

  (crossings.max() else 0.0) - (crossings.min() else 0.0)
}

// A ruler shows lengths to a tenth of a millimeter at best.
fn tenths(lengths: [F64]) -> Text { lengths.map(it => it.to_fixed(1)).join(" ") }

test "with an overlap of 2, a strip and its flap narrow from 22.9 mm to 1.9" {
  cutout = blank(:loose(4), Plan { overlap_halves: 4 })
  expect tenths([0.0, 42.0, 61.0].map(y => span_at(cutout, y))) == "22.9 12.4 1.9"
}

// How far a piece goes above the equator, and below it.
fn extent(cutout: Cutout) -> List<F64> {
  (least, most) = cutout.bounds()
  [most.y, -least.y]
}

test "with a neck of 14, a strip ends in a level edge" {
  cutout = blank(:joined(0, 1), Plan { neck: 14 })
  expect tenths(extent(cutout) + [span_at(cutout, extent(cutout)[0] - 1e-6)]) == "55.8 62.8 3.7"
}

// The width of a strip and its flap, its extent up and down, each cap's width, and each one's hole.
fn measured(chosen: Plan) -> Text {
  strip = blank(:loose(0), chosen)
  caps = Pole.all.map(pole => blank(:cap(pole), chosen))
  holes = caps.map(it => 2.0 * (it.hole.first()?.length() else 0.0))
  tenths([span_at(strip, 0.0)] + extent(strip) + caps.map(it => span_at(it, 1e-6)) + holes)
}

test "with caps, the pieces have their true sizes on a usual, a small and a large ball" {
  usual = Plan { overlap_halves: 4, has_caps: true, neck: 14 }
  expect measured(usual) == "22.9 50.9 50.9 27.9 27.9 14.1 0.0"
  expect sheets.all_for(usual).size == 2
  small = Plan { size: :across(30), strip_count: 24, overlap_halves: 6, has_caps: true, neck: 7 }
  expect measured(small) == "6.9 20.0 21.3 10.5 10.5 7.1 0.0"
  large = Plan { size: :across(150), strip_count: 8, overlap_halves: 6, has_caps: true }
  expect measured(large) == "61.9 94.6 94.6 52.4 52.4 0.0 0.0"
}

test "each piece fits its berth, and a tag is outside the picture, with its number on it" (
  chosen: Plan,
) {
  for sheet in sheets.all_for(chosen) {
    for berth in sheets.berths(sheet, chosen) {
      cutout = blank(berth.part, chosen)
      (least, most) = cutout.bounds()
      expect 1000.0 * (most.x - least.x) <= F64(berth.width) + 1e-6
      expect 1000.0 * (most.y - least.y) <= F64(berth.height) + 1e-6
      :loose(position) = berth.part else continue
      expect cutout.labels.map(it => it.text) == ["{position + 1}"]
      for corner in [vec2(-2.1, 0.0), vec2(2.1, 2.4)] {
        spot = cutout.labels[0].foot + corner
        expect is_filled([cutout.tag], spot) and not is_inside(cutout, spot)
      }
    }
  }
}
