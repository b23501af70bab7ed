// Each piece is compared with the ball itself, at the place where the ticket says that it's glued.
import extra/space { Mat3 }

import ./design { Color }
import ./mark { Mark }
import ./patch
import ./places { Place, at, covers, is_filled, is_near_outline, surrounds_origin }
import ./sphere { Point }

// A berry filling, and on top of it a wide gold line.
fn marks_through(corners: [Place]) -> List<Mark> {
  line = corners.map(place => place.point())
  [
    Mark { color: :berry, patches: [patch.inside(line)], copies: [Mat3.identity()] },
    Mark { color: :gold, patches: patch.ribbon(line, 0.2), copies: [Mat3.identity()] },
  ]
}

fn is_inside(cutout: Cutout, spot: Flat) -> Bool {
  surrounds_origin(cutout.edge.map(it => (it.x - spot.x, it.y - spot.y)))
}

fn ink_at(cutout: Cutout, spot: Flat) -> Color? {
  cutout.blots.last_where(blot => is_filled(blot.loops, spot))?.color
}

// Whether the paper has the ball's ink, give or take 0.05 mm on a ball of 80 mm.
fn shows(cutout: Cutout, spot: Flat, marks: [Mark], point: Point) -> Bool {
  drawn = marks.last_where(mark => covers(mark.patches, point))?.color
  ink_at(cutout, spot) == drawn
    or marks.any(mark => mark.patches.any(it => is_near_outline(it, point, 0.00125)))
}

fn width_at(chosen: Plan, y: F64) -> F64 {
  chosen.size.circumference() / F64(chosen.strip_count) * (y / chosen.size.radius()).cos()
}

// Whether a strip should reach this height.
fn is_on_strips(chosen: Plan, y: F64) -> Bool {
  radius = chosen.size.radius()
  y < 0.0 or 2.0 * radius * (y / radius).cos() > F64(chosen.neck)
}

// The point that a strip covers at this height, so far from its left edge.
fn under(chosen: Plan, position: Int, y: F64, from_left: F64) -> Point {
  strips_along = F64(position) + from_left / width_at(chosen, y)
  at(
    (y / chosen.size.radius()).to_degrees(),
    360.0 * strips_along / F64(chosen.strip_count) - 180.0,
  )
}

test "joined strips show the ball, and so does any gap of under 0.3 mm" (
  any_plan: Plan,
  corners: [Place; 4],
) {
  chosen = Plan { ..any_plan, overlap_halves: 0 }
  marks = marks_through(corners)
  cutout = joined(gores.unwrap(marks, chosen.strip_count), 2, 5, chosen)
  pitch = width_at(chosen, 0.0)
  for degrees in [-68.0, -30.0, -14.3, -5.1, -2.2, 1.3, 4.4, 9.3, 20.1, 47.0, 68.0] {
    y = degrees.to_radians() * chosen.size.radius()
    width = width_at(chosen, y)
    for position in 2..5 {
      left = F64(position - 2) * pitch - width / 2.0
      for from_left in [0.02, width * 0.4, width - 0.02] {
        spot = vec2(left + from_left, y)
        expect is_inside(cutout, spot)
        expect shows(cutout, spot, marks, under(chosen, position, y, from_left))
      }

      gap = vec2(left + (width + pitch) / 2.0, y)
      if position < 4 and pitch - width < 0.3 {
        expect is_inside(cutout, gap)
          and shows(cutout, gap, marks, under(chosen, position, y, width))
      } else if pitch - width > 0.02 {
        expect not is_inside(cutout, gap) and ink_at(cutout, gap) is none
      }
    }
  }
}

type Flap = Int where 1 <= it <= 6

test "a loose strip shows the ball, and its flap shows the next strip" (
  any_plan: Plan,
  overlap_halves: Flap,
  corners: [Place; 4],
) {
  chosen = Plan { ..any_plan, overlap_halves }
  marks = marks_through(corners)
  strips = gores.unwrap(marks, chosen.strip_count)
  for position in [0, 3, chosen.strip_count - 1] {
    cutout = loose(strips, position, chosen)
    for degrees in [-88.0, -83.0, -68.0, -45.0, -5.1, 1.3, 20.1, 47.0, 68.0, 79.0, 86.0] {
      y = degrees.to_radians() * chosen.size.radius()
      width = width_at(chosen, y)
      whole = width + min(F64(overlap_halves) / 2.0, width)
      if not is_on_strips(chosen, y) {
        expect span_at(cutout, y) == 0.0
        continue
      }

      for from_left in [0.02, width - 0.02, width + 0.02, (width + whole) / 2.0, whole - 0.02] {
        spot = vec2(from_left - width / 2.0, y)
        expect is_inside(cutout, spot)
        expect shows(cutout, spot, marks, under(chosen, position, y, from_left))
      }

      expect [-0.02, whole + 0.02].all(it => not is_inside(cutout, vec2(it - width / 2.0, y)))
    }
  }
}

fn blank(part: Part, chosen: Plan) -> Cutout {
  Cutout(part, gores.unwrap([], chosen.strip_count), chosen)
}

// From the first place where a level line meets the edge to the last.
fn span_at(cutout: Cutout, y: F64) -> F64 {
  var crossings = List<F64>()
  for i, from in cutout.edge {
    to = cutout.edge[(i + 1) % cutout.edge.size]
    if (from.y <= y) != (to.y <= y) {
      crossings.push(from.mix(to, (y - from.y) / (to.y - from.y)).x)
    }
  }

  (crossings.max() else 0.0) - (crossings.min() else 0.0)
}

// The ticket gives lengths to a tenth of a millimeter.
fn tenths(lengths: [F64]) -> Text { lengths.map(it => it.to_fixed(1)).join(" ") }

test "with an overlap of 2, a strip and its flap are as wide as the ticket says" {
  cutout = blank(:loose(4), Plan { overlap_halves: 4 })
  expect tenths([0.0, 42.0, 61.0].map(y => span_at(cutout, y))) == "22.9 12.4 1.9"
}

// How far a piece reaches above the equator, and below it.
fn reach(cutout: Cutout) -> List<F64> {
  (least, most) = cutout.bounds()
  [most.y, -least.y]
}

test "with a neck of 14, a strip ends in a level edge" {
  cutout = blank(:joined(0, 1), Plan { neck: 14 })
  expect tenths(reach(cutout) + [span_at(cutout, reach(cutout)[0] - 1e-6)]) == "55.8 62.8 3.7"
}

test "each piece fits its berth, and a tag is outside the picture, with its number on it" (
  chosen: Plan,
) {
  for sheet in sheets.all_for(chosen) {
    for berth in sheets.berths(sheet, chosen) {
      cutout = blank(berth.part, chosen)
      (least, most) = cutout.bounds()
      expect 1000.0 * (most.x - least.x) <= F64(berth.width) + 1e-6
      expect 1000.0 * (most.y - least.y) <= F64(berth.height) + 1e-6
      :loose(position) = berth.part else continue
      expect cutout.labels.map(it => it.text) == ["{position + 1}"]
      for corner in [vec2(-2.1, 0.0), vec2(2.1, 2.4)] {
        spot = cutout.labels[0].foot + corner
        expect is_filled([cutout.tag], spot) and not is_inside(cutout, spot)
      }
    }
  }
}
