// Each piece is compared with the ball itself, at the place where the ticket says that it's glued.
import extra/space { Mat3 }

import ./design { Color }
import ./mark { Mark }
import ./patch
import ./places { Place, at, covers, is_filled, is_near_outline, surrounds_origin }
import ./sphere { Point }

// A berry filling, and on top of it a wide gold line.
fn marks_through(corners: [Place]) -> List<Mark> {
  line = corners.map(place => place.point())
  [
    Mark { color: :berry, patches: [patch.inside(line)], copies: [Mat3.identity()] },
    Mark { color: :gold, patches: patch.ribbon(line, 0.2), copies: [Mat3.identity()] },
  ]
}

fn is_inside(cutout: Cutout, spot: Flat) -> Bool {
  surrounds_origin(cutout.edge.map(it => (it.x - spot.x, it.y - spot.y)))
}

fn ink_at(cutout: Cutout, spot: Flat) -> Color? {
  cutout.blots.last_where(blot => is_filled(blot.loops, spot))?.color
}

// Whether the paper has the ball's ink, give or take 0.05 mm on a ball of 80 mm.
fn shows(cutout: Cutout, spot: Flat, marks: [Mark], point: Point) -> Bool {
  drawn = marks.last_where(mark => covers(mark.patches, point))?.color
  ink_at(cutout, spot) == drawn
    or marks.any(mark => mark.patches.any(it => is_near_outline(it, point, 0.00125)))
}

fn width_at(chosen: Plan, y: F64) -> F64 {
  chosen.size.circumference() / F64(chosen.strip_count) * (y / chosen.size.radius()).cos()
}

// The point that a strip covers at this height, so far from its left edge.
fn under(chosen: Plan, position: Int, y: F64, from_left: F64) -> Point {
  strips_along = F64(position) + from_left / width_at(chosen, y)
  at(
    (y / chosen.size.radius()).to_degrees(),
    360.0 * strips_along / F64(chosen.strip_count) - 180.0,
  )
}

test "joined strips show the ball, and so does any gap of under 0.3 mm" (
  chosen: Plan,
  corners: [Place; 4],
) {
  marks = marks_through(corners)
  cutout = joined(gores.unwrap(marks, chosen.strip_count), 2, 5, chosen)
  pitch = width_at(chosen, 0.0)
  for degrees in [-68.0, -30.0, -14.3, -5.1, -2.2, 1.3, 4.4, 9.3, 20.1, 47.0, 68.0] {
    y = degrees.to_radians() * chosen.size.radius()
    width = width_at(chosen, y)
    for position in 2..5 {
      left = F64(position - 2) * pitch - width / 2.0
      for from_left in [0.02, width * 0.4, width - 0.02] {
        spot = vec2(left + from_left, y)
        expect is_inside(cutout, spot)
        expect shows(cutout, spot, marks, under(chosen, position, y, from_left))
      }

      gap = vec2(left + (width + pitch) / 2.0, y)
      if position < 4 and pitch - width < 0.3 {
        expect is_inside(cutout, gap)
          and shows(cutout, gap, marks, under(chosen, position, y, width))
      } else if pitch - width > 0.02 {
        expect not is_inside(cutout, gap) and ink_at(cutout, gap) is none
      }
    }
  }
}
