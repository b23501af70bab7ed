// The strips on their way from the ball to the table. They straighten first, and then the band
// that they make unrolls. Each is shown as a column of flat slats.
import math { pi, tau }
import vectors { vec3 }

import ./gores { StripCount }
import ./sphere { Point }

const slats_per_strip = 36
pub const slat_height = pi / slats_per_strip

// A slat's lower edge has its middle at `foot`, and is at this latitude of its strip. `right` and
// `up` are the paper's own directions.
pub data Slat { strip: Int, latitude: F64, foot: Point, right: Point, up: Point }

// The direction that its printed side faces.
pub fn Slat.normal(self) -> Point { sphere.toward(@right.cross(@up)) }

// From the furthest to the nearest. `progress` goes from 0 on the ball to 1 when they lie flat.
pub fn slats(count: StripCount, progress: F64) -> List<Slat> {
  (curl, roll) = (curvature(progress / 0.65), curvature((progress - 0.3) / 0.7))
  tilt = sphere.turn(sphere.east, 0.3 * roll)

  // Real paper curves across its width too. Flat slats have to be a little wider to meet.
  half_angle = pi * roll / F64(count)
  stretch = half_angle.tan() / half_angle
  var found = List<Slat>()
  for strip in 0..count {
    longitude = tau * (F64(strip) + 0.5) / F64(count) - pi
    (along, back) = bent(longitude, roll)
    waist = tilt.apply(vec3(along, 0.0, roll - back))
    facing = tilt.times(sphere.turn(sphere.top, longitude * roll))
    for row in 0..slats_per_strip {
      latitude = F64(row) * slat_height - pi / 2.0
      (foot, head) = (spine(latitude, curl), spine(latitude + slat_height, curl))
      up = facing.apply(head - foot) / slat_height
      found.push(Slat {
        strip,
        latitude,
        foot: waist + facing.apply(foot),
        right: facing.x * stretch,
        up,
      })
    }
  }

  found.sorted_by(slat => slat.foot.z)
}

// Eases from the ball's curvature to almost none, as `time` goes from 0 to 1.
fn curvature(time: F64) -> F64 { max((1.0 + (pi * time.clamp(0.0, 1.0)).cos()) / 2.0, 1e-6) }

// How far along and how far back the end of a bent length of paper is.
fn bent(length: F64, bend: F64) -> (F64, F64) {
  ((length * bend).sin() / bend, (1.0 - (length * bend).cos()) / bend)
}

fn spine(latitude: F64, curl: F64) -> Point {
  (along, back) = bent(latitude, curl)
  vec3(0.0, along, -back)
}

test "the strips begin on the ball and end flat, facing the viewer" (count: StripCount) {
  expect slats(count, 0.0)
    .all(it => it.foot.length().is_near(1.0, 1e-9) and it.normal().dot(it.foot) > 0.99)
  expect slats(count, 1.0).all(it => it.foot.y.is_near(it.latitude, 1e-4) and it.normal().z > 0.999)
}
