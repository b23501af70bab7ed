// Helpers for tests: points given in degrees, as on a globe, and a plain way to look for ink.
import vectors { vec2, vec3 }

import ./gores { Flat }
import ./patch { Patch }
import ./sphere { Point }

// Longitude 0 is at the front, and grows to the right.
pub fn at(latitude: F64, longitude: F64) -> Point {
  (up, around) = (latitude.to_radians(), longitude.to_radians())
  vec3(up.cos() * around.sin(), up.sin(), up.cos() * around.cos())
}

pub type Latitude = Int where -90 <= it <= 90
pub type Longitude = Int where -180 <= it <= 180

// Whole degrees often land right on a pole, a mirror or a seam, which is where mistakes would be.
pub data Place { latitude: Latitude, longitude: Longitude }

pub fn Place.point(self) -> Point { at(F64(@latitude), F64(@longitude)) }

// Whether a flat loop goes round the origin, by the same rule that a canvas fills by.
pub fn surrounds_origin(corners: [(F64, F64)]) -> Bool {
  var angle = 0.0
  for i, (x, y) in corners {
    (next_x, next_y) = corners[(i + 1) % corners.size]
    angle += (x * next_y - y * next_x).atan2(x * next_x + y * next_y)
  }

  angle.abs() > 3.0
}

// Whether any of the patches has ink at a point, found by looking straight down on it.
pub fn covers(patches: [Patch], point: Point) -> Bool {
  right = sphere.across(point)
  up = point.cross(right)
  patches.any(patch => {
    patch.center.dot(point) > 0.0
      and surrounds_origin(patch.outline.map(it => (it.dot(right), it.dot(up))))
  })
}

// The loops are joined into one by going out to each from the same spot, and back the same way.
pub fn is_filled(loops: [List<Flat>], place: Flat) -> Bool {
  joined = loops.flat_map(it => it + [it[0], vec2(9.0, 9.0)])
  surrounds_origin(joined.map(it => (it.x - place.x, it.y - place.y)))
}

pub fn is_near_outline(patch: Patch, point: Point, slack: F64) -> Bool {
  for i in 1..patch.outline.size {
    if sphere.stray(point, patch.outline[i - 1], patch.outline[i]) <= slack { return true }
  }

  false
}
