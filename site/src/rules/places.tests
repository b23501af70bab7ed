// Points of the ball for tests to use, given in degrees as on a globe.
import vectors { vec3 }

import ./sphere { Point }

// Longitude 0 is at the front, and grows to the right.
pub fn at(latitude: F64, longitude: F64) -> Point {
  (up, around) = (latitude.to_radians(), longitude.to_radians())
  vec3(up.cos() * around.sin(), up.sin(), up.cos() * around.cos())
}

pub type Latitude = Int where -90 <= it <= 90
pub type Longitude = Int where -180 <= it <= 180

// Whole degrees often land right on a pole, a mirror or a seam, which is where mistakes would be.
pub data Place { latitude: Latitude, longitude: Longitude }

pub fn Place.point(self) -> Point { at(F64(@latitude), F64(@longitude)) }
