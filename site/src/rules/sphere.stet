// Geometry on a ball of radius 1. The y axis points up, to where the ball hangs from, and distances
// along the surface are angles in radians.
import vectors { Vec3, vec3 }
import extra/space { Mat3, Quat }

pub type Point = Vec3<F64>

// A turn or a reflection of the whole ball.
pub type Motion = Mat3<F64>

pub const east: Point = vec3(1.0, 0.0, 0.0)
pub const top: Point = vec3(0.0, 1.0, 0.0)
pub const front: Point = vec3(0.0, 0.0, 1.0)

// The point of the ball that lies in this direction from its center.
pub fn toward(direction: Point) -> Point {
  direction.normalize() else panic("a direction has to have a length")
}

// Whether a point is on the ball, to within rounding.
pub fn is_unit(point: Point) -> Bool {
  point.x.abs() <= 1.1
    and point.y.abs() <= 1.1
    and point.z.abs() <= 1.1
    and (point.dot(point) - 1.0).abs() <= 1e-12
}

pub fn distance(a: Point, b: Point) -> F64 { a.cross(b).length().atan2(a.dot(b)) }

pub fn length_of(line: [Point]) -> F64 {
  var length = 0.0
  for i in 1..line.size { length += distance(line[i - 1], line[i]) }
  length
}

// Whether two points differ only by rounding. On a ball the size of the Earth, that's within 7 mm.
pub fn is_same(a: Point, b: Point) -> Bool {
  // That's a billionth of the radius. The claims about copies and motions all rest on this.
  claim if result { chord(a, b) <= 1.001e-9 }
  claim if chord(a, b) <= 0.999e-9 { result }

  (a - b).length_squared() < 1e-18
}

spec fn chord(a: Point, b: Point) -> F64 {
  (x, y, z) = (a.x - b.x, a.y - b.y, a.z - b.z)
  (x * x + y * y + z * z).sqrt()
}

// The reflection in the plane that has this unit normal.
pub fn reflection(normal: Point) -> Motion {
  Motion {
    x: east - normal * (2.0 * normal.x),
    y: top - normal * (2.0 * normal.y),
    z: front - normal * (2.0 * normal.z),
  }
}

// A turn that's counterclockwise for someone looking down on `axis`.
pub fn turn(axis: Point, angle: F64) -> Motion {
  Mat3.from_quat(Quat.from_rotation_vector(axis * angle))
}

// Some direction along the surface at this point.
pub fn across(point: Point) -> Point {
  toward(point.cross(if point.y.abs() < 0.9 { top } else { east }))
}

// Where you get to by walking from `start`. The heading is a unit vector along the surface there.
pub fn walk(start: Point, heading: Point, length: F64) -> Point {
  start * length.cos() + heading * length.sin()
}

// Opposite points have a whole circle halfway between them, and any point of it will do.
pub fn halfway(a: Point, b: Point) -> Point {
  if is_same(a, -b) { across(a) } else { toward(a + b) }
}

// There are many ways between opposite points, so this adds a point to say which the line takes.
pub fn with_ways_chosen(line: [Point]) -> List<Point> {
  require not line.is_empty()
  claim result.size >= line.size
  claim identical(result[0], line[0]) and identical(result[result.size - 1], line[line.size - 1])

  var chosen: List<Point> = [line[0]]
  for i in 1..line.size {
    if is_same(line[i - 1], -line[i]) { chosen.push(halfway(line[i - 1], line[i])) }
    chosen.push(line[i])
  }

  chosen
}

// A step this short looks straight, however the ball is turned.
pub const longest_step = 0.07

// The same line, with enough points added that no step is longer than `longest_step`.
pub fn in_short_steps(line: [Point]) -> List<Point> {
  var steps = List<Point>()
  for i, point in line {
    if i == 0 { steps.push(point) } else { add_steps(edit steps, line[i - 1], point) }
  }

  steps
}

fn add_steps(edit steps: List<Point>, from: Point, to: Point) {
  if (to - from).length_squared() > longest_step * longest_step {
    middle = halfway(from, to)
    add_steps(edit steps, from, middle)
    add_steps(edit steps, middle, to)
  } else {
    steps.push(to)
  }
}

// How far a point is from the shortest way between two others.
pub fn stray(point: Point, from: Point, to: Point) -> F64 {
  pole = from.cross(to).normalize_or_zero()
  is_beside = from.cross(point).dot(pole) > 0.0 and point.cross(to).dot(pole) > 0.0
  if is_beside {
    point.dot(pole).abs()
  } else {
    min((point - from).length(), (point - to).length())
  }
}
