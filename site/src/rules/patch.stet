// All ink is kept as patches of the ball's surface. A line is then as wide on the paper as on the
// ball, and its edges cross a seam at the same spots on both sides.
import math { pi, tau }

import ./sphere { Motion, Point }

// A patch stays within one half of the ball, so there's no doubt which side of it is the inside.
// What this lacks of a quarter turn is hidden under the line of even the finest pen.
pub const widest_spread = 1.569

// The outline ends where it began, and none of it is further than `spread` from the center.
pub type Patch {
  pub readonly outline: List<Point>,
  pub readonly center: Point,
  pub readonly spread: F64,
}

// A reflected outline is read backward, so that every copy goes round the same way. Otherwise two
// copies that are filled together would cancel where they meet.
pub fn Patch.moved(self, motion: Motion) -> Patch {
  spec images = @outline.map(point => motion.apply(point))
  claim identical(
    result.outline,
    if motion.determinant() < 0.0 { images.reversed() } else { images },
  )

  var outline = @outline.map(point => motion.apply(point))
  if motion.determinant() < 0.0 { outline.reverse() }
  Patch { outline, center: motion.apply(@center), spread: @spread }
}

// Whether a point is in the patch, or within `slack` of it.
pub fn Patch.touches(self, point: Point, slack: F64) -> Bool {
  away = sphere.distance(point, @center)
  if away > @spread + slack { return false }
  var angle = 0.0
  for i in 1..@outline.size {
    (from, to) = (@outline[i - 1], @outline[i])
    if sphere.stray(point, from, to) <= slack { return true }
    angle += point.dot(from.cross(to)).atan2(point.cross(from).dot(point.cross(to)))
  }

  // Seen from inside, the outline goes all the way round. It does from the opposite point too.
  away <= @spread and angle.abs() > pi
}

// The area inside a loop. Any part of it that's too far from the middle is pulled in.
pub fn inside(corners: [Point]) -> Patch {
  require not corners.is_empty()

  border = border_through(corners)
  round_center(middle_of(border), border)
}

// The area inside a circle. A belt's line alone doesn't say which half of the ball that is.
pub fn disc(center: Point, radius: F64) -> Patch {
  round_center(center, border_through(circle(center, radius)))
}

// Long steps are divided first, or pulling in two far corners would swing the edge between them.
fn border_through(corners: [Point]) -> List<Point> {
  way_back = sphere.in_short_steps([corners[0], corners[corners.size - 1]]).reversed()
  sphere.in_short_steps(corners) + way_back[1..]
}

fn round_center(center: Point, border: [Point]) -> Patch {
  outline = border.map(point => pull_toward(center, point))
  spread = outline.map(point => sphere.distance(center, point)).max() else 0.0
  Patch { outline: sphere.in_short_steps(outline), center, spread }
}

// The center of the smallest circle round the points. Only a few of them decide it, and those are
// found by taking in whichever is furthest, until none is left outside.
fn middle_of(points: [Point]) -> Point {
  var outermost: List<Point> = [points[0]], middle = points[0]

  // Only a line that winds all over the ball needs more rounds, and no circle would hold it.
  for _ in 0..20 {
    furthest = furthest_from(middle, points)
    if middle.dot(furthest) > tightness(middle, outermost) - 1e-4 { break }
    outermost.push(furthest)
    middle = possible_middles(outermost).max_by(it => tightness(it, outermost))
      else panic("two points have a middle")
  }

  middle
}

fn furthest_from(center: Point, points: [Point]) -> Point {
  points.min_by(point => point.dot(center)) else panic("a loop has points")
}

// This is greater when a smaller circle round the center holds all the points.
fn tightness(center: Point, points: [Point]) -> F64 { center.dot(furthest_from(center, points)) }

// The smallest circle has two of the points at opposite sides, or else passes through three.
fn possible_middles(points: [Point]) -> List<Point> {
  var middles = List<Point>()
  for i, a in points {
    for j, b in points[..i] {
      middles.push(sphere.halfway(a, b))
      for c in points[..j] {
        if (b - a).cross(c - a).normalize() is some(pole) { middles.extend([pole, -pole]) }
      }
    }
  }

  middles
}

fn pull_toward(center: Point, point: Point) -> Point {
  if sphere.distance(center, point) <= widest_spread { return point }
  heading = center.cross(point).cross(center).normalize() else sphere.across(center)
  sphere.walk(center, heading, widest_spread)
}

// A closed line round a center.
pub fn circle(center: Point, radius: F64) -> List<Point> {
  sides = (100.0 * radius.sqrt()).to_int_clamped(10, 96)
  ahead = sphere.across(center)
  List.filled_by(sides + 1, i => {
    sphere.walk(center, veer(ahead, center, tau * F64(i) / F64(sides)), radius)
  })
}

// A ribbon is made in lengths of this many steps, which keeps each within `widest_spread`.
const steps_per_patch = 24

// What a round pen covers as it follows a line.
pub fn ribbon(line: [Point], width: F64) -> List<Patch> {
  require not line.is_empty()

  steps = sphere.in_short_steps(without_pauses(line))
  if steps.size == 1 { return [inside(circle(steps[0], width / 2.0))] }
  var patches = List<Patch>()
  for start in 0..steps.size - 1 by steps_per_patch {
    part = steps[start..min(start + steps_per_patch + 1, steps.size)]
    patches.push(inside(left_side(part, width / 2.0) + left_side(part.reversed(), width / 2.0)))
  }

  patches
}

// A step that goes nowhere has no left or right.
fn without_pauses(line: [Point]) -> List<Point> {
  var kept: List<Point> = [line[0]]
  for point in line {
    if (point - kept[kept.size - 1]).length() > 1e-6 { kept.push(point) }
  }

  kept
}

// Half of a ribbon's outline: along its left side, and round its far end.
fn left_side(line: [Point], offset: F64) -> List<Point> {
  var side = List<Point>()
  for i in 1..line.size {
    here = line[i]
    left = sphere.toward(line[i - 1].cross(here))
    bend = if line.get(i + 1) is some(next) { bend_at(here, left, next) } else { -pi }
    side.append(round_bend(here, left, bend, offset))
  }

  side
}

// How far a line turns to its left on the way to the next point.
fn bend_at(here: Point, left: Point, next: Point) -> F64 {
  next_left = here.cross(next)
  bend = here.dot(left.cross(next_left)).atan2(left.dot(next_left))

  // Where a line doubles back, both of its sides are on the outside of the bend.
  if bend > pi - 1e-6 { -pi } else { bend }
}

const gentle_bend = 0.35

fn round_bend(here: Point, left: Point, bend: F64, offset: F64) -> List<Point> {
  if bend.abs() <= gentle_bend {
    return [sphere.walk(here, veer(left, here, bend / 2.0), offset)]
  }

  // Inside a sharp bend the outline goes by way of the line itself, or it could leave a hole.
  if bend > 0.0 {
    return [
      sphere.walk(here, left, offset),
      here,
      sphere.walk(here, veer(left, here, bend), offset),
    ]
  }

  count = (-bend / gentle_bend).ceil().to_int_clamped(1, 9)
  List.filled_by(
    count + 1,
    i => sphere.walk(here, veer(left, here, bend * F64(i) / F64(count)), offset),
  )
}

// Turns a heading to the left.
fn veer(heading: Point, here: Point, angle: F64) -> Point {
  heading * angle.cos() + here.cross(heading) * angle.sin()
}
