// What a stroke becomes on a ball with a given symmetry: its ink, and where the copies go.
import math { pi }

import ./copies
import ./design { Color, Design, Stroke, belt_radius }
import ./patch { Patch }
import ./snap
import ./sphere { Motion, Point }
import ./symmetry { Symmetry }

// Each of `copies` moves the ink to one place where it's drawn.
//
// A wedge is a filling that has an edge along a mirror. All its copies are filled together, since
// two shapes that each cover half of a pixel would leave a quarter of the ball's color in it.
pub data Mark { color: Color, patches: List<Patch>, wedge: Patch? = none, copies: List<Motion> }

pub fn all_of(design: Design) -> List<Mark> {
  claim result.size == design.strokes.size
  claim every i, stroke in design.strokes { is_mark_of(result[i], stroke, design.symmetry) }

  design.strokes.map(stroke => Mark(stroke, design.symmetry))
}

pub fn Mark.new(stroke: Stroke, symmetry: Symmetry) -> Mark {
  claim is_mark_of(result, stroke, symmetry)

  anchors = anchors_of(stroke, symmetry)
  (patches, wedge) = ink_of(stroke, anchors, symmetry)
  distinct = copies.distinct(landmarks_of(stroke, anchors), symmetry.motions())
  Mark { color: stroke.color, patches, wedge, copies: distinct }
}

// The points that tell one copy from another. A belt is the same from either of its two centers,
// as a line is from either end, unless a filling sets one half apart.
fn landmarks_of(stroke: Stroke, anchors: [Point]) -> List<Point> {
  if stroke.shape is :ring(_, radius) and radius == belt_radius and not stroke.is_filled {
    return [anchors[0], -anchors[0]]
  }

  anchors
}

// A mark's ink and its copies both go by where the stroke is once it has been snapped.
spec fn is_mark_of(mark: Mark, stroke: Stroke, symmetry: Symmetry) -> Bool {
  anchors = anchors_of(stroke, symmetry)
  mark.color == stroke.color
    and identical((mark.patches, mark.wedge), ink_of(stroke, anchors, symmetry))
    and if stroke.shape is :ring(_, radius) and radius == pi / 2.0 and not stroke.is_filled {
      copies.has_each_once(mark.copies, [anchors[0], -anchors[0]], symmetry.motions())
    } else {
      copies.has_each_once(mark.copies, anchors, symmetry.motions())
    }
}

// All the ink of one copy.
pub fn Mark.ink(self) -> List<Patch> {
  wedge = @wedge else return @patches
  @patches + [wedge]
}

pub fn Mark.point_count(self) -> Int { @copies.size * @ink().sum(it => it.outline.size) }

// The position of the topmost mark that has a copy at this point.
pub fn find_at(marks: [Mark], point: Point, slack: F64) -> Int? {
  marks.find_last_where(mark => {
    ink = mark.ink()
    mark.copies.any(motion => ink.any(it => it.touches(motion.transpose().apply(point), slack)))
  })
}

// The points that say where a stroke is, once it has been snapped.
pub fn anchors_of(stroke: Stroke, symmetry: Symmetry) -> List<Point> {
  // It's this symmetry's mirrors that count, and the reach that the stroke was drawn with.
  claim match stroke.shape {
    :dot(center) | :ring(center, _) => result.size == 1
      and snap.is_centered(sphere.toward(center), result[0], symmetry, stroke.reach)
    :line(spots) => result.size >= spots.size
      and every (drawn, end) in [
        (spots[0], result[0]),
        (spots[spots.size - 1], result[result.size - 1]),
      ] {
        snap.is_snapped(sphere.toward(drawn), end, symmetry.mirrors(), stroke.reach)
      }
  }

  match stroke.shape {
    :dot(center) | :ring(center, _) => [snap.center(sphere.toward(center), symmetry, stroke.reach)]
    :line(spots) => {
      points = spots.map(spot => sphere.toward(spot))
      sphere.with_ways_chosen(snap.line(points, symmetry.mirrors(), stroke.reach))
    }
  }
}

// A dot that was only as wide as the pen would look like a slip.
const dot_scale = 2.5

// A mark's patches, and its wedge.
fn ink_of(stroke: Stroke, anchors: [Point], symmetry: Symmetry) -> (List<Patch>, Patch?) {
  line: List<Point> = match stroke.shape {
    :dot(_) => return (patch.ribbon(anchors, stroke.width * dot_scale), none)
    :ring(_, radius) => patch.circle(anchors[0], radius)
    :line(_) => copy anchors
  }

  ribbon = patch.ribbon(line, stroke.width)
  if not stroke.is_filled { return (ribbon, none) }
  if stroke.shape is :ring(_, radius) { return (ribbon + [patch.disc(anchors[0], radius)], none) }
  (border, mirrors) = (closed_by_mirrors(line, symmetry), symmetry.mirrors())
  filling = patch.inside(border)
  if not closes_along_mirror(border, mirrors) { return (ribbon + [filling], none) }

  // Copies that overlap are each filled alone too, or the two loops of a figure 8 could cancel.
  if crosses_mirror(filling.outline, mirrors) { return (ribbon + [filling], filling) }
  (ribbon, filling)
}

fn closes_along_mirror(border: [Point], mirrors: [Point]) -> Bool {
  are_on_one_mirror(border[0], border[border.size - 1], mirrors)
}

fn crosses_mirror(outline: [Point], mirrors: [Point]) -> Bool {
  mirrors.any(mirror => {
    outline.any(point => side(point, mirror) > 0) and outline.any(point => side(point, mirror) < 0)
  })
}

// A line from one mirror to the next cuts off the corner where they meet. With that corner filled,
// its copies make a solid star.
fn closed_by_mirrors(line: [Point], symmetry: Symmetry) -> List<Point> {
  (start, finish) = (line[0], line[line.size - 1])
  mirrors = symmetry.mirrors()
  if are_on_one_mirror(start, finish, mirrors) { return line }
  corner = symmetry.hubs()
      .first_where(hub => share_wall(hub, start, mirrors) and share_wall(hub, finish, mirrors))
    else return line
  line + [corner]
}

// Whether two points are on one mirror, with no other mirror passing between them.
fn share_wall(a: Point, b: Point, mirrors: [Point]) -> Bool {
  are_on_one_mirror(a, b, mirrors) and mirrors.all(mirror => side(a, mirror) * side(b, mirror) >= 0)
}

fn are_on_one_mirror(a: Point, b: Point, mirrors: [Point]) -> Bool {
  mirrors.any(mirror => side(a, mirror) == 0 and side(b, mirror) == 0)
}

fn side(point: Point, mirror: Point) -> Int {
  if snap.is_on(point, mirror) { 0 } else if point.dot(mirror) > 0.0 { 1 } else { -1 }
}
