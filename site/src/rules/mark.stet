// What a stroke becomes on a ball with a given symmetry: its ink, and where the copies go.
import ./copies
import ./design { Color, Design, Stroke }
import ./patch { Patch }
import ./snap
import ./sphere { Motion, Point }
import ./symmetry { Symmetry }

// Each of `copies` moves the patches to one place where they're drawn.
pub data Mark { color: Color, patches: List<Patch>, copies: List<Motion> }

pub fn all_of(design: Design) -> List<Mark> {
  design.strokes.map(stroke => Mark(stroke, design.symmetry))
}

pub fn Mark.new(stroke: Stroke, symmetry: Symmetry) -> Mark {
  anchors = anchors_of(stroke, symmetry)
  Mark {
    color: stroke.color,
    patches: patches_of(stroke, anchors, symmetry),
    copies: copies.distinct(anchors, symmetry.motions()),
  }
}

pub fn Mark.point_count(self) -> Int { @copies.size * @patches.sum(it => it.outline.size) }

// The position of the topmost mark that has a copy at this point.
pub fn find_at(marks: [Mark], point: Point, slack: F64) -> Int? {
  marks.find_last_where(mark => {
    mark.copies.any(
      motion => mark.patches.any(it => it.touches(motion.transpose().apply(point), slack))
    )
  })
}

// The points that say where a stroke is, once it has been snapped.
pub fn anchors_of(stroke: Stroke, symmetry: Symmetry) -> List<Point> {
  match stroke.shape {
    :dot(center) | :ring(center, _) => [snap.center(sphere.toward(center), symmetry, stroke.reach)]
    :line(spots) =>
      snap.line(spots.map(spot => sphere.toward(spot)), symmetry.mirrors(), stroke.reach)
  }
}

// A dot that was only as wide as the pen would look like a slip.
const dot_scale = 2.5

fn patches_of(stroke: Stroke, anchors: [Point], symmetry: Symmetry) -> List<Patch> {
  line: List<Point> = match stroke.shape {
    :dot(_) => return patch.ribbon(anchors, stroke.width * dot_scale)
    :ring(_, radius) => patch.circle(anchors[0], radius)
    :line(_) => copy anchors
  }

  var patches = patch.ribbon(line, stroke.width)
  if stroke.is_filled {
    patches.push(patch.inside(closed_by_mirrors(line, symmetry)))
  }

  patches
}

// A line from one mirror to the next cuts off the corner where they meet. With that corner filled,
// its copies make a solid star.
fn closed_by_mirrors(line: [Point], symmetry: Symmetry) -> List<Point> {
  (start, finish) = (line[0], line[line.size - 1])
  mirrors = symmetry.mirrors()
  if share_wall(start, finish, mirrors) { return line }
  corner = symmetry.hubs()
      .first_where(hub => share_wall(hub, start, mirrors) and share_wall(hub, finish, mirrors))
    else return line
  line + [corner]
}

// Whether two points are on one mirror, with no other mirror passing between them.
fn share_wall(a: Point, b: Point, mirrors: [Point]) -> Bool {
  mirrors.any(mirror => side(a, mirror) == 0 and side(b, mirror) == 0)
    and mirrors.all(mirror => side(a, mirror) * side(b, mirror) >= 0)
}

fn side(point: Point, mirror: Point) -> Int {
  if snap.is_on(point, mirror) { 0 } else if point.dot(mirror) > 0.0 { 1 } else { -1 }
}
