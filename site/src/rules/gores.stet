// Unwraps the ball into gores, the pointed strips that cover a globe. A strip keeps true lengths
// down its middle and along every line of latitude. The first begins at the ball's back.
import math { pi, tau }
import vectors { Vec2, vec2 }

import ./design { Color }
import ./mark { Mark }
import ./patch { Patch }
import ./seams { Knot, Fragment, strip_width }
import ./sphere { Motion, Point }

pub type StripCount = Int where 6 <= it <= 24

// A place on paper, with y going up. On a strip, it's measured from the middle in radii of the
// ball.
pub type Flat = Vec2<F64>

// The loops that fall on one strip, of one patch or of all the copies of a wedge. They have to be
// filled together, since one may be a hole in another, or share an edge with it. The rest of that
// ink has the same `layer` on other strips.
pub data Blot { layer: Int, color: Color, loops: List<List<Flat>> }

// A strip's ink, from the bottom layer up.
pub data Strip { blots: List<Blot> = [] }

const north_pole = 1_000_000

// Ink that's filled all at once, cut at the seams.
data Coat { color: Color, fragments: List<Fragment> }

pub fn unwrap(marks: [Mark], count: StripCount) -> List<Strip> {
  spec all_coats = marks.flat_map(mark => coats_of(mark, count))
  claim result.size == count
  claim every i, strip in result { shows(strip, i, all_coats, count) }

  coats = marks.flat_map(mark => coats_of(mark, count))
  List.filled_by(count, position => strip_at(position, coats, count))
}

// A strip has one blot for each coat that reaches it, in the same order, and no other ink. A blot's
// layer says which coat it's of.
spec fn shows(strip: Strip, position: Int, coats: [Coat], count: StripCount) -> Bool {
  reaching = coats.filter(coat => coat.reaches(position))
  strip.blots.size == reaching.size
    and every i, coat in reaching { is_blot_of(strip.blots[i], coat, position, count) }
    and every blot in strip.blots {
      0 <= blot.layer < coats.size and is_blot_of(blot, coats[blot.layer], position, count)
    }
}

// A blot has its coat's color, and one loop for each fragment that was cut for its strip.
spec fn is_blot_of(blot: Blot, coat: Coat, position: Int, count: StripCount) -> Bool {
  fragments = coat.fragments.filter(fragment => fragment.strip == position)
  blot.color == coat.color
    and blot.loops.size == fragments.size
    and every i, fragment in fragments {
      identical(blot.loops[i], flatten(fragment.outline, count))
    }
}

fn Coat.reaches(self, position: Int) -> Bool {
  claim result == any fragment in @fragments { fragment.strip == position }

  @fragments.any(fragment => fragment.strip == position)
}

fn strip_at(position: Int, coats: [Coat], count: StripCount) -> Strip {
  claim shows(result, position, coats, count)

  var strip = Strip {}
  for layer, coat in coats {
    if coat.reaches(position) { strip.blots.push(blot_of(coat, layer, position, count)) }
  }

  strip
}

fn blot_of(coat: Coat, layer: Int, position: Int, count: StripCount) -> Blot {
  claim is_blot_of(result, coat, position, count) and result.layer == layer

  fragments = coat.fragments.filter(fragment => fragment.strip == position)
  Blot {
    layer,
    color: coat.color,
    loops: fragments.map(fragment => flatten(fragment.outline, count)),
  }
}

fn coats_of(mark: Mark, count: StripCount) -> List<Coat> {
  spec alone = mark.copies.size * mark.patches.size
  claim every coat in result { coat.color == mark.color }

  // Each copy of each patch is cut once, and then come all the copies of any wedge.
  claim match mark.wedge {
    none => result.size == alone
    some(wedge) => result.size == alone + 1
      and result[alone].fragments
        == mark.copies.flat_map(motion => fragments_of(wedge, motion, count))
  }

  claim every i, motion in mark.copies {
    every j, patch in mark.patches {
      result[i * mark.patches.size + j].fragments == fragments_of(patch, motion, count)
    }
  }

  var coats = List<Coat>()
  for motion in mark.copies {
    for patch in mark.patches {
      coats.push(Coat { color: mark.color, fragments: fragments_of(patch, motion, count) })
    }
  }

  if mark.wedge is some(wedge) {
    fragments = mark.copies.flat_map(motion => fragments_of(wedge, motion, count))
    coats.push(Coat { color: mark.color, fragments })
  }

  coats
}

fn fragments_of(patch: Patch, motion: Motion, count: StripCount) -> List<Fragment> {
  claim seams.are_joined(result, count)

  seams.cut(chart(patch.moved(motion), count), count)
}

// The line to cut along.
pub fn border(count: StripCount) -> List<Flat> {
  corners = [
    (0, north_pole),
    (0, -north_pole),
    (strip_width, -north_pole),
    (strip_width, north_pole),
  ]
  flatten(corners.map(((east, north)) => Knot { east, north }), count)
}

// A patch's outline by longitude and latitude.
fn chart(patch: Patch, count: StripCount) -> List<Knot> {
  first = knot_at(patch.outline[0], 0, count)
  var knots: List<Knot> = [first]
  for i in 1..patch.outline.size {
    chart_step(edit knots, patch.outline[i - 1], patch.outline[i], count)
  }

  // An outline that goes round a pole ends a whole turn from where it began. It's closed by way of
  // that pole, which is the tip of every strip.
  last_east = knots[knots.size - 1].east
  if last_east != first.east {
    north = if patch.center.y > 0.0 { north_pole } else { -north_pole }
    knots.extend([Knot { east: last_east, north }, Knot { east: first.east, north }, first])
  }

  knots
}

// A straight step bends on the chart, and sharply so near a pole. So it's halved until it spans
// under a hundredth of a turn, or is too short to see.
fn chart_step(edit knots: List<Knot>, from: Point, to: Point, count: StripCount) {
  last_east = knots[knots.size - 1].east
  knot = knot_at(to, last_east, count)
  if (knot.east - last_east).abs() * 100 > count * strip_width and (to - from).length() > 1e-4 {
    middle = sphere.halfway(from, to)
    chart_step(edit knots, from, middle, count)
    chart_step(edit knots, middle, to, count)
  } else {
    knots.push(knot)
  }
}

// The chart repeats with each turn round the ball, and this picks the turn that's nearest `near`.
fn knot_at(point: Point, near: Int, count: StripCount) -> Knot {
  turn = count * strip_width
  east = rounded((point.x.atan2(point.z) / tau + 0.5) * F64(turn))
  latitude = point.y.clamp(-1.0, 1.0).asin()
  Knot {
    east: east + (near - east + turn / 2).floor_div(turn) * turn,
    north: rounded(latitude / (pi / 2.0) * F64(north_pole)),
  }
}

fn rounded(number: F64) -> Int {
  number.round().to_int() else panic("an angle is always finite")
}

// Where a loop runs along a seam it has to curve as the strip's edge does, so it takes short steps.
fn flatten(outline: [Knot], count: StripCount) -> List<Flat> {
  // Every knot reaches the paper, and so every place where a line meets a seam.
  claim every knot in outline { has_corner(result, knot, count) }

  var flat = List<Flat>()
  for i, from in outline {
    to = outline[(i + 1) % outline.size]
    (east, north) = (to.east - from.east, to.north - from.north)
    steps = 1 + north.abs() * 40 / north_pole
    for step in 0..steps {
      invariant step == 0 or has_corner(flat, from, count)

      flat.push(
        on_paper(
          Knot { east: from.east + east * step / steps, north: from.north + north * step / steps },
          count,
        )
      )
    }
  }

  flat
}

spec fn has_corner(corners: [Flat], knot: Knot, count: StripCount) -> Bool {
  any corner in corners { identical(corner, on_paper(knot, count)) }
}

fn on_paper(knot: Knot, count: StripCount) -> Flat {
  latitude = F64(knot.north) / F64(north_pole) * pi / 2.0
  width = tau / F64(count) * latitude.cos()
  vec2((F64(knot.east) / F64(strip_width) - 0.5) * width, latitude)
}

// The two sides of a seam are level on the paper.
pub proof fn edges_match(north: Int, count: StripCount) {
  spec leaving = on_paper(Knot { east: strip_width, north }, count)
  spec entering = on_paper(Knot { east: 0, north }, count)
  claim identical(leaving.y, entering.y)
}
