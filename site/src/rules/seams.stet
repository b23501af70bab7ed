// Cuts an outline where it crosses from one paper strip to the next. It's all in whole numbers, so
// that the two sides of a seam agree exactly.

pub const strip_width = 1_000_000

// A point on a chart of the ball. `east` counts `strip_width` to each strip, and goes on counting
// past the last one. `north` is the latitude.
pub data Knot { east: Int, north: Int }

// The part of an outline that's on one strip, with `east` measured from that strip's left edge.
pub data Fragment { strip: Int, outline: List<Knot> }

pub fn cut(outline: [Knot], strip_count: Int) -> List<Fragment> {
  require strip_count > 0 and not outline.is_empty()

  claim are_joined(result, strip_count)

  // No ink falls outside its strip.
  claim every fragment in result {
    every knot in fragment.outline { 0 <= knot.east <= strip_width }
  }

  // No point of the outline is lost, or put on the wrong strip.
  claim every knot in outline {
    any fragment in result { is_in(knot, fragment, strip_count) }
  }

  // A fragment is all of the outline that's on its strip, with its crossings, in the same order.
  spec route = with_crossings(outline)
  spec leftmost = strips_touched(route).0
  claim follows(route, outline)
  claim every i, fragment in result {
    fragment.strip == (leftmost + i).floor_mod(strip_count)
      and is_part(fragment.outline, route, leftmost + i)
  }

  knots = with_crossings(outline)
  (first, last) = strips_touched(knots)
  fragments = List.filled_by(last - first + 1, i => {
    Fragment { strip: (first + i).floor_mod(strip_count), outline: part_on(knots, first + i) }
  })

  // This tells the prover which fragment each point is in.
  prove every knot in outline {
    is_in(knot, fragments[knot.east.floor_div(strip_width) - first], strip_count)
  }

  fragments
}

// The rule for seams. What leaves a strip enters its neighbor, at the same heights and in the same
// order, and the last strip's neighbor is the first. Nothing reaches a seam without having a
// fragment on the other side.
pub spec fn are_joined(fragments: [Fragment], strip_count: Int) -> Bool {
  strip_count > 0
    and fragments.size > 0
    and every i in 1..fragments.size {
      fragments[i].strip == (fragments[i - 1].strip + 1).floor_mod(strip_count)
        and heights_at(fragments[i - 1].outline, strip_width) == heights_at(fragments[i].outline, 0)
    }
    and every knot in fragments[0].outline { knot.east > 0 }
    and every knot in fragments[fragments.size - 1].outline { knot.east < strip_width }
}

spec fn is_in(knot: Knot, fragment: Fragment, strip_count: Int) -> Bool {
  strip_count > 0
    and fragment.strip == knot.east.floor_div(strip_width).floor_mod(strip_count)
    and holds(fragment.outline, knot)
}

spec fn holds(part: [Knot], knot: Knot) -> Bool {
  any kept in part {
    kept.east == knot.east.floor_mod(strip_width) and kept.north == knot.north
  }
}

spec fn is_part(part: [Knot], route: [Knot], strip: Int) -> Bool {
  left = strip * strip_width
  part.map(knot => (left + knot.east, knot.north))
    == route
      .filter(knot => left <= knot.east <= left + strip_width)
      .map(knot => (knot.east, knot.north))
}

// Whether a route is the outline, with a knot added at each crossing and nowhere else.
spec fn follows(route: [Knot], outline: [Knot]) -> Bool {
  every i in 1..route.size { not jumps_seam(route[i - 1].east, route[i].east) }
    and route.size > 0
    and route.last() == outline.last()
    and leads_along(route[..route.size - 1], outline)
}

// The same, for a route that's still on the outline's last step. Going back, each of its knots is
// where that step began, or is a crossing that's further along the step than the knot before.
spec fn leads_along(route: [Knot], outline: [Knot]) -> Bool {
  if route.is_empty() or outline.size < 2 { return route.is_empty() and outline.size == 1 }
  (earlier, knot) = (route[..route.size - 1], route[route.size - 1])
  (from, to) = (outline[outline.size - 2], outline[outline.size - 1])
  if knot == from { return leads_along(earlier, outline[..outline.size - 1]) }
  before = earlier.last() else return false
  is_crossing(knot, from, to)
    and is_between(knot.east, before.east, to.east)
    and leads_along(earlier, outline)
}

// A crossing is on a seam, between the heights of its step's ends, and under one unit above or
// below the straight line that joins them.
spec fn is_crossing(knot: Knot, from: Knot, to: Knot) -> Bool {
  (run, rise) = (to.east - from.east, to.north - from.north)
  knot.east.floor_mod(strip_width) == 0
    and is_between(knot.east, from.east, to.east)
    and min(from.north, to.north) <= knot.north <= max(from.north, to.north)
    and ((knot.north - from.north) * run - rise * (knot.east - from.east)).abs() < run.abs()
}

spec fn is_between(east: Int, a: Int, b: Int) -> Bool { min(a, b) < east < max(a, b) }

spec fn heights_at(outline: [Knot], east: Int) -> [Int] {
  outline.filter(knot => knot.east == east).map(knot => knot.north)
}

// A knot that's right on a seam touches the strips on both sides.
fn strips_touched(knots: [Knot]) -> (Int, Int) {
  require not knots.is_empty()
  claim result.0 <= result.1
  claim every knot in knots {
    result.0 * strip_width < knot.east < (result.1 + 1) * strip_width
  }

  var least = knots[0].east, most = knots[0].east
  for knot in knots {
    least = min(least, knot.east)
    most = max(most, knot.east)
  }

  ((least - 1).floor_div(strip_width), most.floor_div(strip_width))
}

fn part_on(knots: [Knot], strip: Int) -> List<Knot> {
  claim is_part(result, knots, strip)
  claim heights_at(result, 0) == heights_at(knots, strip * strip_width)
  claim heights_at(result, strip_width) == heights_at(knots, (strip + 1) * strip_width)
  claim every knot in result {
    0 <= knot.east <= strip_width
      and any source in knots { source.east == knot.east + strip * strip_width }
  }

  claim every knot in knots {
    if knot.east.floor_div(strip_width) == strip { holds(result, knot) }
  }

  var part = List<Knot>()
  for knot in knots {
    east = knot.east - strip * strip_width
    if 0 <= east <= strip_width { part.push(Knot { east, north: knot.north }) }
  }

  part
}

// The same outline, with a knot added wherever it crosses a seam.
fn with_crossings(outline: [Knot]) -> List<Knot> {
  require not outline.is_empty()
  claim every knot in outline { result.has(knot) }
  claim follows(result, outline)

  var knots: List<Knot> = [outline[0]]
  for i in 1..outline.size {
    invariant follows(knots, outline[..i])

    (from, to) = (outline[i - 1], outline[i])
    while next_crossing(from, to, knots[knots.size - 1].east) is some(crossing) {
      invariant every j in 1..knots.size { not jumps_seam(knots[j - 1].east, knots[j].east) }

      knots.push(crossing)
    }

    knots.push(to)
  }

  knots
}

spec fn jumps_seam(a: Int, b: Int) -> Bool {
  (min(a, b).floor_div(strip_width) + 1) * strip_width < max(a, b)
}

// Where a step next crosses a seam, once it has come as far as `reached`.
fn next_crossing(from: Knot, to: Knot, reached: Int) -> Knot? {
  proved require min(from.east, to.east) <= reached <= max(from.east, to.east)
  claim not jumps_seam(reached, (result else to).east)
  claim if result is some(knot) {
    is_crossing(knot, from, to) and is_between(knot.east, reached, to.east)
  }

  seam = if to.east > reached {
    reached.floor_div(strip_width) + 1
  } else {
    (reached - 1).floor_div(strip_width)
  }

  east = seam * strip_width
  if not (min(reached, to.east) < east < max(reached, to.east)) { return none }
  Knot {
    east,
    north: from.north + (to.north - from.north) * (east - from.east) / (to.east - from.east),
  }
}
