// The pieces of paper that are cut out and glued on, made from the unwrapped strips. They're
// measured in millimeters, with y going up.
import math { pi, tau }
import vectors { vec2 }

import ./gores { Blot, Flat, Strip }
import ./plan { Plan }
import ./sheets { Part, Pole, tag_width }

// The middle of the text's baseline is at `foot`.
pub data Label { text: Text, foot: Flat }

// The picture is inside `edge`, and outside any hole, which goes round the other way. If
// `is_cropped`, the blots go on past those, and the rest of them isn't shown.
//
// A tag is blank paper that's cut out with the picture. It begins and ends on the edge.
pub data Cutout {
  edge: List<Flat>,
  hole: List<Flat> = [],
  blots: List<Blot>,
  is_cropped: Bool,
  labels: List<Label>,
  tag: List<Flat> = [],
}

pub fn Cutout.new(part: Part, strips: [Strip], chosen: Plan) -> Cutout {
  match part {
    :joined(first, end) => joined(strips, first, end, chosen)
    :loose(position) => loose(strips, position, chosen)
    :cap(pole) => cap(strips, pole, chosen)
  }
}

// The bottom left and top right corners of a box round what's cut out.
pub fn Cutout.bounds(self) -> (Flat, Flat) {
  var least = @edge[0], most = @edge[0]
  for spot in @edge + @tag {
    least = least.min(spot)
    most = most.max(spot)
  }

  (least, most)
}

// Joined strips that are nearer than this have the picture between them.
const least_gap = 0.3

const label_rise = 2.0

// The strips from `first` up to `end`, side by side. The first has the origin at its middle.
fn joined(strips: [Strip], first: Int, end: Int, chosen: Plan) -> Cutout {
  gore = Gore(chosen)
  join = gore.height_for(gore.pitch - least_gap)
  var blots = List<Blot>(), labels = List<Label>()
  for position in first..end {
    middle = F64(position - first) * gore.pitch
    bridge_height = if position == end - 1 { 0.0 } else { join }
    for blot in strips[position].blots {
      loops = blot.loops.map(corners => gore.bridged(corners, middle, bridge_height))
      blots.push(Blot { layer: blot.layer, color: blot.color, loops })
    }

    labels.push(Label { text: "{position + 1}", foot: vec2(middle, gore.top + label_rise) })
  }

  upper = gore.half_edge(end - first, join, gore.top)
  lower = gore.half_edge(end - first, -join, gore.bottom)
  Cutout {
    edge: upper + lower.reversed(),
    blots: stacked(blots),
    is_cropped: chosen.has_caps or chosen.neck > 0,
    labels,
  }
}

const tag_height = 6.0

// A strip with its flap and its tag. The origin is at the middle of the strip itself.
fn loose(strips: [Strip], position: Int, chosen: Plan) -> Cutout {
  gore = Gore(chosen)
  own = mapped(strips[position], corner => corner * gore.radius)

  // At each height, the next strip is slid across until its left edge meets this one's right.
  next = mapped(strips[(position + 1) % strips.size], corner => {
    spot = corner * gore.radius
    vec2(spot.x + gore.width_at(spot.y), spot.y)
  })

  (root, tip) = (gore.flap_edge(tag_height / 2.0), gore.flap_edge(0.0).x + F64(tag_width))
  Cutout {
    edge: gore.side(-1.0, 0.0, gore.top, gore.bottom) + gore.flap_side(),
    blots: stacked(own + next.filter(blot => gore.reaches_flap(blot))),
    is_cropped: true,
    labels: [Label { text: "{position + 1}", foot: vec2(tip - F64(tag_width) / 2.0, -1.2) }],
    tag: [root, vec2(tip, root.y), vec2(tip, -root.y), vec2(root.x, -root.y)],
  }
}

// The pole is at the origin. The strips' ink is gathered round it, so a line that leaves a strip
// enters the cap at the matching spot.
fn cap(strips: [Strip], pole: Pole, chosen: Plan) -> Cutout {
  radius = chosen.size.radius()
  var blots = List<Blot>()
  for position, strip in strips {
    middle = tau * (F64(position) + 0.5) / F64(strips.size) - pi
    for blot in strip.blots {
      loops = blot.loops
        .filter(corners => corners.any(it => it.y * pole.north > 69.0.to_radians()))
        .map(corners => corners.map(it => round_pole(it, middle, pole) * radius))
      if not loops.is_empty() {
        blots.push(Blot { layer: blot.layer, color: blot.color, loops })
      }
    }
  }

  Cutout {
    edge: circle(chosen.cap_radius()),
    hole: if pole == :top and chosen.neck > 0 {
      circle(chosen.hole_radius()).reversed()
    } else {
      []
    },
    blots: stacked(blots),
    is_cropped: true,
    labels: [Label { text: pole.label, foot: vec2(0.0, chosen.cap_radius() + label_rise) }],
  }
}

// A corner of the strip whose middle has this longitude, as it's seen from outside a pole. The
// ball's right is still on the right, so its front is below the top pole, and above the bottom one.
fn round_pole(corner: Flat, middle: F64, pole: Pole) -> Flat {
  longitude = middle + corner.x / corner.y.cos()
  vec2(longitude.sin(), -pole.north * longitude.cos()) * (pi / 2.0 - pole.north * corner.y)
}

fn circle(radius: F64) -> List<Flat> {
  List.filled_by(180, i => {
    angle = tau * F64(i) / 180.0
    vec2(angle.cos(), angle.sin()) * radius
  })
}

fn mapped(strip: Strip, move: fn(Flat) -> Flat) -> List<Blot> {
  strip.blots.map(blot => {
    loops = blot.loops.map(corners => corners.map(corner => move(corner)))
    Blot { layer: blot.layer, color: blot.color, loops }
  })
}

// Ink that a seam divided is made one blot again. Filled apart, its halves would each cover part of
// a pixel, and leave a hairline of the ball's color between them.
fn stacked(take blots: List<Blot>) -> List<Blot> {
  // Later ink is still on top, each layer is filled once, and no loop is lost or repeated.
  claim every i in 1..result.size { result[i - 1].layer < result[i].layer }
  claim result.sum(it => it.loops.size) == (old blots).sum(it => it.loops.size)

  blots.sort_by(blot => blot.layer)
  var layers = List<Blot>()
  for blot in take blots {
    if layers.last()?.layer == blot.layer {
      layers[layers.size - 1].loops.append(blot.loops)
    } else {
      layers.push(blot)
    }
  }

  layers
}

// The shape that every strip has. `pitch` is its width at the equator, where y is 0.
data Gore { radius: F64, pitch: F64, top: F64, bottom: F64, overlap: F64 }

fn Gore.new(chosen: Plan) -> Gore {
  to_pole = chosen.size.circumference() / 4.0
  to_end = if chosen.has_caps { to_pole - chosen.cap_radius() + chosen.overlap() } else { to_pole }
  Gore {
    radius: chosen.size.radius(),
    pitch: chosen.size.circumference() / F64(chosen.strip_count),
    top: min(to_end, to_pole - chosen.hole_radius()),
    bottom: -to_end,
    overlap: chosen.overlap(),
  }
}

fn Gore.width_at(self, y: F64) -> F64 { @pitch * (y / @radius).cos() }

// How far from the equator a strip is this wide.
fn Gore.height_for(self, width: F64) -> F64 { @radius * (width / @pitch).acos() }

// One side of a strip, from one height to another. It's -1 for the left and 1 for the right.
fn Gore.side(self, side: F64, middle: F64, from: F64, to: F64) -> List<Flat> {
  heights(from, to).map(y => vec2(middle + side * @width_at(y) / 2.0, y))
}

// A curve is drawn in steps this long, in which it strays under 0.004 mm.
const step_length = 1.0

fn heights(from: F64, to: F64) -> List<F64> {
  steps = ((to - from).abs() / step_length).ceil().to_int_clamped(1, 1000)
  List.filled_by(steps + 1, i => from + (to - from) * F64(i) / F64(steps))
}

fn Gore.flap_edge(self, y: F64) -> Flat {
  width = @width_at(y)
  vec2(width / 2.0 + min(@overlap, width), y)
}

// From the bottom up. It has a corner at each end, where the strip gets narrower than the overlap.
fn Gore.flap_side(self) -> List<Flat> {
  corner = @height_for(@overlap)
  (low, high) = (max(-corner, @bottom), min(corner, @top))
  (heights(@bottom, low) + heights(low, high) + heights(high, @top)).map(y => @flap_edge(y))
}

// Most of the next strip's ink would only be cropped, which takes time. The extra tenth is for a
// step that cuts across the flap's curve.
fn Gore.reaches_flap(self, blot: Blot) -> Bool {
  blot.loops.any(corners => corners.any(it => it.x < @width_at(it.y) / 2.0 + @overlap + 0.1))
}

// The edge of joined strips on one side of the equator. Between two of them, it turns at `join`.
fn Gore.half_edge(self, count: Int, join: F64, tip: F64) -> List<Flat> {
  var edge = List<Flat>()
  for i in 0..count {
    middle = F64(i) * @pitch
    edge.append(@side(-1.0, middle, if i == 0 { 0.0 } else { join }, tip))
    edge.append(@side(1.0, middle, tip, if i == count - 1 { 0.0 } else { join }))
  }

  edge
}

// A loop of ink on a strip that has this middle. Where it runs along the right edge, within `join`
// of the equator, it's carried level across the gap to meet the rest of itself on the next strip.
fn Gore.bridged(self, corners: [Flat], middle: F64, join: F64) -> List<Flat> {
  var spots = List<Flat>()
  for i, corner in corners {
    spots.push(vec2(middle + corner.x * @radius, corner.y * @radius))
    next = corners[(i + 1) % corners.size]
    (from, to) = ((corner.y * @radius).clamp(-join, join), (next.y * @radius).clamp(-join, join))
    if from != to and @is_on_right(corner) and @is_on_right(next) {
      (near, far) = (@width_at(from) / 2.0, @width_at(to) / 2.0)
      spots.extend([
        vec2(middle + near, from),
        vec2(middle + @pitch - near, from),
        vec2(middle + @pitch - far, to),
        vec2(middle + far, to),
      ])
    }
  }

  spots
}

// A corner that isn't on a seam is at least a millionth of its strip's width from it.
fn Gore.is_on_right(self, corner: Flat) -> Bool {
  corner.x * @radius > @width_at(corner.y * @radius) * (0.5 - 1e-7)
}
