// A ball as its maker drew it. This is what gets saved. Strokes are kept as they were drawn, and
// are snapped and copied afresh for whichever solid is chosen.
import json { Json }
import math { pi }

import ./sphere { Point }
import ./symmetry { Symmetry }

pub table Color | label: Str | hex: Literal {
  snow          | "Snow"     | "#fdf8ee"
  gold          | "Gold"     | "#f2c14e"
  amber         | "Amber"    | "#e8853a"
  berry         | "Berry"    | "#cf3443"
  wine          | "Wine"     | "#701733"
  rose          | "Rose"     | "#f4a3b4"
  ice           | "Ice"      | "#a5dcef"
  cobalt        | "Cobalt"   | "#2f66d0"
  midnight      | "Midnight" | "#17245a"
  violet        | "Violet"   | "#7b4fc0"
  jade          | "Jade"     | "#35b597"
  pine          | "Pine"     | "#11553f"
}

pub const greatest_reach = 0.08

// The largest ring is a belt, which goes right round the ball and divides it in half.
pub const belt_radius = pi / 2.0

// A point of the ball, which may have been rounded to save space.
pub type Spot = Point where 0.99 <= it.length_squared() <= 1.01
pub type Spots = List<Spot> where it.size >= 2
pub type Radius = F64 where 0.0 <= it <= belt_radius
pub type Width = F64 where 0.001 <= it <= 0.2
pub type Reach = F64 where 0.0 <= it <= greatest_reach

pub type Shape = dot(center: Spot) | line(spots: Spots) | ring(center: Spot, radius: Radius)

// `reach` is how near a mirror had to be to catch this stroke, which depends on the zoom.
pub data Stroke { shape: Shape, color: Color, width: Width, reach: Reach, is_filled: Bool = false }

// Later strokes lie on top of earlier ones.
pub data Design { symmetry: Symmetry, paper: Color, strokes: List<Stroke> }

Design is Json

// Five places are finer than any printer, and take a third of the space to save.
pub fn spot_at(point: Point) -> Spot { point.map(part => part.round_to(5)) }

pub fn line_through(points: [Point]) -> Shape {
  require points.size >= 2

  :line(points.map(point => spot_at(point)))
}
