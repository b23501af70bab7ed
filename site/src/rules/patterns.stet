// Finished balls to start from. Each is a handful of strokes that could have been drawn by hand.
import ./curve
import ./design { Color, Design, Shape, Stroke, Width }
import ./solid { Solid, Tile }
import ./sphere { Point }
import ./symmetry { Symmetry }

pub table Pattern | label: Str {
  starlight       | "Starlight"
  poinsettia      | "Poinsettia"
  porcelain       | "Porcelain"
  peppermint      | "Peppermint"
}

pub fn Pattern.design(self) -> Design {
  match self {
    :starlight => starlight()
    :poinsettia => poinsettia()
    :porcelain => porcelain()
    :peppermint => peppermint()
  }
}

fn starlight() -> Design {
  tile = Solid.icosahedron.tile()
  strokes: List<Stroke> = [
    filled(:cobalt, through(tile, [(1, 9, 0), (3, 4, 3), (5, 0, 5)])),
    lined(:ice, through(tile, [(1, 9, 0), (3, 4, 3), (5, 0, 5)])),
    filled(:gold, through(tile, [(4, 6, 0), (8, 0, 2)])),
    filled(:amber, through(tile, [(9, 1, 0), (8, 0, 2)])),
    lined(:gold, through(tile, [(0, 8, 2), (2, 3, 5), (4, 0, 6)]), width: 0.007),
    filled(:snow, through(tile, [(2, 0, 8), (0, 1, 9)])),
    lined(:snow, :dot(tile.corner), width: 0.024),
    lined(:snow, :dot(spot(tile, (13, 0, 7))), width: 0.016),
  ]
  Design { symmetry: Symmetry { solid: :icosahedron }, paper: :midnight, strokes }
}

fn poinsettia() -> Design {
  tile = Solid.dodecahedron.tile()
  strokes: List<Stroke> = [
    filled(:jade, through(tile, [(0, 19, 1), (2, 5, 3), (3, 0, 7)])),
    filled(:berry, through(tile, [(8, 0, 2), (3, 3, 4), (0, 3, 7)])),
    lined(:gold, through(tile, [(8, 0, 2), (3, 3, 4), (0, 3, 7)]), width: 0.007),
    lined(:rose, through(tile, [(2, 0, 8), (6, 0, 4)]), width: 0.007),
    filled(:wine, through(tile, [(0, 5, 5), (2, 2, 9), (1, 0, 9)])),
    lined(:gold, :dot(spot(tile, (1, 0, 11))), width: 0.02),
    lined(:snow, :dot(tile.corner), width: 0.03),
  ]
  Design { symmetry: Symmetry { solid: :dodecahedron }, paper: :pine, strokes }
}

fn porcelain() -> Design {
  tile = Solid.cube.tile()
  strokes: List<Stroke> = [
    filled(:midnight, :ring(tile.face, 0.62)),
    lined(:cobalt, :ring(tile.face, 0.67), width: 0.016),
    filled(:cobalt, through(tile, [(6, 0, 4), (2, 3, 5), (0, 2, 8)])),
    filled(:ice, through(tile, [(0, 7, 3), (2, 3, 5), (1, 0, 9)])),
    lined(:midnight, through(tile, [(0, 1, 9), (0, 5, 5)])),
    filled(:gold, :ring(tile.face, 0.08)),
    filled(:cobalt, through(tile, [(5, 5, 0), (16, 3, 1), (8, 0, 2)])),
    lined(:gold, :dot(spot(tile, (3, 4, 4))), width: 0.02),
    lined(:snow, :dot(tile.corner), width: 0.04),
  ]
  Design { symmetry: Symmetry { solid: :cube }, paper: :snow, strokes }
}

fn peppermint() -> Design {
  tile = Solid.icosahedron.tile()
  strokes: List<Stroke> = [
    filled(:berry, through(tile, [
      (1, 0, 0), (6, 8, -4), (1, 8, 1), (0, 0, 1), (0, 0, 1), (4, 5, 1), (7, 3, 0), (1, 0, 0),
    ])),
    lined(:jade, through(tile, [(8, 0, 2), (5, 1, 4), (3, -1, 8)]), width: 0.02),
    lined(:gold, :dot(tile.corner), width: 0.04),
  ]
  Design { symmetry: Symmetry { solid: :icosahedron, has_mirrors: false }, paper: :snow, strokes }
}

// A place in the tile, as so many parts of its corner, its edge and its face.
type Blend = (Int, Int, Int)

fn spot(tile: Tile, blend: Blend) -> Point {
  sphere.toward(tile.corner * F64(blend.0) + tile.edge * F64(blend.1) + tile.face * F64(blend.2))
}

fn through(tile: Tile, blends: [Blend]) -> Shape {
  line = curve.smoothed(curve.smoothed(blends.map(blend => spot(tile, blend))))
  design.line_through(curve.simplified(line, 0.0006))
}

fn lined(color: Color, shape: Shape, width: Width = 0.012) -> Stroke {
  Stroke { shape, color, width, reach: 0.02 }
}

fn filled(color: Color, shape: Shape) -> Stroke {
  Stroke { ..lined(color, shape, width: 0.006), is_filled: true }
}
