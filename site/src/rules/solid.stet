// The five regular solids. Each sits inside the ball with one of its corners at the top.
import math { pi, tau }
import vectors { vec3 }

import ./sphere { Point }

pub table Solid | label: Str     | face_sides: Int | faces_at_corner: Int | edge_count: Int {
  tetrahedron   | "Tetrahedron"  | 3               | 3                    | 6
  cube          | "Cube"         | 4               | 3                    | 12
  octahedron    | "Octahedron"   | 3               | 4                    | 12
  dodecahedron  | "Dodecahedron" | 5               | 3                    | 30
  icosahedron   | "Icosahedron"  | 3               | 5                    | 30
}

// A solid's mirrors cut the ball into equal triangles. This is the one in front, at the top. It
// joins a corner of the solid, the middle of an edge and the middle of a face.
pub data Tile { corner: Point, edge: Point, face: Point }

// The normals of the three mirrors around the tile, pointing inward. They're a kaleidoscope's
// three walls, and every other mirror is a reflection of one of them.
pub fn Solid.walls(self) -> [Point; 3] {
  wedge = pi / F64(@faces_at_corner)
  lean = (pi / F64(@face_sides)).cos() / wedge.sin()
  [sphere.east, vec3(-wedge.cos(), 0.0, wedge.sin()), vec3(0.0, (1.0 - lean * lean).sqrt(), -lean)]
}

pub fn Solid.tile(self) -> Tile {
  [left, right, bottom] = @walls()
  Tile {
    corner: sphere.top,
    edge: sphere.toward(left.cross(bottom)),
    face: sphere.toward(bottom.cross(right)),
  }
}

// The corners of the face that the tile is part of, in order.
pub fn Solid.face(self) -> List<Point> {
  tile = @tile()
  step = tau / F64(@face_sides)
  List.filled_by(@face_sides, i => sphere.turn(tile.face, step * F64(i)).apply(tile.corner))
}
