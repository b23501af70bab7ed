import ./solid { Solid }
import ./sphere

test "each solid has the motions, turns, mirrors and hubs that the textbooks give" {
  (solid, counts) = each<(Solid, [Int; 4])>(
    (:tetrahedron, [24, 12, 6, 14]),
    (:cube, [48, 24, 9, 26]),
    (:octahedron, [48, 24, 9, 26]),
    (:dodecahedron, [120, 60, 15, 62]),
    (:icosahedron, [120, 60, 15, 62]),
  )
  full = Symmetry { solid }
  turns = Symmetry { solid, has_mirrors: false }
  expect [full.motions().size, turns.motions().size, full.mirrors().size, full.hubs().size]
    == counts
}

test "each solid's edges are as long as the textbooks say" {
  (solid, length) = each<(Solid, F64)>(
    (:tetrahedron, 1.63299),
    (:cube, 1.1547),
    (:octahedron, 1.41421),
    (:dodecahedron, 0.71364),
    (:icosahedron, 1.05146),
  )
  face = solid.face()
  expect (face[0] - face[1]).length().is_near(length, 1e-5)
}

test "reflecting in any mirror is one of the motions" {
  symmetry = Symmetry { solid: each(Solid.all) }
  for mirror in symmetry.mirrors() {
    expect is_listed_once(sphere.reflection(mirror), symmetry.motions())
  }
}
