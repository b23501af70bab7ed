import vectors { vec3 }

import ./solid { Solid }
import ./sphere { Point }
import ./symmetry { Symmetry }

const anywhere: Point = sphere.toward(vec3(0.31, 0.52, 0.83))

fn count(landmarks: [Point], solid: Solid, has_mirrors: Bool = true) -> Int {
  distinct(landmarks, Symmetry { solid, has_mirrors }.motions()).size
}

test "a mark in no special place has a copy for every motion" {
  expect Solid.all.map(solid => count([anywhere], solid)) == [24, 48, 48, 120, 120]
  expect Solid.all.map(solid => count([anywhere], solid, has_mirrors: false))
    == [12, 24, 24, 60, 60]
}

test "dots on the hubs count a solid's corners, edges and faces" {
  has_mirrors = each(true, false)
  expect Solid.all.map(it => count([it.tile().corner], it, has_mirrors)) == [4, 8, 6, 20, 12]
  expect Solid.all.map(it => count([it.tile().edge], it, has_mirrors)) == [6, 12, 12, 30, 30]
  expect Solid.all.map(it => count([it.tile().face], it, has_mirrors)) == [4, 6, 8, 12, 20]
}

test "a line along a mirror is its own reflection" {
  line = [sphere.toward(vec3(0.0, 1.0, 0.1)), sphere.toward(vec3(0.0, 1.0, 0.3))]
  expect count(line, :icosahedron) == 60
}

test "a line straight across a mirror is its own reflection, backward" {
  line = [sphere.toward(vec3(-0.1, 1.0, 0.3)), sphere.toward(vec3(0.1, 1.0, 0.3))]
  expect count(line, :icosahedron) == 60
}

test "a line that only ends on a mirror keeps all its copies" {
  (start, end) = (sphere.toward(vec3(0.0, 1.0, 0.1)), sphere.toward(vec3(0.0, 1.0, 0.3)))
  expect count([start, anywhere, end], :icosahedron) == 120
}

test "a whole edge has one copy for each edge" {
  solid = each(Solid.all)
  expect count(solid.face()[..2], solid) == solid.edge_count
}

test "a dot that just misses a mirror keeps all its copies" {
  expect count([sphere.toward(vec3(0.00001, 1.0, 0.3))], :cube) == 48
}

// A point and its reflection are twice as far from each other as from the mirror.
test "copies coincide within a billionth of the radius, and no further" {
  (near, far) = (vec3(0.49e-9, 0.96, 0.28), vec3(0.51e-9, 0.96, 0.28))
  expect count([near], :cube) == 24 and count([far], :cube) == 48
  expect count([sphere.top, near], :cube) == 24 and count([sphere.top, far], :cube) == 48
}
