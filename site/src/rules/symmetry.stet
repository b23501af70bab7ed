// The motions that leave a solid looking as it did. The build works them all out, so the claims
// here are about the very numbers that the page uses.
import extra/space { Mat3 }

import ./solid { Solid }
import ./sphere { Motion, Point }

// Without its mirrors a solid has only its turns, which make pinwheels.
pub data Symmetry { solid: Solid, has_mirrors: Bool = true }

const motions_by_solid: List<List<Motion>> = Solid.all.map(find_motions)
const turns_by_solid: List<List<Motion>> = motions_by_solid.map(motions => motions.filter(is_turn))
const mirrors_by_solid: List<List<Point>> = Solid.all.map(find_mirrors)
const hubs_by_solid: List<List<Point>> = Solid.all.map(find_hubs)

// The first motion is the one that does nothing.
pub fn Symmetry.motions(self) -> [Motion] {
  // An edge can be laid on any edge, either way round, and then reflected.
  claim result.size == @solid.edge_count * (if @has_mirrors { 4 } else { 2 })

  if @has_mirrors { motions_by_solid[Int(@solid)] } else { turns_by_solid[Int(@solid)] }
}

// Each mirror is given by the unit normal of its plane.
pub fn Symmetry.mirrors(self) -> [Point] {
  claim result.is_empty() == not @has_mirrors

  mirrors = mirrors_by_solid[Int(@solid)]
  if @has_mirrors { mirrors[..] } else { mirrors[..0] }
}

// The points that the solid turns about: its corners, and the middles of its edges and faces.
pub fn Symmetry.hubs(self) -> [Point] { hubs_by_solid[Int(@solid)] }

// Reflects in the three walls, again and again, until nothing new turns up.
fn find_motions(solid: Solid) -> List<Motion> {
  var found: List<Motion> = [Mat3.identity()], next = 0
  while next < found.size {
    for wall in solid.walls() {
      motion = sphere.reflection(wall).times(found[next])
      if not found.any(other => is_same_motion(other, motion)) { found.push(motion) }
    }

    next += 1
  }

  found
}

fn find_mirrors(solid: Solid) -> List<Point> {
  var found = List<Point>()
  for normal in images_of(solid.walls(), solid) {
    if not found.any(other => sphere.is_same(other, -normal)) { found.push(normal) }
  }

  found
}

fn find_hubs(solid: Solid) -> List<Point> {
  tile = solid.tile()
  images_of([tile.corner, tile.edge, tile.face], solid)
}

fn images_of(points: [Point], solid: Solid) -> List<Point> {
  var found = List<Point>()
  for image in find_motions(solid).flat_map(motion => points.map(point => motion.apply(point))) {
    if not found.any(other => sphere.is_same(other, image)) { found.push(image) }
  }

  found
}

fn is_turn(motion: Motion) -> Bool { motion.determinant() > 0.0 }

fn is_same_motion(a: Motion, b: Motion) -> Bool {
  sphere.is_same(a.x, b.x) and sphere.is_same(a.y, b.y) and sphere.is_same(a.z, b.z)
}

// No motion stretches the ball, and doing one after another gives exactly one of the list. So none
// is missing, and none is there twice.
fn is_group(motions: [Motion]) -> Bool {
  motions.all(motion => is_same_motion(motion.times(motion.transpose()), Mat3.identity()))
    and motions.all(a => motions.all(b => is_listed_once(a.times(b), motions)))
}

fn is_listed_once(motion: Motion, motions: [Motion]) -> Bool {
  motions.count(other => is_same_motion(other, motion)) == 1
}

const are_all_groups: Bool = Solid.all.all(solid => {
  [true, false].all(has_mirrors => is_group(Symmetry { solid, has_mirrors }.motions()))
})

claim are_all_groups

// Snapping relies on this.
const are_mirrors_unit: Bool =
  Solid.all.all(solid => Symmetry { solid }.mirrors().all(it => sphere.is_unit(it)))

claim are_mirrors_unit
