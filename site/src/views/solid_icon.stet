// A small shaded picture of a solid, whose faces are the copies of one face.
import vectors { vec3 }

import ../rules/camera { Camera }
import ../rules/copies
import ../rules/solid { Solid }
import ../rules/symmetry { Symmetry }

data Facet { corners: Text, brightness: F64 }

fn facets_of(solid: Solid) -> List<Facet> {
  facing = Camera { spin: 0.45, tilt: 0.25 }.motion()
  middle = solid.tile().face
  var facets = List<Facet>()
  for placing in copies.distinct([middle], Symmetry { solid }.motions()) {
    motion = facing.times(placing)
    normal = motion.apply(middle)
    if normal.z <= 0.0 { continue }
    corners = solid.face().map(corner => motion.apply(corner))
    facets.push(Facet {
      corners: corners.map(it => "{it.x.to_fixed(3)},{(-it.y).to_fixed(3)}").join(" "),
      brightness: 0.3 + 0.45 * normal.dot(vec3(-0.6, 0.6, 0.5)),
    })
  }

  facets
}

pub view SolidIcon(solid: Solid) {
  <svg viewBox="-1.05 -1.05 2.1 2.1" aria-hidden="true">
    for i, facet in facets_of(solid) key i {
      <polygon points={facet.corners} fill-opacity={facet.brightness}/>
    }
  </svg>
}
