// Which copies of a mark get drawn. A mark is known here by its anchors, which are the points of a
// line, the center of a dot or a ring, or both centers of a belt that isn't filled.
import ./sphere { Motion, Point }

// One motion for each different copy.
pub fn distinct(anchors: [Point], motions: [Motion]) -> List<Motion> {
  claim has_each_once(result, anchors, motions)

  var kept = List<Motion>()
  for motion in motions {
    if not kept.any(other => coincide(anchors, other, motion)) { kept.push(motion) }
  }

  kept
}

// The rule for copies. None is drawn twice, none is lost and none is made up, so a mark whose
// copies all differ gets the full number.
pub spec fn has_each_once(chosen: [Motion], anchors: [Point], motions: [Motion]) -> Bool {
  are_all_apart(anchors, chosen)
    and every motion in motions {
      any kept in chosen { identical(kept, motion) or coincide(anchors, kept, motion) }
    }
    and every kept in chosen {
      any motion in motions { identical(kept, motion) }
    }
    and (chosen.size == motions.size or not are_all_apart(anchors, motions))
}

spec fn are_all_apart(anchors: [Point], motions: [Motion]) -> Bool {
  every later in 0..motions.size {
    every earlier in 0..later { not coincide(anchors, motions[earlier], motions[later]) }
  }
}

// Whether two motions put a mark in the same place. A line is the same from either end.
fn coincide(anchors: [Point], a: Motion, b: Motion) -> Bool {
  claim result
    == (match_forward(anchors, a, b, anchors.size) or match_backward(anchors, a, b, anchors.size))

  var is_forward = true, is_backward = true
  for i, anchor in anchors {
    invariant is_forward == match_forward(anchors, a, b, i)
    invariant is_backward == match_backward(anchors, a, b, i)
    invariant is_forward or is_backward

    image = a.apply(anchor)
    is_forward = is_forward and sphere.is_same(image, b.apply(anchor))
    is_backward = is_backward and sphere.is_same(image, b.apply(anchors[anchors.size - 1 - i]))
    if not is_forward and not is_backward { return false }
  }

  true
}

spec fn match_forward(anchors: [Point], a: Motion, b: Motion, count: Int) -> Bool {
  require count <= anchors.size

  every i in 0..count { sphere.is_same(a.apply(anchors[i]), b.apply(anchors[i])) }
}

spec fn match_backward(anchors: [Point], a: Motion, b: Motion, count: Int) -> Bool {
  require count <= anchors.size

  every i in 0..count {
    sphere.is_same(a.apply(anchors[i]), b.apply(anchors[anchors.size - 1 - i]))
  }
}
