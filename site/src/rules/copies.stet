// Which copies of a mark get drawn. A mark is known here by its landmarks, which are the points of
// a line, the center of a dot or a ring, or both centers of a belt that isn't filled.
import ./sphere { Motion, Point }

// One motion for each different copy.
pub fn distinct(landmarks: [Point], motions: [Motion]) -> List<Motion> {
  claim has_each_once(result, landmarks, motions)

  var kept = List<Motion>()
  for motion in motions {
    if not kept.any(other => coincide(landmarks, other, motion)) { kept.push(motion) }
  }

  kept
}

// The rule for copies. None is drawn twice, none is lost and none is made up, so a mark whose
// copies all differ gets the full number.
pub spec fn has_each_once(chosen: [Motion], landmarks: [Point], motions: [Motion]) -> Bool {
  are_all_apart(landmarks, chosen)
    and every motion in motions {
      any kept in chosen { identical(kept, motion) or coincide(landmarks, kept, motion) }
    }
    and every kept in chosen {
      any motion in motions { identical(kept, motion) }
    }
    and (chosen.size == motions.size or not are_all_apart(landmarks, motions))
}

spec fn are_all_apart(landmarks: [Point], motions: [Motion]) -> Bool {
  every later in 0..motions.size {
    every earlier in 0..later { not coincide(landmarks, motions[earlier], motions[later]) }
  }
}

// Whether two motions put a mark in the same place. A line is the same from either end.
fn coincide(landmarks: [Point], a: Motion, b: Motion) -> Bool {
  claim result
    == (match_forward(landmarks, a, b, landmarks.size)
      or match_backward(landmarks, a, b, landmarks.size))

  var is_forward = true, is_backward = true
  for i, landmark in landmarks {
    invariant is_forward == match_forward(landmarks, a, b, i)
    invariant is_backward == match_backward(landmarks, a, b, i)
    invariant is_forward or is_backward

    image = a.apply(landmark)
    is_forward = is_forward and sphere.is_same(image, b.apply(landmark))
    is_backward = is_backward and sphere.is_same(image, b.apply(landmarks[landmarks.size - 1 - i]))
    if not is_forward and not is_backward { return false }
  }

  true
}

spec fn match_forward(landmarks: [Point], a: Motion, b: Motion, count: Int) -> Bool {
  require count <= landmarks.size

  every i in 0..count { sphere.is_same(a.apply(landmarks[i]), b.apply(landmarks[i])) }
}

spec fn match_backward(landmarks: [Point], a: Motion, b: Motion, count: Int) -> Bool {
  require count <= landmarks.size

  every i in 0..count {
    sphere.is_same(a.apply(landmarks[i]), b.apply(landmarks[landmarks.size - 1 - i]))
  }
}
