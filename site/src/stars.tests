// Where two copies of a filling meet along a mirror, none of the ball may show between them.
import json
import math { pi }
import test_tabs { BrowserTab, TestColor, css }

import ./driving { drag, ink_at, open_still, pixel_of, stage }
import ./rules/camera { Camera }
import ./rules/design { Design, Stroke }
import ./rules/sphere
import ./rules/symmetry { Symmetry }

with test_tabs

fn open_filled(tool: Str, places: [(F64, F64)]) -> BrowserTab {
  tab = open_still()
  for name in ["Clear", "Octahedron", "Snow ball", "Midnight ink", "Fill", tool] { tab.click(name) }
  tab.type("Width", "1")
  drag(tab, places)
  tab
}

// The star is round the ball's front, which is seen at (0, -0.296). Four mirrors cross there.
fn open_star() -> BrowserTab { open_filled("Line", [(0.01, 0.1), (0.17, -0.12)]) }

// The pixels that aren't Midnight, on a walk that visits each pixel between these corners.
fn pale_pixels(tab: BrowserTab, canvas: Str, corners: [(F64, F64)]) -> List<TestColor> {
  var seen = List<TestColor>()
  for i in 1..corners.size {
    (from, to) = (corners[i - 1], corners[i])
    (right, down) = (to.0 - from.0, to.1 - from.1)
    steps = (2.0 * max(right.abs(), down.abs())).to_int_clamped(1, 999)
    for step in 0..steps {
      share = F64(step) / F64(steps)
      seen.push(tab.color_at(css(canvas), from.0 + right * share, from.1 + down * share))
    }
  }

  seen.filter(pixel => driving.color_named(pixel) != :midnight)
}

test "a star is solid on the ball" {
  tab = open_star()
  square = [(-0.05, -0.33), (0.06, -0.33), (0.06, -0.26), (-0.05, -0.26), (-0.05, -0.33)]
  expect pale_pixels(tab, "#ink", square.map(place => pixel_of(tab, place))) == []
}

// The second petal crosses three other mirrors, so its copies overlap.
test "a petal is solid across its own mirror" {
  start = each((0.2, -0.28), (-0.1, -0.28))
  tab = open_filled("Pen", [start, (0.3, -0.15), (0.4, -0.12), (0.5, -0.25)])
  for x in [0.3, 0.33, 0.36] {
    expect pale_pixels(tab, "#ink", [pixel_of(tab, (x, -0.26)), pixel_of(tab, (x, -0.3))]) == []
  }
}

// The front is printed at (128, 91), on a seam. The walk crosses the three mirrors to its right.
test "a star is solid on the sheet" {
  tab = open_star()
  tab.click("Unwrap & print")
  scale = tab.bounding_box(css(".preview")).width / 256.0
  for x in [130.0, 131.1] {
    expect pale_pixels(tab, ".preview", [(x * scale, 87.0 * scale), (x * scale, 95.0 * scale)])
      == []
  }
}

test "none of 120 copies is missing, of a star's filling or of a dot" {
  set_time_limit(2m)
  symmetry = Symmetry { solid: :icosahedron }
  tile = symmetry.solid.tile()
  line = design.line_through([tile.edge, tile.face].map(hub => sphere.halfway(tile.corner, hub)))
  inside = sphere.toward(tile.corner * 4.0 + tile.edge + tile.face)
  shape = each<design.Shape>(line, :dot(inside))
  stroke = Stroke { shape, color: :gold, width: 0.02, reach: 0.01, is_filled: true }
  tab = open_still()
  tab.store(:local, "design", json.encode(Design { symmetry, paper: :pine, strokes: [stroke] }))

  // This looks at the ball from four sides, and then from above and below.
  var camera = Camera {}, seen = Set<Int>()
  for (right, down) in [(6, 0), (6, 0), (6, 0), (6, 0), (0, 5), (0, -12)] {
    for _ in 0..right { tab.press_in(stage, "right") }
    for _ in 0..down.abs() {
      tab.press_in(stage, if down > 0 { "down" } else { "up" })
    }

    camera.turn_by(F64(right) * pi / 12.0, F64(down) * pi / 12.0)
    for i, motion in symmetry.motions() {
      place = camera.motion().apply(motion.apply(inside))
      if place.z < 0.4 { continue }
      expect ink_at(tab, (place.x, place.y)) == :gold
      seen.add(i)
    }
  }

  expect seen.size == 120
}
