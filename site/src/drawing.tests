import test_tabs { BrowserTab }

import ./driving { begin_drag, drag, glaze_at, ink_at, open_still, point, stage, tally }

with test_tabs

// The first ball has six lines with 120 copies each, 12 dots on corners and 60 on mirrors.
test "a stroke appears where it's drawn, and across the mirror" {
  tab = open_still()
  expect tally(tab) == "8 strokes, 792 copies"
  drag(tab, [(0.06, 0.35), (0.07, 0.38), (0.08, 0.41)])
  expect tally(tab) == "9 strokes, 912 copies"
  expect ink_at(tab, (0.07, 0.38)) == :rose and ink_at(tab, (-0.07, 0.38)) == :rose
  expect ink_at(tab, (0.0, 0.35)) == :gold
}

test "a stroke beside a mirror is drawn onto it, and has half the copies" {
  tab = open_still()
  begin_drag(tab, [(0.025, 0.33), (0.025, 0.43)])
  expect tally(tab) == "This stroke has 60 copies"
  tab.pointer_up()
  expect ink_at(tab, (0.0, 0.38)) == :rose and ink_at(tab, (0.025, 0.35)) == :gold
}

test "a click near the middle of a star puts one dot on each of the twelve" {
  tab = open_still()
  drag(tab, [(0.02, 0.17)])
  expect tally(tab) == "9 strokes, 804 copies"
  expect ink_at(tab, (-0.01, 0.163)) == :rose
}

test "a filled line between two mirrors makes a solid star" {
  tab = open_still()
  tab.click("Clear")
  tab.click("Line")
  tab.click("Fill")
  drag(tab, [(0.02, 0.5), (0.5, 0.5), (0.08, 0.28)])
  expect ink_at(tab, (-0.02, 0.35)) == :rose and ink_at(tab, (-0.2, 0.22)) == :rose
  expect ink_at(tab, (0.12, 0.34)) == :midnight
}

test "a ring begun near a corner goes round it, once for each corner" {
  tab = open_still()
  tab.click("Clear")
  tab.press("r")
  drag(tab, [(0.01, 0.163), (0.21, 0.163)])
  expect tally(tab) == "1 stroke, 12 copies"
  expect ink_at(tab, (-0.2, 0.163)) == :rose and ink_at(tab, (-0.1, 0.163)) == :midnight
}

test "the eraser takes the topmost stroke by any of its copies, and nothing from bare paper" {
  tab = open_still()
  tab.click("Erase")
  drag(tab, [(0.0, 0.66)])
  expect tally(tab) == "8 strokes, 792 copies"
  drag(tab, [(-0.15, 0.21)])
  expect tally(tab) == "7 strokes, 672 copies" and ink_at(tab, (0.0, 0.35)) == :cobalt
  tab.click("Undo")
  expect ink_at(tab, (0.0, 0.35)) == :gold
}

test "a drag with the eraser only turns the ball" {
  tab = open_still()
  tab.click("Erase")
  drag(tab, [(0.0, 0.35), (0.2, 0.35)])
  expect tally(tab) == "8 strokes, 792 copies"
}

test "a right click with the eraser erases nothing" {
  tab = open_still()
  tab.click("Erase")
  point(tab, (0.0, 0.35))
  tab.right_click(stage)
  expect tally(tab) == "8 strokes, 792 copies" and ink_at(tab, (0.0, 0.35)) == :gold
}

// The places are on a gold star, on the cobalt round it, and on bare paper.
test "a resting eraser dims all but the stroke that it would take, and nothing over bare paper" {
  tab = open_still()
  tab.click("Erase")
  places = [(0.0, 0.35), (0.045, 0.42), (0.0, 0.66)]
  undimmed = places.map(place => glaze_at(tab, place))
  expect undimmed.all(it => it.a < 140)

  point(tab, (-0.15, 0.21))
  for place in [(-0.15, 0.21), (0.0, 0.35)] {
    // The gleam and a guide lie over the gold, and tint it a little.
    star = glaze_at(tab, place)
    expect star.a == 255 and star.r > 200 and star.g > 170 and star.b < star.r - 80
  }

  // Elsewhere, only 35% as much of the ball shows through as before.
  for i in 1..places.size {
    expect F64(255 - glaze_at(tab, places[i]).a).is_near(0.35 * F64(255 - undimmed[i].a), 2.0)
  }

  point(tab, (0.0, 0.66))
  expect places.map(place => glaze_at(tab, place)) == undimmed
  expect tally(tab) == "8 strokes, 792 copies"
}

// Whether something solid is shown over the finished ink.
fn is_overlaid(tab: BrowserTab, place: (F64, F64)) -> Bool { glaze_at(tab, place).a > 200 }

// The mirror that slants at 36 degrees through the first star is seen to pass (0.330, 0.583).
test "a mirror lights up only while it would catch the end" {
  tab = open_still()
  probes = [(0.0, -0.3), (0.33, 0.583)]
  point(tab, (0.06, 0.38))
  expect probes.map(place => is_overlaid(tab, place)) == [false, false]
  point(tab, (0.03, 0.38))
  expect probes.map(place => is_overlaid(tab, place)) == [true, false]
  point(tab, (0.13, 0.38))
  expect probes.map(place => is_overlaid(tab, place)) == [false, true]
}

test "while a line is being drawn, the mirrors at both of its ends are lit" {
  tab = open_still()
  tab.click("Line")
  begin_drag(tab, [(0.01, 0.3), (0.06, 0.38)])
  probes = [(0.0, -0.3), (0.33, 0.583)]
  expect probes.map(place => is_overlaid(tab, place)) == [true, false]
  point(tab, (0.13, 0.38))
  expect probes.map(place => is_overlaid(tab, place)) == [true, true]
}

test "a stroke's copies show before it's let go" {
  tab = open_still()
  expect not is_overlaid(tab, (-0.07, 0.38))
  begin_drag(tab, [(0.06, 0.35), (0.08, 0.41)])
  expect is_overlaid(tab, (-0.07, 0.38))
}

// The octahedron's corners are on the axes, so its motions shuffle a point's three parts and change
// their signs. Its turns are those that make an even number of swaps and changes in all.
test "every copy is painted, front and back, and the reflected ones only with mirrors" {
  tab = open_still()
  for name in ["Clear", "Octahedron"] { tab.click(name) }
  has_mirrors = each(true, false)
  if not has_mirrors { tab.click("Mirrors") }
  tab.type("Width", "9")
  (a, b, c) = (2.0 / 11.0, 6.0 / 11.0, 9.0 / 11.0)
  drag(tab, [(a, b * 0.3.cos() - c * 0.3.sin())])
  shuffles = [(a, b, c), (b, c, a), (c, a, b), (b, a, c), (a, c, b), (c, b, a)]
  for facing in [1.0, -1.0] {
    for i, parts in shuffles {
      for signs in 0..8 {
        (x, y, z) = (signed(parts.0, signs), signed(parts.1, signs / 2), signed(parts.2, signs / 4))
        if y * 0.3.sin() + facing * z * 0.3.cos() < 0.1 { continue }
        is_turn = (i < 3) == (x * y * z > 0.0)
        ink = ink_at(tab, (facing * x, y * 0.3.cos() - facing * z * 0.3.sin()))
        expect ink == if has_mirrors or is_turn { :rose } else { :midnight }
      }
    }

    for _ in 0..12 { tab.press_in(stage, "right") }
  }
}

fn signed(part: F64, flips: Int) -> F64 {
  if flips % 2 == 0 { part } else { -part }
}
