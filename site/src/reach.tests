// How far the mirrors reach on the screen. One mirror runs straight down the middle of the ball.
import test_tabs { BrowserTab, css }

import ./driving { open_still, pixel_of, stage, tally }

with test_tabs

fn open_bare() -> BrowserTab {
  tab = open_still()
  for name in ["Clear", "Octahedron", "Line"] { tab.click(name) }
  tab
}

// Whether that mirror lights up for a pointer that's so many pixels to its right, and whether it
// then catches a dot and a line, which halves their copies.
fn catches(tab: BrowserTab, pixels: F64) -> [Bool; 3] {
  (x, y) = pixel_of(tab, (0.0, 0.0))
  tab.point_at(stage, x + pixels, y)
  is_lit = tab.color_at(css("#glaze"), x, y - 30.0).a > 200
  tab.pointer_down()
  has_dot = tally(tab) == "This stroke has 24 copies"
  tab.point_at(stage, x + pixels, y - 15.0)
  tab.pointer_up()
  has_line = tally(tab) == "1 stroke, 24 copies"
  tab.click("Undo")
  [is_lit, has_dot, has_line]
}

test "a mirror reaches 13 pixels to each side, at any zoom" {
  tab = open_bare()
  for _ in 0..each(0, 3) { tab.click("Zoom in") }
  for side in [-1.0, 1.0] {
    expect catches(tab, 12.8 * side) == [true, true, true]
    expect catches(tab, 13.2 * side) == [false, false, false]
  }
}

test "on a small ball, a mirror reaches only 0.08 of the radius" {
  tab = open_bare()
  tab.resize(844, 340)
  radius = pixel_of(tab, (1.0, 0.0)).0 - pixel_of(tab, (0.0, 0.0)).0
  expect 0.082 * radius < 13.0
  expect catches(tab, 0.078 * radius) == [true, true, true]
  expect catches(tab, 0.082 * radius) == [false, false, false]
}
