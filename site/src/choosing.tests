import test_tabs { css }

import ./driving { drag, ink_at, open_still, tally }

with test_tabs

test "each solid says how many copies it makes, and half as many without mirrors" {
  tab = open_still()
  expect tab.texts(css(".solids button")) == ["×24", "×48", "×48", "×120", "×120"]
  tab.click("Mirrors")
  expect tab.texts(css(".solids button")) == ["×12", "×24", "×24", "×60", "×60"]

  // The dots on corners and on mirrors were their own reflections, so they lose no copies.
  expect tally(tab) == "8 strokes, {6 * 60 + 12 + 60} copies"
  tab.click("Cube")
  expect tab.is_visible("Cube, 24 copies")
}

test "a stroke takes the chosen ink and width" {
  tab = open_still()
  tab.click("Jade ink")
  tab.type("Width", "10")
  drag(tab, [(0.0, 0.33), (0.0, 0.43)])
  expect ink_at(tab, (0.03, 0.42)) == :jade and ink_at(tab, (0.045, 0.42)) == :cobalt
}

test "the ball's color changes under the ink" {
  tab = open_still()
  expect ink_at(tab, (0.0, 0.66)) == :midnight
  tab.click("Wine ball")
  expect ink_at(tab, (0.0, 0.66)) == :wine and ink_at(tab, (0.0, 0.35)) == :gold
}

test "a pattern brings its own solid and color" {
  tab = open_still()
  tab.click("Porcelain")
  expect tab.is_visible("Cube, 48 copies") and tab.is_checked("Snow ball")
}

test "the page warns of ink that won't show" {
  tab = open_still()
  tab.click("Midnight ink")
  expect tab.has_text(css(".hint"), "the ball’s own color")
}

// The disc has a radius of 0.62, and its center is 0.6 from the rim and 0.59 from this place.
test "a disc that goes over the ball's rim still shows its near part" {
  tab = open_still()
  tab.click("Porcelain")
  expect ink_at(tab, (0.62, -0.1)) == :midnight
}
