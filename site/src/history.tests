import test_tabs

import ./driving { drag, ink_at, open_still, tally }

with test_tabs

test "Undo and Redo step through strokes, Clear and patterns" {
  tab = open_still()
  expect tab.is_disabled("Undo") and tab.is_disabled("Redo")
  tab.click("Clear")
  expect tally(tab) == "0 strokes, 0 copies" and tab.is_disabled("Clear")
  drag(tab, [(0.0, 0.35)])
  tab.click("Peppermint")
  tab.click("Undo")
  expect tally(tab) == "1 stroke, 60 copies" and tab.is_checked("Mirrors")
  tab.press("ctrl+z")
  expect ink_at(tab, (0.0, 0.35)) == :midnight
  tab.press("ctrl+z")
  expect ink_at(tab, (0.0, 0.35)) == :gold and tab.is_disabled("Undo")
  tab.click("Redo")
  tab.press("ctrl+shift+z")
  expect ink_at(tab, (0.0, 0.35)) == :rose
}

test "choosing what's already chosen leaves nothing to undo" {
  tab = open_still()
  tab.click("Icosahedron")
  tab.click("Starlight")
  expect tab.is_disabled("Undo")
}

test "the ball is still there after a reload" {
  tab = open_still()
  drag(tab, [(0.0, 0.35)])
  tab.reload()
  expect tally(tab) == "9 strokes, 852 copies" and ink_at(tab, (0.0, 0.35)) == :rose
}

test "drawing goes on when the browser has no room to save" {
  tab = open_still()
  tab.set_storage_full(true)
  drag(tab, [(0.0, 0.35)])
  drag(tab, [(0.0, 0.45)])
  expect tally(tab) == "10 strokes, 912 copies"
}

test "Undo goes back 200 steps, and a new stroke leaves nothing to redo" {
  set_time_limit(4m)
  tab = open_still()
  for name in ["Clear", "Tetrahedron"] { tab.click(name) }
  for i in 0..201 { drag(tab, [(0.04 * F64(i % 15), 0.04 * F64(i / 15))]) }
  expect tally(tab).starts_with("201 strokes")
  for _ in 0..200 { tab.click("Undo") }
  expect tally(tab).starts_with("1 stroke,") and tab.is_disabled("Undo") and tab.is_enabled("Redo")
  drag(tab, [(0.0, 0.35)])
  expect tally(tab).starts_with("2 strokes") and tab.is_disabled("Redo")
  expect not tab.is_visible("Earlier balls")
}
