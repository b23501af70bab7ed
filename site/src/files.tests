import test_tabs { css }

import ./driving { drag, ink_at, open_file, open_still, tally }

with test_tabs

test "a saved ball opens again, and Undo brings back the one that it replaced" {
  tab = open_still()
  drag(tab, [(0.0, 0.35)])
  tab.click("Save")
  tab.click("Peppermint")
  open_file(tab, tab.downloads()[0].text())
  expect tally(tab) == "9 strokes, 852 copies" and ink_at(tab, (0.0, 0.35)) == :rose
  tab.click("Undo")
  expect tally(tab) == "3 strokes, 132 copies"
}

test "a file that isn't a ball changes nothing" {
  tab = open_still()
  open_file(tab, `{"paper": "tartan"}`)
  expect tab.has_text(css(".toast"), "ball.json isn’t a ball that this page saved.")
  expect tally(tab) == "8 strokes, 792 copies" and tab.is_disabled("Undo")
}
