import test_tabs { BrowserTab, css }

import ./driving { drag, open_still, tally }

with test_tabs

const row: Text = css(".earlier button")

fn make_my_dot(tab: BrowserTab) {
  for name in ["Clear", "Cube"] { tab.click(name) }
  drag(tab, [(0.2, 0.394)])
  expect tally(tab) == "1 stroke, 48 copies"
}

test "a replaced ball outlasts a reload" {
  tab = open_still()
  make_my_dot(tab)
  for name in ["Poinsettia", "Porcelain", "Clear"] { tab.click(name) }
  tab.reload()
  expect tab.count(row) == 1
  tab.click(row)
  expect tally(tab) == "1 stroke, 48 copies" and tab.is_visible("Cube, 48 copies")
  expect tab.count(row) == 1
  tab.click("Undo")
  expect tally(tab) == "0 strokes, 0 copies"
}
