// Earlier balls, and the question that's asked when there's no room in it.
import json
import test_tabs { BrowserTab, css }

import ./driving {
  captions, click_dots, drag, earlier_picture, earlier_row, make_my_dot, open_file, open_still,
  tally,
}
import ./rules/patterns { Pattern }

with test_tabs

test "a replaced ball outlasts a reload" {
  tab = open_still()
  make_my_dot(tab)
  for name in ["Poinsettia", "Porcelain", "Clear"] { tab.click(name) }
  tab.reload()
  expect tab.count(earlier_row) == 1
  tab.click(earlier_row)
  expect tally(tab) == "1 stroke, 48 copies" and tab.is_visible("Cube, 48 copies")
  expect tab.count(earlier_row) == 1
  tab.click("Undo")
  expect tally(tab) == "0 strokes, 0 copies"
}

// The row then has the balls with 6, 5, 4, 3 and 2 strokes.
fn open_after_six() -> BrowserTab {
  tab = open_still()
  tab.click("Clear")
  for dots in 1..=6 {
    click_dots(tab, dots, 0.2)
    tab.click("Clear")
  }

  tab
}

test "a sixth ball pushes out the oldest, unless that's the one that was chosen" {
  set_time_limit(2m)
  tab = open_after_six()
  second = open_still()
  for it in [tab, second] { expect it.texts(earlier_row) == captions([6, 5, 4, 3, 2]) }
  drag(tab, [(0.2, 0.0)])
  tab.click("Earlier ball 5, 2 strokes")
  expect tally(tab).starts_with("2 strokes")
  for it in [tab, second] { expect it.texts(earlier_row) == captions([1, 6, 5, 4, 2]) }
}

test "patterns that have been changed are kept in order, and push out an older drawing" {
  set_time_limit(2m)
  tab = open_still()
  tab.click("Clear")
  drag(tab, [(0.0, 0.35)])
  for (pattern, solid) in [
    ("Starlight", "Cube"),
    ("Poinsettia", "Cube"),
    ("Porcelain", "Tetrahedron"),
    ("Peppermint", "Cube"),
    ("Starlight", "Octahedron"),
  ] {
    for name in [pattern, solid] { tab.click(name) }
  }

  expect tab.texts(earlier_row) == captions([3, 9, 7, 8, 1])
  tab.click("Porcelain")
  expect tab.texts(earlier_row) == captions([8, 3, 9, 7, 8])
}

test "a ball that's already there moves to the front, and Undo and Redo leave the row alone" {
  set_time_limit(2m)
  tab = open_after_six()
  tab.click("Earlier ball 3, 4 strokes")
  expect tab.texts(earlier_row) == captions([6, 5, 4, 3, 2])
  tab.click("Porcelain")
  for name in ["Undo", "Undo", "Redo", "Redo"] {
    expect tab.texts(earlier_row) == captions([4, 6, 5, 3, 2])
    tab.click(name)
  }
}

test "the row is hidden until it has a ball, which a pattern isn't until it's been changed" {
  tab = open_still()
  for name in ["Poinsettia", "Porcelain", "Peppermint", "Starlight", "Clear", "Porcelain"] {
    tab.click(name)
    tab.reload()
  }

  expect not tab.is_visible("Earlier balls")
  for name in ["Wine ball", "Clear"] { tab.click(name) }
  expect tab.is_visible("Earlier balls") and tab.texts(earlier_row) == captions([9])
}

test "each picture shows its own ball" {
  set_time_limit(2m)
  tab = open_after_six()
  tab.click("Jade ball")
  click_dots(tab, 1, 0.2)
  tab.click("Clear")
  colors = [0, 1].map(position => {
    pixel = tab.color_at(earlier_picture(position), 26.0, 26.0)
    (pixel.a, pixel.g > pixel.b)
  })

  expect colors == [(255, true), (255, false)]
}

test "a ball that can't be kept is replaced only if its maker agrees" {
  tab = open_still()
  make_my_dot(tab)
  tab.set_storage_full(true)
  tab.click("Starlight")
  expect tab.has_text(css("dialog"), "can’t keep this ball")
  tab.click("Cancel")
  expect tally(tab) == "1 stroke, 48 copies"
  tab.click("Starlight")
  tab.click("Replace")
  expect tally(tab) == "8 strokes, 792 copies" and tab.count(earlier_row) == 0
  tab.click("Undo")
  expect tally(tab) == "1 stroke, 48 copies"
}

test "strokes that the browser had no room for are asked about, and kept once it has" {
  tab = open_still()
  tab.click("Clear")
  tab.set_storage_full(true)
  drag(tab, [(0.0, 0.35)])
  tab.click("Clear")
  tab.click("Cancel")
  expect tally(tab) == "1 stroke, 60 copies" and tab.is_enabled("Undo")
  tab.set_storage_full(false)
  tab.click("Clear")
  expect tab.texts(earlier_row) == captions([1])
}

test "full storage brings no question about a ball that's in the row" {
  set_time_limit(2m)
  tab = open_after_six()
  tab.click("Earlier ball 3, 4 strokes")
  tab.set_storage_full(true)
  tab.click("Starlight")
  expect tally(tab) == "8 strokes, 792 copies" and tab.count(earlier_row) == 5
}

test "a file isn't said to be opened if the ball stays" {
  tab = open_still()
  make_my_dot(tab)
  tab.set_storage_full(true)
  open_file(tab, json.encode(Pattern.porcelain.design()))
  tab.click("Cancel")
  expect tally(tab) == "1 stroke, 48 copies" and tab.count(css(".toast")) == 0
}
