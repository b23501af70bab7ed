// The belts that the Ring draws. test/belt.py measures them on paper.
import test_tabs { BrowserTab, css }

import ./driving {
  begin_drag, color_named, drag, glaze_at, ink_at, open_file, open_still, point, seen, sheet_at,
  stage, stored_text, tally,
}
import ./rules/design { Color }

with test_tabs

fn open_ring() -> BrowserTab {
  tab = open_still()
  for name in ["Clear", "Tetrahedron", "Ring"] { tab.click(name) }
  tab
}

fn drag_from_top(tab: BrowserTab, latitude: F64) { drag(tab, [seen(90.0), seen(latitude)]) }

// The colors a degree above a latitude, on it, and a degree below.
fn ink_across(tab: BrowserTab, latitude: F64, longitude: F64) -> List<Color?> {
  [1.0, 0.0, -1.0].map(rise => ink_at(tab, seen(latitude + rise, longitude: longitude)))
}

const rose_line: List<Color?> = [:midnight, :rose, :midnight]

test "a ring that's dragged from the top to 4 degrees north lies on the equator" {
  tab = open_ring()
  drag_from_top(tab, 4.0)
  expect tally(tab) == "1 stroke, 4 copies"
  for longitude in [-60.0, -10.0, 0.0, 15.0, 60.0] {
    expect ink_across(tab, 0.0, longitude) == rose_line
  }
}

test "letting go at 30 degrees south gives the same ball, and at 6 north a ring" {
  tab = open_ring()
  drag_from_top(tab, 4.0)
  belted = stored_text(tab)
  tab.click("Undo")
  drag_from_top(tab, -30.0)
  expect stored_text(tab) == belted
  tab.click("Undo")
  drag_from_top(tab, 6.0)
  expect ink_across(tab, 6.0, 0.0) == rose_line and ink_at(tab, seen(0.0)) == :midnight
}

// Whether the stroke that's being drawn crosses this latitude, clear of any mirror.
fn is_wet_at(tab: BrowserTab, latitude: F64) -> Bool {
  glaze_at(tab, seen(latitude, longitude: 8.0)).a == 255
}

test "a belt shows before it's let go, and is a ring again if it's dragged back" {
  tab = open_ring()
  latitudes = [45.0, 4.0, 0.0]
  begin_drag(tab, [seen(90.0), seen(4.0)])
  expect latitudes.map(it => is_wet_at(tab, it)) == [false, false, true]
  point(tab, seen(0.0))
  expect latitudes.map(it => is_wet_at(tab, it)) == [false, false, true]
  point(tab, seen(45.0))
  expect latitudes.map(it => is_wet_at(tab, it)) == [true, false, false]
  tab.pointer_up()
  expect ink_across(tab, 45.0, 0.0) == rose_line and ink_at(tab, seen(0.0)) == :midnight
}

test "a belt's center snaps as a ring's does, and it takes the ink's color and width" {
  tab = open_ring()
  for name in ["Cube", "Gold ink"] { tab.click(name) }
  tab.type("Width", "10")
  drag(tab, [seen(88.5, longitude: 20.0), seen(-10.0)])
  expect tally(tab) == "1 stroke, 4 copies"

  // This pen reaches 2.06 degrees to each side.
  expect [2.4, 1.7, -1.7, -2.4].map(it => ink_at(tab, seen(it)))
    == [:midnight, :gold, :gold, :midnight]
}

// These are 90 degrees from 20 north and 20 east.
const round_20_20 = [(-49.26, -45.0), (-35.42, -55.0), (0.0, -70.0), (25.5, -80.0)]

test "a belt round any center is repeated by each solid, and is a belt still" {
  set_time_limit(2m)
  tab = open_ring()
  for name in ["Icosahedron", "Mirrors"] { tab.click(name) }
  drag(tab, [seen(20.0, longitude: 20.0), seen(0.0, longitude: -67.0)])

  // The belt is near the rim, where it looks under a pixel wide. This turns it by 75 degrees.
  for _ in 0..5 { tab.press_in(stage, "right") }
  for (name, copies) in [("Icosahedron", 60), ("Cube", 24), ("Tetrahedron", 12), ("Mirrors", 24)] {
    tab.click(name)
    expect tally(tab) == "1 stroke, {copies} copies"
    for (latitude, longitude) in round_20_20 {
      expect ink_at(tab, seen(latitude, longitude: longitude + 75.0)) == :rose
    }

    expect stored_text(tab).contains(",1.5707963267948966]")
  }
}

test "a filled belt's four copies cover the ball, from the front and from above" {
  set_time_limit(2m)
  tab = open_ring()
  tab.click("Fill")
  drag_from_top(tab, 4.0)
  expect tally(tab) == "1 stroke, 4 copies"
  for _ in 0..2 {
    for x in [-0.7, -0.35, 0.0, 0.35, 0.7] {
      expect [-0.7, -0.35, 0.0, 0.35, 0.7].all(y => ink_at(tab, (x, y)) == :rose)
    }

    for _ in 0..5 { tab.press_in(stage, "down") }
  }
}

test "Erase takes a belt, Undo brings it back, and Redo takes it again" {
  tab = open_ring()
  drag_from_top(tab, 4.0)
  belted = stored_text(tab)
  tab.click("Erase")
  drag(tab, [seen(0.0)])
  expect tally(tab) == "0 strokes, 0 copies"
  tab.click("Undo")
  expect stored_text(tab) == belted and ink_across(tab, 0.0, 0.0) == rose_line
  tab.click("Redo")
  expect tally(tab) == "0 strokes, 0 copies"
}

// The colors across a level line on the seventh strip, so many millimeters above the equator.
fn printed_across(tab: BrowserTab, height: F64) -> List<Color?> {
  tab.click("Unwrap & print")
  colors = [0.8, 0.0, -0.8].map(rise => color_named(sheet_at(tab, 132.0, 91.0 - height - rise)))
  tab.click("Draw")
  colors
}

test "a belt comes back exactly after a reload, from a file and from Earlier balls" {
  set_time_limit(2m)
  tab = open_ring()
  drag_from_top(tab, 4.0)
  tab.click("Save")
  belted = tab.downloads()[0].text()
  for way in ["reload", "file", "earlier"] {
    if way == "reload" { tab.reload() } else { tab.click("Clear") }
    if way == "file" { open_file(tab, belted) }
    if way == "earlier" { tab.click("Earlier ball 1, 1 stroke") }
    expect tally(tab) == "1 stroke, 4 copies" and stored_text(tab) == belted
    expect printed_across(tab, 0.0) == rose_line
  }
}

test "Help says how to draw a belt" {
  tab = open_still()
  tab.click("Help")
  expect tab.has_text(css(".help"), "For a belt, choose Ring and drag a quarter of the way round")
  expect tab.has_text(css(".help"), "The brass cap hides the pole, so first tilt the top forward.")
}

// A file as it was saved before there were belts, with a ring round the top.
fn file_with_ring(radius: Str, solid: Str = "tetrahedron") -> Text {
  `{"symmetry":{"solid":"`
    + solid
    + `","has_mirrors":true},"paper":"midnight","strokes":[`
    + `{"shape":{"ring":[{"x":0,"y":1,"z":0},`
    + radius
    + `]},"color":"rose","width":0.016,"reach":0.04,"is_filled":false}]}`
}

test "a saved ring of 83 degrees stays as it was, and one that's larger than a belt is refused" {
  set_time_limit(2m)
  tab = open_ring()
  open_file(tab, file_with_ring("1.571"))
  expect tab.has_text(css(".toast"), "ball.json isn’t a ball that this page saved.")
  expect tally(tab) == "0 strokes, 0 copies"
  open_file(tab, file_with_ring("1.45"))
  expect ink_across(tab, 6.92, 0.0) == rose_line and printed_across(tab, 4.83) == rose_line
}

test "a ring of 87 degrees opens from a file and stays a ring, though drawing one makes a belt" {
  set_time_limit(2m)
  tab = open_still()
  open_file(tab, file_with_ring("1.52", solid: "cube"), name: "a.json")
  expect tab.has_text(css(".toast"), "Opened a.json.")
  for _ in 0..2 {
    expect tally(tab) == "1 stroke, 8 copies" and stored_text(tab).contains(",1.52]")
    tab.reload()
  }

  for name in ["Clear", "Ring"] { tab.click(name) }
  drag_from_top(tab, 3.0)
  expect tally(tab) == "1 stroke, 4 copies" and stored_text(tab).contains(",1.5707963267948966]")
}
