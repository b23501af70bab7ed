import test_tabs

import ./driving { begin_drag, drag, glaze_at, ink_at, open_still, pixel_of, point, stage, tally }

with test_tabs

// The ball's back is its front upside down, and the camera looks down from 0.3 radians. So a dot
// that's 0.3 + asin(0.35) above the equator has a copy that's seen at -sin(0.6 + asin(0.35)).
test "a stroke is on the far side too" {
  tab = open_still()
  tab.click("Clear")
  drag(tab, [(0.0, 0.35)])
  expect ink_at(tab, (0.0, -0.818)) == :midnight
  for _ in 0..12 { tab.press_in(stage, "right") }
  expect ink_at(tab, (0.0, -0.818)) == :rose and ink_at(tab, (0.0, 0.35)) == :midnight
}

// Dragging up by 0.2 takes the middle of the first star from a height of 0.163 to 0.356.
test "a drag beside the ball, with Shift or with the Turn tool turns it and draws nothing" {
  tab = open_still()
  var x = 0.0
  match each(0, 1, 2) {
    0 => x = 1.08
    1 => tab.key_down("shift")
    else => tab.click("Turn")
  }

  drag(tab, [(x, -0.4), (x, -0.2)])
  expect ink_at(tab, (0.0, 0.356)) == :snow and tally(tab) == "8 strokes, 792 copies"
}

test "zoomed in, a stroke is still under the pointer, and the mirrors reach less far" {
  tab = open_still()
  expect tab.is_disabled("Zoom out")
  for _ in 0..3 { tab.click("Zoom in") }
  expect tab.is_disabled("Zoom in")
  drag(tab, [(0.1, -0.3)])
  expect ink_at(tab, (0.1, -0.3)) == :rose and tally(tab) == "9 strokes, 912 copies"
}

test "Escape drops the stroke that's being drawn" {
  tab = open_still()
  begin_drag(tab, [(0.1, 0.1), (0.4, 0.2)])
  tab.press("escape")
  tab.pointer_up()
  expect tally(tab) == "8 strokes, 792 copies"
}

test "a stroke that runs off the ball and off the stage still ends" {
  tab = open_still()
  drag(tab, [(0.5, 0.1), (0.9, 0.2), (1.7, -0.9)])
  expect tally(tab) == "9 strokes, 912 copies"
}

test "a second finger or a phone call takes back a touch, and the next one draws" {
  tab = open_still()
  (x, y) = pixel_of(tab, (0.1, 0.1))
  tab.finger_down(stage, x, y)
  tab.finger_move(stage, x + 40.0, y)
  if each(true, false) {
    tab.finger_down(stage, x, y + 100.0, finger: 2)
    tab.finger_move(stage, x, y + 200.0, finger: 2)
    tab.finger_up(finger: 2)
    tab.finger_up()
    expect tab.is_enabled("Zoom out")
  } else {
    tab.cancel_touch()
  }

  expect tally(tab) == "8 strokes, 792 copies"
  tab.tap(stage)
  expect tally(tab).starts_with("9 strokes")
}

test "a mouse that moves while a finger is down doesn't join in" {
  tab = open_still()
  (x, y) = pixel_of(tab, (0.0, 0.35))
  tab.finger_down(stage, x, y)
  point(tab, (0.4, -0.3))
  tab.finger_up()
  expect tally(tab) == "9 strokes, 852 copies"
}

test "the guides can be put away" {
  tab = open_still()
  with_guides = glaze_at(tab, (0.0, 0.0)).a
  tab.click("Guides")
  expect glaze_at(tab, (0.0, 0.0)).a < with_guides - 40
}

test "drawing stops the spin" {
  tab = open_still()
  tab.click("Spin")
  expect tab.attribute("Spin", "aria-pressed") == "true"
  drag(tab, [(0.0, 0.35)])
  expect tab.attribute("Spin", "aria-pressed") == "false"
}

test "the wheel zooms in, and Zoom out goes back" {
  tab = open_still()
  tab.scroll_by(stage, 0, -100)
  expect tab.is_enabled("Zoom out")
  tab.click("Zoom out")
  expect tab.is_disabled("Zoom out") and ink_at(tab, (0.0, 0.163)) == :snow
}

// The test's keyboard is American, so it types + with Shift.
test "the + key zooms in, and - goes back" {
  tab = open_still()
  tab.press("+")
  expect tab.is_enabled("Zoom out")
  tab.press("-")
  expect tab.is_disabled("Zoom out")
}
