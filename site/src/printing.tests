import test_tabs { BrowserTab, TestColor, css, open_tab, wait }

import ./driving { color_named, drag, has_sheet, open_still, open_strips, reload_strips, sheet_at }

with test_tabs

const pixels_per_millimeter = 96.0 / 25.4

// The dot is at 39.9 degrees north and 15.1 east, and its mirror image has no copy.
fn make_unmirrored_dot(tab: BrowserTab) {
  for name in ["Clear", "Tetrahedron", "Mirrors"] { tab.click(name) }
  drag(tab, [(0.2, 0.394)])
}

// That's in the middle of the seventh strip. The front of the ball is printed at (128, 91), and a
// degree is 0.698 mm.
test "a dot is printed where it was drawn, and not in mirror image" {
  tab = open_still()
  make_unmirrored_dot(tab)
  tab.click("Unwrap & print")
  expect color_named(sheet_at(tab, 138.5, 63.1)) == :rose
  expect color_named(sheet_at(tab, 117.5, 63.1)) == :midnight
  expect color_named(sheet_at(tab, 138.5, 118.9)) == :midnight
}

// The color of a sideways sheet as it goes to the printer. Its box has been turned upright, but
// `color_at` still takes x as a share of the canvas's own width.
fn printout_at(tab: BrowserTab, x: F64, y: F64) -> TestColor {
  box = tab.bounding_box(css(".printout"))
  tab.color_at(css(".printout"), x * box.width / 256.0, y * box.height / 188.0)
}

// This is the same dot. At 60 mm, the fifth of 8 strips has its middle at x = 139.8 and 22.5
// degrees east, and a degree is 0.524 mm.
test "the printout has the dot too, and follows the size and the number of strips" {
  tab = open_still()
  make_unmirrored_dot(tab)
  tab.set_printing(true)
  expect color_named(printout_at(tab, 138.5, 63.1)) == :rose
  expect color_named(printout_at(tab, 117.5, 63.1)) == :midnight
  tab.set_printing(false)
  tab.type("Diameter in mm", "60")
  tab.click("8")
  tab.set_printing(true)
  expect color_named(printout_at(tab, 136.8, 70.1)) == :rose
  expect color_named(printout_at(tab, 138.5, 63.1)) == :midnight
}

test "the printout follows what's drawn in another tab" {
  (drawing, printing) = (open_still(), open_strips())
  make_unmirrored_dot(drawing)
  printing.set_printing(true)
  expect color_named(printout_at(printing, 138.5, 63.1)) == :rose
}

test "the strips for a ball of 60 mm are 188.5 mm across and 94.2 mm long" {
  tab = open_strips()
  tab.type("Diameter in mm", "60")
  tab.click("8")
  expect tab.is_visible("188 mm around")
  expect [33.0, 34.5, 221.5, 223.0].map(x => sheet_at(tab, x, 91.0).a > 0)
    == [false, true, true, false]
  expect [43.0, 45.0, 137.0, 139.0].map(y => sheet_at(tab, 139.8, y).a > 0)
    == [false, true, true, false]

  // The ruler runs from 205 to 255.
  expect [204.5, 205.5, 254.5, 255.5].map(x => sheet_at(tab, x, 185.0).a > 0)
    == [false, true, true, false]
}

// The second sheet has strips 10 to 12. The last is centered on 165 degrees east, so the star at
// 144 east and 26.6 north is on the middle one, 7 mm right of its center and 23.2 mm up.
test "a larger ball goes on to a second sheet, and its size is remembered" {
  tab = open_strips()
  tab.type("Diameter in mm", "100")
  reload_strips(tab)
  expect tab.is_enabled("Print 2 sheets")
  expect has_sheet(tab, "Strips 1 to 9 of 12, for a ball 100 mm across")
  expect has_sheet(tab, "Strips 10 to 12 of 12, for a ball 100 mm across")
  expect color_named(sheet_at(tab, 135.0, 67.8, sheet: 2)) == :snow
}

test "a last strip that doesn't fit gets a sheet of its own" {
  tab = open_strips()
  tab.type("Diameter in mm", "82")
  expect has_sheet(tab, "Strip 12 of 12, for a ball 82 mm across")
  expect [116.0, 128.0, 140.0].map(x => sheet_at(tab, x, 91.0, sheet: 2).a > 0)
    == [false, true, false]
}

test "printing from the drawing gives only the strips, at their true size" {
  tab = open_still()
  tab.set_printing(true)
  box = tab.bounding_box(css(".printout"))
  expect (box.width / pixels_per_millimeter).is_near(188.0, 0.1)
  expect (box.height / pixels_per_millimeter).is_near(256.0, 0.1)
  expect not tab.is_visible(css("h1")) and not tab.is_visible(css(".panel"))
}

// A hidden tab has no frames, so its strips go on waiting.
test "the browser's Print doesn't wait for the strips, and leaves out the notice" {
  (drawing, printing) = (open_still(), open_strips())
  expect not printing.is_visible("Unwrapping…")
  printing.hide()
  make_unmirrored_dot(drawing)
  expect printing.is_visible("Unwrapping…")
  printing.set_printing(true)
  expect not printing.is_visible("Unwrapping…")
  expect color_named(printout_at(printing, 138.5, 63.1)) == :rose
}

test "a question that's open isn't printed" {
  tab = open_still()
  tab.click("Cube")
  tab.set_storage_full(true)
  tab.click("Clear")
  expect tab.is_visible("Replace")
  tab.set_printing(true)
  expect not tab.is_visible("Replace")
}

test "the ball opens out by itself, and the slider wraps it up again" {
  tab = open_tab("/")
  tab.set_frame_rate(10)
  tab.click("Unwrap & print")
  picture = css("#unwrapping")
  box = tab.bounding_box(picture)
  expect tab.color_at(picture, box.width * 0.2, box.height / 2.0).a == 0
  wait(3s)
  expect tab.value("Unwrap") == "1"
    and tab.color_at(picture, box.width * 0.2, box.height / 2.0).a > 0
  tab.type("Unwrap", "0")
  wait(1s)
  expect tab.color_at(picture, box.width * 0.2, box.height / 2.0).a == 0
  expect tab.color_at(picture, box.width * 0.55, box.height / 2.0).a == 255
}
