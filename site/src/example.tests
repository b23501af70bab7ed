// Follows the example in README.md, and reads back what it says that the page shows.
import test_tabs { css }

import ./driving {
  begin_drag, color_named, has_sheet, ink_at, open_still, seen, sheet_at, stage, tally,
}

with test_tabs

// Five mirrors cross at 26.6 degrees north. The ball may have spun any way before it's stopped.
test "README.md's example draws a star, and prints it for a bauble of 60 mm" {
  set_time_limit(2m)
  tab = open_still()
  presses = each(0, 2)
  for _ in 0..presses { tab.press_in(stage, "right") }
  east = 15.0 * F64(presses)
  expect tally(tab) == "8 strokes, 792 copies"
  tab.click("Clear")
  expect tally(tab) == "0 strokes, 0 copies" and tab.is_visible("Icosahedron, 120 copies")

  for name in ["Line", "Gold ink", "Fill"] { tab.click(name) }
  begin_drag(tab, [seen(42.4, longitude: east), seen(32.9, longitude: east + 5.5)])
  expect tally(tab) == "This stroke has 120 copies"
  tab.pointer_up()
  expect tally(tab) == "1 stroke, 120 copies"
  expect [45.0, 39.0, 26.6, 20.0, 16.0].map(
    latitude => ink_at(tab, seen(latitude, longitude: east))
  ) == [:midnight, :gold, :gold, :gold, :midnight]

  tab.click("Unwrap & print")
  expect has_sheet(tab, "Strips 1 to 12 of 12, for a ball 80 mm across")
  tab.type("Diameter in mm", "60")
  expect tab.is_visible("188 mm around")
  tab.type("Neck in mm", "12")
  expect has_sheet(tab, "Strips 1 to 12 of 12, for a ball 60 mm across (12 mm neck)")
  expect tab.is_enabled("Print 1 sheet") and tab.has_text(css(".steps"), "Hang it by its neck.")

  // The equator is at y = 88, and the front star is 13.9 mm above it, on the seam at x = 128.
  expect [126.5, 129.5].all(x => color_named(sheet_at(tab, x, 74.1)) == :gold)
}
