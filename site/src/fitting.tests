// The settings that fit the strips to a real bauble. Each piece is measured on its sheet's preview.
// typing.tests has the values that are refused.
import test_tabs { BrowserTab, TestColor, css }

import ./driving { color_named, has_sheet, open_still, open_strips, reload_strips, sheet_at }

with test_tabs

test "a size and a count that were kept in the settings' oldest form still stand" {
  set_time_limit(2m)
  tab = open_still()
  tab.store(:local, "plan", `{"diameter":100,"strip_count":16}`)
  reload_strips(tab)
  expect tab.value("Diameter in mm") == "100" and tab.attribute("16", "aria-pressed") == "true"
  expect tab.value("Overlap in mm") == "0" and tab.value("Neck in mm") == "0"
  expect not tab.is_checked("Caps")
  expect has_sheet(tab, "Strips 1 to 13 of 16, for a ball 100 mm across")
}

// Ten strips of 25.4 mm run from 1 to 255, and the first has its tips at 27.5 and 154.5.
test "a way round is exact, and is remembered" {
  set_time_limit(2m)
  tab = open_strips()
  tab.type("Way round in mm", "254")
  tab.click("10")
  for _ in 0..2 {
    expect tab.is_visible("80.9 mm across")
    expect tab.value("Way round in mm") == "254" and tab.value("Diameter in mm") == ""
    expect has_sheet(tab, "Strips 1 to 10 of 10, for a ball 254 mm around")
    expect [0.5, 1.1, 254.9, 255.5].map(x => sheet_at(tab, x, 91.0).a > 0)
      == [false, true, true, false]
    expect [27.1, 27.7, 154.3, 154.9].map(y => sheet_at(tab, 13.7, y).a > 0)
      == [false, true, true, false]
    reload_strips(tab)
  }

  tab.type("Diameter in mm", "81")
  expect tab.is_visible("254 mm around") and tab.value("Way round in mm") == ""
  expect has_sheet(tab, "Strips 1 to 10 of 10, for a ball 81 mm across")
}

// The seams are 20.944 mm apart from x = 2.336, and the equator is at y = 91.
fn colors_on_seams(tab: BrowserTab, asides: [F64]) -> List<TestColor> {
  var seen = List<TestColor>()
  for seam in 1..12 {
    for up in [-6.0, -3.0, 0.0, 4.5, 6.0] {
      for aside in asides {
        seen.push(sheet_at(tab, 2.336 + 20.944 * F64(seam) + aside, 91.0 - up))
      }
    }
  }

  seen
}

test "a bare ball's joined strips have only its own color between them, near the equator" {
  set_time_limit(2m)
  tab = open_still()
  for name in ["Clear", "Unwrap & print"] { tab.click(name) }
  expect colors_on_seams(tab, [-0.1, 0.1]).all(it => it.a == 255 and color_named(it) == :midnight)
  expect sheet_at(tab, 23.28, 91.0 - 20.0).a == 0
}

// A few of the 55 spots are on the edge of some ink, and so have a blend of the ball's colors.
test "a first visit gives Starlight's strips on one sheet, with no gray or white between them" {
  set_time_limit(2m)
  tab = open_strips()
  expect tab.is_enabled("Print 1 sheet")
  expect [1.9, 2.6, 253.4, 254.1].map(x => sheet_at(tab, x, 91.0).a > 0)
    == [false, true, true, false]
  expect [27.8, 28.5, 153.5, 154.2].map(y => sheet_at(tab, 12.8, y).a > 0)
    == [false, true, true, false]
  on_seams = colors_on_seams(tab, [0.0])
  expect on_seams.all(it => it.a == 255 and (it.r, it.g, it.b) != (0x55, 0x50, 0x5f))
  expect on_seams.count(it => color_named(it) is not none) > 45
}

fn steps(tab: BrowserTab) -> Text { tab.texts(css(".steps b")).join(" ") }

test "an overlap gives loose strips, and is remembered" {
  set_time_limit(2m)
  tab = open_strips()
  expect tab.value("Overlap in mm") == "0" and steps(tab) == "Print Cut Wrap Smooth Hang"
  tab.type("Overlap in mm", "2.5")
  reload_strips(tab)
  expect tab.value("Overlap in mm") == "2.5" and steps(tab) == "Print Cut Glue Smooth Hang"
  expect tab.is_enabled("Print 2 sheets")
}

// With an overlap of 2 the strips are 31.447 mm apart, eight on one sheet and four on the next.
// This looks so far from a strip's left edge, at a height above the equator.
fn loose_strip_at(tab: BrowserTab, number: Int, from_left: F64, up: F64) -> TestColor {
  (sheet, first, left) = if number <= 8 { (1, 1, 3.462) } else { (2, 9, 66.356) }
  edge = left + 31.447 * F64(number - first) + 10.472 * (1.0 - (up / 40.0).cos())
  sheet_at(tab, edge + from_left, 91.0 - up, sheet: sheet)
}

test "a flap has the next strip's colors, and the last has the first's" {
  set_time_limit(2m)
  tab = open_still()
  for name in [each("Peppermint", "Starlight"), "Unwrap & print"] { tab.click(name) }
  tab.type("Overlap in mm", "2")
  var seen = Set<Text>()
  for (number, next) in [(5, 6), (12, 1)] {
    for height in -55..=55 by 5 {
      up = F64(height)
      on_flap = loose_strip_at(tab, number, 20.944 * (up / 40.0).cos() + 1.0, up)
      on_next = loose_strip_at(tab, next, 1.0, up)
      expect on_flap.a == 255

      // A pixel on the edge of some ink is a blend, which depends on just where the pixel falls.
      if color_named(on_flap) is some(flap) and color_named(on_next) is some(strip) {
        expect flap == strip
        seen.add(flap.name)
      }
    }
  }

  expect seen.size >= 2
}

// The caps are 27.9 mm across, and have their middles at y = 145.9, and x = 110 and 146.
test "caps go under the last strips, only the top one has a hole, and they're remembered" {
  set_time_limit(2m)
  tab = open_strips()
  tab.type("Overlap in mm", "2")
  tab.click("Caps")
  tab.type("Neck in mm", "14")
  reload_strips(tab)
  expect tab.is_checked("Caps") and tab.is_enabled("Print 2 sheets")
  expect has_sheet(
    tab,
    "Strips 9 to 12 of 12, for a ball 80 mm across (2 mm overlap, caps, 14 mm neck)",
  )
  expect steps(tab) == "Print Cut Glue Smooth Cap Hang" and tab.has_text(css(".steps"), "hole")
  across = [-14.5, -13.6, -7.4, -6.5, 0.0, 13.6, 14.5]
  expect across.map(x => sheet_at(tab, 110.04 + x, 145.9, sheet: 2).a > 0)
    == [false, true, true, false, false, true, false]
  expect across.map(x => sheet_at(tab, 145.96 + x, 145.9, sheet: 2).a > 0)
    == [false, true, true, true, true, true, false]

  tab.type("Neck in mm", "0")
  expect not tab.has_text(css(".steps"), "hole") and not tab.has_text(css(".steps"), "neck")
}

test "caps that don't fit under the strips get a sheet of their own" {
  set_time_limit(2m)
  tab = open_strips()
  tab.click("Caps")
  expect tab.is_enabled("Print 1 sheet") and steps(tab) == "Print Cut Wrap Smooth Cap Hang"
  tab.type("Diameter in mm", "150")
  expect tab.is_enabled("Print 4 sheets")
  expect has_sheet(tab, "Caps for 12 strips, for a ball 150 mm across (caps)")
}
