// The settings that fit the strips to a real bauble. Each piece is measured on its sheet's preview.
import test_tabs { BrowserTab, TestColor, css, role, wait }

import ./driving { color_named, open_still, sheet_at }

with test_tabs

fn open_strips() -> BrowserTab {
  tab = open_still()
  tab.click("Unwrap & print")
  tab
}

fn reload(tab: BrowserTab) {
  tab.reload()
  tab.click("Unwrap & print")
}

fn refusals(tab: BrowserTab) -> List<Text> { tab.texts(css("form [role=alert]")) }

fn can_print(tab: BrowserTab) -> Bool { tab.is_enabled(css("form .primary")) }

fn has_sheet(tab: BrowserTab, caption: Str) -> Bool { tab.is_visible(role(:img, caption)) }

test "a size and a count that the last version kept still stand" {
  tab = open_still()
  tab.store(:local, "plan", `{"diameter":100,"strip_count":16}`)
  reload(tab)
  expect tab.value("Diameter in mm") == "100" and tab.attribute("16", "aria-pressed") == "true"
  expect has_sheet(tab, "Strips 1 to 13 of 16, for a ball 100 mm across")
}

// Ten strips of 25.4 mm run from 1 to 255, and the first has its tips at 27.5 and 154.5.
test "a way round is exact, and is remembered" {
  tab = open_strips()
  tab.type("Way round in mm", "254")
  tab.click("10")
  for _ in 0..2 {
    expect tab.is_visible("80.9 mm across")
    expect tab.value("Way round in mm") == "254" and tab.value("Diameter in mm") == ""
    expect has_sheet(tab, "Strips 1 to 10 of 10, for a ball 254 mm around")
    expect [0.5, 1.1, 254.9, 255.5].map(x => sheet_at(tab, x, 91.0).a > 0)
      == [false, true, true, false]
    expect [27.1, 27.7, 154.3, 154.9].map(y => sheet_at(tab, 13.7, y).a > 0)
      == [false, true, true, false]
    reload(tab)
  }

  tab.type("Diameter in mm", "81")
  expect tab.is_visible("254 mm around") and tab.value("Way round in mm") == ""
  expect has_sheet(tab, "Strips 1 to 10 of 10, for a ball 81 mm across")
}

test "a way round that can't be printed is refused, and leaves the sheet as it was" {
  tab = open_strips()
  for typed in ["94", "472", "254.5", ""] {
    tab.type("Way round in mm", typed)
    expect refusals(tab) == ["Enter a whole number from 95 to 471."] and not can_print(tab)
    expect has_sheet(tab, "Strips 1 to 12 of 12, for a ball 80 mm across")
  }

  for typed in ["95", "471"] {
    tab.type("Way round in mm", typed)
    expect refusals(tab).is_empty() and can_print(tab)
  }
}

test "a number that was left to stand isn't taken back" {
  tab = open_strips()
  tab.type("Diameter in mm", "60")
  wait(3s)
  tab.press("0")
  expect not can_print(tab) and has_sheet(tab, "Strips 1 to 12 of 12, for a ball 60 mm across")
}

test "the fields follow another tab" {
  (tab, other) = (open_strips(), open_strips())
  tab.type("Diameter in mm", "60")
  other.type("Way round in mm", "200")
  other.click("20")
  expect tab.value("Way round in mm") == "200" and tab.value("Diameter in mm") == ""
  expect has_sheet(tab, "Strips 1 to 20 of 20, for a ball 200 mm around")
}

// The seams are 20.944 mm apart from x = 2.336, and the equator is at y = 91.
fn colors_on_seams(tab: BrowserTab, asides: [F64]) -> List<TestColor> {
  var seen = List<TestColor>()
  for seam in 1..12 {
    for up in [-6.0, -3.0, 0.0, 4.5, 6.0] {
      for aside in asides {
        seen.push(sheet_at(tab, 2.336 + 20.944 * F64(seam) + aside, 91.0 - up))
      }
    }
  }

  seen
}

test "a bare ball's joined strips have only its own color between them, near the equator" {
  tab = open_still()
  for name in ["Clear", "Unwrap & print"] { tab.click(name) }
  expect colors_on_seams(tab, [-0.1, 0.1]).all(it => it.a == 255 and color_named(it) == :midnight)
  expect sheet_at(tab, 23.28, 91.0 - 20.0).a == 0
}
