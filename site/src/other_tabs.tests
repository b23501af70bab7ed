// Tabs that share one ball, and tabs that have missed each other's work or couldn't save their own.
import json
import test_tabs { BrowserTab, css }

import ./driving { captions, click_dots, drag, earlier_row, make_my_dot, open_still, tally }
import ./rules/design { Design }
import ./rules/patterns { Pattern }

with test_tabs

test "two tabs draw on one ball, and neither can undo the other's stroke" {
  (first, second) = (open_still(), open_still())
  drag(first, [(0.0, 0.35)])
  drag(second, [(0.0, 0.45)])
  expect tally(first) == "10 strokes, 912 copies" and first.is_disabled("Undo")
}

fn two_strokes() -> Text {
  ball = Pattern.porcelain.design()
  json.encode(Design { ..ball, strokes: ball.strokes[..2] })
}

test "a tab that has missed another's work keeps that work, and the balls that it put by" {
  tab = open_still()
  tab.store(:local, "earlier/0", "\{\"serial\":7,\"ball\":{two_strokes()}}", is_heard: false)
  tab.store(:local, "design", two_strokes().replace("snow", "pine"), is_heard: false)
  tab.click("Poinsettia")
  expect tab.texts(earlier_row) == captions([2, 2])
}

test "a yes doesn't cover what another tab drew while the question was open" {
  tab = open_still()
  make_my_dot(tab)
  tab.set_storage_full(true)
  tab.click("Starlight")
  tab.set_storage_full(false)
  tab.store(:local, "design", two_strokes(), is_heard: each(true, false))
  tab.click("Replace")
  expect tally(tab) == "8 strokes, 792 copies" and tab.texts(earlier_row) == captions([2])
}

// The first tab has three dots, two of which it couldn't save. The second has since saved five.
fn open_parted() -> (BrowserTab, BrowserTab) {
  first = open_still()
  make_my_dot(first)
  first.set_storage_full(true)
  click_dots(first, 2, -0.2)
  first.set_storage_full(false)
  second = open_still()
  second.click("Clear")
  click_dots(second, 5, 0.4)
  expect tally(first).starts_with("3 strokes") and tally(second).starts_with("5 strokes")
  (first, second)
}

test "a tab that couldn't save keeps both its own ball and another tab's, as it replaces them" {
  set_time_limit(2m)
  (first, second) = open_parted()
  (name, count) = each(("Starlight", 8), ("Clear", 0))
  first.click(name)
  for _ in 0..2 {
    for tab in [first, second] {
      expect tab.count(css("dialog")) == 0 and tally(tab).starts_with("{count} strokes")
      expect tab.texts(earlier_row) == captions([5, 3, 1])
      tab.reload()
    }
  }
}

test "a tab that couldn't save keeps another tab's ball, as it goes on with its own" {
  set_time_limit(2m)
  (first, second) = open_parted()
  count = each(4, 2)
  if count == 4 { click_dots(first, 1, 0.6) } else { first.click("Undo") }
  first.reload()
  for tab in [first, second] {
    expect tally(tab).starts_with("{count} strokes") and tab.texts(earlier_row) == captions([5, 1])
  }
}

test "another tab's ball that can't be kept is saved over only if its maker agrees" {
  set_time_limit(2m)
  (first, second) = open_parted()
  first.set_storage_full(true)
  first.click("Undo")
  expect first.has_text(css("dialog"), "Another tab has saved a different ball")
  first.click("Cancel")
  for name in ["Wine ball", "Cancel", "Mirrors", "Cancel"] { first.click(name) }
  expect first.is_checked("Midnight ball") and first.is_checked("Mirrors")
  expect tally(first).starts_with("3 strokes") and tally(second).starts_with("5 strokes")
  click_dots(first, 1, 0.6)
  first.click("Replace")

  // One yes is enough, though that change couldn't be saved.
  click_dots(first, 1, -0.6)
  expect first.count(css("dialog")) == 0 and tally(first).starts_with("5 strokes")
}

test "a yes about another tab's ball doesn't cover the next one that it saves" {
  set_time_limit(2m)
  (first, second) = open_parted()
  first.set_storage_full(true)
  first.click("Undo")
  first.set_storage_full(false)
  click_dots(second, 1, 0.6)
  first.click("Replace")
  expect tally(second).starts_with("2 strokes") and first.texts(earlier_row) == captions([6, 1])
}

test "a ball that leaves the row during a question is put back before it's replaced" {
  set_time_limit(2m)
  (first, _) = open_parted()
  first.click("Save")
  ball = first.downloads()[0].text()
  first.store(:local, "earlier/1", "\{\"serial\":7,\"ball\":{ball}}")
  first.set_storage_full(true)
  first.click("Clear")
  first.set_storage_full(false)
  first.store(:local, "earlier/1", "\{\"serial\":8,\"ball\":{two_strokes()}}")
  first.click("Replace")
  expect tally(first).starts_with("0 strokes") and first.texts(earlier_row) == captions([3, 2, 1])
}

test "a tab that has missed another's work keeps it when it draws, but not for an idle Undo" {
  tab = open_still()
  tab.store(:local, "design", two_strokes(), is_heard: false)
  tab.press("ctrl+z")
  expect tab.count(earlier_row) == 0
  click_dots(tab, 2, 0.2)
  expect tally(tab).starts_with("10 strokes") and tab.texts(earlier_row) == captions([2])
}

test "a tab that can save again doesn't take its own last save for another tab's" {
  tab = open_still()
  make_my_dot(tab)
  if each(true, false) { tab.reload() }
  for is_full in [true, false] {
    tab.set_storage_full(is_full)
    click_dots(tab, 2, -0.2)
  }

  tab.reload()
  expect tally(tab).starts_with("5 strokes") and tab.count(earlier_row) == 0
}
