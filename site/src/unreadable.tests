import test_tabs { BrowserTab, css, wait }

import ./driving { drag, earlier_row, make_my_dot, open_still, stored_text, tally }

with test_tabs

const notice: Text = css(".toast")

// Returns the half that's left.
fn cut_in_half(tab: BrowserTab, key: Str, is_heard: Bool = false) -> Text {
  text = stored_text(tab, key)
  half: Text = text.first_bytes(text.size / 2)
  tab.store(:local, key, half, is_heard: is_heard)
  half
}

fn saved_text(tab: BrowserTab) -> Text? {
  tab.click("Save its text")
  tab.downloads().last()?.text()
}

test "a saved ball that can't be read gives way to the first pattern" {
  tab = open_still()
  tab.store(:local, "design", `{"strokes": 7}`)
  tab.reload()
  expect tally(tab) == "8 strokes, 792 copies"
}

test "a kept ball that can't be read is owned up to, and its text can be saved" {
  tab = open_still()
  expect tab.count(notice) == 0
  make_my_dot(tab)
  half = cut_in_half(tab, "design")
  tab.set_storage_full(each(false, true))
  tab.reload()
  expect tally(tab) == "8 strokes, 792 copies"
  wait(1m)
  expect tab.has_text(notice, "The ball that this browser kept couldn’t be read.")
  expect saved_text(tab) == half and tab.count(notice) == 1
  tab.click("Dismiss")
  expect tab.count(notice) == 0
}

test "the notice and its text outlast drawing and a reload, until it's dismissed in any tab" {
  tab = open_still()
  make_my_dot(tab)
  half = cut_in_half(tab, "design")
  tab.reload()
  drag(tab, [(0.0, 0.35)])
  tab.reload()
  second = open_still()
  expect tally(tab) == "9 strokes, 852 copies" and saved_text(tab) == half
  second.click("Dismiss")
  expect tab.count(notice) == 0
  tab.reload()
  expect tab.count(notice) == 0
}

test "a page that's open when the kept ball is damaged says so, and goes on with its own" {
  tab = open_still()
  make_my_dot(tab)
  half = cut_in_half(tab, "design", is_heard: true)
  expect tally(tab) == "1 stroke, 48 copies" and saved_text(tab) == half
}

test "an earlier ball that can't be read costs none of the others, and gives up its place" {
  set_time_limit(2m)
  tab = open_still()
  tab.click("Clear")
  for name in ["Snow", "Gold", "Amber", "Berry", "Wine"] {
    tab.click("{name} ball")
    drag(tab, [(0.0, 0.35)])
    tab.click("Clear")
  }

  half = cut_in_half(tab, "earlier/2")
  tab.reload()
  expect tab.count(earlier_row) == 4
    and tab.has_text(notice, "One of your earlier balls couldn’t be read.")
  tab.click("Starlight")
  make_my_dot(tab)
  tab.click("Clear")
  for i, name in ["Midnight", "Wine", "Berry", "Gold", "Snow"] {
    tab.click("Earlier ball {i + 1}, 1 stroke")
    expect tab.is_checked("{name} ball")
    tab.click("Undo")
  }

  expect saved_text(tab) == half
}
