import test_tabs { css, open_tab, wait }

import ./driving { open_still }

with test_tabs

test "the page opens on a decorated ball, which is turning" {
  tab = open_tab("/")
  tab.set_frame_rate(10)
  stage = tab.bounding_box(css("#ink"))
  var seen = Set<Int>()
  for _ in 0..4 {
    wait(500ms)
    seen.add(tab.color_at(css("#ink"), stage.width / 2.0, stage.height / 2.0).r)
  }

  expect seen.size > 1
}

test "Help lists the keys, which do nothing while it's open" {
  tab = open_still()
  tab.click("Help")
  expect tab.has_text(css(".shortcuts"), "Erase")
  tab.press("e")
  tab.click("Close")
  expect tab.attribute("Pen", "aria-pressed") == "true"
}
