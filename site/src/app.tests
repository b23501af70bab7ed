import test_tabs { css, open_tab, wait }

import ./driving { drag, open_still }

with test_tabs

test "the page opens on a decorated ball, which is turning" {
  tab = open_tab("/")
  tab.set_frame_rate(10)
  stage = tab.bounding_box(css("#ink"))
  var seen = Set<Int>()
  for _ in 0..4 {
    wait(500ms)
    seen.add(tab.color_at(css("#ink"), stage.width / 2.0, stage.height / 2.0).r)
  }

  expect seen.size > 1
}

test "Help lists the keys, which do nothing while it's open" {
  tab = open_still()
  tab.click("Help")
  expect tab.has_text(css(".shortcuts"), "Erase")
  tab.press("e")
  tab.click("Close")
  expect tab.attribute("Pen", "aria-pressed") == "true"
}

test "both steps fit a phone" {
  tab = open_still()
  for name in ["Cube", "Starlight"] { tab.click(name) }
  tab.resize(340, 700)
  expect tab.is_visible("Earlier balls")
  expect not tab.overflows_horizontally(css("html"))
  tab.click("Unwrap & print")
  expect not tab.overflows_horizontally(css("html"))
}

test "the tools, the view's buttons and the hint keep clear of each other" {
  tab = open_still()
  for (width, height) in [(1280, 800), (844, 390), (390, 844)] {
    tab.resize(width, height)
    tools = tab.bounding_box(css(".tools"))
    expect not tools.overlaps(tab.bounding_box(css(".looks")))
    expect not tools.overlaps(tab.bounding_box(css(".hint")))
  }
}

test "the page stands up to random use" {
  set_time_limit(2m)
  open_still().run_random_steps(40)
}

test "a ball with a great deal on it doesn't start spinning by itself" {
  set_time_limit(2m)
  tab = open_still()
  drag(tab, List.filled_by(30, i => (if i % 2 == 0 { -0.8 } else { 0.8 }, F64(i) * 0.01)))
  tab.set_reduced_motion(false)
  tab.reload()
  expect tab.attribute("Spin", "aria-pressed") == "false"
}
