// The keys that choose a tool or a view.
import test_tabs { BrowserTab, css }

import ./driving { drag, open_still, stage, tally }

with test_tabs

fn chosen_tools(tab: BrowserTab) -> List<Text> { tab.texts(css(".tools [aria-pressed=true]")) }

test "each tool has a key, and the hint follows the tool" {
  tab = open_still()
  for (key, tool) in [("l", "Line"), ("r", "Ring"), ("e", "Erase"), ("t", "Turn"), ("p", "Pen")] {
    tab.press_in(stage, key)
    expect chosen_tools(tab) == [tool]
    expect (tab.texts(css(".hint")) == ["Click any copy of a stroke to erase them all."])
      == (tool == "Erase")
  }
}

test "G turns Guides off, and S turns Spin on" {
  tab = open_still()
  for (key, name, before, after) in [
    ("g", "Guides", "true", "false"), ("s", "Spin", "false", "true"),
  ] {
    expect tab.attribute(name, "aria-pressed") == before
    tab.press_in(stage, key)
    expect tab.attribute(name, "aria-pressed") == after
  }
}

test "the drawing's keys do nothing in Unwrap & print" {
  tab = open_still()
  drag(tab, [(0.0, 0.35)])
  tab.click("Unwrap & print")
  for key in ["e", "ctrl+z"] { tab.press(key) }
  tab.click("Draw")
  expect chosen_tools(tab) == ["Pen"] and tally(tab) == "9 strokes, 852 copies"
}
