// Helpers that work the page as a person would. A place on the ball is measured from its center,
// in radii, with y going up.
import test_tabs { BrowserTab, TestColor, css, open_blank_tab }

import ./rules/design { Color }

pub const stage: Text = css(".stage")

// The ball stands still for someone who has asked for less motion.
pub fn open_still() -> BrowserTab {
  tab = open_blank_tab()
  tab.set_reduced_motion(true)
  tab.visit("/")
  tab
}

pub fn pixel_of(tab: BrowserTab, place: (F64, F64)) -> (F64, F64) {
  box = tab.bounding_box(stage)
  radius = min(box.width * 0.46, box.height * 0.44)
  (box.width / 2.0 + place.0 * radius, box.height / 2.0 - place.1 * radius)
}

pub fn point(tab: BrowserTab, place: (F64, F64)) {
  (x, y) = pixel_of(tab, place)
  tab.point_at(stage, x, y)
}

// Presses at the first place and moves through the rest, without letting go.
pub fn begin_drag(tab: BrowserTab, places: [(F64, F64)]) {
  for i, place in places {
    point(tab, place)
    if i == 0 { tab.pointer_down() }
  }
}

pub fn drag(tab: BrowserTab, places: [(F64, F64)]) {
  begin_drag(tab, places)
  tab.pointer_up()
}

pub fn color_named(pixel: TestColor) -> Color? {
  Color.all.first_where(color => color.hex == "#{pixel.r.hex(2)}{pixel.g.hex(2)}{pixel.b.hex(2)}")
}

// The ball's own color at a place, before it's lit.
pub fn ink_at(tab: BrowserTab, place: (F64, F64)) -> Color? {
  (x, y) = pixel_of(tab, place)
  color_named(tab.color_at(css("#ink"), x, y))
}

pub fn tally(tab: BrowserTab) -> Text { tab.texts(css(".tally")).join("") }

pub fn open_file(tab: BrowserTab, text: Str, name: Str = "ball.json") {
  tab.add_file(name, "application/json", text.bytes)
  tab.type(css("input[type=file]"), name)
}

pub fn make_my_dot(tab: BrowserTab) {
  for name in ["Clear", "Cube"] { tab.click(name) }
  drag(tab, [(0.2, 0.394)])
  expect tally(tab) == "1 stroke, 48 copies"
}

// The color of a sideways sheet's preview, at so many millimeters from its top left corner.
pub fn sheet_at(tab: BrowserTab, x: F64, y: F64, sheet: Int = 1) -> TestColor {
  preview = css(".paper:nth-child({sheet}) .preview")
  scale = tab.bounding_box(preview).width / 256.0
  tab.color_at(preview, x * scale, y * scale)
}
