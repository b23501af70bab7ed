// Helpers that work the page as a person would. A place on the ball is measured from its center,
// in radii, with y going up.
import json
import test_tabs { BrowserTab, TestColor, css, open_blank_tab, role }

import ./rules/camera { Camera }
import ./rules/design { Color, Design }
import ./rules/places { at }

pub const stage: Text = css(".stage")

// The ball stands still for someone who has asked for less motion.
pub fn open_still() -> BrowserTab {
  tab = open_blank_tab()
  tab.set_reduced_motion(true)
  tab.visit("/")
  tab
}

// Where a place on the globe is seen, until the ball is turned.
pub fn seen(latitude: F64, longitude: F64 = 0.0) -> (F64, F64) {
  turned = Camera {}.motion().apply(at(latitude, longitude))
  (turned.x, turned.y)
}

pub fn pixel_of(tab: BrowserTab, place: (F64, F64)) -> (F64, F64) {
  box = tab.bounding_box(stage)
  radius = min(box.width * 0.46, box.height * 0.44)
  (box.width / 2.0 + place.0 * radius, box.height / 2.0 - place.1 * radius)
}

pub fn point(tab: BrowserTab, place: (F64, F64)) {
  (x, y) = pixel_of(tab, place)
  tab.point_at(stage, x, y)
}

// Presses at the first place and moves through the rest, without letting go.
pub fn begin_drag(tab: BrowserTab, places: [(F64, F64)]) {
  for i, place in places {
    point(tab, place)
    if i == 0 { tab.pointer_down() }
  }
}

pub fn drag(tab: BrowserTab, places: [(F64, F64)]) {
  begin_drag(tab, places)
  tab.pointer_up()
}

pub fn color_named(pixel: TestColor) -> Color? {
  Color.all.first_where(color => color.hex == "#{pixel.r.hex(2)}{pixel.g.hex(2)}{pixel.b.hex(2)}")
}

// The ball's own color at a place, before it's lit.
pub fn ink_at(tab: BrowserTab, place: (F64, F64)) -> Color? {
  (x, y) = pixel_of(tab, place)
  color_named(tab.color_at(css("#ink"), x, y))
}

// What's shown over the finished ink.
pub fn glaze_at(tab: BrowserTab, place: (F64, F64)) -> TestColor {
  (x, y) = pixel_of(tab, place)
  tab.color_at(css("#glaze"), x, y)
}

pub fn tally(tab: BrowserTab) -> Text { tab.texts(css(".tally")).join("") }

pub fn open_file(tab: BrowserTab, text: Str, name: Str = "ball.json") {
  tab.add_file(name, "application/json", text.bytes)
  tab.type(css("input[type=file]"), name)
}

pub fn make_my_dot(tab: BrowserTab) {
  for name in ["Clear", "Cube"] { tab.click(name) }
  drag(tab, [(0.2, 0.394)])
  expect tally(tab) == "1 stroke, 48 copies"
}

// So many dots, one above another.
pub fn click_dots(tab: BrowserTab, count: Int, x: F64) {
  for i in 0..count { drag(tab, [(x, 0.1 * F64(i))]) }
}

pub fn stored_text(tab: BrowserTab, key: Str = "design") -> Text {
  tab.stored(:local, key) else panic("nothing is stored there")
}

pub fn ball_in(text: Str) -> Design {
  json.try_decode<Design>(text) else panic("the ball can't be read")
}

pub fn stored_ball(tab: BrowserTab) -> Design { ball_in(stored_text(tab)) }

// The buttons of Earlier balls.
const earlier_buttons = ".earlier button"
pub const earlier_row: Text = css(earlier_buttons)

// The newest ball's position is 0.
pub fn earlier_picture(position: Int) -> Text {
  css("{earlier_buttons}:nth-child({position + 1}) canvas")
}

// What those buttons say, for balls with these numbers of strokes.
pub fn captions(counts: [Int]) -> List<Text> { counts.map(it => it.with_noun("stroke", "strokes")) }

pub fn open_strips() -> BrowserTab {
  tab = open_still()
  tab.click("Unwrap & print")
  tab
}

pub fn reload_strips(tab: BrowserTab) {
  tab.reload()
  tab.click("Unwrap & print")
}

pub fn refusals(tab: BrowserTab) -> List<Text> { tab.texts(css("form [role=alert]")) }

pub fn can_print(tab: BrowserTab) -> Bool { tab.is_enabled(css("form .primary")) }

pub fn has_sheet(tab: BrowserTab, caption: Str) -> Bool { tab.is_visible(role(:img, caption)) }

// The color of a sideways sheet's preview, at so many millimeters from its top left corner.
pub fn sheet_at(tab: BrowserTab, x: F64, y: F64, sheet: Int = 1) -> TestColor {
  preview = css(".paper:nth-child({sheet}) .preview")
  scale = tab.bounding_box(preview).width / 256.0
  tab.color_at(preview, x * scale, y * scale)
}
