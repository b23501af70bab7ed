// Keeps the ball in storage, which every tab shares, and watches for what other tabs save there.
//
// Claims in app.stet say who may call `save`, and that they've made way for it first.
import json
import storage

import ../rules/design { Design }
import ../rules/patterns { Pattern }
import ../rules/shelf
import ./earlier
import ./history
import ./questions
import ./unreadable

const storage_key = "design"

live slot = storage.slot(storage_key, Pattern.starlight.design(), on.outside_change: take_up())

// This tab may save over a stored text that it saved itself, took up or asked about.
var text_to_save_over = stored_text()

// This tab's ball. It's ahead of the stored one after a save that failed.
pub live ball = @slot.value

task report_unreadable {
  run while @slot.is_unreadable

  if stored_text() is some(text) { unreadable.report(:current, text) }
}

fn stored_text() -> Text? { Storage.get(:local, storage_key) }

// Undo mustn't take back what was drawn in another tab.
fn take_up() {
  history.clear()
  @text_to_save_over = stored_text()
}

// This tab's ball, once it has taken up any that it missed from another tab.
pub fn latest() -> Design {
  @slot.read_again()
  @ball
}

pub fn save(changed: Design) {
  @slot.set(changed)
  if not @slot.has_failed { @text_to_save_over = stored_text() }
}

// A drawn ball that another tab has saved, and this one hasn't taken up. That happens while this
// tab has changes that it couldn't save, or if it was asleep.
fn other_ball() -> Design? {
  text = try stored_text()
  if text == @text_to_save_over { return none }
  other = try json.try_decode<Design>(text)
  if shelf.is_drawn(other) and other != @ball { other } else { none }
}

// Puts such a ball among the earlier balls, or asks, before it's saved over. Returns false if the
// change is off, as it is too if this tab takes up a different ball during the question.
pub fn make_way(chosen: Design? = none) -> Bool {
  loop {
    other = other_ball() else return true
    if earlier.keep(other, chosen) { return true }
    (own, text) = (copy @ball, stored_text())
    if not await questions.give_up_other_ball() or @ball != own { return false }
    @text_to_save_over = text
  }
}
