// Keeps a hand that rests on the screen from the whole page, so that a stylus works as it would
// alone. These listeners hear each event before the page's own handlers do.
import browser

import ../rules/contacts { Contacts, Phase }
import ./pointer

var contacts = Contacts()

// Whether the latest pointer event was the resting hand's.
var is_latest = false

task hear_pointers {
  window.on_pointerdown(event => hear(event, :land), capture: true)
  window.on_pointermove(event => hear(event, :move), capture: true)
  window.on_pointerup(event => hear(event, :lift), capture: true)
  window.on_pointercancel(event => hear(event, :lift), capture: true)
  window.on_pointerleave(event => screen_out(event), capture: true)

  // It's a touch event, which follows its pointer event, that taps a button, drags a slider or
  // scrolls. The browser settles whether it can be refused as the touch lands, which may be before
  // the stylus does, so these always listen.
  window.on_touchstart(event => refuse(event), capture: true, passive: false)
  window.on_touchmove(event => refuse(event), capture: true, passive: false)
  window.on_touchend(event => refuse(event), capture: true, passive: false)

  // A stylus that's lifted in another window may never be reported.
  loop {
    await Window.wait_for(["blur"])
    @contacts.set_stylus(false, window.performance.now())
  }
}

// The stage drops what it had begun when a stylus lands, or a finger turns out to be a hand.
fn hear(event: browser.PointerEvent, phase: Phase) {
  if event.pointer_type == "touch" {
    if @contacts.hear_touch(event.pointer_id, phase, event.time_stamp) { pointer.cancel() }
  } else if event.pointer_type == "pen" and phase != :move {
    @contacts.set_stylus(phase == :land, event.time_stamp)
    if phase == :land { pointer.cancel() }
  }

  screen_out(event)
}

fn screen_out(event: browser.PointerEvent) {
  @is_latest = event.pointer_type == "touch" and @contacts.resting.has(event.pointer_id)
  if @is_latest { event.stop_propagation() }
}

fn refuse(event: TouchEvent) {
  if @is_latest and event.cancelable { event.prevent_default() }
}
