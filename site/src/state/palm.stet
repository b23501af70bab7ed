// Keeps a hand that rests on the screen from the whole page, so that a stylus works as it would
// alone. These listeners hear each event before the page's own handlers do.
import browser

import ../rules/contacts { Contacts }
import ./hand

var contacts = Contacts()

// Whether the latest pointer event was the resting hand's.
var is_latest = false

task hear_pointers {
  window.on_pointerdown(event => press(event), capture: true)
  window.on_pointermove(event => screen_out(event), capture: true)
  window.on_pointerup(event => lift(event), capture: true)
  window.on_pointercancel(event => lift(event), capture: true)
  window.on_pointerleave(event => screen_out(event), capture: true)

  // It's a touch event, which follows its pointer event, that taps a button, drags a slider or
  // scrolls. The browser settles whether it can be refused as the touch lands, which may be before
  // the stylus does, so these always listen.
  window.on_touchstart(event => refuse(event), capture: true, passive: false)
  window.on_touchmove(event => refuse(event), capture: true, passive: false)
  window.on_touchend(event => refuse(event), capture: true, passive: false)

  // A stylus that's lifted in another window may never be reported.
  loop {
    await Window.wait_for(["blur"])
    @contacts.set_stylus(false)
  }
}

fn press(event: browser.PointerEvent) {
  if event.pointer_type == "touch" { @contacts.touch(event.pointer_id) }
  if event.pointer_type == "pen" {
    @contacts.set_stylus(true)
    hand.cancel()
  }

  screen_out(event)
}

fn lift(event: browser.PointerEvent) {
  if event.pointer_type == "touch" { @contacts.lift(event.pointer_id) }
  if event.pointer_type == "pen" { @contacts.set_stylus(false) }
  screen_out(event)
}

fn screen_out(event: browser.PointerEvent) {
  @is_latest = event.pointer_type == "touch" and @contacts.resting.has(event.pointer_id)
  if @is_latest { event.stop_propagation() }
}

fn refuse(event: TouchEvent) {
  if @is_latest and event.cancelable { event.prevent_default() }
}
