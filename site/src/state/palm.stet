// Keeps a hand that rests on the screen from the whole page, so that a stylus works as it would
// alone. These listeners hear each event before the page's own handlers do.
import browser

import ../rules/contacts { Contacts }
import ./pointer

var contacts = Contacts()

// Whether the latest pointer event was the resting hand's.
var is_latest = false

task hear_pointers {
  window.on_pointerdown(event => press(event), capture: true)
  window.on_pointermove(event => move(event), capture: true)
  window.on_pointerup(event => lift(event), capture: true)
  window.on_pointercancel(event => lift(event), capture: true)
  window.on_pointerleave(event => screen_out(event), capture: true)

  // It's a touch event, which follows its pointer event, that taps a button, drags a slider or
  // scrolls. The browser settles whether it can be refused as the touch lands, which may be before
  // the stylus does, so these always listen.
  window.on_touchstart(event => refuse(event), capture: true, passive: false)
  window.on_touchmove(event => refuse(event), capture: true, passive: false)
  window.on_touchend(event => refuse(event), capture: true, passive: false)

  // A stylus that's lifted in another window may never be reported.
  loop {
    await Window.wait_for(["blur"])
    @contacts.set_stylus(false, window.performance.now())
  }
}

fn press(event: browser.PointerEvent) {
  catch_up(event)
  if event.pointer_type == "touch" { @contacts.touch(event.pointer_id, event.time_stamp) }
  if event.pointer_type == "pen" {
    @contacts.set_stylus(true, event.time_stamp)
    pointer.cancel()
  }

  screen_out(event)
}

fn move(event: browser.PointerEvent) {
  catch_up(event)
  screen_out(event)
}

fn lift(event: browser.PointerEvent) {
  catch_up(event)
  if event.pointer_type == "touch" { @contacts.lift(event.pointer_id) }
  if event.pointer_type == "pen" { @contacts.set_stylus(false, event.time_stamp) }
  screen_out(event)
}

// A finger that turns out to be a hand loses what it had begun, as it does when a stylus is heard.
fn catch_up(event: browser.PointerEvent) {
  if event.pointer_type == "touch" and @contacts.catch_up(event.time_stamp) { pointer.cancel() }
}

fn screen_out(event: browser.PointerEvent) {
  @is_latest = event.pointer_type == "touch" and @contacts.resting.has(event.pointer_id)
  if @is_latest { event.stop_propagation() }
}

fn refuse(event: TouchEvent) {
  if @is_latest and event.cancelable { event.prevent_default() }
}
