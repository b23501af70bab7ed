// What the pointer is doing on the stage.
import browser
import vectors { vec2 }
import extra/gestures { Pointers }

import ../rules/camera { Pixel }
import ../rules/design { Stroke }
import ../rules/mark { Mark }
import ../rules/sketch { Sketch }
import ../rules/snap
import ../rules/sphere { Point }
import ./brush
import ./viewpoint
import ./work

const eraser_radius_in_pixels = 4.0

var pointers = Pointers()
var sketch: Sketch? = none
var drawing_id = 0
var last_pixel: Pixel? = none

live reach = viewpoint.camera.reach()

pub live is_turning = @pointers.count() > 0 and @sketch is none

pub live hovered: Point? = if @last_pixel is some(pixel) and viewpoint.camera.is_on_ball(pixel) {
  viewpoint.camera.point_at(pixel)
} else {
  none
}

// The stroke that letting go would add.
pub live stroke: Stroke? = @sketch.map(it => Stroke {
  shape: it.shape(),
  color: brush.color,
  width: brush.width,
  reach: @reach,
  is_filled: brush.is_filled,
})

pub live wet_mark: Mark? = @stroke.map(it => Mark(it, work.design.symmetry))

// Where the stroke's ends will land, or before there's a stroke, where it would begin.
pub live landings: List<Point> = find_landings()

// The position of the stroke that a click would erase.
pub live under_eraser: Int? = find_under_eraser()

fn find_under_eraser() -> Int? {
  if brush.tool != :erase or @pointers.count() > 0 { return none }
  mark.find_at(work.marks, try @hovered, eraser_radius_in_pixels / viewpoint.camera.radius())
}

fn find_landings() -> List<Point> {
  symmetry = work.design.symmetry
  if @stroke is some(stroke) {
    anchors = mark.anchors_of(stroke, symmetry)
    return [anchors[0], anchors[anchors.size - 1]]
  }

  if @is_turning { return [] }
  point = @hovered else return []
  match brush.tool {
    :draw(:ring) => [snap.center(point, symmetry, @reach)]
    :draw(_) => [snap.end(point, symmetry.mirrors(), @reach)]
    else => []
  }
}

// One pointer on the ball draws. Any other press turns the ball, and a second finger takes back
// what the first had begun.
pub fn press(event: PointerEvent) {
  @pointers.press(event)
  @sketch = none
  viewpoint.set_spinning(false)

  (pixel, camera) = (vec2(event.x, event.y), viewpoint.camera)
  if @pointers.count() > 1 or not is_plain(event) or not camera.is_on_ball(pixel) { return }
  if brush.tool is :draw(form) {
    @drawing_id = event.id
    @sketch = Sketch(form, camera.point_at(pixel), 1.0 / camera.radius())
  }
}

fn is_plain(event: PointerEvent) -> Bool { event.button == 0 and not event.shift }

// A mouse that's nudged while a finger is drawing has no say in the stroke.
fn is_bystander(event: PointerEvent) -> Bool { @sketch is not none and event.id != @drawing_id }

pub fn move(event: PointerEvent) {
  if is_bystander(event) { return }

  // Two fingers are heard in turn, so one's whole path would seem to pinch against the other.
  if @pointers.count() > 1 { return step_to(event) }
  for step in steps_in(event) { step_to(step) }
}

// A busy page gets one event for many moves. Some browsers can't say what those were.
fn steps_in(event: PointerEvent) -> List<PointerEvent> {
  merged = browser.event_of(event.handle)?.as<browser.PointerEvent>() else return [event]
  if not merged.supports("getCoalescedEvents") { return [event] }
  steps = merged.get_coalesced_events().map(step => PointerEvent {
    ..event,
    x: event.x + step.client_x - event.client_x,
    y: event.y + step.client_y - event.client_y,
    client_x: step.client_x,
    client_y: step.client_y,
  })

  if steps.is_empty() { [event] } else { steps }
}

fn step_to(event: PointerEvent) {
  pixel = vec2(event.x, event.y)
  @last_pixel = pixel
  motion = @pointers.move(event)
  point = viewpoint.camera.point_at(pixel)
  if edit @sketch is some(sketch) {
    sketch.move_to(point)
  } else if motion is some(drag) {
    viewpoint.follow(drag)
  }
}

pub fn lift(event: PointerEvent) {
  if is_bystander(event) { return }
  was_click = @pointers.lift(event) and is_plain(event)
  @last_pixel = vec2(event.x, event.y)
  if @stroke is some(stroke) {
    work.add(stroke)
  } else if was_click and @under_eraser is some(position) {
    work.erase(position)
  }

  @sketch = none
}

pub fn leave() { @last_pixel = none }

// Drops whatever the pointers were doing.
pub fn cancel() {
  @pointers = Pointers()
  @sketch = none
}

// A button that's let go in another window may never be reported.
task cancel_on_leaving {
  loop {
    await Window.wait_for(["blur"])
    cancel()
  }
}
