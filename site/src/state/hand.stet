// What the pointer is doing on the stage.
import vectors { vec2 }

import ../rules/camera { Pixel }
import ../rules/design { Reach, Stroke, greatest_reach }
import ../rules/mark { Mark }
import ../rules/sketch { Sketch }
import ../rules/snap
import ../rules/sphere { Point }
import ./brush
import ./viewpoint
import ./work

// An end is caught by a mirror that's within this many pixels.
const reach_in_pixels = 13.0

var sketch: Sketch? = none
var pointer: Pixel? = none

live reach: Reach = min(reach_in_pixels / viewpoint.camera.radius(), greatest_reach)

live hovered: Point? = if @pointer is some(pixel) and viewpoint.camera.is_on_ball(pixel) {
  viewpoint.camera.point_at(pixel)
} else {
  none
}

// The stroke that letting go would add.
pub live stroke: Stroke? = @sketch.map(it => Stroke {
  shape: it.shape(),
  color: brush.color,
  width: brush.width,
  reach: @reach,
  is_filled: brush.is_filled,
})

pub live wet_mark: Mark? = @stroke.map(it => Mark(it, work.design.symmetry))

// Where the stroke's ends will land, or before there's a stroke, where it would begin.
pub live landings: List<Point> = find_landings()

fn find_landings() -> List<Point> {
  symmetry = work.design.symmetry
  if @stroke is some(stroke) {
    anchors = mark.anchors_of(stroke, symmetry)
    return [anchors[0], anchors[anchors.size - 1]]
  }

  point = @hovered else return []
  match brush.tool {
    :draw(:ring) => [snap.center(point, symmetry, @reach)]
    else => [snap.end(point, symmetry.mirrors(), @reach)]
  }
}

pub fn press(event: PointerEvent) {
  pixel = vec2(event.x, event.y)
  camera = viewpoint.camera
  viewpoint.set_spinning(false)
  if event.button == 0 and camera.is_on_ball(pixel) and brush.tool is :draw(form) {
    @sketch = Sketch(form, camera.point_at(pixel), 1.0 / camera.radius())
  }
}

pub fn move(event: PointerEvent) {
  pixel = vec2(event.x, event.y)
  @pointer = pixel
  point = viewpoint.camera.point_at(pixel)
  if edit @sketch is some(sketch) { sketch.move_to(point) }
}

pub fn lift() {
  if @stroke is some(stroke) { work.add(stroke) }
  @sketch = none
}

pub fn leave() { @pointer = none }

// Drops a stroke that was interrupted.
pub fn cancel() { @sketch = none }
