// The ball that's drawn on. It's two canvases, so that the finished ink needn't be painted again
// while the pointer moves over it.
import browser
import extra/gestures

import ../paint/ball
import ../paint/canvas { Pen }
import ../paint/guides
import ../state/brush
import ../state/graphics
import ../state/pointer
import ../state/viewpoint
import ../state/work

const key_turn = 15.0.to_radians()

pub view Stage() {
  // A spinning ball is there to be admired, until the pointer comes to draw on it.
  live has_guides =
    viewpoint.shows_guides and (not viewpoint.is_spinning or pointer.hovered is not none)

  task paint_ink {
    run while not graphics.is_lost
    restart on work.design, viewpoint.camera

    await next_draw()
    pen = pen_for(document.element("canvas#ink")) else return
    ball.paper(pen, work.design.paper)
    for mark in work.marks { ball.ink(pen, viewpoint.camera, mark) }
  }

  task paint_glaze {
    run while not graphics.is_lost
    restart on viewpoint.camera,
      work.design,
      pointer.stroke,
      pointer.landings,
      pointer.under_eraser,
      @has_guides

    await next_draw()
    pen = pen_for(document.element("canvas#glaze")) else return
    if pointer.wet_mark is some(mark) { ball.ink(pen, viewpoint.camera, mark) }
    if pointer.under_eraser is some(position) {
      ball.single_out(pen, viewpoint.camera, work.marks[position])
    }

    if @has_guides { guides.scaffold(pen, viewpoint.camera, work.design.symmetry) }
    for point in pointer.landings {
      guides.landing(pen, viewpoint.camera, work.design.symmetry, point, brush.color)
    }

    ball.light(pen)
    ball.hanger(pen, viewpoint.camera)
  }

  <div
    class="stage"
    class.grabs={brush.tool == :turn or pointer.hovered is none}
    class.grabbed={pointer.is_turning}
    tabindex="0"
    role="img"
    aria-label="The ball"
    on.mount={ResizeObserver(_ => viewpoint.resize(canvas.size_of(element))).observe(element)}
    on.pointerdown={pointer.press(event)}
    on.pointermove={pointer.move(event)}
    on.pointerup={pointer.lift(event)}
    on.pointercancel={pointer.cancel()}
    on.pointerleave={pointer.leave()}
    on.contextmenu={event.prevent_default()}
    on.wheel.prevent={viewpoint.follow(gestures.wheel(event, always_zooms: true))}
    on.keydown.left.prevent={viewpoint.turn_by(-key_turn, 0.0)}
    on.keydown.right.prevent={viewpoint.turn_by(key_turn, 0.0)}
    on.keydown.up.prevent={viewpoint.turn_by(0.0, -key_turn)}
    on.keydown.down.prevent={viewpoint.turn_by(0.0, key_turn)}
  >
    <canvas id="ink"></canvas>
    <canvas id="glaze"></canvas>
  </div>
}

fn pen_for(layer: HTMLCanvasElement) -> Pen? {
  pen = try canvas.cleared(layer, viewpoint.camera.stage, canvas.screen_density())
  ball.aim(pen, viewpoint.camera)
  pen
}
