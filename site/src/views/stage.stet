// The ball that's drawn on. It's two canvases, so that the finished ink needn't be painted again
// while the pointer moves over it.
import browser
import vectors { vec2 }

import ../paint/ball
import ../paint/canvas { Pen }
import ../paint/guides
import ../state/brush
import ../state/hand
import ../state/viewpoint
import ../state/work

pub view Stage() {
  task paint_ink {
    restart on work.design, viewpoint.camera

    await next_draw()
    pen = pen_for(document.element("canvas#ink")) else return
    ball.paper(pen, work.design.paper)
    for mark in work.marks { ball.ink(pen, viewpoint.camera, mark) }
  }

  task paint_glaze {
    restart on viewpoint.camera, work.design.symmetry, hand.stroke, hand.landings

    await next_draw()
    pen = pen_for(document.element("canvas#glaze")) else return
    if hand.wet_mark is some(mark) { ball.ink(pen, viewpoint.camera, mark) }
    guides.scaffold(pen, viewpoint.camera, work.design.symmetry)
    for point in hand.landings {
      guides.landing(pen, viewpoint.camera, work.design.symmetry, point, brush.color)
    }

    ball.light(pen)
    ball.hanger(pen, viewpoint.camera)
  }

  <div
    class="stage"
    role="img"
    aria-label="The ball"
    on.mount={watch_size(element)}
    on.pointerdown={hand.press(event)}
    on.pointermove={hand.move(event)}
    on.pointerup={hand.lift()}
    on.pointercancel={hand.cancel()}
    on.pointerleave={hand.leave()}
  >
    <canvas id="ink"></canvas>
    <canvas id="glaze"></canvas>
  </div>
}

fn pen_for(layer: HTMLCanvasElement?) -> Pen? {
  pen = try canvas.cleared(try layer, viewpoint.camera.stage, canvas.screen_density())
  ball.aim(pen, viewpoint.camera)
  pen
}

fn watch_size(stage: HTMLElement) {
  ResizeObserver(_ => viewpoint.resize(vec2(F64(stage.client_width), F64(stage.client_height))))
    .observe(stage)
}
