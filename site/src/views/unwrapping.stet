// The ball opens out into its strips, and a slider wraps them up again.
import browser
import vectors { vec2 }

import ../paint/canvas
import ../paint/unfolding { Stock }
import ../state/cutting
import ../state/graphics
import ../state/printing
import ../state/work

const seconds_to_open = 2.6

pub view Unwrapping() {
  var is_playing = not Window.matches_media("(prefers-reduced-motion: reduce)")
  var progress = if @is_playing { 0.0 } else { 1.0 }
  var size = vec2(600.0, 300.0)
  var stock: Stock? = none

  fn paint() {
    pen = canvas.cleared(document.element("canvas#unwrapping"), @size, canvas.screen_density())
      else return
    if @stock is some(stock) { stock.paint(pen, @size, @progress) }
  }

  task restock {
    run while not graphics.is_lost
    restart on work.design, printing.plan.strip_count

    await until not cutting.is_waiting
    await next_draw()
    @stock = Stock(document.element("canvas#stock"), cutting.strips, work.design.paper)
    paint()
  }

  task repaint {
    restart on @progress, @size

    await next_draw()
    paint()
  }

  task play {
    run while @is_playing

    var last_frame = await Window.next_frame()
    while @progress < 1.0 {
      now = await Window.next_frame()
      @progress = min(@progress + min(now - last_frame, 100.0) / 1000.0 / seconds_to_open, 1.0)
      last_frame = now
    }
  }

  <div class="unwrapping">
    <canvas id="stock" hidden></canvas>
    <canvas
      id="unwrapping"
      role="img"
      aria-label="The ball, opening into strips"
      on.mount={ResizeObserver(_ => @size = canvas.size_of(element)).observe(element)}
    ></canvas>
    <div class="setting">
      "Ball"
      <input
        type="range"
        aria-label="Unwrap"
        min="0"
        max="1"
        step="any"
        value={edit @progress}
        on.input={@is_playing = false}
      />
      "Flat"
    </div>
  </div>
}
