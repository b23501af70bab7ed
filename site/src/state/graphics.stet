// A restart of the browser's graphics wipes every canvas, and they take no paint for a moment. So
// whatever paints one runs only while they're there, and starts over when they're back.
import browser

var lost: List<CanvasRenderingContext2D> = []

pub live is_lost = not @lost.is_empty()

// The event doesn't bubble.
task hear_losses {
  document.on_contextlost(event => note_loss(event), capture: true)
}

fn note_loss(event: Event) {
  if event.target?.as<HTMLCanvasElement>()?.get_context("2d") is some(pen) { @lost.push(pen) }
}

// This can't wait for an event, since a canvas that leaves the page meanwhile sends none. If the
// browser can't say how a canvas is, it gets painted.
task await_return {
  run while @is_lost

  loop {
    _ = await Window.next_frame()
    @lost.retain(pen => pen.canvas.is_connected and (pen.is_context_lost() catch _ { false }))
  }
}
