// The ball's strips, and the wait for them. Cutting and painting a crowded ball's strips holds up
// the page, so that work waits until the page has had time to say so.
import ../rules/design { Design }
import ../rules/gores { StripCount }
import ../rules/plan { Plan }
import ./graphics
import ./printing
import ./work

// The size only scales the strips, so they needn't be cut again when it changes.
live strip_count: StripCount = printing.plan.strip_count
pub live strips = gores.unwrap(work.marks, @strip_count)

// All that decides what's on the sheets.
data Job { design: Design, plan: Plan }

live job = Job { design: work.design, plan: printing.plan }

// The last job whose wait has ended since the sheets came on the page.
var started: Job? = none
var is_shown = false

// The sheets are painted each time that this turns false. So they outlast a restart of the graphics
// as other pictures do: they stop while the canvases are lost, and start over when they're back.
// The test is here, and not in their painter, since the notice and Print have to wait too.
pub live is_waiting = @started != @job or (graphics.is_lost and not rush.running)

// Says whether the sheets are on the page. Each time that they come, they're painted afresh.
pub fn set_shown(is_on: Bool) {
  @is_shown = is_on
  if not is_on { @started = none }
}

// The frame that has the notice has been sent to the screen once the next one begins.
task start_after_notice {
  run while @is_shown and @is_waiting and not graphics.is_lost

  for _ in 0..2 { _ = await Window.next_frame() }
  @started = @job
}

// Ends the wait at once, for the browser's own Print. If the canvases are lost, that paint may not
// take, so the job is done again when they're back.
pub action rush() {
  restart if running

  @started = @job
  if not graphics.is_lost { return }
  await until not graphics.is_lost
  @started = none
}

// Print can be pressed hard on the heels of a change, as when both clicks came during a wait.
pub fn until_painted() {
  await until not @is_waiting
  await next_draw()
}
