// A kaleidoscope on a ball, which unwraps into paper strips.
import widgets/dialog
import widgets/shortcuts
import widgets/tabs
import widgets/toasts
import widgets/tooltips

import ./rules/shelf
import ./state/commands
import ./state/cutting
import ./state/earlier
import ./state/pointer
import ./state/palm
import ./state/printing
import ./state/saving
import ./state/work
import ./views/files { FileButtons, UnreadableNotices }
import ./views/help { HelpButton }
import ./views/panel { Panel }
import ./views/print_panel { PrintPanel }
import ./views/printout { Sheets, WaitNotice }
import ./views/scene { Scene }
import ./views/unwrapping { Unwrapping }

// A drawn ball is swapped for another only once it's among the earlier balls, or its maker agrees.
claim before work.swap(gone, _) {
  shelf.is_drawn(gone) returned false
    or earlier.keep(gone) returned true
    or dialog.confirm returned true
}

// Only an edit, Undo or Redo may go round that.
claim never uses saving.save except [work.swap, work.change_to, work.retrace]
claim never uses work.change_to except [work.add, work.erase, work.set_symmetry, work.set_paper]

// Nor does any change save over a ball that another tab has drawn, unless that's among them too.
// Once its maker has given it up, it's no longer found.
claim before saving.save(_) {
  any saving.other_ball() returned found {
    match found {
      none => true
      some(other) => earlier.keep(other) returned true
    }
  }
}

table Step | label: Str {
  draw     | "Draw"
  print    | "Unwrap & print"
}

var step = Step.draw
var listener = shortcuts.Listener()

fn go_to(chosen: Step) {
  pointer.cancel()
  if chosen == :draw { printing.forget_typing() }
  cutting.set_shown(chosen == :print)
  @step = chosen
}

// The browser's own Print gives the strips too, and it won't wait for them.
task print_strips {
  loop {
    await Window.wait_for(["beforeprint"])
    go_to(:print)
    cutting.rush()
  }
}

fn press_key(event: KeyEvent) {
  if @step == :draw and @listener.press(event, commands.with_keys()) is some(command) {
    commands.run(command)
  }
}

view Page() {
  <div class="studio dark" on.keydown={press_key(event)}>
    <header>
      <h1>"A Kaleidoscope " <em>"in the Round"</em></h1>
      <tabs.Tabs
        id="steps"
        aria-label="Steps"
        items={Step.all}
        selected={@step}
        on.select={go_to(value)}
      >
        view label(it) { {it.label} }
      </tabs.Tabs>
      <div class="extras"><FileButtons/><HelpButton/></div>
    </header>
    <main>
      <tabs.Panel id="steps" class="bench">
        match @step {
          :draw => {
            <Scene/>
            <Panel/>
          }
          :print => {
            <section class="cutting-table"><WaitNotice/><Unwrapping/><Sheets/></section>
            <PrintPanel/>
          }
        }
      </tabs.Panel>
    </main>
    <dialog.ConfirmDialog/>
    <UnreadableNotices/>
    <toasts.ToastList/>
    <tooltips.Tooltips/>
  </div>
}
