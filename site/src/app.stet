// A kaleidoscope on a ball, which unwraps into paper strips.
import widgets/shortcuts
import widgets/tabs
import widgets/toasts
import widgets/tooltips

import ./state/commands
import ./state/hand
import ./views/files { FileButtons }
import ./views/help { HelpButton }
import ./views/panel { Panel }
import ./views/print { PrintPanel, Sheets }
import ./views/scene { Scene }
import ./views/unwrapping { Unwrapping }

table Step | label: Str {
  draw     | "Draw"
  print    | "Unwrap & print"
}

var step = Step.draw
var listener = shortcuts.Listener()

fn go_to(chosen: Step) {
  hand.cancel()
  @step = chosen
}

// The browser's own Print gives the strips too.
task print_strips {
  loop {
    await Window.wait_for(["beforeprint"])
    go_to(:print)
  }
}

fn press_key(event: KeyEvent) {
  if @step == :draw and @listener.press(event, commands.with_keys()) is some(command) {
    commands.run(command)
  }
}

view Page() {
  <div class="studio dark" on.keydown={press_key(event)}>
    <header>
      <h1>"A Kaleidoscope " <em>"in the Round"</em></h1>
      <tabs.Tabs
        id="steps"
        aria-label="Steps"
        items={Step.all}
        selected={@step}
        on.select={go_to(value)}
      >
        view label(it) { {it.label} }
      </tabs.Tabs>
      <div class="extras"><FileButtons/><HelpButton/></div>
    </header>
    <main>
      <tabs.Panel id="steps" class="bench">
        match @step {
          :draw => {
            <Scene/>
            <Panel/>
          }
          :print => {
            <section class="cutting-table"><Unwrapping/><Sheets/></section>
            <PrintPanel/>
          }
        }
      </tabs.Panel>
    </main>
    <toasts.ToastList/>
    <tooltips.Tooltips/>
  </div>
}
