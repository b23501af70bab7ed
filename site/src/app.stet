// A kaleidoscope on a ball, which unwraps into paper strips.
import widgets/shortcuts
import widgets/tooltips

import ./state/commands { Command }
import ./views/panel { Panel }
import ./views/scene { Scene }

var listener = shortcuts.Listener()

view Page() {
  <div
    class="studio dark"
    on.keydown={
      if @listener.press(event, commands.with_keys()) is some(command) { commands.run(command) }
    }
  >
    <header><h1>"A Kaleidoscope " <em>"in the Round"</em></h1></header>
    <main class="bench">
      <Scene/>
      <Panel/>
    </main>
    <tooltips.Tooltips/>
  </div>
}
