// A kaleidoscope on a ball, which unwraps into paper strips.
import widgets/tooltips

import ./views/panel { Panel }
import ./views/stage { Stage, Tally }

view Page() {
  <div class="studio dark">
    <header><h1>"A Kaleidoscope " <em>"in the Round"</em></h1></header>
    <main class="bench">
      <section class="scene"><Stage/><Tally/></section>
      <Panel/>
    </main>
    <tooltips.Tooltips/>
  </div>
}
