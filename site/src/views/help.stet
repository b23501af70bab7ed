// How the page works, and its keys.
import icons { Icon }
import widgets/dialog
import widgets/shortcuts

import ../state/commands

pub view HelpButton() {
  var is_open = false

  <button class="ghost" aria-label="Help" on.click={@is_open = true}>
    <Icon name={icons.info}/>
    <span class="wide-only">"Help"</span>
  </button>
  if @is_open {
    <dialog.Dialog class="help" aria-label="How it works" on.close={@is_open = false}>
      <header class="row">
        <h2>"How it works"</h2>
        <button class="end" on.click={@is_open = false}>"Close"</button>
      </header>
      <div class="help-columns">
        <Tips/>
        <shortcuts.Sheet commands={commands.for_help()}/>
      </div>
    </dialog.Dialog>
  }
}

view Tips() {
  <ul class="steps">
    <li>
      <b>"The faint lines are mirrors."</b>
      " One lights up when it will catch the end of your stroke."
    </li>
    <li><b>"For a star,"</b>" choose Line and Fill, and slant from one mirror to the next."</li>
    <li><b>"For a petal,"</b>" leave a mirror with the Pen and curve back to the same one."</li>
    <li><b>"For a bead,"</b>" click where mirrors cross. Copies that coincide are drawn once."</li>
    <li>
      <b>"For a belt,"</b>
      " choose Ring and drag a quarter of the way round the ball. Begin at the top for one round"
      " its middle. The brass cap hides the pole, so first tilt the top forward."
    </li>
    <li>
      <b>"To turn the ball,"</b>" drag beside it, drag with Shift held, or use two fingers."
    </li>
    <li><b>"Try another solid"</b>" at any time. Your strokes are kept, and repeated its way."</li>
  </ul>
}
