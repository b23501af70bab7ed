// The sheets of strips, on the screen and for the printer, and the notice that they're on the way.
import browser
import vectors { vec2 }

import ../paint/canvas
import ../paint/sheet { caption, whole }
import ../rules/cutouts { Cutout }
import ../rules/sheets { Sheet }
import ../state/cutting
import ../state/printing
import ../state/work

// A printout has about 300 dots to the inch, which would look ragged if shrunk for the screen.
// Chromium rounds a printed canvas's scale down to a 64th, which at exactly 300 would make the
// strips 2% too small. So each dot is a hair over 20/64 of a CSS pixel.
table Medium | dots_per_millimeter: F64 {
  preview    | 5.0
  printout   | 12.09
}

pub view WaitNotice() {
  <div role="status">
    if cutting.is_waiting { <p class="wait-notice">"Unwrapping…"</p> }
  </div>
}

pub view Sheets() {
  live size = sheets.size_for(printing.plan.size)

  <div class="sheets" style.--width="{@size.0}mm" style.--height="{@size.1}mm">
    for sheet in sheets.all_for(printing.plan) {
      <div class="paper" class.sideways={@size.0 > @size.1}><Pictures sheet={sheet}/></div>
    }
  </div>
}

view Pictures(sheet: Sheet) {
  var surfaces: List<(Medium, HTMLCanvasElement)> = []

  // The wait covers lost canvases too.
  task paint {
    run while @surfaces.size == Medium.all.size and not cutting.is_waiting
    restart on sheet, printing.plan, work.design

    (width, height) = sheets.size_for(printing.plan.size)
    pieces = sheets.berths(sheet, printing.plan)
      .map(berth => (berth, Cutout(berth.part, cutting.strips, printing.plan)))
    for (medium, surface) in @surfaces {
      pen = canvas.cleared(surface, vec2(F64(width), F64(height)), medium.dots_per_millimeter)
        else return
      whole(pen, printing.plan, sheet, pieces, work.design.paper)
    }
  }

  for medium in Medium.all {
    <canvas
      class={medium.name}
      role="img"
      aria-label={caption(printing.plan, sheet).join(" ")}
      on.mount={@surfaces.push((medium, element))}
    ></canvas>
  }
}
