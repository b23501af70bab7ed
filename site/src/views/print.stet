// The sheets of strips, and the choices and steps for putting them on a real ball.
import browser
import icons { Icon }
import vectors { vec2 }

import ../paint/canvas
import ../paint/sheet { caption, whole }
import ../rules/cutouts { Cutout }
import ../rules/entries { Measure }
import ../rules/gores { StripCount }
import ../rules/sheets { Sheet }
import ../state/cutting
import ../state/printing
import ../state/work

const strip_counts: List<StripCount> = [8, 10, 12, 16, 20, 24]

// A printout has about 300 dots to the inch, which would look ragged if shrunk for the screen.
// Chromium rounds a printed canvas's scale down to a 64th, which at exactly 300 would make the
// strips 2% too small. So each dot is a hair over 20/64 of a CSS pixel.
table Medium | dots_per_millimeter: F64 {
  preview    | 5.0
  printout   | 12.09
}

pub view WaitNotice() {
  <div role="status">
    if cutting.is_waiting { <p class="wait-notice">"Unwrapping…"</p> }
  </div>
}

pub view Sheets() {
  live size = sheets.size_for(printing.plan.size)

  <div class="sheets" style.--width="{@size.0}mm" style.--height="{@size.1}mm">
    for sheet in sheets.all_for(printing.plan) {
      <div class="paper" class.sideways={@size.0 > @size.1}><Pictures sheet={sheet}/></div>
    }
  </div>
}

view Pictures(sheet: Sheet) {
  var surfaces: List<(Medium, HTMLCanvasElement)> = []

  task paint {
    run while @surfaces.size == Medium.all.size and not cutting.is_waiting
    restart on sheet, printing.plan, work.design

    (width, height) = sheets.size_for(printing.plan.size)
    pieces = sheets.berths(sheet, printing.plan)
      .map(berth => (berth, Cutout(berth.part, cutting.strips, printing.plan)))
    for (medium, surface) in @surfaces {
      pen = canvas.cleared(surface, vec2(F64(width), F64(height)), medium.dots_per_millimeter)
        else return
      whole(pen, printing.plan, sheet, pieces, work.design.paper)
    }
  }

  for medium in Medium.all {
    <canvas
      class={medium.name}
      role="img"
      aria-label={caption(printing.plan, sheet).join(" ")}
      on.mount={@surfaces.push((medium, element))}
    ></canvas>
  }
}

pub view PrintPanel() {
  live plan = printing.plan

  <aside class="panel">
    <form
      on.submit={
        await cutting.until_painted()
        Window.print()
      }
    >
      <SizeChoice/>
      <fieldset>
        <legend>"Strips " <span>"More of them lie flatter"</span></legend>
        <div class="segmented">
          for count in strip_counts {
            <button
              type="button"
              aria-pressed={count == @plan.strip_count}
              on.click={printing.set_strip_count(count)}
            >
              "{count}"
            </button>
          }
        </div>
      </fieldset>
      <FitChoice/>
      <button class="primary" disabled={not printing.fields.are_taken()}>
        <Icon name={icons.printer}/>
        "Print {sheets.all_for(@plan).size.with_noun("sheet", "sheets")}"
      </button>
    </form>
    <Steps/>
  </aside>
}

// The measure that was given is in its field. The other field is empty, and hints at its value.
view SizeChoice() {
  // A number field has no value while it holds text such as "8e", so only a new key will empty it.
  var keys = [0, 0]
  live size = printing.typed_size
  live fields = printing.fields
  live across = (2.0 * @size.radius()).to_fixed(1)
  live around = @size.circumference().to_fixed(0)

  <fieldset>
    <legend>
      "Your ball "
      <span>
        if @size is :across(_) { "{@around} mm around" } else { "{@across} mm across" }
      </span>
    </legend>
    for measure in Measure.all {
      is_given = measure == @fields.measure
      <label class="setting">
        {measure.label}
        <input
          type="number"
          key={@keys[Int(measure)]}
          min={measure.least}
          max={measure.most}
          placeholder={if measure == :diameter { @across } else { @around }}
          value={if is_given { @fields.size } else { "" }}
          on.input={
            if not is_given and @fields.size == "" { @keys[Int(@fields.measure)] += 1 }
            printing.type_size(measure, value, event)
          }
        />
      </label>
      if is_given and @fields.ball_size() is none {
        <Refusal>"Enter a whole number from {measure.least} to {measure.most}."</Refusal>
      }
    }
  </fieldset>
}

view FitChoice() {
  live fields = printing.fields
  live size = printing.typed_size

  <fieldset>
    <legend>"Fit"</legend>
    <label class="setting">
      <span>"Overlap in mm " <small>"Hides the seams"</small></span>
      <input
        type="number"
        aria-label="Overlap in mm"
        min="0"
        max="3"
        step="0.5"
        value={@fields.overlap}
        on.input={printing.type_overlap(value, event)}
      />
    </label>
    if @fields.overlap_halves() is none { <Refusal>"Enter 0 to 3, in steps of 0.5."</Refusal> }
    <label class="setting">
      <span>"Caps " <small>"A disc for each pole"</small></span>
      <input
        type="checkbox"
        role="switch"
        aria-label="Caps"
        checked={printing.plan.has_caps}
        on.change={printing.set_caps(checked)}
      />
    </label>
    <label class="setting">
      <span>"Neck in mm " <small>"Its width, or 0 for none"</small></span>
      <input
        type="number"
        aria-label="Neck in mm"
        min="0"
        max={@size.widest_neck()}
        value={@fields.neck}
        on.input={printing.type_neck(value, event)}
      />
    </label>
    if @fields.neck_for(@size) is none {
      <Refusal>
        "A neck can be a quarter of the diameter at most. For a ball {@size.label()},"
        " enter a whole number from 0 to {@size.widest_neck()}."
      </Refusal>
    }
  </fieldset>
}

view Refusal(children: view()) {
  <p class="danger" role="alert">children()</p>
}

view Steps() {
  live plan = printing.plan

  <ol class="steps">
    <li><b>"Print"</b>" at 100% on thin A4 or Letter paper, and check the ruler on the sheet."</li>
    if @plan.has_flaps() {
      <li><b>"Cut"</b>" out each strip singly, with its flap and its numbered tag."</li>
      <li>
        <b>"Glue"</b>
        " them round the ball’s middle in number order, snipping off each tag just before."
        " Lay each strip on the flap of the one before, and tuck the last flap under strip 1."
      </li>
    } else {
      <li><b>"Cut"</b>" round the strips. Leave them joined where they touch."</li>
      <li><b>"Wrap"</b>" them round the ball’s middle in number order, and glue them there."</li>
    }
    <li>
      <b>"Smooth"</b>
      if @plan.has_caps {
        " each level end toward its pole,"
      } else if @plan.neck > 0 {
        " the level ends up to the neck and the points down,"
      } else {
        " each point toward its pole,"
      }
      " matching the lines across the seams."
    </li>
    if @plan.has_caps {
      <li>
        <b>"Cap"</b>
        " the poles. Cut out the two discs"
        if @plan.neck > 0 { ", and the neck’s hole in Top" }
        ". Glue Top at the strips’ upper ends and Bottom at their lower, turned so the lines match."
      </li>
    }
    <li>
      <b>"Hang"</b>
      if @plan.neck > 0 {
        " it by its neck."
      } else if @plan.has_caps {
        " it from the middle of the top cap."
      } else {
        " it from where the upper points meet."
      }
    </li>
  </ol>
}
