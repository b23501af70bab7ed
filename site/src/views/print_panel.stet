// The choices beside the sheets, which fit the strips to a real ball, and the Print button.
import icons { Icon }

import ../rules/entries { Measure }
import ../rules/gores { StripCount }
import ../rules/sheets
import ../state/cutting
import ../state/printing
import ./gluing { GluingSteps }

const strip_counts: List<StripCount> = [8, 10, 12, 16, 20, 24]

pub view PrintPanel() {
  live plan = printing.plan

  <aside class="panel">
    <form
      on.submit={
        await cutting.until_painted()
        Window.print()
      }
    >
      <SizeChoice/>
      <fieldset>
        <legend>"Strips " <span>"More of them lie flatter"</span></legend>
        <div class="segmented">
          for count in strip_counts {
            <button
              type="button"
              aria-pressed={count == @plan.strip_count}
              on.click={printing.set_strip_count(count)}
            >
              "{count}"
            </button>
          }
        </div>
      </fieldset>
      <FitChoice/>
      <button class="primary" disabled={not printing.fields.are_taken()}>
        <Icon name={icons.printer}/>
        "Print {sheets.all_for(@plan).size.with_noun("sheet", "sheets")}"
      </button>
    </form>
    <GluingSteps/>
  </aside>
}

// The measure that was given is in its field. The other field is empty, and hints at its value.
view SizeChoice() {
  // A number field has no value while it holds text such as "8e", so the only way to empty it is
  // to make it anew. This counts how often that's been done to each measure's field.
  var times_emptied = [0, 0]
  live size = printing.typed_size
  live fields = printing.fields
  live across = (2.0 * @size.radius()).to_fixed(1)
  live around = @size.circumference().to_fixed(0)

  <fieldset>
    <legend>
      "Your ball "
      <span>
        if @size is :across(_) { "{@around} mm around" } else { "{@across} mm across" }
      </span>
    </legend>
    for measure in Measure.all {
      is_given = measure == @fields.measure
      <label class="setting">
        {measure.label}
        <input
          type="number"
          key={@times_emptied[Int(measure)]}
          min={measure.least}
          max={measure.most}
          placeholder={if measure == :diameter { @across } else { @around }}
          value={if is_given { @fields.size } else { "" }}
          on.input={
            if not is_given and @fields.size == "" { @times_emptied[Int(@fields.measure)] += 1 }
            printing.type_size(measure, value, event)
          }
        />
      </label>
      if is_given and @fields.ball_size() is none {
        <Refusal>"Enter a whole number from {measure.least} to {measure.most}."</Refusal>
      }
    }
  </fieldset>
}

view FitChoice() {
  live fields = printing.fields
  live size = printing.typed_size

  <fieldset>
    <legend>"Fit"</legend>
    <label class="setting">
      <span>"Overlap in mm " <small>"Hides the seams"</small></span>
      <input
        type="number"
        aria-label="Overlap in mm"
        min="0"
        max="3"
        step="0.5"
        value={@fields.overlap}
        on.input={printing.type_overlap(value, event)}
      />
    </label>
    if @fields.overlap_halves() is none { <Refusal>"Enter 0 to 3, in steps of 0.5."</Refusal> }
    <label class="setting">
      <span>"Caps " <small>"A disc for each pole"</small></span>
      <input
        type="checkbox"
        role="switch"
        aria-label="Caps"
        checked={printing.plan.has_caps}
        on.change={printing.set_caps(checked)}
      />
    </label>
    <label class="setting">
      <span>"Neck in mm " <small>"Its width, or 0 for none"</small></span>
      <input
        type="number"
        aria-label="Neck in mm"
        min="0"
        max={@size.widest_neck()}
        value={@fields.neck}
        on.input={printing.type_neck(value, event)}
      />
    </label>
    if @fields.neck_for(@size) is none {
      <Refusal>
        "A neck can be a quarter of the diameter at most. For a ball {@size.label()},"
        " enter a whole number from 0 to {@size.widest_neck()}."
      </Refusal>
    }
  </fieldset>
}

view Refusal(children: view()) {
  <p class="danger" role="alert">children()</p>
}
