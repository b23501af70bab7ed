// The choices beside the ball: its solid, the ink, the paper, and other balls to start from.
import browser
import vectors { vec2 }

import ../paint/ball
import ../paint/canvas
import ../rules/camera { Camera }
import ../rules/design { Color, Design }
import ../rules/mark { Mark }
import ../rules/patterns { Pattern }
import ../rules/solid { Solid }
import ../rules/symmetry { Symmetry }
import ../state/brush
import ../state/earlier
import ../state/graphics
import ../state/work
import ./solid_icon { SolidIcon }

pub view Panel() {
  <aside class="panel">
    <SymmetryChoice/>
    <InkChoice/>
    <fieldset>
      <legend>"Ball " <span>{work.design.paper.label}</span></legend>
      <Swatches purpose="ball" chosen={work.design.paper} on.choose={work.set_paper(value)}/>
    </fieldset>
    <Patterns/>
    if not earlier.row.is_empty() { <EarlierBalls/> }
  </aside>
}

view SymmetryChoice() {
  live symmetry = work.design.symmetry

  <fieldset>
    <legend>
      "Symmetry " <span>"{@symmetry.solid.label}, {@symmetry.motions().size} copies"</span>
    </legend>
    <div class="solids">
      for solid in Solid.all {
        choice = Symmetry { ..@symmetry, solid }
        <button
          class="plain"
          aria-label={solid.label}
          aria-pressed={solid == @symmetry.solid}
          data-tip={solid.label}
          on.click={work.set_symmetry(choice)}
        >
          <SolidIcon solid={solid}/>
          "×{choice.motions().size}"
        </button>
      }
    </div>
    <label class="setting">
      <span>"Mirrors " <small>"Turn off for pinwheels"</small></span>
      <input
        type="checkbox"
        role="switch"
        aria-label="Mirrors"
        checked={@symmetry.has_mirrors}
        on.change={work.set_symmetry(Symmetry { ..@symmetry, has_mirrors: checked })}
      />
    </label>
  </fieldset>
}

view InkChoice() {
  <fieldset>
    <legend>"Ink " <span>{brush.color.label}</span></legend>
    <Swatches purpose="ink" chosen={brush.color} on.choose={brush.set_color(value)}/>
    <label class="setting">
      "Width"
      <input type="range" min="1" max="10" value={brush.nib} on.input={brush.set_nib(value)}/>
      <svg class="nib" viewBox="-0.04 -0.04 0.08 0.08" aria-hidden="true">
        <circle r={brush.width / 2.0} fill={brush.color.hex}/>
      </svg>
    </label>
    <label class="setting">
      <span>"Fill " <small>"For solid stars and petals"</small></span>
      <input
        type="checkbox"
        role="switch"
        aria-label="Fill"
        checked={brush.is_filled}
        on.change={brush.set_filled(checked)}
      />
    </label>
  </fieldset>
}

view Swatches(purpose: Literal, chosen: Color, on.choose: Color) {
  <div class="swatches">
    for color in Color.all {
      <input
        type="radio"
        name={purpose}
        aria-label="{color.label} {purpose}"
        style.background-color={color.hex}
        checked={color == chosen}
        on.change={on.choose(color)}
      />
    }
  </div>
}

view Patterns() {
  <fieldset>
    <legend>"Start from"</legend>
    <div class="patterns">
      for pattern in Pattern.all {
        <button class="plain" on.click={_ = await work.replace(pattern.design())}>
          <Thumbnail design={pattern.design()}/>
          {pattern.label}
        </button>
      }
    </div>
  </fieldset>
}

view EarlierBalls() {
  <fieldset>
    <legend>"Earlier balls"</legend>
    <div class="earlier">
      for position, (place, entry) in earlier.row key place {
        strokes = entry.ball.strokes.size.with_noun("stroke", "strokes")
        <button
          class="plain"
          aria-label="Earlier ball {position + 1}, {strokes}"
          on.click={await work.bring_back(entry.ball)}
        >
          <Thumbnail key={entry.serial} design={entry.ball}/>
          {strokes}
        </button>
      }
    </div>
  </fieldset>
}

view Thumbnail(design: Design) {
  var surface: HTMLCanvasElement? = none

  task paint {
    run while @surface is not none and not graphics.is_lost

    if @surface is some(surface) { await paint_thumbnail(surface, design) }
  }

  <canvas aria-hidden="true" on.mount={@surface = element}></canvas>
}

// A crowded ball is painted over several frames, so that a row of them doesn't hold up the page.
const points_per_frame = 50_000

fn paint_thumbnail(thumbnail: HTMLCanvasElement, design: Design) {
  camera = Camera { stage: vec2(64.0, 64.0), zoom: 1.1 }
  pen = canvas.cleared(thumbnail, camera.stage, 2.0) else return
  ball.aim(pen, camera)
  ball.paper(pen, design.paper)
  var points = 0
  for stroke in design.strokes {
    if points > points_per_frame {
      _ = await Window.next_frame()
      points = 0
    }

    mark = Mark(stroke, design.symmetry)
    ball.ink(pen, camera, mark)
    points += mark.point_count()
  }

  ball.light(pen)
}
