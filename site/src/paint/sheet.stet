// Paints the strips flat, and the sheets that they're printed on.
import browser
import vectors { Vec2, vec2 }

import ../rules/cutouts { Cutout }
import ../rules/design { Color }
import ../rules/gores { Blot, Flat, Strip, StripCount }
import ../rules/plan { Plan }
import ../rules/sheets { Sheet, foot_room, head_room }
import ./canvas { Pen }

const pencil = "#55505f"

// The pen measures in millimeters, from the sheet's top left corner.
pub fn whole(pen: Pen, plan: Plan, sheet: Sheet, cutout: Cutout, paper: Color) {
  (width, height) = sheets.size_for(plan.size)
  middle = vec2(F64(width), F64(head_room + height - foot_room)) / 2.0
  piece(pen, cutout, middle, paper)
  write(pen, caption(plan, sheet), 1.0, F64(height - 2), :left)
  ruler(pen, F64(width - 51), F64(height - 2))
}

fn piece(pen: Pen, cutout: Cutout, middle: Vec2<F64>, paper: Color) {
  (least, most) = cutout.bounds()
  pen.save()
  pen.translate(middle.x - (least.x + most.x) / 2.0, middle.y + (least.y + most.y) / 2.0)
  for label in cutout.labels { write(pen, label.text, label.foot.x, -label.foot.y, :center) }
  pen.scale(1, -1)

  // The picture covers the inner half of this line, so cutting along it leaves no pencil.
  pen.stroke_style = pencil
  pen.line_width = 0.3
  pen.line_join = :round
  trace_loops(pen, [cutout.edge])
  pen.stroke()
  pen.fill_style = paper.hex
  pen.fill()
  ink(pen, cutout.blots)
  pen.restore()
}

pub fn caption(plan: Plan, sheet: Sheet) -> Text {
  which = if sheet.end == sheet.first + 1 {
    "Strip {sheet.end}"
  } else {
    "Strips {sheet.first + 1} to {sheet.end}"
  }

  "{which} of {plan.strip_count}, for a ball {plan.size.label()}"
}

// The pen measures from the strip's middle, in radii of the ball, with y going up.
pub fn strip(pen: Pen, inked: Strip, count: StripCount, background: Str) {
  pen.fill_style = background
  trace_loops(pen, [gores.border(count)])
  pen.fill()
  ink(pen, inked.blots)
}

fn ink(pen: Pen, blots: [Blot]) {
  for blot in blots {
    pen.fill_style = blot.color.hex
    trace_loops(pen, blot.loops)
    pen.fill()
  }
}

fn trace_loops(pen: Pen, loops: [List<Flat>]) {
  pen.begin_path()
  for corners in loops {
    for i, corner in corners {
      if i == 0 { pen.move_to(corner.x, corner.y) } else { pen.line_to(corner.x, corner.y) }
    }

    pen.close_path()
  }
}

// This shows whether the printer has shrunk the sheet.
fn ruler(pen: Pen, left: F64, bottom: F64) {
  write(pen, "This should measure 50 mm", left - 2.0, bottom, :right)
  pen.fill_rect(left, bottom - 0.25, 50, 0.25)
  for i in 0..50 by 20 { pen.fill_rect(left + F64(i), bottom - 2.0, 10, 2) }
}

fn write(pen: Pen, text: Str, x: F64, y: F64, align: CanvasTextAlign) {
  pen.font = "3.2px sans-serif"
  pen.text_align = align
  pen.fill_style = pencil
  pen.fill_text(text, x, y)
}
