// Paints the strips flat, and the sheets that they're printed on.
import browser
import vectors { Vec2, vec2 }

import ../rules/design { Color }
import ../rules/gores { Flat, Strip, StripCount }
import ../rules/plan { Plan }
import ../rules/sheets { Sheet, foot_room, head_room }
import ./canvas { Pen }

const pencil = "#55505f"

// The pen measures in millimeters, from the sheet's top left corner.
pub fn whole(pen: Pen, plan: Plan, sheet: Sheet, strips: [Strip], paper: Color) {
  // The strips cover the inner halves of these lines, so cutting along one leaves no pencil.
  for i in sheet.first..sheet.end {
    middle = middle_of(i, plan, sheet)
    write(pen, "{i + 1}", middle.x, middle.y - plan.size.circumference() / 4.0 - 2.0, :center)
    on_strip(pen, middle, plan, () => cutting_line(pen, plan))
  }

  for i in sheet.first..sheet.end {
    on_strip(
      pen,
      middle_of(i, plan, sheet),
      plan,
      () => strip(pen, strips[i], plan.strip_count, paper.hex),
    )
  }

  (width, height) = sheets.size_for(plan.size)
  write(pen, caption(plan, sheet), 1.0, F64(height - 2), :left)
  ruler(pen, F64(width - 51), F64(height - 2))
}

fn middle_of(position: Int, plan: Plan, sheet: Sheet) -> Vec2<F64> {
  (width, height) = sheets.size_for(plan.size)
  from_center = F64(position) - F64(sheet.first + sheet.end - 1) / 2.0
  vec2(
    F64(width) / 2.0 + from_center * plan.size.circumference() / F64(plan.strip_count),
    F64(head_room + height - foot_room) / 2.0,
  )
}

fn on_strip(pen: Pen, middle: Vec2<F64>, plan: Plan, paint: fn()) {
  pen.save()
  pen.translate(middle.x, middle.y)
  pen.scale(plan.size.radius(), -plan.size.radius())
  paint()
  pen.restore()
}

pub fn caption(plan: Plan, sheet: Sheet) -> Text {
  which = if sheet.end == sheet.first + 1 {
    "Strip {sheet.end}"
  } else {
    "Strips {sheet.first + 1} to {sheet.end}"
  }

  "{which} of {plan.strip_count}, for a ball {plan.size.label()}"
}

// The pen measures from the strip's middle, in radii of the ball, with y going up.
pub fn strip(pen: Pen, inked: Strip, count: StripCount, background: Str) {
  pen.fill_style = background
  trace_loops(pen, [gores.border(count)])
  pen.fill()
  for blot in inked.blots {
    pen.fill_style = blot.color.hex
    trace_loops(pen, blot.loops)
    pen.fill()
  }
}

fn cutting_line(pen: Pen, plan: Plan) {
  pen.stroke_style = pencil
  pen.line_width = 0.3 / plan.size.radius()
  pen.line_join = :round
  trace_loops(pen, [gores.border(plan.strip_count)])
  pen.stroke()
}

fn trace_loops(pen: Pen, loops: [List<Flat>]) {
  pen.begin_path()
  for corners in loops {
    for i, corner in corners {
      if i == 0 { pen.move_to(corner.x, corner.y) } else { pen.line_to(corner.x, corner.y) }
    }

    pen.close_path()
  }
}

// This shows whether the printer has shrunk the sheet.
fn ruler(pen: Pen, left: F64, bottom: F64) {
  write(pen, "This should measure 50 mm", left - 2.0, bottom, :right)
  pen.fill_rect(left, bottom - 0.25, 50, 0.25)
  for i in 0..50 by 20 { pen.fill_rect(left + F64(i), bottom - 2.0, 10, 2) }
}

fn write(pen: Pen, text: Str, x: F64, y: F64, align: CanvasTextAlign) {
  pen.font = "3.2px sans-serif"
  pen.text_align = align
  pen.fill_style = pencil
  pen.fill_text(text, x, y)
}
