// Paints the strips flat, and the sheets that they're printed on.
import browser

import ../rules/cutouts { Cutout }
import ../rules/design { Color }
import ../rules/gores { Blot, Flat, Strip, StripCount }
import ../rules/plan { Plan }
import ../rules/sheets { Berth, Sheet }
import ./canvas { Pen }

const pencil = "#55505f"

// The pen measures in millimeters, from the sheet's top left corner.
pub fn whole(pen: Pen, plan: Plan, sheet: Sheet, pieces: [(Berth, Cutout)], paper: Color) {
  for (berth, cutout) in pieces { piece(pen, berth, cutout, paper) }
  (width, height) = sheets.size_for(plan.size)
  for i, line in caption(plan, sheet).reversed() {
    write(pen, line, 1.0, F64(height - 2) - 4.5 * F64(i), :left)
  }

  ruler(pen, F64(width - 51), F64(height - 2))
}

fn piece(pen: Pen, berth: Berth, cutout: Cutout, paper: Color) {
  (least, most) = cutout.bounds()
  (middle, center) = (berth.middle(), (least + most) / 2.0)
  pen.save()
  pen.transform(1, 0, 0, -1, middle.x - center.x, middle.y + center.y)

  // The piece covers the inner half of this line, so cutting along it leaves no pencil.
  pen.stroke_style = pencil
  pen.line_width = 0.3
  pen.line_join = :round
  trace_loops(pen, [cutout.edge, cutout.hole, cutout.tag])
  pen.stroke()
  if not cutout.tag.is_empty() { tag(pen, cutout.tag) }
  picture(pen, cutout, paper)
  pen.scale(1, -1)
  for label in cutout.labels { write(pen, label.text, label.foot.x, -label.foot.y, :center) }
  pen.restore()
}

// A pale flap's edge wouldn't show against its tag, so dashes say where to snip.
fn tag(pen: Pen, corners: List<Flat>) {
  pen.fill_style = "white"
  trace_loops(pen, [corners])
  pen.fill()
  (from, to) = (corners[0], corners[corners.size - 1])
  pen.set_line_dash([0.5, 0.5])
  pen.begin_path()
  pen.move_to(from.x, from.y)
  pen.line_to(to.x, to.y)
  pen.stroke()
}

fn picture(pen: Pen, cutout: Cutout, paper: Color) {
  pen.save()
  pen.fill_style = paper.hex
  trace_loops(pen, [cutout.edge, cutout.hole])
  pen.fill()
  if cutout.is_cropped { pen.clip() }
  ink(pen, cutout.blots)
  pen.restore()
}

// The last line has to be short, since the ruler is beside it.
pub fn caption(plan: Plan, sheet: Sheet) -> List<Text> {
  which = match sheet.end - sheet.first {
    0 => "Caps for {plan.strip_count} strips"
    1 => "Strip {sheet.end} of {plan.strip_count}"
    else => "Strips {sheet.first + 1} to {sheet.end} of {plan.strip_count}"
  }

  ball = "{which}, for a ball {plan.size.label()}"
  var extras = List<Text>()
  if plan.has_flaps() { extras.push("{plan.overlap()} mm overlap") }
  if plan.has_caps { extras.push("caps") }
  if plan.neck > 0 { extras.push("{plan.neck} mm neck") }
  if extras.is_empty() { [ball] } else { [ball, "({extras.join(", ")})"] }
}

// The pen measures from the strip's middle, in radii of the ball, with y going up.
pub fn strip(pen: Pen, inked: Strip, count: StripCount, background: Str) {
  pen.fill_style = background
  trace_loops(pen, [gores.border(count)])
  pen.fill()
  ink(pen, inked.blots)
}

fn ink(pen: Pen, blots: [Blot]) {
  for blot in blots {
    pen.fill_style = blot.color.hex
    trace_loops(pen, blot.loops)
    pen.fill()
  }
}

fn trace_loops(pen: Pen, loops: [List<Flat>]) {
  pen.begin_path()
  for corners in loops {
    for i, corner in corners {
      if i == 0 { pen.move_to(corner.x, corner.y) } else { pen.line_to(corner.x, corner.y) }
    }

    pen.close_path()
  }
}

// This shows whether the printer has shrunk the sheet.
fn ruler(pen: Pen, left: F64, bottom: F64) {
  write(pen, "This should measure 50 mm", left - 2.0, bottom, :right)
  pen.fill_rect(left, bottom - 0.25, 50, 0.25)
  for i in 0..50 by 20 { pen.fill_rect(left + F64(i), bottom - 2.0, 10, 2) }
}

fn write(pen: Pen, text: Str, x: F64, y: F64, align: CanvasTextAlign) {
  pen.font = "3.2px sans-serif"
  pen.text_align = align
  pen.fill_style = pencil
  pen.fill_text(text, x, y)
}
