// The design that's being worked on.
import ../rules/design { Stroke }
import ../rules/mark
import ../rules/patterns { Pattern }

pub var design = Pattern.starlight.design()
pub live marks = mark.all_of(@design)

pub fn add(stroke: Stroke) { @design.strokes.push(stroke) }
