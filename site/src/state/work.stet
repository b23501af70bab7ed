// The design that's being worked on.
import ../rules/design { Color, Design, Stroke }
import ../rules/mark
import ../rules/patterns { Pattern }
import ../rules/symmetry { Symmetry }

pub var design = Pattern.starlight.design()
pub live marks = mark.all_of(@design)

pub fn add(stroke: Stroke) { @design.strokes.push(stroke) }

pub fn set_symmetry(symmetry: Symmetry) { @design.symmetry = symmetry }

pub fn set_paper(color: Color) { @design.paper = color }

pub fn start_from(other: Design) { @design = other }
