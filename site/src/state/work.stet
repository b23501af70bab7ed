// The design that's being worked on.
import ../rules/mark
import ../rules/patterns { Pattern }

pub var design = Pattern.starlight.design()
pub live marks = mark.all_of(@design)
