// The real ball that's to be covered, and its strips.
import storage

import ../rules/gores { StripCount }
import ../rules/sheets { Diameter, Plan }
import ./work

live saved = storage.slot("plan", Plan {})

pub live plan = @saved.value

// The diameter only scales the strips, so they needn't be cut again when it changes.
live strip_count: StripCount = @plan.strip_count
pub live strips = gores.unwrap(work.marks, @strip_count)

pub fn set_diameter(diameter: Diameter) { @saved.change(it => it.diameter = diameter) }

pub fn set_strip_count(count: StripCount) { @saved.change(it => it.strip_count = count) }
