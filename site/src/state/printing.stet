// The real ball that's to be covered, and its strips.
import storage

import ../rules/design { Design }
import ../rules/gores { StripCount }
import ../rules/sheets { Diameter, Plan }
import ./work

live saved = storage.slot("plan", Plan {})

pub live plan = @saved.value

// The diameter only scales the strips, so they needn't be cut again when it changes.
live strip_count: StripCount = @plan.strip_count
pub live strips = gores.unwrap(work.marks, @strip_count)

// Cutting and painting a crowded ball's strips holds up the page. So that work waits while this is
// true, which gives the page time to say so.
pub live is_waiting = @cleared != (work.design, @plan)
var cleared: (Design, Plan)? = none

pub fn hold() { @cleared = none }

pub fn go_ahead() { @cleared = (work.design, @plan) }

pub fn set_diameter(diameter: Diameter) { @saved.change(it => it.diameter = diameter) }

pub fn set_strip_count(count: StripCount) { @saved.change(it => it.strip_count = count) }
