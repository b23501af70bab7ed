// The plan for the real ball that's to be covered, and the typing in its fields.
import storage

import ../rules/entries { Entries, Field, Measure }
import ../rules/gores { StripCount }
import ../rules/plan { Plan }

live saved = storage.slot("plan", Plan {}, on.outside_change: forget_typing())

pub live plan = @saved.value

// The fields show the plan until something is typed in them.
var typed: Entries? = none
pub live fields = @typed else Entries.of(@plan)

// This may be ahead of the plan, if it's waiting for a neck that fits.
pub live typed_size = @fields.ball_size() else @plan.size

pub fn forget_typing() {
  @typed = none
  @typing = none
}

pub fn type_size(measure: Measure, size: Str, event: TextEvent) {
  enter(:size(measure), Entries { ..@fields, measure, size }, goes_on(event, size))
}

pub fn type_overlap(overlap: Str, event: TextEvent) {
  enter(:overlap, Entries { ..@fields, overlap }, goes_on(event, overlap))
}

pub fn type_neck(neck: Str, event: TextEvent) {
  enter(:neck, Entries { ..@fields, neck }, goes_on(event, neck))
}

// The number that's being typed. `begun` is the plan as it was before its first key.
data Typing { field: Field, begun: Plan, last_key: Moment }

var typing: Typing? = none
const longest_pause = 2s

// Each key is taken at once, so 254.5 passes through 254. If a number ends up refused, those that
// it passed through are taken back.
fn enter(field: Field, next: Entries, is_same_number: Bool) {
  now = Clock.now()
  begun = match @typing {
    some(it) if is_same_number and it.field == field and now - it.last_key < longest_pause =>
      copy it.begun
    else => copy @plan
  }

  @typing = Typing { field, begun, last_key: now }
  @typed = next
  @saved.change(it => it = next.after_key(field, begun, it))
}

// Whether a key changed part of what was in a field. Its arrows, or typing over it all, don't.
fn goes_on(event: TextEvent, text: Str) -> Bool {
  event.input_type.starts_with("delete")
    or (event.input_type == "insertText" and event.text != text)
}

pub fn set_caps(has_caps: Bool) { @saved.change(it => it.has_caps = has_caps) }

pub fn set_strip_count(count: StripCount) { @saved.change(it => it.strip_count = count) }
