// What's typed in the fields of Unwrap & print, which may not make a plan yet.
import ./plan { BallSize, Diameter, Overlap, Plan, WayRound }

pub table Measure | label: Str        | least: Int | most: Int {
  diameter        | "Diameter in mm"  | 30         | 150
  way_round       | "Way round in mm" | 95         | 471
}

pub type Field = size(Measure) | overlap | neck

pub data Entries { measure: Measure, size: Text, overlap: Text, neck: Text }

pub fn Entries.of(chosen: Plan) -> Entries {
  (measure, size) = match chosen.size {
    :across(diameter) => (Measure.diameter, Int(diameter))
    :around(way_round) => (Measure.way_round, Int(way_round))
  }

  Entries { measure, size: "{size}", overlap: "{chosen.overlap()}", neck: "{chosen.neck}" }
}

pub fn Entries.ball_size(self) -> BallSize? {
  number = try @size.to_int()
  match @measure {
    :diameter => :across(try Diameter.of(number))
    :way_round => :around(try WayRound.of(number))
  }
}

pub fn Entries.overlap_halves(self) -> Overlap? {
  halves = 2.0 * (try @overlap.to_float())
  if halves != halves.round() { return none }
  Overlap.of(try halves.to_int())
}

pub fn Entries.neck_for(self, size: BallSize) -> Int? {
  neck = try @neck.to_int()
  if 0 <= neck <= size.widest_neck() { neck } else { none }
}

// A neck may be too wide for one size and right for another, so they're taken together.
fn Entries.ball(self) -> (BallSize, Int)? {
  size = try @ball_size()
  (size, try @neck_for(size))
}

pub fn Entries.are_taken(self) -> Bool { @ball() is not none and @overlap_halves() is not none }

// An entry that's refused leaves its part of the plan as it was.
pub fn Entries.applied_to(self, before: Plan) -> Plan {
  claim result.strip_count == before.strip_count and result.has_caps == before.has_caps
  claim result.overlap_halves == (@overlap_halves() else before.overlap_halves)
  claim match (@ball_size(), @neck.to_int()) {
    (some(size), some(neck)) if 0 <= neck <= size.widest_neck() =>
      result.size == size and result.neck == neck
    else => result.size == before.size and result.neck == before.neck and not @are_taken()
  }

  (size, neck) = @ball() else (before.size, before.neck)
  Plan { ..before, size, neck, overlap_halves: @overlap_halves() else before.overlap_halves }
}

// The plan after a key in one field, whose number was begun when the plan was `begun`. If that
// number is refused, those that it passed through are taken back, as far as the other fields allow.
pub fn Entries.after_key(self, field: Field, begun: Plan, before: Plan) -> Plan {
  // Another field's part stays as it was, unless it becomes what that field holds.
  claim field is :size(_) or result.size == before.size or result.size == @ball_size()
  claim field is :neck or result.neck == before.neck or result.neck == @neck.to_int()
  claim field is :overlap or result.overlap_halves == (@overlap_halves() else before.overlap_halves)

  @applied_to(match field {
    :size(_) if before.neck <= begun.size.widest_neck() => Plan { ..before, size: begun.size }
    :neck if begun.neck <= before.size.widest_neck() => Plan { ..before, neck: begun.neck }
    :overlap => Plan { ..before, overlap_halves: begun.overlap_halves }
    else => before
  })
}
