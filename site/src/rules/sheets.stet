// Shares the pieces out among sheets of paper, at their true size. A sheet is measured in
// millimeters, and the room that a piece takes in microns.
import vectors { Vec2, vec2 }

import ./plan { BallSize, Plan }

// This much of a sheet can be printed on, whether it's A4 or US Letter.
pub const long_side = 256
pub const short_side = 188

// The strips' numbers go above them, and a caption and a ruler below.
pub const head_room = 6
pub const foot_room = 12

// A sheet has the strips from `first` up to, but not including, `end`, and may have both caps.
pub data Sheet { key first: Int, end: Int, has_caps: Bool = false }

// A loose strip's tag sticks out this far from its flap.
pub const tag_width = 6

// Each is in microns. Loose pieces have over 2 mm between their cutting lines.
const cutting_line = 150
const gap = 2500

// The caps' labels go above them, and may be wider than they are.
const cap_gap = 8000

pub table Pole | label: Str | north: F64 {
  top          | "Top"      | 1.0
  bottom       | "Bottom"   | -1.0
}

pub type Part = joined(first: Int, end: Int) | loose(position: Int) | cap(Pole)

// The room that's kept for a piece, in microns from the sheet's top left corner.
pub data Berth { part: Part, left: Int, top: Int, width: Int, height: Int }

// In millimeters.
pub fn Berth.middle(self) -> Vec2<F64> {
  vec2(F64(2 * @left + @width), F64(2 * @top + @height)) / 2000.0
}

// The way round in microns, or a little more, since pi is under 3.142.
fn girth(size: BallSize) -> Int {
  match size {
    :across(diameter) => 3142 * diameter
    :around(way_round) => 1000 * way_round
  }
}

// The width and height of each sheet. It lies on its side unless the strips are too long for that.
pub fn size_for(size: BallSize) -> (Int, Int) {
  // It fits inside margins of 10 mm on A4, which is 210 wide, and on Letter, which is 279 long.
  claim min(result.0, result.1) <= 210 - 20 and max(result.0, result.1) <= 279 - 20

  // A strip reaches halfway round the ball.
  claim girth(size) <= 2 * 1000 * (result.1 - head_room - foot_room)

  if girth(size) <= 340_000 { (long_side, short_side) } else { (short_side, long_side) }
}

pub fn all_for(chosen: Plan) -> List<Sheet> {
  // Every strip is printed once, in order.
  claim result.size > 0 and result[0].first == 0
  claim result[result.size - 1].end == chosen.strip_count
  claim every i in 1..result.size { result[i].first == result[i - 1].end }

  // So are the caps, if there are any, on the last sheet.
  claim every i, sheet in result { sheet.has_caps == (chosen.has_caps and i == result.size - 1) }

  // No sheet is blank, and none has more than fits on it.
  claim every sheet in result { is_sound(sheet, chosen) }

  per_sheet = strips_per_sheet(chosen)
  var sheets = List<Sheet>(), first = 0
  while first < chosen.strip_count {
    end = min(first + per_sheet, chosen.strip_count)
    sheets.push(Sheet { first, end })
    first = end
  }

  if chosen.has_caps {
    if not has_room_for_caps(chosen) { sheets.push(Sheet { first, end: first }) }
    sheets[sheets.size - 1].has_caps = true
  }

  sheets
}

fn is_sound(sheet: Sheet, chosen: Plan) -> Bool {
  0 <= sheet.first <= sheet.end <= sheet.first + strips_per_sheet(chosen)
    and (sheet.first < sheet.end or sheet.has_caps)
    and (not sheet.has_caps or sheet.first == sheet.end or has_room_for_caps(chosen))
}

fn has_room_for_caps(chosen: Plan) -> Bool {
  room = 1000 * (size_for(chosen.size).1 - head_room - foot_room)
  strip_length(chosen) + cap_gap + cap_width(chosen) <= room
}

// Between the caps there are 140 degrees, and across one there are 40.
fn strip_length(chosen: Plan) -> Int {
  if not chosen.has_caps { return girth(chosen.size) / 2 }
  (7 * girth(chosen.size)).ceil_div(18) + 1000 * chosen.overlap_halves
}

fn cap_width(chosen: Plan) -> Int { girth(chosen.size).ceil_div(9) }

fn strips_per_sheet(chosen: Plan) -> Int {
  spec most = 1000 * size_for(chosen.size).0 - 300
  claim result > 0
  claim if chosen.has_flaps() {
    result * (loose_width(chosen) + gap) <= most + gap
  } else {
    result * girth(chosen.size) <= most * chosen.strip_count
  }

  room = 1000 * size_for(chosen.size).0 - 2 * cutting_line
  if chosen.has_flaps() {
    (room + gap) / (loose_width(chosen) + gap)
  } else {
    room * chosen.strip_count / girth(chosen.size)
  }
}

fn loose_width(chosen: Plan) -> Int {
  girth(chosen.size).ceil_div(chosen.strip_count) + 500 * chosen.overlap_halves + 1000 * tag_width
}

// The strips make one row, and the caps another below it. Together they're centered on the sheet.
pub fn berths(sheet: Sheet, chosen: Plan) -> List<Berth> {
  require is_sound(sheet, chosen)

  // Each of the sheet's pieces has one berth, in order, which is large enough for it.
  spec count = sheet.end - sheet.first
  spec rows = if chosen.has_flaps() { count } else { min(count, 1) }
  claim result.size == rows + (if sheet.has_caps { 2 } else { 0 })
  claim every i, berth in result {
    berth.part
      == if i >= rows {
        Part.cap(if i == rows { :top } else { :bottom })
      } else if chosen.has_flaps() {
        Part.loose(sheet.first + i)
      } else {
        Part.joined(sheet.first, sheet.end)
      }
  }

  claim every berth in result { has_room(berth, chosen) and is_on_sheet(berth, chosen) }
  claim every i, berth in result {
    every j in 0..i { are_apart(result[j], berth) }
  }

  middle = 500 * (head_room + size_for(chosen.size).1 - foot_room)
  if sheet.first == sheet.end { return cap_row(middle - cap_width(chosen) / 2, chosen) }
  if not sheet.has_caps {
    return strip_row(middle - strip_length(chosen) / 2, sheet, chosen)
  }

  top = middle - (strip_length(chosen) + cap_gap + cap_width(chosen)) / 2
  strip_row(top, sheet, chosen) + cap_row(top + strip_length(chosen) + cap_gap, chosen)
}

// A berth and its cutting line are on the paper, between the strips' numbers and the caption.
spec fn is_on_sheet(berth: Berth, chosen: Plan) -> Bool {
  is_within_sides(berth, chosen)
    and 1000 * head_room <= berth.top
    and berth.top + berth.height <= 1000 * (size_for(chosen.size).1 - foot_room)
}

spec fn is_within_sides(berth: Berth, chosen: Plan) -> Bool {
  150 <= berth.left and berth.left + berth.width <= 1000 * size_for(chosen.size).0 - 150
}

// There are 2 mm between their cutting lines.
spec fn are_apart(earlier: Berth, later: Berth) -> Bool {
  earlier.left + earlier.width + 2300 <= later.left
    or earlier.top + earlier.height + 2300 <= later.top
}

// These are the pieces' sizes in degrees of the way round, worked out apart from the code's. A
// strip spans 180, or 140 between caps, and a cap spans 40.
spec fn has_room(berth: Berth, chosen: Plan) -> Bool {
  (round, overlap) = (girth(chosen.size), 500 * chosen.overlap_halves)
  is_long_enough = if chosen.has_caps {
    360 * (berth.height - 2 * overlap) >= 140 * round
  } else {
    360 * berth.height >= 180 * round
  }

  match berth.part {
    :joined(first, end) =>
      is_long_enough and berth.width * chosen.strip_count >= (end - first) * round
    :loose(_) =>
      is_long_enough and (berth.width - overlap - 1000 * tag_width) * chosen.strip_count >= round
    :cap(_) => 360 * min(berth.width, berth.height) >= 40 * round
  }
}

fn strip_row(top: Int, sheet: Sheet, chosen: Plan) -> List<Berth> {
  proved require is_sound(sheet, chosen)
  claim every berth in result { is_within_sides(berth, chosen) }

  (across, height) = (1000 * size_for(chosen.size).0, strip_length(chosen))
  count = sheet.end - sheet.first
  if not chosen.has_flaps() {
    width = (count * girth(chosen.size)).ceil_div(chosen.strip_count)
    prove width <= across - 300
    part = Part.joined(sheet.first, sheet.end)
    return [Berth { part, left: (across - width) / 2, top, width, height }]
  }

  width = loose_width(chosen)
  left = (across + gap - count * (width + gap)) / 2
  List.filled_by(count, i => {
    Berth { part: :loose(sheet.first + i), left: left + i * (width + gap), top, width, height }
  })
}

fn cap_row(top: Int, chosen: Plan) -> List<Berth> {
  (middle, width) = (500 * size_for(chosen.size).0, cap_width(chosen))
  [
    Berth { part: :cap(:top), left: middle - cap_gap / 2 - width, top, width, height: width },
    Berth { part: :cap(:bottom), left: middle + cap_gap / 2, top, width, height: width },
  ]
}

expect all_for(Plan {}) == [Sheet { first: 0, end: 12 }]
expect all_for(Plan { size: :across(150) }).map(sheet => sheet.end) == [4, 8, 12]
