// Shares the pieces out among sheets of paper, at their true size. A sheet is measured in
// millimeters, and the room that a piece takes in microns.
import vectors { Vec2, vec2 }

import ./plan { BallSize, Plan }

// This much of a sheet can be printed on, whether it's A4 or US Letter.
pub const long_side = 256
pub const short_side = 188

// The strips' numbers go above them, and a caption and a ruler below.
pub const head_room = 6
pub const foot_room = 12

// A sheet has the strips from `first` up to, but not including, `end`.
pub data Sheet { key first: Int, end: Int }

// A loose strip's tag sticks out this far from its flap.
pub const tag_width = 6

// Each is in microns. Loose pieces have over 2 mm between their cutting lines.
const cutting_line = 150
const gap = 2500

pub type Part = joined(first: Int, end: Int) | loose(position: Int)

// The room that's kept for a piece, in microns from the sheet's top left corner.
pub data Berth { part: Part, left: Int, top: Int, width: Int, height: Int }

// In millimeters.
pub fn Berth.middle(self) -> Vec2<F64> {
  vec2(F64(2 * @left + @width), F64(2 * @top + @height)) / 2000.0
}

// The way round in microns, or a little more, since pi is under 3.142.
fn girth(size: BallSize) -> Int {
  match size {
    :across(diameter) => 3142 * diameter
    :around(way_round) => 1000 * way_round
  }
}

// The width and height of each sheet. It lies on its side unless the strips are too long for that.
pub fn size_for(size: BallSize) -> (Int, Int) {
  // It fits inside margins of 10 mm on A4, which is 210 wide, and on Letter, which is 279 long.
  claim min(result.0, result.1) <= 210 - 20 and max(result.0, result.1) <= 279 - 20

  // A strip reaches halfway round the ball.
  claim girth(size) <= 2 * 1000 * (result.1 - head_room - foot_room)

  if girth(size) <= 340_000 { (long_side, short_side) } else { (short_side, long_side) }
}

pub fn all_for(chosen: Plan) -> List<Sheet> {
  // Every strip is printed once, in order.
  claim result.size > 0 and result[0].first == 0
  claim result[result.size - 1].end == chosen.strip_count
  claim every i in 1..result.size { result[i].first == result[i - 1].end }

  // No sheet is blank, and none has more than fits across it.
  claim every sheet in result { sheet.first < sheet.end and fits_across(sheet, chosen) }

  per_sheet = strips_per_sheet(chosen)
  var sheets = List<Sheet>(), first = 0
  while first < chosen.strip_count {
    end = min(first + per_sheet, chosen.strip_count)
    sheets.push(Sheet { first, end })
    first = end
  }

  sheets
}

spec fn fits_across(sheet: Sheet, chosen: Plan) -> Bool {
  sheet.end - sheet.first <= strips_per_sheet(chosen)
}

fn strips_per_sheet(chosen: Plan) -> Int {
  room = 1000 * size_for(chosen.size).0 - 2 * cutting_line
  if chosen.has_flaps() {
    (room + gap) / (loose_width(chosen) + gap)
  } else {
    room * chosen.strip_count / girth(chosen.size)
  }
}

fn loose_width(chosen: Plan) -> Int {
  girth(chosen.size).ceil_div(chosen.strip_count) + 500 * chosen.overlap_halves + 1000 * tag_width
}

// The strips make one row, in the middle of the sheet.
pub fn berths(sheet: Sheet, chosen: Plan) -> List<Berth> {
  (across, down) = size_for(chosen.size)
  count = sheet.end - sheet.first
  height = girth(chosen.size) / 2
  top = (1000 * (head_room + down - foot_room) - height) / 2
  if not chosen.has_flaps() {
    width = (count * girth(chosen.size)).ceil_div(chosen.strip_count)
    part = Part.joined(sheet.first, sheet.end)
    return [Berth { part, left: (1000 * across - width) / 2, top, width, height }]
  }

  width = loose_width(chosen)
  left = (1000 * across + gap - count * (width + gap)) / 2
  List.filled_by(count, i => {
    Berth { part: :loose(sheet.first + i), left: left + i * (width + gap), top, width, height }
  })
}

expect all_for(Plan {}) == [Sheet { first: 0, end: 12 }]
expect all_for(Plan { size: :across(150) }).map(sheet => sheet.end) == [4, 8, 12]
