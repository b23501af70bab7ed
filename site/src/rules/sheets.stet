// Shares the strips out among sheets of paper, at their true size. Lengths are in millimeters.
import json { Json }
import math { pi }

import ./gores { StripCount }

pub type Diameter = Int where 30 <= it <= 150

// This much of a sheet can be printed on, whether it's A4 or US Letter.
pub const long_side = 256
pub const short_side = 188

// The strips' numbers go above them, and a caption and a ruler below.
pub const head_room = 6
pub const foot_room = 12

// A sheet has the strips from `first` up to, but not including, `end`.
pub data Sheet { key first: Int, end: Int }

pub data Plan { diameter: Diameter = 80, strip_count: StripCount = 12 }

Plan is Json

pub fn Plan.radius(self) -> F64 { F64(@diameter) / 2.0 }

pub fn Plan.circumference(self) -> F64 { pi * F64(@diameter) }

// The width and height of each sheet. It lies on its side unless the strips are too long for that.
pub fn Plan.sheet_size(self) -> (Int, Int) {
  // It fits inside margins of 10 mm on A4, which is 210 wide, and on Letter, which is 279 long.
  claim min(result.0, result.1) <= 210 - 20 and max(result.0, result.1) <= 279 - 20

  // A strip reaches halfway round the ball, and pi is under 3.142.
  claim 3142 * @diameter <= 2 * 1000 * (result.1 - head_room - foot_room)

  if @diameter <= 108 { (long_side, short_side) } else { (short_side, long_side) }
}

pub fn Plan.sheets(self) -> List<Sheet> {
  // Every strip is printed once, in order.
  claim result.size > 0 and result[0].first == 0 and result[result.size - 1].end == @strip_count
  claim every i in 1..result.size { result[i].first == result[i - 1].end }

  // No sheet is blank, and none has more than fits across it.
  claim every sheet in result { sheet.first < sheet.end }
  claim every sheet in result {
    (sheet.end - sheet.first) * 3142 * @diameter <= 1000 * @sheet_size().0 * @strip_count
  }

  per_sheet = 1000 * @sheet_size().0 * @strip_count / (3142 * @diameter)
  var sheets = List<Sheet>(), first = 0
  while first < @strip_count {
    end = min(first + per_sheet, @strip_count)
    sheets.push(Sheet { first, end })
    first = end
  }

  sheets
}

expect Plan {}.sheets() == [Sheet { first: 0, end: 12 }]
expect Plan { diameter: 150 }.sheets().map(sheet => sheet.end) == [4, 8, 12]
