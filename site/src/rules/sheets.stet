// Shares the strips out among sheets of paper, at their true size. Lengths are in millimeters.
import ./plan { BallSize, Plan }

// This much of a sheet can be printed on, whether it's A4 or US Letter.
pub const long_side = 256
pub const short_side = 188

// The strips' numbers go above them, and a caption and a ruler below.
pub const head_room = 6
pub const foot_room = 12

// A sheet has the strips from `first` up to, but not including, `end`.
pub data Sheet { key first: Int, end: Int }

// The way round in microns, or a little more, since pi is under 3.142.
fn girth(size: BallSize) -> Int {
  match size {
    :across(diameter) => 3142 * diameter
    :around(way_round) => 1000 * way_round
  }
}

// The width and height of each sheet. It lies on its side unless the strips are too long for that.
pub fn size_for(size: BallSize) -> (Int, Int) {
  // It fits inside margins of 10 mm on A4, which is 210 wide, and on Letter, which is 279 long.
  claim min(result.0, result.1) <= 210 - 20 and max(result.0, result.1) <= 279 - 20

  // A strip reaches halfway round the ball.
  claim girth(size) <= 2 * 1000 * (result.1 - head_room - foot_room)

  if girth(size) <= 340_000 { (long_side, short_side) } else { (short_side, long_side) }
}

pub fn all_for(chosen: Plan) -> List<Sheet> {
  // Every strip is printed once, in order.
  claim result.size > 0 and result[0].first == 0
  claim result[result.size - 1].end == chosen.strip_count
  claim every i in 1..result.size { result[i].first == result[i - 1].end }

  // No sheet is blank, and none has more than fits across it.
  claim every sheet in result { sheet.first < sheet.end }
  claim every sheet in result {
    (sheet.end - sheet.first) * girth(chosen.size)
      <= 1000 * size_for(chosen.size).0 * chosen.strip_count
  }

  per_sheet = 1000 * size_for(chosen.size).0 * chosen.strip_count / girth(chosen.size)
  var sheets = List<Sheet>(), first = 0
  while first < chosen.strip_count {
    end = min(first + per_sheet, chosen.strip_count)
    sheets.push(Sheet { first, end })
    first = end
  }

  sheets
}

expect all_for(Plan {}) == [Sheet { first: 0, end: 12 }]
expect all_for(Plan { size: :across(150) }).map(sheet => sheet.end) == [4, 8, 12]
