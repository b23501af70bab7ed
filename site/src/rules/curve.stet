// Tidies a line that was drawn by hand. Its ends stay exactly where they were.
import ./sphere { Point }

// Cuts off each corner, twice over.
pub fn smoothed(line: [Point]) -> List<Point> { with_corners_cut(with_corners_cut(line)) }

fn with_corners_cut(line: [Point]) -> List<Point> {
  var cut = List<Point>()
  for i, point in line {
    if i == 0 or i == line.size - 1 {
      cut.push(point)
    } else {
      cut.push(sphere.toward(point.mix(line[i - 1], 0.25)))
      cut.push(sphere.toward(point.mix(line[i + 1], 0.25)))
    }
  }

  cut
}
