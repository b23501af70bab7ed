// Tidies a line that was drawn by hand. Its ends stay exactly where they were.
import ./sphere { Point }

// Cuts off each corner, twice over.
pub fn smoothed(line: [Point]) -> List<Point> { with_corners_cut(with_corners_cut(line)) }

fn with_corners_cut(line: [Point]) -> List<Point> {
  var cut = List<Point>()
  for i, point in line {
    if i == 0 or i == line.size - 1 {
      cut.push(point)
    } else {
      cut.push(sphere.toward(point.mix(line[i - 1], 0.25)))
      cut.push(sphere.toward(point.mix(line[i + 1], 0.25)))
    }
  }

  cut
}

// Leaves out the points that the line would pass within `tolerance` of anyway. Each point that's
// left is drawn up to 120 times.
pub fn simplified(line: [Point], tolerance: F64) -> List<Point> {
  if line.size <= 2 { return line }
  var kept: List<Point> = [line[0]], from = 0
  for to in 2..line.size {
    if line[from + 1..to].any(point => sphere.stray(point, line[from], line[to]) > tolerance) {
      from = to - 1
      kept.push(line[from])
    }
  }

  kept.push(line[line.size - 1])
  kept
}
