// Each corner is tenths of a strip to the east, and a height.
fn knots(corners: [(Int, Int)]) -> List<Knot> {
  corners.map(((tenths, north)) => Knot { east: tenths * 100_000, north })
}

test "a triangle is cut where its sides cross the seam" {
  expect cut(knots([(5, 0), (15, 100), (5, 400), (5, 0)]), 12) == [
    Fragment { strip: 0, outline: knots([(5, 0), (10, 50), (10, 250), (5, 400), (5, 0)]) },
    Fragment { strip: 1, outline: knots([(0, 50), (5, 100), (0, 250)]) },
  ]
}

test "a long step is cut at every seam, and goes from the first strip to the last" {
  expect cut(knots([(5, 0), (-15, 400)]), 12) == [
    Fragment { strip: 10, outline: knots([(10, 300), (5, 400)]) },
    Fragment { strip: 11, outline: knots([(10, 100), (0, 300)]) },
    Fragment { strip: 0, outline: knots([(5, 0), (0, 100)]) },
  ]
}

test "an outline that stays on one strip is left whole" {
  expect cut(knots([(31, 0), (39, 7)]), 12)
    == [Fragment { strip: 3, outline: knots([(1, 0), (9, 7)]) }]
}

// The true heights are 0.5, 1.5, 2.5 and so on, times 0.9.
test "rounding doesn't build up along a step that crosses many seams" {
  fragments = cut(knots([(5, 0), (105, 9)]), 12)
  expect fragments[1..].map(fragment => fragment.outline[0].north) == [0, 1, 2, 3, 4, 4, 5, 6, 7, 8]
}
