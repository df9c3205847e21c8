fn fit(points: [(F64, F64, F64)]) -> Slope? {
  fit_slope(points.map(((x, y, error)) => Point { x, y, error }))
}

fn Slope.is_near(self, value: F64, error: F64) -> Bool {
  @value.is_near(value, 1e-3) and @error.is_near(error, 1e-3)
}

test "two points give their difference, with errors added in quadrature" {
  expect fit([(1.0, 20.0, 0.3), (3.0, 21.0, 0.4)]) is some(slope) and slope.is_near(0.5, 0.25)
}

test "an uncertain point has little say" {
  expect fit([(0.0, 0.0, 0.01), (1.0, 1.0, 0.01), (2.0, 0.0, 10.0)]) is some(slope)
    and slope.is_near(1.0, 0.014)
}

test "scatter widens the error" {
  expect fit([(0.0, 0.0, 0.1), (1.0, 0.0, 0.1), (2.0, 0.0, 0.1)]) is some(tight)
    and tight.is_near(0.0, 0.071)
  expect fit([(0.0, 0.0, 0.1), (1.0, 1.0, 0.1), (2.0, 0.0, 0.1)]) is some(loose)
    and loose.is_near(0.0, 0.577)
}

test "the span covers all the points, in any order" {
  expect fit([(2.0, 0.0, 0.1), (4.5, 1.0, 9.0), (1.0, 0.0, 0.1), (3.0, 0.0, 0.1)])?.span == 3.5
}

test "there's no slope without a baseline" {
  expect fit([]) is none
  expect fit([(1.0, 20.0, 0.1)]) is none
  expect fit([(1.0, 20.0, 0.1), (1.0, 21.0, 0.2)]) is none
}
