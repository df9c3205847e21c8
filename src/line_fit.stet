// The slope of a straight line through measurements, by weighted least squares.

pub data Point { x: F64, y: F64, error: F64 }

// `span` is the range of x that the slope was measured over.
pub data Slope { value: F64, error: F64, span: F64 }

// Returns none unless the points have at least two values of x. Each error has to be above 0.
pub fn fit_slope(points: [Point]) -> Slope? {
  first = try points.min_by(point => point.x)
  last = try points.max_by(point => point.x)
  if first.x == last.x { return none }

  total_weight = weighted_sum(points, _ => 1.0)
  mean_x = weighted_sum(points, point => point.x) / total_weight
  mean_y = weighted_sum(points, point => point.y) / total_weight
  spread = weighted_sum(points, point => (point.x - mean_x).powi(2))
  slope = weighted_sum(points, point => (point.x - mean_x) * (point.y - mean_y)) / spread

  // If the points scatter more than their errors allow, the slope is that much less certain.
  chi_square =
    weighted_sum(points, point => (point.y - mean_y - slope * (point.x - mean_x)).powi(2))
  excess = if points.size > 2 { max(chi_square / F64(points.size - 2), 1.0) } else { 1.0 }

  Slope { value: slope, error: (excess / spread).sqrt(), span: last.x - first.x }
}

fn weighted_sum(points: [Point], term: fn(Point) -> F64) -> F64 {
  var total = 0.0
  for point in points { total += term(point) / (point.error * point.error) }
  total
}
