fn curve_of(points: [(Position, Value)], max_gap: Int = 100) -> Curve {
  Curve.new(points.map(((x, y)) => Point { x, y }), max_gap)
}

fn between(lowest: (Position, Value), highest: (Position, Value)) -> Extremes {
  Extremes {
    lowest: Point { x: lowest.0, y: lowest.1 },
    highest: Point { x: highest.0, y: highest.1 },
  }
}

test "values between readings are rounded outward, on both sides of zero" {
  expect curve_of([(0, 0), (30, 10)]).extremes(10, 10) == between((10, 3), (10, 4))
  expect curve_of([(0, 0), (30, -10)]).extremes(10, 10) == between((10, -4), (10, -3))
  expect curve_of([(0, 0), (30, 10)]).extremes(3, 6) == between((3, 1), (6, 2))
}

test "a dip or a peak between the two ends is found" {
  curve = curve_of([(0, 50), (10, 20), (20, 90), (30, 50)])
  expect curve.extremes(0, 30) == between((10, 20), (20, 90))
}

test "of equal points, the first is reported" {
  expect curve_of([(0, 5), (10, 5), (20, 5)]).extremes(3, 17) == between((3, 5), (3, 5))
}

test "nothing is known beyond the first and last readings" {
  curve = curve_of([(0, 1), (10, 2)])
  expect curve.extremes(0, 10) == between((0, 1), (10, 2))
  expect curve.extremes(-1, 10) is none
  expect curve.extremes(0, 11) is none
}

test "nothing is known inside a gap, but its edges are" {
  curve = curve_of([(0, 1), (10, 2), (21, 9), (31, 4)], max_gap: 10)
  expect curve.extremes(0, 10) == between((0, 1), (10, 2))
  expect curve.extremes(21, 31) == between((31, 4), (21, 9))
  expect curve.extremes(0, 11) is none
  expect curve.extremes(15, 15) is none
  expect curve.extremes(20, 31) is none
}

test "a table's unbroken parts end at its gaps, and may be a single reading" {
  curve = curve_of([(0, 1), (10, 2), (21, 9), (32, 4), (33, 4)], max_gap: 10)
  expect curve.span_reaching(each(-5, 0, 10)) == Span { first: 0, last: 10 }
  expect curve.span_reaching(each(11, 21)) == Span { first: 21, last: 21 }
  expect curve.span_reaching(each(22, 33)) == Span { first: 32, last: 33 }
  expect curve.span_reaching(34) is none
}

test "the widest and steepest line doesn't overflow" {
  far = 1_000_000_000_000
  curve = curve_of([(-far, -1_000_000), (far, 1_000_000)], max_gap: 2 * far)
  expect curve.extremes(-1, far) == between((-1, -1), (far, 1_000_000))
}
