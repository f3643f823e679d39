// Lemmas for `holds_between`.
part of exact

proof fn is_on_a_line(curve: Curve, from: Int, to: Int, x: Fraction, count: Int) {
  require curve.covers(from, to), x.is_within(from, to)
  require 2 <= count <= curve.points.size, x.is_at_most(curve.points[count - 1].x)
  claim any i in 1..count {
    is_known_between(curve.points[i - 1], curve.points[i], curve.max_gap, x)
  }

  decreases count

  if not x.is_at_least(curve.points[count - 2].x) { is_on_a_line(curve, from, to, x, count - 1) }
}

proof fn reads_a_line(points: [Point], max_gap: Int, x: Fraction) {
  require any i in 1..points.size { is_known_between(points[i - 1], points[i], max_gap, x) }
  claim any i in 1..points.size {
    is_known_between(points[i - 1], points[i], max_gap, x)
      and read_off(points, max_gap, x) == on_line(points[i - 1], points[i], x)
  }

  if not is_known_between(points[points.size - 2], points[points.size - 1], max_gap, x) {
    reads_a_line(points[..points.size - 1], max_gap, x)
  }
}

proof fn line_is_bounded(curve: Curve, from: Int, to: Int, x: Fraction, i: Int) {
  spec a = curve.points[i - 1]
  spec b = curve.points[i]

  require 1 <= i < curve.points.size, x.is_within(from, to), x.is_within(a.x, b.x)

  claim bounds(curve, from, to, on_line(a, b, x))

  start = max(from, a.x)
  end = min(to, b.x)

  // `x` lies between two whole positions where the curve's bounds are known.
  prove x.is_within(start, end)
  prove start <= end  // So both ends are in the range.
  prove every level: Int {
    if curve.stays_above(from, to, level) { on_line(a, b, x).is_at_least(level) }
  } by {
    // A line is lowest at one end of a range.
    low = if a.y <= b.y { start } else { end }

    // That end is a whole position, where the curve is known to keep the bound.
    is_above_at(curve, from, to, level, i, low)
    above_its_low_end(a, b, x, low, level)
  }

  prove every level: Int {
    if curve.stays_below(from, to, level) { on_line(a, b, x).is_at_most(level) }
  } by {
    // And it's highest at the other.
    high = if a.y <= b.y { end } else { start }
    is_below_at(curve, from, to, level, i, high)  // This mirrors the step for the low end.
    below_its_high_end(a, b, x, high, level)
  }
}

proof fn is_above_at(curve: Curve, from: Int, to: Int, level: Int, i: Int, x: Int) {
  spec a = curve.points[i - 1]
  spec b = curve.points[i]

  require 1 <= i < curve.points.size, from <= x <= to, a.x <= x <= b.x
  require curve.stays_above(from, to, level)

  claim scaled_height(a, b, x) >= level * (b.x - a.x)
}

proof fn is_below_at(curve: Curve, from: Int, to: Int, level: Int, i: Int, x: Int) {
  spec a = curve.points[i - 1]
  spec b = curve.points[i]

  require 1 <= i < curve.points.size, from <= x <= to, a.x <= x <= b.x
  require curve.stays_below(from, to, level)

  claim scaled_height(a, b, x) <= level * (b.x - a.x)
}

proof fn above_its_low_end(a: Point, b: Point, x: Fraction, low: Int, level: Int) {
  require a.x < b.x, if a.y <= b.y { x.is_at_least(low) } else { x.is_at_most(low) }
  require scaled_height(a, b, low) >= level * (b.x - a.x)
  claim on_line(a, b, x).is_at_least(level)
}

proof fn below_its_high_end(a: Point, b: Point, x: Fraction, high: Int, level: Int) {
  require a.x < b.x, if a.y <= b.y { x.is_at_most(high) } else { x.is_at_least(high) }
  require scaled_height(a, b, high) <= level * (b.x - a.x)
  claim on_line(a, b, x).is_at_most(level)
}
