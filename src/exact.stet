// Reads a table at any position, whole or not, with no rounding. Only claims use this.
part proofs/exact

import ./curve { Curve, Point, scaled_height }

pub spec data Fraction { numerator: Int, denominator: Int } where denominator > 0

pub spec fn Fraction.is_at_least(self, whole: Int) -> Bool { @numerator >= whole * @denominator }

pub spec fn Fraction.is_at_most(self, whole: Int) -> Bool { @numerator <= whole * @denominator }

pub spec fn Fraction.is_within(self, low: Int, high: Int) -> Bool {
  @is_at_least(low) and @is_at_most(high)
}

pub spec fn Fraction.plus(self, whole: Int) -> Fraction {
  Fraction { numerator: @numerator + whole * @denominator, denominator: @denominator }
}

pub spec fn Fraction.minus(self, other: Fraction) -> Fraction {
  Fraction {
    numerator: @numerator * other.denominator - other.numerator * @denominator,
    denominator: @denominator * other.denominator,
  }
}

pub spec fn Fraction.abs(self) -> Fraction {
  Fraction { numerator: max(@numerator, -@numerator), denominator: @denominator }
}

// The value at `x` on the line between the two points around it. It's none beyond the first and
// last points, and between two that are more than `max_gap` apart.
pub spec fn read_off(points: [Point], max_gap: Int, x: Fraction) -> Fraction? {
  if points.size < 2 { return none }

  a = points[points.size - 2]
  b = points[points.size - 1]
  if is_known_between(a, b, max_gap, x) { return on_line(a, b, x) }
  read_off(points[..points.size - 1], max_gap, x)
}

spec fn is_known_between(a: Point, b: Point, max_gap: Int, x: Fraction) -> Bool {
  a.x < b.x
    and x.is_within(a.x, b.x)
    and (b.x - a.x <= max_gap or x.is_at_most(a.x) or x.is_at_least(b.x))
}

spec fn on_line(a: Point, b: Point, x: Fraction) -> Fraction {
  require a.x < b.x

  width = (b.x - a.x) * x.denominator
  Fraction { numerator: a.y * width + (b.y - a.y) * x.plus(-a.x).numerator, denominator: width }
}

// Whether `y` keeps every bound that the curve keeps from `from` to `to`.
pub spec fn bounds(curve: Curve, from: Int, to: Int, y: Fraction) -> Bool {
  (every level: Int {
    if curve.stays_above(from, to, level) { y.is_at_least(level) }
  })
    and (every level: Int {
      if curve.stays_below(from, to, level) { y.is_at_most(level) }
    })
}

// What's known of a curve at each whole position is also true between them.
pub proof fn holds_between(curve: Curve, from: Int, to: Int, x: Fraction) {
  require curve.covers(from, to), x.is_within(from, to)
  claim read_off(curve.points, curve.max_gap, x) is some(y) and bounds(curve, from, to, y)

  is_on_a_line(curve, from, to, x, curve.points.size)
  reads_a_line(curve.points, curve.max_gap, x)
  prove every i in 1..curve.points.size {
    if is_known_between(curve.points[i - 1], curve.points[i], curve.max_gap, x) {
      bounds(curve, from, to, on_line(curve.points[i - 1], curve.points[i], x))
    }
  } by {
    line_is_bounded(curve, from, to, x, i)
  }
}

// A worked example, as a check on the definitions above.
pub proof fn reads_an_example() {
  spec points = [Point { x: 0, y: 5 }, Point { x: 10, y: -25 }, Point { x: 21, y: 0 }]

  claim read_off(points, 10, Fraction { numerator: 7, denominator: 3 }) is some(y)
    and y.is_within(-2, -2)
  claim read_off(points, 10, Fraction { numerator: -1, denominator: 3 }) is none
  claim read_off(points, 10, Fraction { numerator: 31, denominator: 3 }) is none
  claim read_off(points, 11, Fraction { numerator: 64, denominator: 3 }) is none
}
