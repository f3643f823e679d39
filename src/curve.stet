// A table of readings joined by straight lines. Tides and currents are curves over time, and squat
// is a curve over speed.

// These ranges hold any second of the years 0 to 9999, and keep interpolation within an Int.
pub type Position = Int where -1_000_000_000_000 <= it <= 1_000_000_000_000
pub type Value = Int where -1_000_000 <= it <= 1_000_000

pub data Point { x: Position, y: Value }

// Nothing is known between two points that are more than `max_gap` apart.
pub type Curve {
  pub readonly points: List<Point>,
  pub readonly max_gap: Int,
  spans: List<Span>,  // kept so that many stretches can share one look through a long table
} where points.size >= 2, every i in 1..points.size { points[i - 1].x < points[i].x }
  claim are_spans(@spans, @points, @max_gap)

// An unbroken part of a table, from `first` to `last`, both included. Its holes lie between these.
pub data Span { first: Int, last: Int }

pub fn Curve.new(take points: List<Point>, max_gap: Int) -> Curve {
  require points.size >= 2, every i in 1..points.size { points[i - 1].x < points[i].x }
  claim result.points == old points and result.max_gap == max_gap

  Curve { spans: find_spans(points, max_gap), points, max_gap }
}

// The lowest value is rounded down and the highest is rounded up.
pub data Extremes { lowest: Point, highest: Point } where lowest.y <= highest.y

// Whether the table says what happens all the way from `from` to `to`.
pub spec fn Curve.covers(self, from: Int, to: Int) -> Bool {
  @points[0].x <= from
    and to <= @points[@points.size - 1].x
    and every i in 1..@points.size { not has_gap(@points[i - 1], @points[i], from, to, @max_gap) }
}

spec fn has_gap(a: Point, b: Point, from: Int, to: Int, max_gap: Int) -> Bool {
  a.x < to and from < b.x and b.x - a.x > max_gap
}

// The exact height at `x` of the line from `a` to `b`, times the distance between them.
pub spec fn scaled_height(a: Point, b: Point, x: Int) -> Int { a.y * (b.x - x) + b.y * (x - a.x) }

// Whether the exact, unrounded curve stays at or above `level` from `from` to `to`.
pub spec fn Curve.stays_above(self, from: Int, to: Int, level: Int) -> Bool {
  opaque
  every i in 1..@points.size {
    line_stays_above(@points[i - 1], @points[i], from, to, level)
  }
}

// Whether the exact, unrounded curve stays at or below `level` from `from` to `to`.
pub spec fn Curve.stays_below(self, from: Int, to: Int, level: Int) -> Bool {
  opaque
  every i in 1..@points.size {
    line_stays_below(@points[i - 1], @points[i], from, to, level)
  }
}

// Whether `found` holds the closest whole numbers that the exact curve never crosses.
pub spec fn Curve.has_extremes(self, from: Int, to: Int, found: Extremes) -> Bool {
  (every level: Int { @stays_above(from, to, level) == (level <= found.lowest.y) })
    and (every level: Int { @stays_below(from, to, level) == (level >= found.highest.y) })
}

// Whether `x` is between `from` and `to`, and the exact curve there is below `level + 1`.
pub spec fn Curve.dips_to(self, from: Int, to: Int, x: Int, level: Int) -> Bool {
  from <= x <= to and not @stays_above(x, x, level + 1)
}

// Whether `x` is between `from` and `to`, and the exact curve there is above `level - 1`.
pub spec fn Curve.rises_to(self, from: Int, to: Int, x: Int, level: Int) -> Bool {
  from <= x <= to and not @stays_below(x, x, level - 1)
}

// Whether the exact curve comes within 1 of each extreme, at the position that's given for it.
spec fn Curve.meets(self, from: Int, to: Int, found: Extremes) -> Bool {
  @dips_to(from, to, found.lowest.x, found.lowest.y)
    and @rises_to(from, to, found.highest.x, found.highest.y)
}

spec fn line_stays_above(a: Point, b: Point, from: Int, to: Int, level: Int) -> Bool {
  every x in max(from, a.x)..min(to, b.x) + 1 { scaled_height(a, b, x) >= level * (b.x - a.x) }
}

spec fn line_stays_below(a: Point, b: Point, from: Int, to: Int, level: Int) -> Bool {
  every x in max(from, a.x)..min(to, b.x) + 1 { scaled_height(a, b, x) <= level * (b.x - a.x) }
}

// The first span that doesn't end before `x`. Returns none if `x` is past the table's end.
pub fn Curve.span_reaching(self, x: Int) -> Span? {
  claim if result is some(span) { x <= span.last }

  // Nothing that reaches `x` is covered from any sooner, and all of the span is covered.
  claim every from: Int, to: Int {
    if from <= to and x <= to and @covers(from, to) { result is some(span) and span.first <= from }
  }

  claim every from: Int, to: Int {
    if result is some(span) and span.first <= from <= to <= span.last { @covers(from, to) }
  }

  @spans.get(@spans.partition_point(span => span.last < x))
}

// Whether `spans` are the unbroken parts of a table. They go from its first point to its last, and
// have just its gaps between them.
spec fn are_spans(spans: [Span], points: [Point], max_gap: Int) -> Bool {
  opaque
  spans.size > 0
    and points.size > 0
    and spans[0].first == points[0].x
    and spans[spans.size - 1].last == points[points.size - 1].x
    and (every k in 0..spans.size {
      spans[k].first <= spans[k].last and every j in 0..k { spans[j].last < spans[k].first }
    })
    and (every k in 1..spans.size {
      any i in 1..points.size {
        points[i - 1].x == spans[k - 1].last
          and points[i].x == spans[k].first
          and points[i].x - points[i - 1].x > max_gap
      }
    })
    and every span in spans {
      every i in 1..points.size {
        not has_gap(points[i - 1], points[i], span.first, span.last, max_gap)
      }
    }
}

fn find_spans(points: [Point], max_gap: Int) -> List<Span> {
  require points.size >= 2, every i in 1..points.size { points[i - 1].x < points[i].x }
  claim are_spans(result, points, max_gap)

  var spans = List<Span>(), first = points[0].x
  for i in 1..points.size {
    if points[i].x - points[i - 1].x > max_gap {
      spans.push(Span { first, last: points[i - 1].x })
      first = points[i].x
    }
  }

  spans.push(Span { first, last: points[points.size - 1].x })
  spans
}

// Finds the lowest and highest points from `from` to `to`, both included. Of equal points it takes
// the first. Returns none unless the table covers all of that range.
pub fn Curve.extremes(self, from: Int, to: Int) -> Extremes? {
  require from <= to
  claim (result is not none) == @covers(from, to)
  claim if result is some(found) { @has_extremes(from, to, found) }
  claim if result is some(found) { @meets(from, to, found) }
  claim if result is some(found) {
    any point in @points { point.y <= found.highest.y }
  }

  if from < @points[0].x or to > @points[@points.size - 1].x { return none }

  prove every j in 0..@points.size {
    every k in 0..j { @points[k].x < @points[j].x }
  }

  first = max(@points.partition_point(point => point.x < from), 1)
  var found = line_extremes(@points[first - 1], @points[first], from, to)
  for i in first..@points.size {
    invariant every j in 1..i {
      line_stays_above(@points[j - 1], @points[j], from, to, found.lowest.y)
    }

    invariant every j in 1..i {
      line_stays_below(@points[j - 1], @points[j], from, to, found.highest.y)
    }

    invariant @meets(from, to, found)

    a = @points[i - 1]
    b = @points[i]
    if a.x > to { break }
    if a.x < to and from < b.x and b.x - a.x > @max_gap { return none }

    line = line_extremes(a, b, from, to)
    if line.lowest.y < found.lowest.y { found.lowest = line.lowest }
    if line.highest.y > found.highest.y { found.highest = line.highest }
  }

  proof closest_floor(self, from, to, found.lowest.y)
  proof closest_ceiling(self, from, to, found.highest.y)
  found
}

proof fn closest_floor(curve: Curve, from: Int, to: Int, floor: Int) {
  require curve.stays_above(from, to, floor), not curve.stays_above(from, to, floor + 1)
  claim every level: Int { curve.stays_above(from, to, level) == (level <= floor) }
}

proof fn closest_ceiling(curve: Curve, from: Int, to: Int, ceiling: Int) {
  require curve.stays_below(from, to, ceiling), not curve.stays_below(from, to, ceiling - 1)
  claim every level: Int { curve.stays_below(from, to, level) == (level >= ceiling) }
}

pub proof fn stays_below_sooner(curve: Curve, from: Int, sooner: Int, to: Int, level: Int) {
  require sooner <= to, curve.stays_below(from, to, level)
  claim curve.stays_below(from, sooner, level)
}

// From its start to `x`, a curve is highest at one of its points, or else at `x`.
pub proof fn highest_up_to(curve: Curve, x: Int, next: Int, level: Int) {
  spec a = curve.points[next - 1]
  spec b = curve.points[next]

  require 1 <= next < curve.points.size, a.x <= x <= b.x

  claim curve.stays_below(curve.points[0].x, x, level)
    == ((every j in 0..next { curve.points[j].y <= level })
      and scaled_height(a, b, x) <= level * (b.x - a.x))

  start = curve.points[0].x
  prove every j in 0..curve.points.size {
    every k in 0..j { curve.points[k].x < curve.points[j].x }
  }

  prove every j in 1..next {
    line_stays_below(curve.points[j - 1], curve.points[j], start, x, level)
      == (curve.points[j - 1].y <= level and curve.points[j].y <= level)
  } by {
    highest_on_line(curve.points[j - 1], curve.points[j], start, x, level)
  }

  prove every j in next + 1..curve.points.size {
    if scaled_height(a, b, x) <= level * (b.x - a.x) {
      line_stays_below(curve.points[j - 1], curve.points[j], start, x, level)
    }
  }
}

proof fn highest_on_line(a: Point, b: Point, from: Int, to: Int, level: Int) {
  require from <= a.x < b.x, a.x <= to
  claim line_stays_below(a, b, from, to, level)
    == (a.y <= level and scaled_height(a, b, min(to, b.x)) <= level * (b.x - a.x))
}

// The extremes of the part of the line from `a` to `b` that lies between `from` and `to`.
fn line_extremes(a: Point, b: Point, from: Int, to: Int) -> Extremes {
  require a.x < b.x, from <= to, from <= b.x, a.x <= to
  claim line_stays_above(a, b, from, to, result.lowest.y)
  claim line_stays_below(a, b, from, to, result.highest.y)
  claim from <= result.lowest.x <= to and from <= result.highest.x <= to
  claim not line_stays_above(a, b, result.lowest.x, result.lowest.x, result.lowest.y + 1)
  claim not line_stays_below(a, b, result.highest.x, result.highest.x, result.highest.y - 1)

  start = max(from, a.x)
  end = min(to, b.x)
  low_x = if b.y < a.y { end } else { start }
  high_x = if b.y > a.y { end } else { start }
  rise = b.y - a.y
  width = b.x - a.x

  Extremes {
    lowest: Point { x: low_x, y: a.y + (rise * (low_x - a.x)).floor_div(width) },
    highest: Point { x: high_x, y: a.y + (rise * (high_x - a.x)).ceil_div(width) },
  }
}
