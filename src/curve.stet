// Curves that are made of straight pieces, and the tight string that runs below one.
import ./fraction { Fraction }
import ./point { Point, bends_up, is_upward_bend, shortcut_is_lower, slope }

// It runs straight from each point to the next.
pub data Curve { points: List<Point> }
  where points.size >= 2 and every i in 1..points.size { points[i - 1].x.is_below(points[i].x) }

pub fn Curve.first(self) -> Point { @points[0] }
pub fn Curve.last(self) -> Point { @points[@points.size - 1] }

pub fn Curve.slope_before(self, x: Fraction) -> Fraction {
  require @first().x.is_below(x), x.is_at_most(@last().x)

  end = @points.partition_point(point => point.x.is_below(x))
  slope(@points[end - 1], @points[end])
}

pub fn Curve.slope_after(self, x: Fraction) -> Fraction {
  require @first().x.is_at_most(x), x.is_below(@last().x)

  end = @points.partition_point(point => point.x.is_at_most(x))
  slope(@points[end - 1], @points[end])
}

pub fn Curve.times(self, factor: Fraction) -> Curve {
  Curve { points: @points.map(point => Point { x: point.x, y: point.y.times(factor) }) }
}

// The two curves have to start and end at the same x. Their sum has a point wherever either has.
pub fn Curve.plus(self, other: Curve) -> Curve {
  var points = List<Point>(), mine = 0, theirs = 0
  while mine < @points.size {
    x = fraction.smaller(@points[mine].x, other.points[theirs].x)
    points.push(Point { x, y: @height(x, mine).plus(other.height(x, theirs)).reduced() })
    if @points[mine].x.is_at_most(x) { mine += 1 }
    if other.points[theirs].x.is_at_most(x) { theirs += 1 }
  }

  Curve { points }
}

// `next` is the first point that isn't before x.
fn Curve.height(self, x: Fraction, next: Int) -> Fraction {
  to = @points[next]
  if to.x.is_at_most(x) { return to.y }
  to.y.minus(slope(@points[next - 1], to).times(to.x.minus(x)))
}

// Returns the curve with its first and last points moved to these heights.
pub fn Curve.with_ends(take self, first: Fraction, last: Fraction) -> Curve {
  var points = take @points
  points[0].y = first
  points[points.size - 1].y = last

  // allow(slow-guard): it costs less than the sum that made the curve.
  Curve { points }
}

pub spec fn only_bends_up(points: [Point]) -> Bool {
  every i in 2..points.size { is_upward_bend(points[i - 2], points[i - 1], points[i]) }
}

// The piece runs from one of the points to a later one, and passes over none of them.
pub spec fn is_piece_below(from: Point, to: Point, points: [Point]) -> Bool {
  points.has(from)
    and points.has(to)
    and from.precedes(to)
    and every point in points { not point.is_under(from, to) }
}

pub spec fn runs_below(path: [Point], points: [Point]) -> Bool {
  every i in 1..path.size { is_piece_below(path[i - 1], path[i], points) }
}

// The string is tied to the curve's ends and is never above its points. It bends only upward, and
// only where one of them presses it down.
pub spec fn is_tight_below(string: Curve, curve: Curve) -> Bool {
  string.first() == curve.first()
    and string.last() == curve.last()
    and only_bends_up(string.points)
    and runs_below(string.points, curve.points)
}

// Returns the curve's lower convex hull. Between its ends, it has a point only where it bends.
pub fn Curve.tight_string(self) -> Curve {
  claim is_tight_below(result, self)

  var string: List<Point> = [@points[0]]
  for index in 1..@points.size {
    invariant string.size > 0
      and string[0] == @points[0]
      and string[string.size - 1] == @points[index - 1]
    invariant only_bends_up(string) and runs_below(string, @points)

    next = @points[index]
    prove every i in 0..@points.size { not @points[i].is_under(@points[index - 1], next) } by {
      is_not_over_itself(self, index, i)
    }

    while string.size >= 2
        and not bends_up(string[string.size - 2], string[string.size - 1], next) {
      invariant only_bends_up(string) and runs_below(string, @points)
      invariant is_piece_below(string[string.size - 1], next, @points)

      prove is_piece_below(string[string.size - 2], next, @points) by {
        piece_stays_below(string[string.size - 2], string[string.size - 1], next, @points)
      }

      string.truncate(string.size - 1)
    }

    string.push(next)
  }

  Curve { points: string }
}

proof fn piece_stays_below(a: Point, b: Point, c: Point, points: [Point]) {
  require is_piece_below(a, b, points), is_piece_below(b, c, points), not is_upward_bend(a, b, c)
  claim is_piece_below(a, c, points)

  prove every point in points { not point.is_under(a, c) } by { shortcut_is_lower(a, b, c, point) }
}

proof fn is_not_over_itself(curve: Curve, end: Int, other: Int) {
  require 1 <= end < curve.points.size, 0 <= other < curve.points.size
  claim not curve.points[other].is_under(curve.points[end - 1], curve.points[end])

  if other < end - 1 { points_ascend(curve, other, end - 1) }
}

proof fn points_ascend(curve: Curve, earlier: Int, later: Int) {
  require 0 <= earlier < later < curve.points.size
  claim curve.points[earlier].precedes(curve.points[later])

  if earlier < later - 1 { points_ascend(curve, earlier, later - 1) }
}
