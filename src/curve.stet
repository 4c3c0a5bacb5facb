// Curves that are made of straight pieces, and the tight string that runs below one.
import ./fraction { Fraction }

pub data Point { x: Fraction, y: Fraction }

// It runs straight from each point to the next.
pub data Curve { points: List<Point> }
  where points.size >= 2 and every i in 1..points.size { points[i - 1].x.is_below(points[i].x) }

fn slope(from: Point, to: Point) -> Fraction { to.y.minus(from.y).over(to.x.minus(from.x)) }

pub fn Curve.first(self) -> Point { @points[0] }
pub fn Curve.last(self) -> Point { @points[@points.size - 1] }

pub fn Curve.slope_before(self, x: Fraction) -> Fraction {
  require @first().x.is_below(x), x.is_at_most(@last().x)

  end = @points.partition_point(point => point.x.is_below(x))
  slope(@points[end - 1], @points[end])
}

pub fn Curve.slope_after(self, x: Fraction) -> Fraction {
  require @first().x.is_at_most(x), x.is_below(@last().x)

  end = @points.partition_point(point => point.x.is_at_most(x))
  slope(@points[end - 1], @points[end])
}

pub fn Curve.times(self, factor: Fraction) -> Curve {
  Curve { points: @points.map(point => Point { x: point.x, y: point.y.times(factor) }) }
}

// The two curves have to start and end at the same x. Their sum has a point wherever either has.
pub fn Curve.plus(self, other: Curve) -> Curve {
  var points = List<Point>(), mine = 0, theirs = 0
  while mine < @points.size {
    x = fraction.smaller(@points[mine].x, other.points[theirs].x)
    points.push(Point { x, y: @height(x, mine).plus(other.height(x, theirs)).reduced() })
    if @points[mine].x.is_at_most(x) { mine += 1 }
    if other.points[theirs].x.is_at_most(x) { theirs += 1 }
  }

  Curve { points }
}

// `next` is the first point that isn't before x.
fn Curve.height(self, x: Fraction, next: Int) -> Fraction {
  to = @points[next]
  if to.x.is_at_most(x) { return to.y }
  to.y.minus(slope(@points[next - 1], to).times(to.x.minus(x)))
}

// Returns the curve with its first and last points moved to these heights.
pub fn Curve.with_ends(take self, first: Fraction, last: Fraction) -> Curve {
  var points = take @points
  points[0].y = first
  points[points.size - 1].y = last
  Curve { points }
}

// Returns a string that's tied to the curve's ends and pulled tight below it, which is the curve's
// lower convex hull. Between its ends, it has a point only where it bends.
pub fn Curve.tight_string(self) -> Curve {
  var string = List<Point>()
  for point in @points {
    while string.size >= 2
        and not bends_up(string[string.size - 2], string[string.size - 1], point) {
      string.truncate(string.size - 1)
    }

    string.push(point)
  }

  Curve { points: string }
}

fn bends_up(before: Point, at: Point, after: Point) -> Bool {
  slope(before, at).is_below(slope(at, after))
}
