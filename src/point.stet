// Points in a plane, and which way a path through them bends.
import ./fraction { Exact, Fraction }

pub data Point { x: Fraction, y: Fraction }

pub spec fn Point.precedes(self, other: Point) -> Bool {
  not other.x.exact().is_at_most(@x.exact())
}

pub spec fn exact_slope(from: Point, to: Point) -> Exact {
  to.y.exact().minus(from.y.exact()).over(to.x.exact().minus(from.x.exact()))
}

pub spec fn is_upward_bend(before: Point, at: Point, after: Point) -> Bool {
  not exact_slope(at, after).is_at_most(exact_slope(before, at))
}

// The straight piece from one point to the other passes over this one, somewhere after its start.
pub spec fn Point.is_under(self, from: Point, to: Point) -> Bool {
  from.precedes(self)
    and not to.precedes(self)
    and not exact_slope(from, to).is_at_most(exact_slope(from, self))
}

pub fn slope(from: Point, to: Point) -> Fraction {
  claim result.exact() == exact_slope(from, to)

  to.y.minus(from.y).over(to.x.minus(from.x))
}

pub fn bends_up(before: Point, at: Point, after: Point) -> Bool {
  claim result == is_upward_bend(before, at, after)

  slope(before, at).is_below(slope(at, after))
}

// Cutting a corner that doesn't bend upward only lowers the path.
pub proof fn shortcut_is_lower(a: Point, b: Point, c: Point, point: Point) {
  require a.precedes(b), b.precedes(c), not is_upward_bend(a, b, c)
  claim a.precedes(c)
  claim if point.is_under(a, c) { point.is_under(a, b) or point.is_under(b, c) }

  bend_goes_by_area(a, b, c)
  bend_goes_by_area(a, b, point)
  bend_goes_by_area(b, c, point)
  bend_goes_by_area(a, c, point)
  order_goes_by_width(a, b)
  order_goes_by_width(b, c)
  order_goes_by_width(a, c)
  order_goes_by_width(a, point)
  order_goes_by_width(point, c)
  areas_add_up(scaled(a), scaled(b), scaled(c), scaled(point))
}

// A point with one denominator for both its coordinates, which keeps the algebra short.
spec data Scaled { x: Int, y: Int, scale: Int }

spec fn scaled(point: Point) -> Scaled {
  (x, y) = (point.x.exact(), point.y.exact())
  Scaled {
    x: x.numerator * y.denominator,
    y: y.numerator * x.denominator,
    scale: x.denominator * y.denominator,
  }
}

// Only the signs of these matter. A triangle's area is positive if its corners run
// counterclockwise.
spec fn width(a: Scaled, b: Scaled) -> Int { b.x * a.scale - a.x * b.scale }
spec fn height(a: Scaled, b: Scaled) -> Int { b.y * a.scale - a.y * b.scale }

spec fn area(a: Scaled, b: Scaled, c: Scaled) -> Int {
  a.y * width(b, c) - b.y * width(a, c) + c.y * width(a, b)
}

proof fn areas_add_up(a: Scaled, b: Scaled, c: Scaled, point: Scaled) {
  require width(a, b) > 0, width(b, c) > 0, width(a, c) > 0, area(a, b, c) <= 0
  claim if width(a, point) >= 0 and area(a, b, point) >= 0 { area(a, c, point) >= 0 }
  claim if width(point, c) >= 0 and area(b, c, point) >= 0 { area(a, c, point) >= 0 }

  prove area(a, c, point) * width(a, b)
    == area(a, b, point) * width(a, c) - area(a, b, c) * width(a, point)
  prove area(a, c, point) * width(b, c)
    == area(b, c, point) * width(a, c) - area(a, b, c) * width(point, c)
}

proof fn order_goes_by_width(a: Point, b: Point) {
  claim a.precedes(b) == (width(scaled(a), scaled(b)) > 0)
  claim b.precedes(a) == (width(scaled(a), scaled(b)) < 0)

  run = b.x.exact().minus(a.x.exact())
  scaling_keeps_order(run.numerator, 0, a.y.exact().denominator * b.y.exact().denominator)
}

proof fn bend_goes_by_area(a: Point, b: Point, c: Point) {
  size = area(scaled(a), scaled(b), scaled(c))
  claim is_upward_bend(a, b, c) == (size > 0)
  claim exact_slope(a, b).is_at_most(exact_slope(a, c)) == (size >= 0)

  // Scaling changes none of the three slopes.
  slope_is_height_over_width(a, b)
  slope_is_height_over_width(b, c)
  slope_is_height_over_width(a, c)
  slopes_go_by_area(scaled(a), scaled(b), scaled(c))
}

spec fn scaled_slope(a: Scaled, b: Scaled) -> Exact {
  Exact { numerator: height(a, b), denominator: width(a, b) }
}

proof fn slope_is_height_over_width(a: Point, b: Point) {
  claim exact_slope(a, b) == scaled_slope(scaled(a), scaled(b))
}

proof fn slopes_go_by_area(a: Scaled, b: Scaled, c: Scaled) {
  require a.scale > 0, b.scale > 0
  claim scaled_slope(b, c).is_at_most(scaled_slope(a, b)) == (area(a, b, c) <= 0)
  claim scaled_slope(a, b).is_at_most(scaled_slope(a, c)) == (area(a, b, c) >= 0)

  scaling_keeps_order(area(a, b, c), 0, a.scale)
  scaling_keeps_order(area(a, b, c), 0, b.scale)
}
