// Why a layer is most humid at a face or where its temperature meets a row of the table.
//
// Within one segment of the table, vapor pressure and saturation pressure are both straight. Their
// ratio then only rises or only falls, so no place is more humid than both ends of its stretch.
import ./condensation { is_bracketed, is_saturated, saturation_at }
import ./fraction { Exact, Fraction, order_of_three, whole }
import ./profile { LayerProfile, is_covered }
import ./ramp { Ramp, is_in_layer }
import ./saturation { Segment, Table }

// In percent.
pub spec fn humidity_at(layer: LayerProfile, table: Table, place: Exact) -> Exact {
  percent(layer.vapor.exact_at(place), saturation_at(layer, table, place))
}

spec fn percent(part: Exact, all: Exact) -> Exact { part.times(whole(100)).over(all) }

// No place in the layer is more humid than this one.
pub spec fn peaks_at(layer: LayerProfile, table: Table, peak: Exact) -> Bool {
  every place: Exact {
    if is_in_layer(place) {
      humidity_at(layer, table, place).is_at_most(humidity_at(layer, table, peak))
    }
  }
}

// A place that's at least as humid as each bend is the layer's peak.
pub proof fn bends_bound_layer(layer: LayerProfile, table: Table, bends: [Fraction], peak: Exact) {
  require is_covered(layer.temperature, table), is_in_layer(peak)
  require condensation.brackets_layer(bends, layer.temperature, table.segments)
  require every bend in bends {
    humidity_at(layer, table, bend.exact()).is_at_most(humidity_at(layer, table, peak))
  }

  claim peaks_at(layer, table, peak)

  highest = humidity_at(layer, table, peak)
  condensation.lookup_agrees_with_segments(layer, table, peak)
  prove every place: Exact {
    if is_in_layer(place) { humidity_at(layer, table, place).is_at_most(highest) }
  } by {
    segment = table.segments.first_where(each => each.covers(layer.temperature.exact_at(place)))
      else table.segments[0]
    prove is_bracketed(bends, layer.temperature, segment, place)
    prove every from in bends {
      every to in bends {
        if condensation.are_around(from.exact(), to.exact(), layer.temperature, segment, place) {
          humidity_at(layer, table, place).is_at_most(highest)
        }
      }
    } by {
      limit_is_straight(layer, table, segment, highest, from.exact())
      limit_is_straight(layer, table, segment, highest, to.exact())
      limit_is_straight(layer, table, segment, highest, place)
      (inner, outer) = face_margins(layer, segment, highest)
      straight_between(inner, outer, from.exact(), to.exact(), place)
    }
  }
}

// If any place in a layer is wet, its peak is.
pub proof fn peak_is_wet_first(layer: LayerProfile, table: Table, peak: Exact, place: Exact) {
  require is_covered(layer.temperature, table), is_in_layer(peak), peaks_at(layer, table, peak)
  require any segment in table.segments { is_saturated(layer, segment, place) }
  claim any segment in table.segments { is_saturated(layer, segment, peak) }

  reaches_100_when_wet(layer, table, place)
  reaches_100_when_wet(layer, table, peak)

  // The peak is at least as humid as the wet place, which is at 100 or more.
  order_of_three(whole(100), humidity_at(layer, table, place), humidity_at(layer, table, peak))
}

proof fn reaches_100_when_wet(layer: LayerProfile, table: Table, place: Exact) {
  require is_covered(layer.temperature, table), is_in_layer(place)
  claim humidity_at(layer, table, place).denominator > 0
  claim whole(100).is_at_most(humidity_at(layer, table, place))
    == any segment in table.segments { is_saturated(layer, segment, place) }

  condensation.lookup_agrees_with_segments(layer, table, place)
}

// It's negative where the pressures give a humidity that's over the limit.
spec fn margin(vapor: Exact, saturation: Exact, limit: Exact) -> Int {
  limit.minus(percent(vapor, saturation)).numerator
}

// The margin at the inner face and at the outer one, if the segment's line went on that far.
spec fn face_margins(layer: LayerProfile, segment: Segment, limit: Exact) -> (Int, Int) {
  (
    margin(layer.vapor.inner(), segment.line_at(layer.temperature.inner()), limit),
    margin(layer.vapor.outer(), segment.line_at(layer.temperature.outer()), limit),
  )
}

// The straight line between two values, times the place's denominator.
spec fn blend(inner: Int, outer: Int, place: Exact) -> Int {
  inner * place.denominator + (outer - inner) * place.numerator
}

// Within a segment, whether humidity is under a limit comes down to the sign of a straight line.
proof fn limit_is_straight(
  layer: LayerProfile,
  table: Table,
  segment: Segment,
  limit: Exact,
  place: Exact,
) {
  require table.segments.has(segment), limit.denominator > 0, place.denominator > 0
  require segment.covers(layer.temperature.exact_at(place))

  faces = face_margins(layer, segment, limit)
  line = blend(faces.0, faces.1, place)
  claim humidity_at(layer, table, place).is_at_most(limit) == (line >= 0)

  (temperature, vapor) = (layer.temperature.exact_at(place), layer.vapor.exact_at(place))
  saturation.table_follows_segment(table, segment, temperature)
  saturation.line_is_positive(segment, temperature)
  same_percent(vapor, saturation_at(layer, table, place), segment.line_at(temperature), limit)

  // Within one segment, saturation is as straight as temperature.
  line_follows_ramp(segment, layer.temperature, place)
  margin_is_straight(
    layer.vapor,
    segment.line_at(layer.temperature.inner()),
    segment.line_at(layer.temperature.outer()),
    segment.line_at(temperature),
    limit,
    place,
  )
}

// `value` lies on the straight line between the values at the two faces.
spec fn is_blend(value: Exact, inner: Exact, outer: Exact, place: Exact) -> Bool {
  inner.denominator == outer.denominator
    and value.denominator == inner.denominator * place.denominator
    and value.numerator == blend(inner.numerator, outer.numerator, place)
}

proof fn line_follows_ramp(segment: Segment, temperature: Ramp, place: Exact) {
  claim is_blend(
    segment.line_at(temperature.exact_at(place)),
    segment.line_at(temperature.inner()),
    segment.line_at(temperature.outer()),
    place,
  )
}

proof fn margin_is_straight(
  vapor: Ramp,
  inner: Exact,
  outer: Exact,
  here: Exact,
  limit: Exact,
  place: Exact,
) {
  require is_blend(here, inner, outer, place)
  claim margin(vapor.exact_at(place), here, limit)
    == blend(margin(vapor.inner(), inner, limit), margin(vapor.outer(), outer, limit), place)
      * place.denominator
}

proof fn same_percent(part: Exact, a: Exact, b: Exact, limit: Exact) {
  require a.equals(b), part.denominator > 0, limit.denominator > 0
  require a.numerator > 0, a.denominator > 0, b.numerator > 0, b.denominator > 0
  claim percent(part, a).is_at_most(limit) == (margin(part, b, limit) >= 0)

  prove percent(part, a).equals(percent(part, b))
}

proof fn straight_between(inner: Int, outer: Int, from: Exact, to: Exact, place: Exact) {
  require from.denominator > 0, to.denominator > 0, place.denominator > 0
  require from.is_at_most(place), place.is_at_most(to)
  require blend(inner, outer, from) >= 0, blend(inner, outer, to) >= 0
  claim blend(inner, outer, place) >= 0

  // The end where the line is lower bounds it.
  low = if inner <= outer { from } else { to }
  prove blend(inner, outer, place) * low.denominator >= blend(inner, outer, low) * place.denominator
}
