// Finds where water condenses in a layer.
//
// Vapor pressure is straight across a layer, but saturation pressure bends at each row of the
// table, so the two can meet between faces that are dry. Within one segment of the table both are
// straight, and so each segment is solved exactly. Nothing is sampled.
import ./fraction { Exact, Fraction, whole }
import ./profile { LayerProfile }
import ./ramp { Ramp, is_in_layer }
import ./saturation { Segment, Table, line_is_positive, table_follows_segment }
import ./span { Span, is_in }

pub spec fn is_saturated(layer: LayerProfile, segment: Segment, place: Exact) -> Bool {
  temperature = layer.temperature.exact_at(place)
  is_in_layer(place)
    and segment.covers(temperature)
    and segment.line_at(temperature).is_at_most(layer.vapor.exact_at(place))
}

// What the table gives for the temperature at this place.
pub spec fn saturation_at(layer: LayerProfile, table: Table, place: Exact) -> Exact {
  table.exact_pressure(layer.temperature.exact_at(place))
}

// Returns the stretches where vapor pressure reaches saturation, from the inner face outward.
pub fn wet_spans(layer: LayerProfile, table: Table) -> List<Span> {
  claim every place: Exact {
    (any span in result { span.has(place) })
      == any segment in table.segments { is_saturated(layer, segment, place) }
  }

  var spans = List<Span>()
  for done, segment in table.segments {
    invariant every place: Exact {
      (any span in spans { span.has(place) })
        == any i in 0..done { is_saturated(layer, table.segments[i], place) }
    }

    if wet_span(layer, segment) is some(wet) { add_span(edit spans, wet) }
  }

  // The table runs from cold to warm.
  if layer.temperature.change.negative { spans.reversed() } else { spans }
}

// Adds a span to the end of the list, as part of the last one if the two meet.
fn add_span(edit spans: List<Span>, added: Span) {
  claim every place: Exact {
    (any span in spans { span.has(place) })
      == (added.has(place) or any span in old spans { span.has(place) })
  }

  if spans.last()?.join(added) is some(both) {
    spans[spans.size - 1] = both
  } else {
    spans.push(added)
  }
}

fn wet_span(layer: LayerProfile, segment: Segment) -> Span? {
  claim every place: Exact { is_in(place, result) == is_saturated(layer, segment, place) }

  saturation = layer.temperature.minus(Fraction.from_figure(segment.colder.temperature))
    .times(segment.slope())
    .plus(Fraction.from_figure(segment.colder.pressure))
  covered_span(layer.temperature, segment)?.where_at_most(saturation, layer.vapor)
}

// The two ends have the place between them, and both their temperatures are in the segment.
pub spec fn are_around(
  from: Exact,
  to: Exact,
  temperature: Ramp,
  segment: Segment,
  place: Exact,
) -> Bool {
  from.is_at_most(place)
    and place.is_at_most(to)
    and segment.covers(temperature.exact_at(from))
    and segment.covers(temperature.exact_at(to))
}

pub spec fn is_bracketed(
  ends: [Fraction],
  temperature: Ramp,
  segment: Segment,
  place: Exact,
) -> Bool {
  any from in ends {
    any to in ends {
      are_around(from.exact(), to.exact(), temperature, segment, place)
    }
  }
}

// Each segment's stretch of the layer has both its ends in the list.
pub spec fn brackets_layer(ends: [Fraction], temperature: Ramp, segments: [Segment]) -> Bool {
  every segment in segments {
    every place: Exact {
      if is_in_layer(place) and segment.covers(temperature.exact_at(place)) {
        is_bracketed(ends, temperature, segment, place)
      }
    }
  }
}

// Returns the places where the layer's temperature enters or leaves a segment of the table.
pub fn bends(temperature: Ramp, table: Table) -> List<Fraction> {
  claim every place in result { is_in_layer(place.exact()) }
  claim brackets_layer(result, temperature, table.segments)

  var places = List<Fraction>()
  for done, segment in table.segments {
    invariant brackets_layer(places, temperature, table.segments[..done])

    if covered_span(temperature, segment) is some(span) {
      prove span.has(span.from.exact()) and span.has(span.to.exact())
      places.extend([span.from, span.to])
    }
  }

  places
}

// Returns the stretch of the layer whose temperatures are in this segment.
fn covered_span(temperature: Ramp, segment: Segment) -> Span? {
  claim every place: Exact {
    is_in(place, result) == (is_in_layer(place) and segment.covers(temperature.exact_at(place)))
  }

  lowest = Fraction.from_figure(segment.colder.temperature)
  highest = Fraction.from_figure(segment.warmer.temperature)
  Span.whole_layer()
    .where_at_most(Ramp.level(lowest), temperature)
    ?.where_at_most(temperature, Ramp.level(highest))
}

// Looking up a place's temperature in the table tells the same as solving each segment.
pub proof fn lookup_agrees_with_segments(layer: LayerProfile, table: Table, place: Exact) {
  require is_in_layer(place), table.covers(layer.temperature.exact_at(place))

  (pressure, vapor) = (saturation_at(layer, table, place), layer.vapor.exact_at(place))
  claim pressure.numerator > 0 and pressure.denominator > 0
  claim pressure.is_at_most(vapor)
    == any segment in table.segments { is_saturated(layer, segment, place) }

  temperature = layer.temperature.exact_at(place)
  prove every segment in table.segments {
    if segment.covers(temperature) {
      pressure.numerator > 0
        and pressure.denominator > 0
        and pressure.is_at_most(vapor) == is_saturated(layer, segment, place)
    }
  } by {
    table_follows_segment(table, segment, temperature)
    line_is_positive(segment, temperature)
    fraction.order_of_three(pressure, segment.line_at(temperature), vapor)
  }
}
