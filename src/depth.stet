// How far each place in a wall is from its inner surface, in mm.
import big { Integer }
import ./fraction { Exact, exactly, figure_scale }
import ./ramp { Ramp }
import ./span { Span }
import ./wall { Layer }

pub spec fn total_thickness(layers: [Layer]) -> Exact {
  Exact { numerator: layers.sum(layer => layer.thickness.units), denominator: figure_scale }
}

// A place lies behind all the earlier layers, and its share of the way through its own.
pub spec fn exact_depth(earlier: [Layer], layer: Layer, place: Exact) -> Exact {
  total_thickness(earlier).plus(exactly(layer.thickness).times(place))
}

pub spec fn is_depth_across(ramp: Ramp, earlier: [Layer], layer: Layer) -> Bool {
  ramp.inner() == total_thickness(earlier) and ramp.rise() == exactly(layer.thickness)
}

// The depth is between those of the span's ends, which are what the report gives.
pub spec fn reaches(ramp: Ramp, span: Span, depth: Exact) -> Bool {
  ramp.exact_at(span.from.exact()).is_at_most(depth)
    and depth.is_at_most(ramp.exact_at(span.to.exact()))
}

pub fn across(layers: [Layer]) -> List<Ramp> {
  claim result.size == layers.size
  claim every i, ramp in result { is_depth_across(ramp, layers[..i], layers[i]) }

  scale = Integer.from_int(figure_scale)
  var start = Integer.from_int(0), ramps = List<Ramp>()
  for done, layer in layers {
    invariant ramps.size == done and start.value() == total_thickness(layers[..done]).numerator

    change = Integer.from_int(layer.thickness.units)
    ramps.push(Ramp { start, change, scale })
    start = start.add(change)
  }

  ramps
}

// A place is in a span exactly when its depth lies between the depths of the span's ends.
pub proof fn span_keeps_its_places(
  ramp: Ramp,
  earlier: [Layer],
  layer: Layer,
  span: Span,
  place: Exact,
) {
  require is_depth_across(ramp, earlier, layer), place.denominator > 0
  claim span.has(place) == reaches(ramp, span, exact_depth(earlier, layer, place))

  deeper_is_further(ramp, earlier, layer, span.from.exact(), place)
  deeper_is_further(ramp, earlier, layer, span.to.exact(), place)
}

proof fn deeper_is_further(ramp: Ramp, earlier: [Layer], layer: Layer, end: Exact, place: Exact) {
  require is_depth_across(ramp, earlier, layer), end.denominator > 0, place.denominator > 0
  claim ramp.exact_at(end).is_at_most(exact_depth(earlier, layer, place)) == end.is_at_most(place)
  claim exact_depth(earlier, layer, place).is_at_most(ramp.exact_at(end)) == place.is_at_most(end)

  scaling_keeps_order(
    end.numerator * place.denominator,
    place.numerator * end.denominator,
    layer.thickness.units,
  )
}
