// The report that the designer reads.
import printf
import ./fraction { Fraction }
import ./span { Span }
import ./survey { LayerSurvey, Survey }

pub fn write(survey: Survey) -> Text { verdict(survey) }

fn verdict(survey: Survey) -> Text {
  if not survey.has_condensation() {
    return "NO CONDENSATION: vapor pressure stays below saturation throughout the wall.\n"
  }

  var text =
    "CONDENSATION: vapor pressure reaches saturation at these depths from the inner surface.\n"
  for index, layer in survey.layers {
    for zone in layer.zones {
      text.add("  {title(survey, index)}: {describe_zone(layer, zone)}\n")
    }
  }

  text
}

fn describe_zone(layer: LayerSurvey, zone: Span) -> Text {
  (from, to) = (millimeters(layer, zone.from), millimeters(layer, zone.to))
  depths = if from == to { "at {from} mm" } else { "from {from} to {to} mm" }
  faces = match (zone.from.is_at_most(Fraction(0)), Fraction(1).is_at_most(zone.to)) {
    (true, true) => "all through the layer"
    (true, false) => "reaching its inner face"
    (false, true) => "reaching its outer face"
    (false, false) => "inside the layer"
  }

  "{depths}, {faces}"
}

fn millimeters(layer: LayerSurvey, place: Fraction) -> Text { layer.depth.at(place).to_fixed(2) }

// Layers are numbered, since two may have the same name.
fn title(survey: Survey, index: Int) -> Text {
  "{index + 1}. {printf.replace_control_chars(survey.wall.layers[index].name)}"
}
