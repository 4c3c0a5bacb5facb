// The report that the designer reads.
import unicode
import ./cautions
import ./charts
import ./fraction { Fraction, whole }
import ./profile { is_covered }
import ./ramp { is_in_layer }
import ./saturation { Table }
import ./span { Span }
import ./survey { LayerSurvey, Reading, Survey }
import ./wall { Air, is_in_table }

// The verdict comes last, so that it's still on the screen when the command ends.
pub fn write(survey: Survey) -> Text {
  claim any verdict(given) returned ending { given == survey and result.ends_with(ending) }

  [
    layer_table(survey),
    profile_table(survey),
    charts.draw(survey),
    cautions.for_usual_report(survey.wall) + verdict(survey),
  ].join("\n")
}

fn layer_table(survey: Survey) -> Text {
  wall = survey.wall
  (thermal, vapor) = (profile.thermal_resistances(wall), profile.vapor_resistances(wall))
  var rows: List<List<Text>> = [
    ["LAYERS", "", "Thickness", "Thermal resistance", "Vapor resistance"],
    ["", "", "mm", "m²K/W", "m of air"],
    ["Inner surface", "", "", thermal[0].to_fixed(3)],
  ]
  for index, layer in wall.layers {
    kind = match layer.thermal {
      :solid(_) => "solid"
      :gap(_) => "gap"
    }

    thickness = Fraction.from_figure(layer.thickness).to_fixed(2)
    rows.push([
      wall.layer_title(index),
      kind,
      thickness,
      thermal[index + 1].to_fixed(3),
      vapor[index].to_fixed(3),
    ])
  }

  rows.push(["Outer surface", "", "", thermal[thermal.size - 1].to_fixed(3)])
  rows.push([
    "Total",
    "",
    survey.thickness().to_fixed(2),
    fraction.total(thermal).to_fixed(3),
    fraction.total(vapor).to_fixed(3),
  ])
  unicode.format_table(rows, [:left, :left, :right, :right, :right])
}

fn profile_table(survey: Survey) -> Text {
  table = survey.wall.saturation
  var rows: List<List<Text>> = [
    ["PROFILES", "Depth", "Temperature", "Vapor", "Saturation", "Humidity"],
    ["", "mm", "°C", "Pa", "Pa", "%"],
    air_row("Indoor air", survey.wall.indoor, survey.profile.indoor_vapor, table),
  ]
  for index, layer in survey.layers {
    rows.push([survey.wall.layer_title(index)])
    rows.append(layer_rows(layer, table))
  }

  rows.push(air_row("Outdoor air", survey.wall.outdoor, survey.profile.outdoor_vapor, table))
  unicode.format_table(rows, [:left, :right, :right, :right, :right, :right])
}

fn air_row(label: Str, air: Air, vapor: Fraction, table: Table) -> List<Text> {
  proved require is_in_table(air, table)

  reading_row(label, "", Reading(Fraction.from_figure(air.temperature), vapor, table))
}

fn layer_rows(layer: LayerSurvey, table: Table) -> List<List<Text>> {
  proved require is_covered(layer.profile.temperature, table) and layer.has_right_zones(table)

  // A layer that has a zone never looks dry in the table, however thin the zone is.
  claim (any row in result { is_marked_wet(row) }) == (layer.zones.size > 0)

  inner = place_row("inner face", layer, Fraction(0), table)
  outer = place_row("outer face", layer, Fraction(1), table)
  peak = layer.most_humid_place(table)
  proof survey.zone_includes_peak(layer, table, whole(0))
  proof survey.zone_includes_peak(layer, table, whole(1))
  place = peak else return [inner, outer]
  proof survey.zone_includes_peak(layer, table, place.exact())
  [inner, place_row("most humid", layer, place, table), outer]
}

// The mark comes after a row's label and its five numbers.
spec fn is_marked_wet(row: [Text]) -> Bool { row.size == 7 and row[6] == "WET" }

fn place_row(label: Str, layer: LayerSurvey, place: Fraction, table: Table) -> List<Text> {
  proved require is_covered(layer.profile.temperature, table) and is_in_layer(place.exact())
  proved require layer.has_right_zones(table)
  claim is_marked_wet(result) == any zone in layer.zones { zone.has(place.exact()) }

  reading = layer.reading_at(place, table)
  var row = reading_row("   {label}", millimeters(layer, place), reading)
  if reading.is_saturated() { row.push("WET") }
  row
}

fn reading_row(label: Str, depth: Str, reading: Reading) -> List<Text> {
  [
    label,
    depth,
    reading.temperature.to_fixed(2),
    reading.vapor.to_fixed(1),
    reading.saturation.to_fixed(1),
    reading.humidity().to_fixed(1, :floor),  // A dry place never shows 100.0.
  ]
}

fn verdict(survey: Survey) -> Text {
  claim result.starts_with(
    if survey.has_wet_place() { "CONDENSATION:" } else { "NO CONDENSATION:" }
  )

  if not survey.has_condensation() {
    return "NO CONDENSATION: vapor pressure stays below saturation throughout the wall.\n"
  }

  var text =
    "CONDENSATION: vapor pressure reaches saturation at these depths from the inner surface.\n"
  for index, layer in survey.layers {
    for zone in layer.zones {
      text.add("  {survey.wall.layer_title(index)}: {describe_zone(layer, zone)}\n")
    }
  }

  text
}

fn describe_zone(layer: LayerSurvey, zone: Span) -> Text {
  (from, to) = (millimeters(layer, zone.from), millimeters(layer, zone.to))
  depths = if from == to { "at {from} mm" } else { "from {from} to {to} mm" }
  faces = match (zone.from.is_at_most(Fraction(0)), Fraction(1).is_at_most(zone.to)) {
    (true, true) => "all through the layer"
    (true, false) => "reaching its inner face"
    (false, true) => "reaching its outer face"
    (false, false) => "inside the layer"
  }

  "{depths}, {faces}"
}

fn millimeters(layer: LayerSurvey, place: Fraction) -> Text { layer.depth.at(place).to_fixed(2) }
