import ./samples { air_of, solid, wall_of }
import ./wall { Layer, Percent }

fn survey_of(humidity: Percent, layers: [Layer]) -> Survey {
  Survey(wall_of(air_of(20, humidity), air_of(-10, 80), layers))
}

fn cells(strip: Str) -> Text { strip[9..strip.size - 2] }

test "the wet strip covers each zone, even a single place" {
  layers = [solid(300, 0.1, 5)]
  expect cells(wet_strip(survey_of(30, layers))).is_blank()
  expect cells(wet_strip(survey_of(55, layers))) == " ".repeat(42) + "#" + " ".repeat(21)
  expect cells(wet_strip(survey_of(70, layers))) == " ".repeat(21) + "#".repeat(36) + " ".repeat(7)
}

test "a layer that's too thin for its number is only a joint" {
  survey = survey_of(30, [solid(100, 0.1, 5), solid(0.2, 0.1, 5), solid(500, 0.1, 5)])
  expect cells(layer_strip(survey)) == "----1-----+" + "-".repeat(25) + "3" + "-".repeat(27)
}

test "any layers can be drawn" (layers: List<Layer>, humidity: Percent) {
  lines = draw(survey_of(humidity, [solid(1, 1, 1)] + layers.first_items(4)))
    .lines()
    .map(line => line.size)
  expect lines.all(size => size <= 80)
}

// Returns the label of each row that has the mark in this column.
fn levels(chart: Str, mark: u8, column: Int) -> List<Int> {
  chart.lines()
    .filter(line => line.get(9 + column) == mark)
    .filter_map(line => line[..7].trim().to_int())
}

// Vapor pressure runs from 1200 to 240 Pa, and saturation pressure from 2400 to 300 Pa.
test "each chart draws its own profile, with indoors on the left" {
  (temperatures, some(pressures)) =
    draw(survey_of(50, [solid(300, 0.1, 5)])).cut_text("\n\n") else panic("there are two charts")
  expect levels(temperatures, 'o', 0) == [20] and levels(temperatures, 'o', 63) == [-10]
  expect levels(pressures, 'o', 0) == [1200] and levels(pressures, 'o', 63) == [200]
  expect levels(pressures, '.', 0) == [2400] and levels(pressures, '.', 63) == [400]
}
