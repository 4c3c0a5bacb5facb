// Draws a wall's two profiles against depth, with its layers and its wet zones below them.
import ./fraction { Fraction }
import ./plot { Point, Series }
import ./survey { LayerSurvey, Reading, Survey }

type Sample { x: F64, reading: Reading }

pub fn draw(survey: Survey) -> Text {
  samples = take_samples(survey)
  temperature = series('o', samples, reading => reading.temperature)
  saturation = series('.', samples, reading => reading.saturation)
  vapor = series('o', samples, reading => reading.vapor)
  "TEMPERATURE in °C, with indoors on the left\n"
    + plot.draw([temperature])
    + layer_strip(survey)
    + "\nVAPOR PRESSURE (o) and SATURATION PRESSURE (.) in Pa\n"
    + plot.draw([saturation, vapor])
    + wet_strip(survey)
    + layer_strip(survey)
}

fn series(mark: Char, samples: [Sample], value: fn(Reading) -> Fraction) -> Series {
  Series {
    mark,
    points: samples.map(sample => Point { x: sample.x, y: value(sample.reading).to_float() }),
  }
}

// Takes a reading at each face, and one for each column between them.
fn take_samples(survey: Survey) -> List<Sample> {
  var samples = List<Sample>()
  for layer in survey.layers {
    steps = column_at(survey, layer, Fraction(1)) - column_at(survey, layer, Fraction(0)) + 1
    for step in 0..=steps {
      place = Fraction(step, steps)
      samples.push(Sample {
        x: x_at(survey, layer, place),
        reading: layer.reading_at(place, survey.wall.saturation),
      })
    }
  }

  samples
}

fn x_at(survey: Survey, layer: LayerSurvey, place: Fraction) -> F64 {
  layer.depth.at(place).over(survey.thickness()).to_float()
}

fn column_at(survey: Survey, layer: LayerSurvey, place: Fraction) -> Int {
  plot.column_of(x_at(survey, layer, place))
}

// This comes from the zones and not from the samples, so even the thinnest zone shows.
fn wet_strip(survey: Survey) -> Text {
  var row = plot.blank_row()
  for layer in survey.layers {
    for zone in layer.zones {
      for column in column_at(survey, layer, zone.from)..=column_at(survey, layer, zone.to) {
        row[column] = '#'
      }
    }
  }

  plot.labeled("wet", row)
}

// Marks each joint, and numbers each layer that's wide enough.
fn layer_strip(survey: Survey) -> Text {
  var row = List.filled(plot.width, '-')
  for index, layer in survey.layers {
    var start = column_at(survey, layer, Fraction(0))
    if index > 0 {
      row[start] = '+'
      start += 1
    }

    number = "{index + 1}".char_list()
    spare = column_at(survey, layer, Fraction(1)) - start - number.size
    if spare < 0 { continue }
    for offset, digit in number { row[start + spare / 2 + offset] = digit }
  }

  plot.labeled("layer", row)
}
