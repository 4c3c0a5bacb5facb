// Tests how a file's seasons and its limit are read.
import ./sample_file { complaint, sample }
import ./wall { Air, Season, Wall }
import ./wall_file { parse }

const year_lines = """
  season Early  winter days=100 indoor=19.5 indoor-humidity=45% outdoor=-4 outdoor-humidity=85%
  season Rest outdoor-humidity=70% outdoor=12 indoor-humidity=55% indoor=18 days=265
  limit water=172.8g
  """

const year_sample = "{sample}\n{year_lines}"

test "seasons are read in order, with the limit" {
  expect parse(year_sample) == Wall {
    ..parse(sample),
    seasons: [
      Season {
        name: "Early winter",
        days: 100,
        indoor: Air { temperature: 19.5, humidity: 45 },
        outdoor: Air { temperature: -4, humidity: 85 },
      },
      Season {
        name: "Rest",
        days: 265,
        indoor: Air { temperature: 18, humidity: 55 },
        outdoor: Air { temperature: 12, humidity: 70 },
      },
    ],
    water_limit: 172.8,
  }
}

test "a wall may have seasons without a limit, or a limit without seasons" {
  expect complaint(year_sample.replace(each("limit", "season"), "#")) == "nothing"
}

test "leaving out any value of a season or the limit, or any letter of its key, rejects the wall" {
  values = year_lines.words().filter(word => word.has('='))
  expect values.size == 11
  for value in values {
    expect complaint(year_sample.replace(value, "")) != "nothing"
    for at in 0..=value.find_or_end('=') {
      expect complaint(year_sample.replace(value, "{value[..at]}{value[at + 1..]}")) != "nothing"
    }
  }
}

test "days are whole, above 0, and make up a year" {
  rule = "the seasons' days must be whole, above 0, and total 365 or 366"
  expect complaint(year_sample.replace("days=100", each("days=101", "days=100.0"))) == "nothing"
  expect complaint(year_sample.replace("days=100", each("days=0", "days=-1", "days=100.5")))
    == "10: {rule}"
  expect complaint(year_sample.replace("days=100", "days=99")) == "{rule}, but they total 364"
  expect complaint(year_sample.replace("days=100", "days=102")) == "{rule}, but they total 367"
  expect complaint(year_sample.replace("days=100", "days=9000000000"))
    == "{rule}, but they total 9000000265"
}

test "the table has to cover each season's airs" {
  table_range = "the saturation table runs from -5 °C to 20 °C, but it has to cover the"
  expect complaint(year_sample.replace(each("=18 ", "=12 "), each("=20 ", "=-5 "))) == "nothing"
  expect complaint(year_sample.replace("indoor=18", "indoor=20.1"))
    == "{table_range} indoor air at 20.1 °C in Rest"
  expect complaint(year_sample.replace("outdoor=-4", "outdoor=-6"))
    == "{table_range} outdoor air at -6 °C in Early winter"
}

test "mistakes in a season" {
  expect complaint(year_sample.replace("Rest", "")) == "11: a season needs a name before its values"
  expect complaint(year_sample.replace("45%", "101%"))
    == "10: indoor-humidity must be from 0% to 100%"
  expect complaint(year_sample.replace("85%", "-1%"))
    == "10: outdoor-humidity must be from 0% to 100%"
  expect complaint(year_sample.replace("85%", "0.85"))
    == "10: outdoor-humidity needs its unit, as in outdoor-humidity=80%"
}

test "mistakes in the limit" {
  expect complaint(year_sample.replace("172.8g", "0g")) == "nothing"
  expect complaint(year_sample.replace("172.8g", "-1g")) == "12: water can't be negative"
  expect complaint(year_sample.replace("172.8g", "0.5"))
    == "12: water needs its unit, as in water=500g"
  expect complaint(year_sample.replace("172.8g", "0.5kg")).starts_with(`12: "0.5k" isn't a number`)
  expect complaint(year_sample.replace("172.8g", "1g\nlimit water=1g"))
    == "13: there's already a limit line"
}
