fn parse(line: Str) -> Fields { Fields.parse(line.words().list(), [:thickness, :mu, :sd]) }

// Returns what's wrong with a line that needs a thickness.
fn complaint(line: Str) -> Text {
  _ = parse(line).required_positive(:thickness) catch e { return e.message }
  "nothing"
}

test "fields come in any order, with their units" {
  fields = parse("sd=2m thickness=12.5mm")
  expect fields.required(:thickness) == 12.5
  expect fields.positive(:sd) == 2
  expect fields.positive(:mu) is none
}

test "a field that's missing, misspelled or repeated is a mistake" {
  expect complaint("mu=3") == "thickness is missing, as in thickness=100mm"
  expect complaint("thikness=5mm") == `"thikness" isn't known here; use thickness, mu, sd`
  expect complaint("humidity=5%") == `"humidity" isn't known here; use thickness, mu, sd`
  expect complaint("thickness=5mm thickness=5mm") == "thickness is given twice"
  expect complaint("thickness = 5mm")
    == `expected NAME=VALUE, with no spaces, but found "thickness"`
}

test "a field that the caller has read is known, and can't come again" {
  expect Fields.parse(["material=wool"], [:mu], already_read: [:material]) fails Mistake {
    message: "material is given twice",
  }

  expect Fields.parse(["x=1"], [:mu], already_read: [:material]) fails Mistake {
    message: `"x" isn't known here; use mu, material`,
  }
}

test "a length in another unit, or in none, is a mistake" {
  expect complaint("thickness={each("0.1", "0.1m", "10cm")}")
    == "thickness needs its unit, as in thickness=100mm"
  expect complaint("thickness=1mm sd=5mm").starts_with(`"5m" isn't a number`)
}

test "a number is never rounded or guessed" {
  number = each("", "1,5", "nan", "inf", "0.0000000001", "99999999999")
  expect complaint("thickness={number}mm").starts_with("\"{number}\" isn't a number")
}

test "a thickness is above zero" {
  expect complaint("thickness={each("0", "-5")}mm") == "thickness must be above 0"
}
