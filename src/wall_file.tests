// Tests a file's layout, its airs and its table. Its other lines are tested in layer_lines.tests,
// layer_names.tests, materials.tests and seasons.tests.
import ./sample_file { complaint, is_line_break, sample }

test "a wall file is read, whatever its line endings" {
  expect parse(each("", "\u{feff}") + sample.replace("\n", each("\n", "\r\n", "\r"))) == Wall {
    indoor: Air { temperature: 20, humidity: 50 },
    outdoor: Air { temperature: -5, humidity: 80.5 },
    surfaces: SurfaceResistances { inner: 0.13, outer: 0 },
    layers: [
      Layer { name: "Mineral wool", thickness: 100, thermal: :solid(0.04), vapor: :factor(1.5) },
      Layer { name: "Cavity", thickness: 50, thermal: :gap(0.18), vapor: :factor(1) },
      Layer { name: "Brick", thickness: 102.5, thermal: :solid(0.77), vapor: :stated(1) },
    ],
    saturation: Table([
      Row { temperature: -5, pressure: 401 },
      Row { temperature: 20, pressure: 2337 },
    ]),
  }
}

test "a comment that ends with a lone carriage return doesn't swallow the next layer" {
  expect parse(sample.replace("a batt\n", "a batt\r")) == parse(sample)
}

// Unicode has no white space beyond U+3000.
test "a comment ends at every kind of line break, and at no other character" {
  for code in 0..=0x3000 {
    c = Char.of(u32(code)) else panic("surrogates come later")
    layers = parse(sample.replace("a batt\n", "a batt{c}")).layers
    expect layers.size == if is_line_break(c) { 3 } else { 2 }
  }
}

test "a mistake has the same line number, whatever the line endings" {
  text = sample.replace("gap", "air").replace("\n", each("\n", "\r\n", "\r"))
  expect parse(text) fails InvalidWall { line: 6, .. }
}

test "leaving out any value, or any letter of its key, rejects the wall" {
  values = sample.words().filter(word => word.has('='))
  expect values.size == 14
  for value in values {
    expect complaint(sample.replace(value, "")) != "nothing"
    for at in 0..=value.find_or_end('=') {
      expect complaint(sample.replace(value, "{value[..at]}{value[at + 1..]}")) != "nothing"
    }
  }
}

test "mistakes in the file as a whole" {
  expect complaint(sample.replace("gap", "air"))
    == `6: a line begins with indoor, outdoor, material, solid, gap, saturation, season or limit, `
      + `not "air"`
  expect parse(sample.replace("solid", "#").replace("gap", "#")) fails InvalidWall {
    line: none,
    message: "the wall has no layers; add a solid or a gap line",
  }

  expect parse("") fails InvalidWall { line: none, .. }
}

test "mistakes in the air" {
  expect complaint(sample.replace("50%", each("-1%", "100.1%")))
    == "3: humidity must be from 0% to 100%"
  expect complaint(sample.replace("=0.13", "=-0.13")) == "3: surface-resistance can't be negative"
  expect complaint(sample.replace("outdoor", "indoor")) == "4: there's already an indoor line"
  expect complaint(sample.replace("indoor", "#")) == "there's no indoor line"
  expect complaint(sample.replace("outdoor", "#")) == "there's no outdoor line"
}

test "mistakes in the table" {
  expect complaint(sample.replace("-5 401", "-5"))
    == "9: expected a temperature and a pressure, as in saturation 20 2337"
  expect complaint(sample.replace("-5 401", "-5 0")) == "9: a saturation pressure must be above 0"
  expect complaint(sample.replace("2337", "0")).starts_with("8: saturation pressures are in Pa")
  expect complaint(sample.replace("2337", "2.337"))
    == "8: saturation pressures are in Pa, and 2.337 is too low for 20 °C; "
      + "water has 611 Pa at 0 °C, so check that the table isn't in hPa or kPa"
  expect complaint(sample.replace("-5 401", "-300 1")) == "9: -300 °C is below absolute zero"
  expect complaint(sample.replace("-5 401", "20 401")) == "the saturation table gives 20 °C twice"
  expect complaint(sample.replace("2337", "233"))
    == "saturation pressure rises with temperature, but the table's falls from -5 °C to 20 °C"
  expect complaint(sample.replace("saturation 20", "#")).starts_with("the table needs at least two")
}

test "the table has to reach the air on both sides" {
  table_range = "the saturation table runs from -5 °C to 20 °C, but it has to cover the"
  expect complaint(sample.replace("=20 ", "=20.1 ")) == "{table_range} indoor air at 20.1 °C"
  expect complaint(sample.replace("=-5 ", "=-11 ")) == "{table_range} outdoor air at -11 °C"
}

test "a row is read exactly when it's below freezing or has at least 100 Pa" (
  degrees: Figure,
  pascals: Positive,
) {
  temperatures: List<Figure> = [max(degrees, absolute_zero), -0.000000001, 0, 0.000000001]
  pressures: List<Positive> = [pascals, 99.999999999, 100]
  for temperature in temperatures {
    for pressure in pressures {
      (first, second) = (plain(temperature), plain(pressure))
      if temperature < 0 or pressure >= 100 {
        expect parse_row([first, second]) == Row { temperature, pressure }
      } else {
        expect complaint(sample.replace("20 2337", "{first} {second}"))
          .starts_with("8: saturation pressures are in Pa")
      }
    }
  }
}
