import random
import unicode
import ./wall { Kind }

const sample = """
  # A comment, and then a blank line.

  indoor temperature=20 humidity=50% surface-resistance=0.13
  outdoor temperature=-5 humidity=80.5% surface-resistance=0
  solid Mineral  wool thickness=100mm conductivity=0.04 mu=1.5  # a batt
  gap Cavity thickness=50mm resistance=0.18
  solid Brick sd=1m conductivity=0.77 thickness=102.5mm
  saturation 20 2337
  saturation -5 401
  """

type Letter = u8 where 'a' <= it <= 'z'

// Returns what's wrong with the file, after the line's number if it has one, or else "nothing".
fn complaint(file: Str) -> Text {
  _ = parse(file) catch e {
    return if e.line is some(line) { "{line}: {e.message}" } else { e.message }
  }

  "nothing"
}

test "a wall file is read, whatever its line endings" {
  expect parse(each("", "\u{feff}") + sample.replace("\n", each("\n", "\r\n", "\r"))) == Wall {
    indoor: Air { temperature: 20, humidity: 50, surface_resistance: 0.13 },
    outdoor: Air { temperature: -5, humidity: 80.5, surface_resistance: 0 },
    layers: [
      Layer { name: "Mineral wool", thickness: 100, thermal: :solid(0.04), vapor: :factor(1.5) },
      Layer { name: "Cavity", thickness: 50, thermal: :gap(0.18), vapor: :factor(1) },
      Layer { name: "Brick", thickness: 102.5, thermal: :solid(0.77), vapor: :stated(1) },
    ],
    saturation: Table([
      Row { temperature: -5, pressure: 401 },
      Row { temperature: 20, pressure: 2337 },
    ]),
  }
}

test "a comment that ends with a lone carriage return doesn't swallow the next layer" {
  expect parse(sample.replace("a batt\n", "a batt\r")) == parse(sample)
}

// Unicode's line breaks are all of its white space that isn't a space or a tab.
fn is_line_break(c: Char) -> Bool {
  c.is_space() and c != '\t' and unicode.category(c) != :space_separator
}

// Unicode has no white space beyond U+3000.
test "a comment ends at every kind of line break, and at no other character" {
  for code in 0..=0x3000 {
    c = Char.of(u32(code)) else panic("surrogates come later")
    layers = parse(sample.replace("a batt\n", "a batt{c}")).layers
    expect layers.size == if is_line_break(c) { 3 } else { 2 }
  }
}

test "a mistake has the same line number, whatever the line endings" {
  text = sample.replace("gap", "air").replace("\n", each("\n", "\r\n", "\r"))
  expect parse(text) fails InvalidWall { line: 6, .. }
}

test "a gap with a conductivity is rejected with the reason, even if it has a resistance too" {
  message = complaint(
    sample.replace("resistance=0.18", each("conductivity=0.025", "resistance=2 conductivity=0.025"))
  )
  expect message.starts_with("6: an air gap can't have a conductivity.")
  expect message.contains("radiation and moving air") and message.contains("overstate")
}

test "a gap with a conductivity of 0 is told that it can't have one" {
  expect complaint(sample.replace("resistance=0.18", "conductivity=0"))
    .starts_with("6: an air gap can't have a conductivity.")
}

test "a gap is told why it can't have a conductivity, however that's written" (figure: Figure) {
  key = each("conductivity", "Conductivity", "λ")
  value = each("{figure}", "{figure}W/mK", "0,025", "")
  others = each("", "resistance=0.18", "resistance=0", "colour=red")
  expect complaint(sample.replace("resistance=0.18", "{others} {key}={value}"))
    .starts_with("6: an air gap can't have a conductivity.")
}

test "a gap that's entered as a solid is rejected with the reason" {
  gap = "gap Cavity thickness=50mm resistance=0.18"
  by_name = complaint(sample.replace(gap, "solid Cavity thickness=50mm conductivity=0.28 mu=1"))
  by_values =
    complaint(sample.replace(gap, "solid Luftschicht thickness=50mm conductivity=0.025 mu=1"))
  expect by_name.starts_with("6: this solid is named like an air gap")
  expect by_values.starts_with(
    "6: this solid has the conductivity and vapor resistance of still air"
  )
  expect by_name.contains("overstate") and by_values.contains("overstate")
  expect by_values.ends_with("as in resistance=0.18")  // No other name would get it accepted.
}

test "a gap's value that lacks its = isn't taken for part of its name" {
  joint = each(" ", ":", ": ", "")
  expect complaint(sample.replace("Cavity", "Cavity sd{joint}50m"))
    == "6: sd needs an = before its value, as in sd=2m"
  expect complaint(sample.replace("Cavity", "Cavity Mu{joint}5"))
    == "6: mu needs an = before its value, as in mu=10"
  expect complaint(sample.replace("Cavity", "Cavity conductivity{joint}0.025"))
    .starts_with("6: an air gap can't have a conductivity.")
}

test "a gap's value isn't lost behind a no-break space, a symbol or a misspelled key" {
  name = each("Cavity sd\u{a0}900m", "Cavity μ 9000", "Cavity ds 900m")
  expect complaint(sample.replace("Cavity", name)) != "nothing"
}

test "a gap's name can't hide a value, whatever sets its key apart" (c: Char) {
  // These would start another word, a field, a comment or a line.
  if unicode.is_letter(c) or unicode.is_digit(c) or c is '=' | '#' or is_line_break(c) { return }

  for (key, explanation) in [
    ("sd", "6: sd needs an ="),
    ("MU", "6: mu needs an ="),
    ("μ", "6: mu needs an ="),
    ("\u{b5}", "6: mu needs an ="),  // the micro sign, which keyboards have
    ("Conductivity", "6: an air gap can't have a conductivity."),
    ("λ", "6: an air gap can't have a conductivity."),
  ] {
    expect complaint(sample.replace("Cavity", "Cavity{c}{key}{c}5")).starts_with(explanation)
  }
}

test "a gap never gets air's vapor resistance in place of an sd, however its key is spelled" (
  key: List<Letter>,
  meters: u16,
) {
  spelling = key.map(letter => "{Char(letter)}").join("")
  length = "{meters}{each("", ".5")}{each("m", " m")}"
  expect complaint(sample.replace("Cavity", "Cavity {spelling} {length}")) != "nothing"
}

test "a gap's name may have a length in meters once its vapor resistance is given" {
  expect complaint(sample.replace("Cavity", "Cavity 0.05m"))
    .starts_with("6: the length in this gap's name")
  expect complaint(
    sample.replace("Cavity", each("Cavity 0.05m mu=1", "Cavity 0.05m sd=1m", "Cavity 50mm"))
  ) == "nothing"
}

test "a name may have numbers and such words in it" {
  expect complaint(
    sample.replace("Cavity", each("Cavity 2", "Mullion 50", "Low conductivity cavity", "Gap SD"))
  ) == "nothing"
  expect complaint(sample.replace("Brick", "Membrane SD 5")) == "nothing"
}

test "leaving out any value, or any letter of its key, rejects the wall" {
  values = sample.words().filter(word => word.has('='))
  expect values.size == 14
  for value in values {
    expect complaint(sample.replace(value, "")) != "nothing"
    for at in 0..=value.find_or_end('=') {
      expect complaint(sample.replace(value, "{value[..at]}{value[at + 1..]}")) != "nothing"
    }
  }
}

test "mistakes in a layer" {
  expect complaint(sample.replace("resistance=0.18", ""))
    == "6: an air gap needs its own thermal resistance, as in resistance=0.18"
  expect complaint(sample.replace("resistance=0.18", "resistance=0"))
    == "6: resistance must be above 0"
  expect complaint(sample.replace("conductivity=0.04", ""))
    == "5: a solid needs a conductivity, as in conductivity=0.04"
  expect complaint(sample.replace("conductivity=0.04", "conductivity=0"))
    == "5: conductivity must be above 0"
  expect complaint(sample.replace("conductivity=0.04", "resistance=2.5"))
    == "5: a solid takes a conductivity, and only a gap takes a resistance"
  expect complaint(sample.replace("mu=1.5", ""))
    == "5: a solid needs a vapor resistance, as in mu=10 or sd=2m"
  expect complaint(sample.replace("mu=1.5", "mu=1.5 sd=1m")) == "5: give mu or sd, but not both"
  expect complaint(sample.replace("thickness=50mm resistance=0.18", ""))
    == "6: an air gap needs its own thermal resistance, as in resistance=0.18"
  expect complaint(sample.replace("Cavity", "")) == "6: a gap needs a name before its values"
}

test "mistakes in the air" {
  expect complaint(sample.replace("50%", each("-1%", "100.1%")))
    == "3: humidity must be from 0% to 100%"
  expect complaint(sample.replace("=0.13", "=-0.13")) == "3: surface-resistance can't be negative"
  expect complaint(sample.replace("outdoor", "indoor")) == "4: there's already an indoor line"
  expect complaint(sample.replace("indoor", "#")) == "there's no indoor line"
  expect complaint(sample.replace("outdoor", "#")) == "there's no outdoor line"
}

test "mistakes in the table" {
  expect complaint(sample.replace("-5 401", "-5"))
    == "9: expected a temperature and a pressure, as in saturation 20 2337"
  expect complaint(sample.replace("-5 401", "-5 0")) == "9: a saturation pressure must be above 0"
  expect complaint(sample.replace("2337", "0")).starts_with("8: saturation pressures are in Pa")
  expect complaint(sample.replace("2337", "2.337"))
    == "8: saturation pressures are in Pa, and 2.337 is too low for 20 °C; "
      + "water has 611 Pa at 0 °C, so check that the table isn't in hPa or kPa"
  expect complaint(sample.replace("-5 401", "-300 1")) == "9: -300 °C is below absolute zero"
  expect complaint(sample.replace("-5 401", "20 401")) == "the saturation table gives 20 °C twice"
  expect complaint(sample.replace("2337", "233"))
    == "saturation pressure rises with temperature, but the table's falls from -5 °C to 20 °C"
  expect complaint(sample.replace("saturation 20", "#")).starts_with("the table needs at least two")
}

test "mistakes in the file as a whole" {
  expect complaint(sample.replace("gap", "air"))
    == `6: a line begins with indoor, outdoor, material, solid, gap, saturation, season or limit, `
      + `not "air"`
  expect parse(sample.replace("solid", "#").replace("gap", "#")) fails InvalidWall {
    line: none,
    message: "the wall has no layers; add a solid or a gap line",
  }

  expect parse("") fails InvalidWall { line: none, .. }
}

const year_lines = """
  season Early  winter days=100 indoor=19.5 indoor-humidity=45% outdoor=-4 outdoor-humidity=85%
  season Rest outdoor-humidity=70% outdoor=12 indoor-humidity=55% indoor=18 days=265
  limit water=172.8g
  """

const year_sample = "{sample}\n{year_lines}"

test "seasons are read in order, with the limit" {
  expect parse(year_sample) == Wall {
    ..parse(sample),
    seasons: [
      Season {
        name: "Early winter",
        days: 100,
        indoor: Weather { temperature: 19.5, humidity: 45 },
        outdoor: Weather { temperature: -4, humidity: 85 },
      },
      Season {
        name: "Rest",
        days: 265,
        indoor: Weather { temperature: 18, humidity: 55 },
        outdoor: Weather { temperature: 12, humidity: 70 },
      },
    ],
    water_limit: 172.8,
  }
}

test "a wall may have seasons without a limit, or a limit without seasons" {
  expect complaint(year_sample.replace(each("limit", "season"), "#")) == "nothing"
}

test "leaving out any value of a season or the limit, or any letter of its key, rejects the wall" {
  values = year_lines.words().filter(word => word.has('='))
  expect values.size == 11
  for value in values {
    expect complaint(year_sample.replace(value, "")) != "nothing"
    for at in 0..=value.find_or_end('=') {
      expect complaint(year_sample.replace(value, "{value[..at]}{value[at + 1..]}")) != "nothing"
    }
  }
}

test "days are whole, above 0, and make up a year" {
  rule = "the seasons' days must be whole, above 0, and total 365 or 366"
  expect complaint(year_sample.replace("days=100", each("days=101", "days=100.0"))) == "nothing"
  expect complaint(year_sample.replace("days=100", each("days=0", "days=-1", "days=100.5")))
    == "10: {rule}"
  expect complaint(year_sample.replace("days=100", "days=99")) == "{rule}, but they total 364"
  expect complaint(year_sample.replace("days=100", "days=102")) == "{rule}, but they total 367"
  expect complaint(year_sample.replace("days=100", "days=9000000000"))
    == "{rule}, but they total 9000000265"
}

test "the table has to cover each season's airs" {
  table_range = "the saturation table runs from -5 °C to 20 °C, but it has to cover the"
  expect complaint(year_sample.replace(each("=18 ", "=12 "), each("=20 ", "=-5 "))) == "nothing"
  expect complaint(year_sample.replace("indoor=18", "indoor=20.1"))
    == "{table_range} indoor air at 20.1 °C in Rest"
  expect complaint(year_sample.replace("outdoor=-4", "outdoor=-6"))
    == "{table_range} outdoor air at -6 °C in Early winter"
}

test "mistakes in a season" {
  expect complaint(year_sample.replace("Rest", "")) == "11: a season needs a name before its values"
  expect complaint(year_sample.replace("45%", "101%"))
    == "10: indoor-humidity must be from 0% to 100%"
  expect complaint(year_sample.replace("85%", "-1%"))
    == "10: outdoor-humidity must be from 0% to 100%"
  expect complaint(year_sample.replace("85%", "0.85"))
    == "10: outdoor-humidity needs its unit, as in outdoor-humidity=80%"
}

test "mistakes in the limit" {
  expect complaint(year_sample.replace("172.8g", "0g")) == "nothing"
  expect complaint(year_sample.replace("172.8g", "-1g")) == "12: water can't be negative"
  expect complaint(year_sample.replace("172.8g", "0.5"))
    == "12: water needs its unit, as in water=500g"
  expect complaint(year_sample.replace("172.8g", "0.5kg")).starts_with(`12: "0.5k" isn't a number`)
  expect complaint(year_sample.replace("172.8g", "1g\nlimit water=1g"))
    == "13: there's already a limit line"
}

fn above_sample(lines: Str) -> Text { "{lines}\n{sample}" }

test "a material that isn't used changes nothing, wherever it is" {
  values = each(
    "thickness=12.5mm",
    "sd=2m resistance=0.44",
    "thickness=1mm conductivity=0.025 resistance=0.18 mu=1",
  )
  line = "material {each("Brick", "foil-faced", "material", "煉瓦")} {values}"
  expect parse("{each("", "\u{feff}")}{line}\n{sample}") == parse(sample)
  expect parse("{sample}\n{line}") == parse(sample)
}

test "a material has a name of one word, and at least one value" {
  expect complaint(above_sample(each("material", "material mu=1")))
    == "1: a material needs a name before its values"
  expect complaint(
    above_sample(each("material rock wool mu=1", "material wool mu 1 thickness=5mm"))
  ) == "1: a material's name is one word, and each value after it needs an ="
  expect complaint(above_sample("material wool  # mu=1"))
    == "1: a material needs at least one value, as in mu=10"
}

test "a material's values are checked, even if it isn't used" {
  for field in [Field.thickness, :conductivity, :resistance, :mu, :sd] {
    for number in ["0", "-1"] {
      expect complaint(above_sample("material foam {field.key}={number}{field.unit}"))
        == "1: {field.key} must be above 0"
    }
  }

  expect complaint(above_sample("material foam mu=1 sd=1m")) == "1: give mu or sd, but not both"
  expect complaint(above_sample("material foam mu=1 mu=1")) == "1: mu is given twice"
  expect complaint(above_sample("material foam sd=1")) == "1: sd needs its unit, as in sd=2m"
  expect complaint(above_sample("material foam mu=1,5")).starts_with(`1: "1,5" isn't a number`)
}

test "a material can't name another" {
  expect complaint(above_sample("material wool mu=1\nmaterial batt thickness=5mm material=wool"))
    == `2: "material" isn't known here; use thickness, conductivity, resistance, mu, sd`
}

test "a material can't be defined twice, but capitals make another name" {
  expect complaint(
    above_sample("material wool mu=1\nmaterial wool {each("mu=1", "thickness=5mm")}")
  ) == `2: there's already a material named "wool"`
  expect complaint(above_sample("material wool mu=1\nmaterial Wool mu=1")) == "nothing"
}

const materials = """
  material gypsum thickness=12.5mm conductivity=0.25 mu=8
  material wool conductivity=0.04 mu=1
  material foil thickness=0.2mm conductivity=0.33 sd=50m
  material foil-faced resistance=0.44
  """

// The sample, with the materials above it and these lines, from line 14, after its own layers.
fn with_materials(lines: Str) -> Text { "{materials}\n{sample}\n{lines}" }

fn added_layers(lines: Str) -> List<Layer> { copy parse(with_materials(lines)).layers[3..] }

test "a layer takes the values that it doesn't give, and the name if it has none" {
  expect added_layers("""
    solid material=gypsum
    solid Over studs thickness=50mm material=wool conductivity=0.035
    gap thickness=25mm material=foil-faced
    """)
    == [
      Layer { name: "gypsum", thickness: 12.5, thermal: :solid(0.25), vapor: :factor(8) },
      Layer { name: "Over studs", thickness: 50, thermal: :solid(0.035), vapor: :factor(1) },
      Layer { name: "foil-faced", thickness: 25, thermal: :gap(0.44), vapor: :factor(1) },
    ]
}

test "a layer's mu or sd replaces either, and a material's sd stands whatever the thickness" {
  line = "solid material={each("gypsum", "foil")}"
  expect added_layers("{line} mu=3")[0].vapor == :factor(3)
  expect added_layers("{line} sd=3m")[0].vapor == :stated(3)
  expect complaint(with_materials("{line} mu=3 sd=3m")) == "14: give mu or sd, but not both"
  expect added_layers("solid material=foil thickness=4mm")[0].vapor == :stated(50)
}

test "what one layer replaces changes no other" {
  plain_board = "solid material=gypsum"
  layers = added_layers("""
    {plain_board}
    solid material=gypsum thickness=15mm conductivity=0.3 sd=1m
    {plain_board}
    """)
  expect [layers[0], layers[2]].all(layer => layer == added_layers(plain_board)[0])
}

test "a layer names one material, which is defined above it" {
  expect complaint(with_materials("solid material=Gypsum"))
    == `14: there's no material named "Gypsum" above this line`
  expect complaint(
    with_materials("solid A thickness=1mm conductivity=1 mu=1 material=x\nmaterial x mu=1")
  ) == `14: there's no material named "x" above this line`
  expect complaint(with_materials("solid material=gypsum material={each("gypsum", "wool")}"))
    == "14: material is given twice"
  expect complaint(with_materials("solid material="))
    == `14: expected NAME=VALUE, with no spaces, but found "material="`
  expect complaint(with_materials("solid Board materal=gypsum"))
    == `14: "materal" isn't known here; use thickness, conductivity, resistance, mu, sd, material`
}

test "a layer that still lacks a value, or gives an impossible one, is rejected" {
  expect complaint(with_materials("solid material=wool"))
    == "14: thickness is missing, as in thickness=100mm"
  expect complaint(with_materials("solid material=gypsum mu=0")) == "14: mu must be above 0"
  expect complaint(
    with_materials("material brick conductivity=0.77\nsolid thickness=1mm material=brick")
  ) == "15: a solid needs a vapor resistance, as in mu=10 or sd=2m"
}

test "a gap can't get a conductivity from its material, nor a solid a resistance" {
  expect complaint(
    with_materials("gap Cavity material=gypsum {each("", "resistance=0.18", "resistance=0")}")
  ).starts_with("14: an air gap can't have a conductivity. Heat also crosses")
  expect complaint(with_materials("solid thickness=1mm conductivity=1 mu=1 material=foil-faced"))
    == "14: a solid takes a conductivity, and only a gap takes a resistance"
}

test "a material doesn't let a gap pass as a solid" {
  expect complaint(
    with_materials("material air-gap conductivity=0.3 mu=1\nsolid thickness=5mm material=air-gap")
  ).starts_with("15: this solid is named like an air gap")
  expect complaint(with_materials("solid Luft thickness=50mm material=wool conductivity=0.025"))
    .starts_with("14: this solid has the conductivity and vapor resistance of still air")
}

test "a material never stands in for a value that lacks its =" {
  joint = each(" ", ":", ": ", "", "\u{a0}")
  for (layer, key, rest, field) in [
    ("solid Sheathing", "thickness", "15mm material=gypsum", Field.thickness),
    ("solid Sheathing", "Conductivity", "0.3 material=gypsum", :conductivity),
    ("solid", "λ", "0.3 material=gypsum", :conductivity),
    ("solid Sheathing", "μ", "4 material=gypsum", :mu),
    ("solid Sheathing", "sd", "4m material=gypsum", :sd),
    ("solid Barrier", "mu", "4 material=foil", :mu),
    ("gap Cavity", "resistance", "0.18 thickness=25mm material=foil-faced", :resistance),
  ] {
    expect complaint(with_materials("{layer} {key}{joint}{rest}"))
      == "14: {field.key} needs an = before its value, as in {field.sample()}"
  }
}

test "a name may have a key and a number if the material doesn't supply that value" {
  line = each(
    "solid Membrane SD 5 material=foil sd=5m",
    "solid Membrane SD 5 material=foil mu=9000",
    "solid Fire resistance 60 material=gypsum",
    "solid Over 50mm battens material=gypsum thickness=12.5mm",
    "material sd2 thickness=1mm conductivity=1 sd=2m\nsolid material=sd2",
  )
  expect complaint(with_materials(line)) == "nothing"
}

test "a gap's material isn't taken for part of its name" {
  values = "thickness=25mm resistance=0.18"
  hidden = "{each("material", "Material")}{each(" ", ": ", "\u{a0}")}{each("wool", "foil-faced")}"
  expect complaint(with_materials("gap Cavity {hidden} {values}"))
    == "14: material needs an = before its value, as in material=wool"
  expect complaint(
    with_materials("gap {each("No material here", "Material woolen", "By wool")} {values}")
  ) == "nothing"
}

// A plain model of materials, which writes their values out on the layer's line.
fn written_out(own: [Text], material: [Text]) -> Text {
  has_vapor = own.any(word => word.starts_with("mu=") or word.starts_with("sd="))
  taken = material.filter(word => {
    key = word.cut('=').0
    if key == "mu" or key == "sd" { not has_vapor } else { not own.any(it => it.cut('=').0 == key) }
  })

  "{own.join(" ")} {taken.join(" ")}"
}

// Returns every choice among a layer's five values, from none of them to all.
fn every_mix() -> List<List<Field>> {
  var mixes: List<List<Field>> = [[]]
  for field in [Field.thickness, :conductivity, :resistance, :mu, :sd] {
    mixes.append(mixes.map(mix => mix + [field]))
  }

  mixes
}

fn has_mu_and_sd(mix: [Field]) -> Bool { mix.has(:mu) and mix.has(:sd) }

// Returns the mixes that a material may have.
fn material_mixes() -> List<List<Field>> {
  every_mix().filter(mix => not mix.is_empty() and not has_mu_and_sd(mix))
}

// Each value has the digits, so that it shows where it came from.
fn values_for(mix: [Field], digits: Int) -> List<Text> {
  mix.map(field => match field {
    :thickness => "thickness={digits}1mm"
    :conductivity => "conductivity=0.{digits}2"
    :resistance => "resistance=0.{digits}3"
    :mu => "mu={digits}4"
    :sd => "sd={digits}5m"
    else => panic("a layer has no other values")
  })
}

expect every_mix().size == 32 and material_mixes().size == 23

// Both reports are made from the wall alone, so equal walls get equal reports.
test "every mix of values gives the wall, or the mistake, that writing them out does" {
  kind = each("solid", "gap")
  material_name = each("board", "cavity", "sd5")
  own_name = each("", "Own name")
  name = if own_name.is_empty() { material_name } else { own_name }
  for material_mix in material_mixes() {
    material = values_for(material_mix, 1)
    definition = "material {material_name} {material.join(" ")}"
    for own_mix in every_mix() {
      own = values_for(own_mix, 2)
      short = "{definition}\n{kind} {own_name} material={material_name} {own.join(" ")}"
      long = "\n{kind} {name} {written_out(own, material)}"
      problem = complaint(above_sample(long))

      // Writing the values out loses the material's name, which is judged too.
      if problem == "nothing" and kind == "solid" and material_name == "cavity" {
        expect complaint(above_sample(short))
          .starts_with("2: this solid has a material that's named like an air gap")
        continue
      }

      expect (short, complaint(above_sample(short))) == (short, problem)
      if problem == "nothing" {
        expect parse(above_sample(short)) == parse(above_sample(long))
      }
    }
  }
}

test "layers that share materials are each as if written out" (seed: u64) {
  var rng = random.new(seed), short = Text(sample), long = Text(sample)
  var defined = List<(Kind, List<Text>)>()
  for step in 1..=20 {
    is_new = defined.is_empty() or rng.below(4) == 0
    if is_new {
      kind: Kind = if rng.below(3) == 0 { :gap } else { :solid }
      values = values_for(thermal_fields(kind) + [vapor_fields[rng.below(2)]], step + 30)
      short.add("\nmaterial m{defined.size} {values.join(" ")}")
      defined.push((kind, values))
    } else {
      index = rng.below(defined.size)
      (kind, material) = defined[index]
      var own_mix = thermal_fields(kind).filter(_ => rng.below(2) == 0)
      if rng.below(3) > 0 { own_mix.push(vapor_fields[rng.below(2)]) }
      own = values_for(own_mix, step + 30)
      short.add("\n{kind.name} {own.join(" ")} material=m{index}")
      long.add("\n{kind.name} m{index} {written_out(own, material)}")
    }
  }

  expect parse(short) == parse(long)
}

// A thickness, and the conductivity or resistance that suits the kind.
fn thermal_fields(kind: Kind) -> List<Field> {
  [:thickness, if kind is :solid { :conductivity } else { :resistance }]
}

const vapor_fields: List<Field> = [:mu, :sd]

// Words that a name is drawn from: for a gap, its sort, its place, its size and what fills it.
table NameWord | spelling: Str {
  air          | "air"
  gap          | "Gap"
  cavity       | "cavity"
  void         | "VOID"
  closed       | "closed"
  narrow       | "narrow"
  behind       | "behind"
  between      | "between"
  size         | "50mm"
  brick        | "brick"
  wool         | "wool"
}

type Name = List<NameWord> where it.size <= 4

fn spelled(name: [NameWord], joint: Str) -> Text { name.map(word => word.spelling).join(joint) }

// Its conductivity is one that's often given to air, but isn't enough to give it away.
const airy_values = "thickness=50mm conductivity=0.03 mu=1"

fn is_told_about_gaps(lines: Str) -> Bool {
  complaint(with_materials(lines)).contains(
    "Heat also crosses a gap by radiation and moving air, so thickness divided by conductivity "
      + "would overstate its insulation."
  )
}

test "no solid is named an air gap, whatever else its name says" (
  before: Name,
  after: Name,
  c: Char,
) {
  // These would make another word, a field, a comment or a line.
  if unicode.is_letter(c) or unicode.is_digit(c) or c is '=' | '#' or is_line_break(c) { return }

  for joint in [" ", "-", "{c}", " {c} "] {
    for (air, gap) in [("air", "gap"), ("AIR", "Gap")] {
      name = [spelled(before, joint), air, gap, spelled(after, joint)].join(joint)
      expect is_told_about_gaps("solid {name} {airy_values}")
    }
  }
}

test "a solid's material's name is judged just as its own is" (name: Name, last: NameWord) {
  word = "{spelled(name + [last], each("-", "_"))}-2"  // The sample already has a plain wool.
  is_gap = is_told_about_gaps("solid {word} {airy_values}")
  for (on_material, on_layer) in [
    (airy_values, ""),
    ("conductivity=0.03", "thickness=50mm mu=1"),
    ("mu=5", airy_values),
  ] {
    for own_name in ["", "Behind brick"] {
      lines = "material {word} {on_material}\nsolid {own_name} material={word} {on_layer}"
      expect (lines, is_told_about_gaps(lines)) == (lines, is_gap)
    }
  }
}

// A name can't show what's in a space, so a designer who's only told to make it a gap could take
// real insulation out of the wall.
test "a solid that's rejected for a name is told how to stay a solid, and that works" (
  name: Name,
  last: NameWord,
) {
  word = "{spelled(name + [last], "-")}-2"
  definition = "material {word} {airy_values}"
  lines = each(
    "solid {word} {airy_values}",
    "{definition}\nsolid material={word}",
    "{definition}\nsolid Batt material={word}",
  )
  message = complaint(with_materials(lines))
  if message == "nothing" { return }

  expect message.contains("Enter it as a gap with its own thermal resistance")
  expect message.contains("if the space is filled, or the layer is really solid, keep it a solid")
  expect message.contains("name it, or its material, for what it's made of")
  expect added_layers(lines.replace(word, "Fleece"))[0].thermal == :solid(0.03)
}

test "a row is read exactly when it's below freezing or has at least 100 Pa" (
  degrees: Figure,
  pascals: Positive,
) {
  temperatures: List<Figure> = [max(degrees, absolute_zero), -0.000000001, 0, 0.000000001]
  pressures: List<Positive> = [pascals, 99.999999999, 100]
  for temperature in temperatures {
    for pressure in pressures {
      (first, second) = (plain(temperature), plain(pressure))
      if temperature < 0 or pressure >= 100 {
        expect parse_row([first, second]) == Row { temperature, pressure }
      } else {
        expect complaint(sample.replace("20 2337", "{first} {second}"))
          .starts_with("8: saturation pressures are in Pa")
      }
    }
  }
}

// Returns names that have a number and then this unit, each with whether that makes a length. The
// character is tried between the two, and straight after them.
fn names_with(unit: Str, c: Char) -> List<(Text, Bool)> {
  var found = List<(Text, Bool)>()
  for (number, spelling) in [("Board 15", Text(unit)), ("Board 2x0.5", unicode.upper(unit))] {
    for joint in ["", " ", "-", "\u{a0}", "\u{202f}", "\u{2011}"] {
      start = "{number}{joint}{spelling}"
      for end in ["", " thick", ")", ",", "-deep", "³"] { found.push(("{start}{end}", true)) }
      for end in ["x", "é", "2", "²", "/s", "&E"] { found.push(("{start}{end}", false)) }
    }

    for joint in ["/", " kg/", " - ", ", ", " (", "x"] {
      found.push(("{number}{joint}{spelling}", false))
    }

    // These would make another unit, a field, a comment or a line.
    if c is 'm' | 'M' | '=' | '#' or is_line_break(c) { continue }

    is_joint = c.is_space() or c is '-' | '‐' | '‑'
    found.push(("{number}{c}{spelling}", is_joint or unicode.is_digit(c)))
    runs_on = unicode.is_letter(c) or unicode.is_digit(c) or c is '²' | '/' | '&'
    found.push(("{number}{spelling}{c}", not runs_on))
  }

  found
}

test "a gap with no mu or sd is rejected exactly when its name has a length in m" (c: Char) {
  for unit in ["m", "mm"] {
    for (name, is_length) in names_with(unit, c) {
      expected = if is_length and unit == "m" {
        "6: the length in this gap's name"
      } else {
        "nothing"
      }

      expect (name, complaint(sample.replace("Cavity", name)).starts_with(expected)) == (name, true)
    }
  }
}

fn length_message(key: Str) -> Text {
  "15: this layer's name has a length in {if key == "sd" { "m" } else { "mm" }}, but its "
}

test "a layer that takes its values from a material has no length in its name" (c: Char) {
  (unit, key) = each(("mm", "thickness"), ("m", "sd"))
  for (name, is_length) in names_with(unit, c) {
    message = complaint(
      with_materials(
        "material board thickness=15mm conductivity=1 sd=15m\nsolid {name} material=board"
      )
    )
    expected = if is_length { length_message(key) } else { "nothing" }
    expect (name, message.starts_with(expected)) == (name, true)
  }
}

// The name's length is the material's, since it makes no difference if the two agree.
test "a length in a name is rejected exactly when the material gives that value, with two cures" {
  kind = each(Kind.solid, :gap)
  (length, key, cure) = each(("11mm", "thickness", "thickness=3mm"), ("15m", "sd", "sd=3m"))
  forms: List<Field> = if key == "sd" { [:mu, :sd] } else { [:thickness] }
  for material_mix in material_mixes() {
    definition = "material board {values_for(material_mix, 1).join(" ")}"
    for own_mix in every_mix().filter(mix => not has_mu_and_sd(mix)) {
      values = "material=board {values_for(own_mix, 2).join(" ")}"
      if complaint(with_materials("{definition}\n{kind.name} Panel {values}")) != "nothing" {
        continue
      }

      lines = "{definition}\n{kind.name} Panel {length} {values}"
      message = complaint(with_materials(lines))
      if own_mix.any(field => forms.has(field)) {
        expect (lines, message) == (lines, "nothing")
      } else if material_mix.any(field => forms.has(field)) {
        expect message.starts_with(length_message(key))
        expect message.contains("give {key} on this line")
        expect message.ends_with("or take the length out of the name")
        expect complaint(with_materials("{lines} {cure}")) == "nothing"
      } else {
        expect message.starts_with("15: the length in this gap's name")
      }
    }
  }
}

test "a solid that's named as a gap is told so, and not about the length in its name" {
  expect is_told_about_gaps("solid Air gap {each("50mm", "0.05m")} material=gypsum")
}

// Each line mends the mistake that the one before it was told about.
test "a gap's mistakes are reported in order" {
  for (line, message) in [
    ("gap λ 1 sd 2m material foil material=fiol x=1", "there's no material named"),
    ("gap λ 1 sd 2m material foil x=1", "an air gap can't have a conductivity"),
    ("gap sd 2m material foil x=1", "sd needs an ="),
    ("gap 2m material foil x=1", "material needs an ="),
    ("gap 2m x=1", `"x" isn't known here`),
    ("gap 2m resistance=1", "thickness is missing"),
    ("gap 2m resistance=1 thickness=1mm", "the length in this gap's name"),
  ] {
    expect (line, complaint(with_materials(line)).starts_with("14: {message}")) == (line, true)
  }
}

test "a solid's mistakes are reported in order" {
  for (line, message) in [
    ("solid Air gap 5mm λ 1 mu=0 x=1 material=", "expected NAME=VALUE"),
    ("solid Air gap 5mm λ 1 mu=0 x=1 material=gypsum material=wool", `"x" isn't known here`),
    ("solid Air gap 5mm λ 1 mu=0 material=gypsum material=wool x=1", "material is given twice"),
    ("solid Air gap 5mm λ 1 mu=0 material=gypsum", "conductivity needs an ="),
    ("solid Air gap 5mm mu=0 material=gypsum", "mu must be above 0"),
    ("solid Air gap 5mm material=gypsum", "this solid is named like an air gap"),
    ("solid Board 5mm material=gypsum", "this layer's name has a length in mm"),
  ] {
    expect (line, complaint(with_materials(line)).starts_with("14: {message}")) == (line, true)
  }
}
