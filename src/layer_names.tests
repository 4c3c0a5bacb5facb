// Tests what a layer's name is checked for.
import unicode
import ./fields { Field }
import ./sample_file {
  added_layers, complaint, every_mix, has_mu_and_sd, is_line_break, material_mixes, sample,
  values_for, with_materials,
}
import ./wall { Kind }

// A value or a material that lacks its =.

test "a gap's value that lacks its = isn't taken for part of its name" {
  joint = each(" ", ":", ": ", "")
  expect complaint(sample.replace("Cavity", "Cavity sd{joint}50m"))
    == "6: sd needs an = before its value, as in sd=2m"
  expect complaint(sample.replace("Cavity", "Cavity Mu{joint}5"))
    == "6: mu needs an = before its value, as in mu=10"
  expect complaint(sample.replace("Cavity", "Cavity conductivity{joint}0.025"))
    .starts_with("6: an air gap can't have a conductivity.")
}

test "a gap's value isn't lost behind a no-break space, a symbol or a misspelled key" {
  name = each("Cavity sd\u{a0}900m", "Cavity μ 9000", "Cavity ds 900m")
  expect complaint(sample.replace("Cavity", name)) != "nothing"
}

test "a gap's name can't hide a value, whatever sets its key apart" (c: Char) {
  // These would start another word, a field, a comment or a line.
  if unicode.is_letter(c) or unicode.is_digit(c) or c is '=' | '#' or is_line_break(c) { return }

  for (key, explanation) in [
    ("sd", "6: sd needs an ="),
    ("MU", "6: mu needs an ="),
    ("μ", "6: mu needs an ="),
    ("\u{b5}", "6: mu needs an ="),  // the micro sign, which keyboards have
    ("Conductivity", "6: an air gap can't have a conductivity."),
    ("λ", "6: an air gap can't have a conductivity."),
  ] {
    expect complaint(sample.replace("Cavity", "Cavity{c}{key}{c}5")).starts_with(explanation)
  }
}

test "a name may have numbers and such words in it" {
  expect complaint(
    sample.replace("Cavity", each("Cavity 2", "Mullion 50", "Low conductivity cavity", "Gap SD"))
  ) == "nothing"
  expect complaint(sample.replace("Brick", "Membrane SD 5")) == "nothing"
}

test "a material never stands in for a value that lacks its =" {
  joint = each(" ", ":", ": ", "", "\u{a0}")
  for (layer, key, rest, field) in [
    ("solid Sheathing", "thickness", "15mm material=gypsum", Field.thickness),
    ("solid Sheathing", "Conductivity", "0.3 material=gypsum", :conductivity),
    ("solid", "λ", "0.3 material=gypsum", :conductivity),
    ("solid Sheathing", "μ", "4 material=gypsum", :mu),
    ("solid Sheathing", "sd", "4m material=gypsum", :sd),
    ("solid Barrier", "mu", "4 material=foil", :mu),
    ("gap Cavity", "resistance", "0.18 thickness=25mm material=foil-faced", :resistance),
  ] {
    expect complaint(with_materials("{layer} {key}{joint}{rest}"))
      == "14: {field.key} needs an = before its value, as in {field.sample()}"
  }
}

test "a name may have a key and a number if the material doesn't supply that value" {
  line = each(
    "solid Membrane SD 5 material=foil sd=5m",
    "solid Membrane SD 5 material=foil mu=9000",
    "solid Fire resistance 60 material=gypsum",
    "solid Over 50mm battens material=gypsum thickness=12.5mm",
    "material sd2 thickness=1mm conductivity=1 sd=2m\nsolid material=sd2",
  )
  expect complaint(with_materials(line)) == "nothing"
}

test "a gap's material isn't taken for part of its name" {
  values = "thickness=25mm resistance=0.18"
  hidden = "{each("material", "Material")}{each(" ", ": ", "\u{a0}")}{each("wool", "foil-faced")}"
  expect complaint(with_materials("gap Cavity {hidden} {values}"))
    == "14: material needs an = before its value, as in material=wool"
  expect complaint(
    with_materials("gap {each("No material here", "Material woolen", "By wool")} {values}")
  ) == "nothing"
}

// A gap that's entered as a solid.

// Words that a name is drawn from: for a gap, its sort, its place, its size and what fills it.
table NameWord | spelling: Str {
  air          | "air"
  gap          | "Gap"
  cavity       | "cavity"
  void         | "VOID"
  closed       | "closed"
  narrow       | "narrow"
  behind       | "behind"
  between      | "between"
  size         | "50mm"
  brick        | "brick"
  wool         | "wool"
}

type Name = List<NameWord> where it.size <= 4

fn spelled(name: [NameWord], joint: Str) -> Text { name.map(word => word.spelling).join(joint) }

// Its conductivity is one that's often given to air, but isn't enough to give it away.
const airy_values = "thickness=50mm conductivity=0.03 mu=1"

fn is_told_about_gaps(lines: Str) -> Bool {
  complaint(with_materials(lines)).contains(
    "Heat also crosses a gap by radiation and moving air, so thickness divided by conductivity "
      + "would overstate its insulation."
  )
}

test "a gap that's entered as a solid is rejected with the reason" {
  gap = "gap Cavity thickness=50mm resistance=0.18"
  by_name = complaint(sample.replace(gap, "solid Cavity thickness=50mm conductivity=0.28 mu=1"))
  by_values =
    complaint(sample.replace(gap, "solid Luftschicht thickness=50mm conductivity=0.025 mu=1"))
  expect by_name.starts_with("6: this solid is named like an air gap")
  expect by_values.starts_with(
    "6: this solid has the conductivity and vapor resistance of still air"
  )
  expect by_name.contains("overstate") and by_values.contains("overstate")
  expect by_values.ends_with("as in resistance=0.18")  // No other name would get it accepted.
}

test "a material doesn't let a gap pass as a solid" {
  expect complaint(
    with_materials("material air-gap conductivity=0.3 mu=1\nsolid thickness=5mm material=air-gap")
  ).starts_with("15: this solid is named like an air gap")
  expect complaint(with_materials("solid Luft thickness=50mm material=wool conductivity=0.025"))
    .starts_with("14: this solid has the conductivity and vapor resistance of still air")
}

test "no solid is named an air gap, whatever else its name says" (
  before: Name,
  after: Name,
  c: Char,
) {
  // These would make another word, a field, a comment or a line.
  if unicode.is_letter(c) or unicode.is_digit(c) or c is '=' | '#' or is_line_break(c) { return }

  for joint in [" ", "-", "{c}", " {c} "] {
    for (air, gap) in [("air", "gap"), ("AIR", "Gap")] {
      name = [spelled(before, joint), air, gap, spelled(after, joint)].join(joint)
      expect is_told_about_gaps("solid {name} {airy_values}")
    }
  }
}

test "a solid's material's name is judged just as its own is" (name: Name, last: NameWord) {
  word = "{spelled(name + [last], each("-", "_"))}-2"  // The sample already has a plain wool.
  is_gap = is_told_about_gaps("solid {word} {airy_values}")
  for (on_material, on_layer) in [
    (airy_values, ""),
    ("conductivity=0.03", "thickness=50mm mu=1"),
    ("mu=5", airy_values),
  ] {
    for own_name in ["", "Behind brick"] {
      lines = "material {word} {on_material}\nsolid {own_name} material={word} {on_layer}"
      expect (lines, is_told_about_gaps(lines)) == (lines, is_gap)
    }
  }
}

// A name can't show what's in a space, so a designer who's only told to make it a gap could take
// real insulation out of the wall.
test "a solid that's rejected for a name is told how to stay a solid, and that works" (
  name: Name,
  last: NameWord,
) {
  word = "{spelled(name + [last], "-")}-2"
  definition = "material {word} {airy_values}"
  lines = each(
    "solid {word} {airy_values}",
    "{definition}\nsolid material={word}",
    "{definition}\nsolid Batt material={word}",
  )
  message = complaint(with_materials(lines))
  if message == "nothing" { return }

  expect message.contains("Enter it as a gap with its own thermal resistance")
  expect message.contains("if the space is filled, or the layer is really solid, keep it a solid")
  expect message.contains("name it, or its material, for what it's made of")
  expect added_layers(lines.replace(word, "Fleece"))[0].thermal == :solid(0.03)
}

test "a solid that's named as a gap is told so, and not about the length in its name" {
  expect is_told_about_gaps("solid Air gap {each("50mm", "0.05m")} material=gypsum")
}

// A length, which could be meant as a thickness or an sd.

type Letter = u8 where 'a' <= it <= 'z'

// Returns names that have a number and then this unit, each with whether that makes a length. The
// character is tried between the two, and straight after them.
fn names_with(unit: Str, c: Char) -> List<(Text, Bool)> {
  var found = List<(Text, Bool)>()
  for (number, spelling) in [("Board 15", Text(unit)), ("Board 2x0.5", unicode.upper(unit))] {
    for joint in ["", " ", "-", "\u{a0}", "\u{202f}", "\u{2011}"] {
      start = "{number}{joint}{spelling}"
      for end in ["", " thick", ")", ",", "-deep", "³"] { found.push(("{start}{end}", true)) }
      for end in ["x", "é", "2", "²", "/s", "&E"] { found.push(("{start}{end}", false)) }
    }

    for joint in ["/", " kg/", " - ", ", ", " (", "x"] {
      found.push(("{number}{joint}{spelling}", false))
    }

    // These would make another unit, a field, a comment or a line.
    if c is 'm' | 'M' | '=' | '#' or is_line_break(c) { continue }

    is_joint = c.is_space() or c is '-' | '‐' | '‑'
    found.push(("{number}{c}{spelling}", is_joint or unicode.is_digit(c)))
    runs_on = unicode.is_letter(c) or unicode.is_digit(c) or c is '²' | '/' | '&'
    found.push(("{number}{spelling}{c}", not runs_on))
  }

  found
}

fn length_message(key: Str) -> Text {
  "15: this layer's name has a length in {if key == "sd" { "m" } else { "mm" }}, but its "
}

test "a gap never gets air's vapor resistance in place of an sd, however its key is spelled" (
  key: List<Letter>,
  meters: u16,
) {
  spelling = key.map(letter => "{Char(letter)}").join("")
  length = "{meters}{each("", ".5")}{each("m", " m")}"
  expect complaint(sample.replace("Cavity", "Cavity {spelling} {length}")) != "nothing"
}

test "a gap's name may have a length in meters once its vapor resistance is given" {
  expect complaint(sample.replace("Cavity", "Cavity 0.05m"))
    .starts_with("6: the length in this gap's name")
  expect complaint(
    sample.replace("Cavity", each("Cavity 0.05m mu=1", "Cavity 0.05m sd=1m", "Cavity 50mm"))
  ) == "nothing"
}

test "a gap with no mu or sd is rejected exactly when its name has a length in m" (c: Char) {
  for unit in ["m", "mm"] {
    for (name, is_length) in names_with(unit, c) {
      expected = if is_length and unit == "m" {
        "6: the length in this gap's name"
      } else {
        "nothing"
      }

      expect (name, complaint(sample.replace("Cavity", name)).starts_with(expected)) == (name, true)
    }
  }
}

test "a layer that takes its values from a material has no length in its name" (c: Char) {
  (unit, key) = each(("mm", "thickness"), ("m", "sd"))
  for (name, is_length) in names_with(unit, c) {
    message = complaint(
      with_materials(
        "material board thickness=15mm conductivity=1 sd=15m\nsolid {name} material=board"
      )
    )
    expected = if is_length { length_message(key) } else { "nothing" }
    expect (name, message.starts_with(expected)) == (name, true)
  }
}

// The name's length is the material's, since it makes no difference if the two agree.
test "a length in a name is rejected exactly when the material gives that value, with two cures" {
  kind = each(Kind.solid, :gap)
  (length, key, cure) = each(("11mm", "thickness", "thickness=3mm"), ("15m", "sd", "sd=3m"))
  forms: List<Field> = if key == "sd" { [:mu, :sd] } else { [:thickness] }
  for material_mix in material_mixes() {
    definition = "material board {values_for(material_mix, 1).join(" ")}"
    for own_mix in every_mix().filter(mix => not has_mu_and_sd(mix)) {
      values = "material=board {values_for(own_mix, 2).join(" ")}"
      if complaint(with_materials("{definition}\n{kind.name} Panel {values}")) != "nothing" {
        continue
      }

      lines = "{definition}\n{kind.name} Panel {length} {values}"
      message = complaint(with_materials(lines))
      if own_mix.any(field => forms.has(field)) {
        expect (lines, message) == (lines, "nothing")
      } else if material_mix.any(field => forms.has(field)) {
        expect message.starts_with(length_message(key))
        expect message.contains("give {key} on this line")
        expect message.ends_with("or take the length out of the name")
        expect complaint(with_materials("{lines} {cure}")) == "nothing"
      } else {
        expect message.starts_with("15: the length in this gap's name")
      }
    }
  }
}
