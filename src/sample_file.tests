// A wall file for the tests to change, and the helpers that the tests of reading one share.
import unicode
import ./fields { Field }
import ./wall { Layer }
import ./wall_file { parse }

pub const sample = """
  # A comment, and then a blank line.

  indoor temperature=20 humidity=50% surface-resistance=0.13
  outdoor temperature=-5 humidity=80.5% surface-resistance=0
  solid Mineral  wool thickness=100mm conductivity=0.04 mu=1.5  # a batt
  gap Cavity thickness=50mm resistance=0.18
  solid Brick sd=1m conductivity=0.77 thickness=102.5mm
  saturation 20 2337
  saturation -5 401
  """

// Returns what's wrong with the file, after the line's number if it has one, or else "nothing".
pub fn complaint(file: Str) -> Text {
  _ = parse(file) catch e {
    return if e.line is some(line) { "{line}: {e.message}" } else { e.message }
  }

  "nothing"
}

// The sample, with these lines above it, from line 1.
pub fn above_sample(lines: Str) -> Text { "{lines}\n{sample}" }

const materials = """
  material gypsum thickness=12.5mm conductivity=0.25 mu=8
  material wool conductivity=0.04 mu=1
  material foil thickness=0.2mm conductivity=0.33 sd=50m
  material foil-faced resistance=0.44
  """

// The sample, with the materials above it and these lines, from line 14, after its own layers.
pub fn with_materials(lines: Str) -> Text { "{materials}\n{sample}\n{lines}" }

pub fn added_layers(lines: Str) -> List<Layer> { copy parse(with_materials(lines)).layers[3..] }

// Unicode's line breaks are all of its white space that isn't a space or a tab.
pub fn is_line_break(c: Char) -> Bool {
  c.is_space() and c != '\t' and unicode.category(c) != :space_separator
}

// Returns every choice among a layer's five values, from none of them to all.
pub fn every_mix() -> List<List<Field>> {
  var mixes: List<List<Field>> = [[]]
  for field in [Field.thickness, :conductivity, :resistance, :mu, :sd] {
    mixes.append(mixes.map(mix => mix + [field]))
  }

  mixes
}

pub fn has_mu_and_sd(mix: [Field]) -> Bool { mix.has(:mu) and mix.has(:sd) }

// Returns the mixes that a material may have.
pub fn material_mixes() -> List<List<Field>> {
  every_mix().filter(mix => not mix.is_empty() and not has_mu_and_sd(mix))
}

// Each value has the digits, so that it shows where it came from.
pub fn values_for(mix: [Field], digits: Int) -> List<Text> {
  mix.map(field => match field {
    :thickness => "thickness={digits}1mm"
    :conductivity => "conductivity=0.{digits}2"
    :resistance => "resistance=0.{digits}3"
    :mu => "mu={digits}4"
    :sd => "sd={digits}5m"
    else => panic("a layer has no other values")
  })
}

expect every_mix().size == 32 and material_mixes().size == 23
