import ./samples { solid }

fn named(name: Str) -> Layer { Layer { ..solid(50, 0.3, 2), name } }

// The layer names no material.
fn clue_to(layer: Layer) -> Clue? { clue_to_gap(layer, none) }

test "a solid that's named like a gap is one" {
  name = each(
    "Air",
    "AIR GAP",
    "air-space 2",
    "Unventilated cavity (50mm)",
    "Still air layer",
    "Service void",
    "Air\u{a0}gap",
    "Air–gap",
    "“Cavity”",
  )
  expect clue_to(named(name)) == :by_name
}

test "a gap's name is still one with its size in cm, in the plural or with a description" {
  expect clue_to(named(each("Air gap 5cm", "Air gaps", "Closed air gap"))) == :by_name
}

// These come from how drawings and ISO 6946 name gaps, and not from the lists in the code.
const descriptions: List<Text> = [
  "",
  "Closed",
  "Sealed",
  "Enclosed",
  "Empty",
  "Clear",
  "Open",
  "Unfilled",
  "Uninsulated",
  "Air-filled",
  "Drained and vented",
  "Drainage",
  "Ventilation",
  "Rainscreen",
  "Non-ventilated",
  "Slightly ventilated",
  "Well ventilated",
  "Inner",
  "Outer",
  "Vertical",
  "Residual",
  "Dead",
  "25 mm",
]

const nouns: List<Text> = [
  "air gap", "air gaps", "air space", "air spaces", "airspace", "air layer", "air layers",
  "air cavity", "cavity", "cavities", "void", "voids",
]

const endings: List<Text> = [
  "", "2", "B", "no. 2", "50mm", "5 cm", "0.05m", "2 in", "1 inch", "2 inches", "¾\"", "(outer)",
  "(25 mm wide)", "behind the brick", "between battens",
]

test "a gap's name is one however it's described, and only \"air gap\" outweighs a filling" {
  for description in descriptions {
    for noun in nouns {
      once_filled: Clue? = if noun == "air gap" { :by_name } else { none }
      for ending in endings {
        name = "{description} {noun} {ending}"
        expect (name, clue_to(named(name))) == (name, :by_name)
        expect clue_to(named("Wool in {name}")) == once_filled
        expect clue_to(named("{description} {noun} insulation {ending}")) == once_filled
      }
    }
  }
}

test "a solid isn't a gap just for being next to one" {
  expect clue_to(named(each("Layer behind the cavity", "Outer layer between gaps"))) is none
  expect clue_to(named("Inner layer behind the air space")) is none
}

test "a name with \"air gap\" in it is a gap's, even if the layer only touches one" {
  name = each(
    "Air gap 50mm thick",
    "Narrow air gap",
    "Wool in the air gap",
    "Inner layer behind the air gap",
  )
  expect clue_to(named(name)) == :by_name
}

test "\"air gap\" has to be those two words, in a row" {
  name = each("Stair gap filler", "Air gaper", "Gap air seal", "Air and gap seal", "Air 2 gap seal")
  expect clue_to(named(name)) is none
}

test "a cavity that's said to be filled is a solid" {
  name = each(
    "Filled cavity",
    "Insulated cavity",
    "Cavity R-13",
    "Cavity (mineral wool)",
    "Cavity between studs, with mineral wool",
  )
  expect clue_to(named(name)) is none
}

test "a solid may have such a word in its name" {
  name =
    each("Cavity insulation", "Air barrier", "Aircrete", "Wool in the cavity", "Layer 2", "煉瓦")
  expect clue_to(named(name)) is none
}

test "a solid with still air's values is a gap, whatever its name" {
  expect clue_to(solid(50, each(0.022, 0.025, 0.028), 1)) == :by_values
  expect clue_to(Layer { ..solid(50, 0.025, 1), vapor: :stated(0.01) }) == :by_values
}

test "foam, wool and a real gap are left alone" {
  expect clue_to(solid(50, 0.025, 60)) is none
  expect clue_to(solid(50, 0.03, 1)) is none
  expect clue_to(Layer { ..named("Air gap"), thermal: :gap(0.18) }) is none
}

test "values that are just beyond still air's pass as a solid's" {
  expect clue_to(solid(50, each(0.021999999, 0.028000001), 1)) is none
  expect clue_to(solid(50, 0.025, 1.000000001)) is none
  expect clue_to(Layer { ..solid(50, 0.025, 1), vapor: :stated(0.05) }) == :by_values
  expect clue_to(Layer { ..solid(50, 0.025, 1), vapor: :stated(0.050000001) }) is none
}
