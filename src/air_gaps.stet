// Recognizes an air gap that was entered as if it were solid material.
import ./fraction { Figure, Fraction }
import ./names
import ./wall { Layer }

// Tables give still air a conductivity in this range, in W/(m·K).
const lowest_air_conductivity: Figure = 0.022
const highest_air_conductivity: Figure = 0.028

const gap_words: List<Text> = [
  "air", "airgap", "airgaps", "airspace", "airspaces", "cavities", "cavity", "gap", "gaps", "space",
  "spaces", "void", "voids",
]

// Words that say what sort of gap it is, and not that anything fills it.
const qualifiers: List<Text> = [
  "and", "clear", "closed", "dead", "drainage", "drained", "empty", "enclosed", "inner", "layer",
  "layers", "non", "open", "outer", "rainscreen", "residual", "sealed", "service", "slightly",
  "still", "unfilled", "uninsulated", "unvented", "unventilated", "vented", "ventilated",
  "ventilation", "vertical", "well",
]

// Words that go with a gap's size or number. R isn't one, since "Cavity R-13" is insulated.
const labels: List<Text> = [
  "a", "b", "c", "cm", "d", "in", "inch", "inches", "m", "mm", "no", "wide",
]

pub table Clue | description: Str {
  by_name      | "is named like an air gap"
  by_material  | "has a material that's named like an air gap"
  by_values    | "has the conductivity and vapor resistance of still air"
}

// Returns why this solid must really be a gap, or none if it needn't be.
pub fn clue_to_gap(layer: Layer, material_name: Str?) -> Clue? {
  :solid(conductivity) = layer.thermal else return none
  if is_gap_name(layer.name) { return :by_name }
  if material_name is some(name) and is_gap_name(name) { return :by_material }

  // Foams that insulate as well as still air resist vapor far more, and wools conduct more.
  conducts_like_air = lowest_air_conductivity <= conductivity <= highest_air_conductivity
  if conducts_like_air and layer.vapor_resistance().is_at_most(layer.meters()) {
    :by_values
  } else {
    none
  }
}

fn is_gap_name(name: Str) -> Bool {
  names.has_phrase(name, "air gap") or describes_only_a_gap(name)
}

// Every word has to fit, so that "Cavity insulation" and "Air barrier" can be solids.
fn describes_only_a_gap(name: Str) -> Bool {
  words = names.words(name).filter(word => word != "the")

  // The word after one of these names the layer's neighbor, which may be anything.
  place = words.find_where(word => word == "behind" or word == "between") else words.size
  (own, rest) = (words[..place], words[min(place + 2, words.size)..])
  own.any(word => gap_words.has(word)) and are_gap_words(own) and are_gap_words(rest)
}

fn are_gap_words(words: [Text]) -> Bool {
  for i, word in words {
    is_known = gap_words.has(word) or qualifiers.has(word) or labels.has(word)
    is_air_filled = word == "filled" and i > 0 and words[i - 1] == "air"
    if not (is_known or is_air_filled or names.is_number(word)) { return false }
  }

  true
}

// A gap's stated resistance may have been worked out from a conductivity by hand. That's only a
// suspicion, since a thin gap between foils comes close to it.
pub fn insulates_like_still_air(layer: Layer) -> Bool {
  by_conduction = layer.meters().over(Fraction.from_figure(highest_air_conductivity))
  layer.thermal is :gap(_) and by_conduction.is_at_most(layer.thermal_resistance())
}
