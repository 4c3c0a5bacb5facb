// Recognizes an air gap that was entered as if it were solid material.
import unicode
import ./fraction { Figure, Fraction }
import ./wall { Layer }

// Tables give still air a conductivity in this range, in W/(m·K).
const lowest_air_conductivity: Figure = 0.022
const highest_air_conductivity: Figure = 0.028

const gap_words: List<Text> = ["air", "airgap", "airspace", "cavity", "gap", "space", "void"]

const qualifiers: List<Text> = [
  "layer", "mm", "service", "still", "unvented", "unventilated", "vented", "ventilated",
]

pub table Clue | description: Str {
  by_name      | "is named like an air gap"
  by_values    | "has the conductivity and vapor resistance of still air"
}

// Returns why this solid must really be a gap, or none if it needn't be.
pub fn clue_to_gap(layer: Layer) -> Clue? {
  :solid(conductivity) = layer.material else return none
  if is_gap_name(layer.name) { return :by_name }

  // Foams that insulate as well as still air resist vapor far more, and wools conduct more.
  conducts_like_air = lowest_air_conductivity <= conductivity <= highest_air_conductivity
  if conducts_like_air and layer.vapor_resistance().is_at_most(layer.meters()) {
    :by_values
  } else {
    none
  }
}

// Every word has to fit, so that "Cavity insulation" and "Air barrier" can be solids.
fn is_gap_name(name: Str) -> Bool {
  lowered = name.lower_ascii()
  words = unicode
    .split_where(lowered, c => not unicode.is_letter(c))
    .filter(word => not word.is_empty() and not qualifiers.has(word))
  words.size > 0 and words.all(word => gap_words.has(word))
}

// A gap's stated resistance may have been worked out from a conductivity by hand. That's only a
// suspicion, since a thin gap between foils comes close to it.
pub fn insulates_like_still_air(layer: Layer) -> Bool {
  by_conduction = layer.meters().over(Fraction.from_figure(highest_air_conductivity))
  layer.material is :gap(_) and by_conduction.is_at_most(layer.thermal_resistance())
}
