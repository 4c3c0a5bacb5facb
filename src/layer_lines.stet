// Reads the solid and gap lines of a wall file, and the material lines that they draw on.
import ./air_gaps
import ./fields { Field, Fields, Mistake, mistake }
import ./names
import ./wall { Kind, Layer, ThermalError, ThermalResistance, VaporResistance }

const layer_fields: List<Field> = [:thickness, :conductivity, :resistance, :mu, :sd]

// The values on each material line, by its name.
pub type Materials = Map<Text, Fields>

pub fn define_material(edit materials: Materials, words: [Str]) {
  name_end = fields.find_name_end(words)
  if name_end == 0 { fail fields.missing_name("material") }
  if name_end > 1 {
    fail mistake("a material's name is one word, and each value after it needs an =")
  }

  (name, values) = (words[0], words[1..])
  if materials.has(name) { fail mistake("there's already a material named \"{name}\"") }

  if values.is_empty() {
    fail mistake("a material needs at least one value, as in mu=10")
  }

  // These are checked here as well as in each layer, since a material needn't be used.
  given = Fields.parse(values, layer_fields)
  for field in layer_fields { _ = given.positive(field) }
  _ = given_vapor_resistance(given)
  materials[name] = given
}

// A solid or a gap line that has been taken apart, and matched with its material.
type LayerLine {
  own_name: Text,       // empty if the line gives none
  name: Text,           // its own name, or else its material's
  material_name: Str?,  // what follows material=
  supplied: Fields,     // that material's values
  values: List<Str>,    // the words after its own name, but for the one that names its material
}

// Every check on a name is called from here. Only a line's first mistake is reported, so their
// order decides the message.
//
// A check of what the layer is judges `name`, so that a name which comes from a material meets it
// just as it would written out. A check for a value that the material would override judges
// `own_name`, since a material's name, such as "osb-12mm", isn't meant to replace its values.
pub fn parse_layer(kind: Kind, words: [Str], materials: Materials) -> Layer {
  line = LayerLine.split(kind, words, materials)

  // These come before the values are read, so that nobody is asked to correct a gap's conductivity.
  // A gap can do without mu, sd or a material, so nothing else would show that one lacks its =.
  if kind is :gap {
    check_gap_for_conductivity(line.name, line.values, line.supplied)
    check_name_for_values(line.name, [:mu, :sd])
    if line.material_name is none { check_name_for_material(line.name, materials) }
  }

  own = Fields.parse(line.values, layer_fields, already_read: [:material])
  from_material = layer_fields.filter(field => line.supplied.gives(field) and not own.gives(field))
  check_name_for_values(line.own_name, from_material)

  given = own.filled_from(line.supplied)
  layer = build_layer(kind, line.name, given)
  match kind {
    :gap => if given_vapor_resistance(given) is none { check_gap_name_for_length(line.name) }
    :solid => check_solid_for_gap(layer, line.material_name)
  }

  // This comes last, so that "solid Air gap 50mm" is told about gaps and not about its thickness.
  check_name_for_lengths(line.own_name, from_material)

  layer
}

fn LayerLine.split(kind: Kind, words: [Str], materials: Materials) -> LayerLine {
  name_end = fields.find_name_end(words)
  own_name = words[..name_end].join(" ")
  var values = copy words[name_end..]
  material_name = take_out_material(edit values)
  name = if name_end > 0 {
    own_name
  } else {
    Text(material_name else fail fields.missing_name(kind.name))
  }

  supplied = material_values(material_name, materials)
  LayerLine { own_name, name, material_name, supplied, values }
}

// Removes the word that names a material, and returns that name. A second such word, or one with no
// =, is left for `Fields.parse` to reject in its turn.
fn take_out_material(edit values: List<Str>) -> Str? {
  at = try values.find_where(word => word.cut('=').0 == Field.material.key)
  word = values[at]
  name = try word.cut('=').1
  if name.is_empty() { fail fields.malformed(word) }
  _ = values.remove(at)
  name
}

// There are none for a layer that names no material.
fn material_values(name: Str?, materials: Materials) -> Fields {
  wanted = name else return Fields.empty()
  materials.get(wanted) else fail mistake("there's no material named \"{wanted}\" above this line")
}

// It checks only the values, and not the name.
fn build_layer(kind: Kind, name: Str, given: Fields) -> Layer {
  (conductivity, resistance) = (given.positive(:conductivity), given.positive(:resistance))
  thermal = ThermalResistance(kind, conductivity, resistance) catch e {
    fail mistake(explain_thermal(e))
  }

  Layer {
    name,
    thickness: given.required_positive(:thickness),
    thermal,
    vapor: given_vapor_resistance(given) else default_vapor_resistance(kind),
  }
}

fn given_vapor_resistance(given: Fields) -> VaporResistance? {
  match (given.positive(:mu), given.positive(:sd)) {
    (some(_), some(_)) => fail mistake("give mu or sd, but not both")
    (some(mu), none) => :factor(mu)
    (none, some(sd)) => :stated(sd)
    (none, none) => none
  }
}

fn default_vapor_resistance(kind: Kind) -> VaporResistance {
  match kind {
    :gap => :factor(1)  // Mu is measured against air.
    :solid => fail mistake("a solid needs a vapor resistance, as in mu=10 or sd=2m")
  }
}

// It may be in the gap's name, among its values even if it can't be read, or in its material.
fn check_gap_for_conductivity(name: Str, values: [Str], supplied: Fields) {
  conductivity = Field.conductivity
  is_own = conductivity.has_value_in(name) or values.any(word => conductivity.is_meant_by(word))
  if is_own or supplied.gives(conductivity) {
    fail mistake(explain_thermal(:gap_with_conductivity))
  }
}

// A value that lacks its = would pass as part of the name, and another would take its place.
fn check_name_for_values(name: Str, at_risk: [Field]) {
  for field in at_risk {
    if field.has_value_in(name) { fail missing_equals(field) }
  }
}

// A gap whose material lacks its = would get air's vapor resistance in place of the material's.
fn check_name_for_material(name: Str, materials: Materials) {
  key = Field.material.key
  if not names.has_phrase(name, key) { return }  // This spares most gaps the search.
  if materials.any((defined, _) => names.has_phrase(name, "{key} {defined}")) {
    fail missing_equals(:material)
  }
}

// A gap whose sd is misspelled and lacks its = would get air's vapor resistance too.
fn check_gap_name_for_length(name: Str) {
  if names.has_length(name, Field.sd.unit) {
    fail mistake(
      "the length in this gap's name could be meant as its sd; give sd as in sd=2m, or mu=1 for air"
    )
  }
}

// This judges the layer's name, then its material's, and then its values.
fn check_solid_for_gap(layer: Layer, material_name: Str?) {
  if air_gaps.clue_to_gap(layer, material_name) is some(clue) { fail mistake(explain_clue(clue)) }
}

// A length could be meant as the value that has its unit, even with no key before it.
fn check_name_for_lengths(name: Str, from_material: [Field]) {
  for (field, meaning) in [(Field.thickness, "thickness"), (:sd, "vapor resistance")] {
    if from_material.has(field) and names.has_length(name, field.unit) {
      fail mistake(
        "this layer's name has a length in {field.unit}, but its {meaning} comes from its material; "
          + "give {field.key} on this line, as in {field.sample()}, or take the length out of the name"
      )
    }
  }
}

fn missing_equals(field: Field) -> Mistake {
  mistake("{field.key} needs an = before its value, as in {field.sample()}")
}

const why_gaps_differ =
  "Heat also crosses a gap by radiation and moving air, so thickness divided by "
    + "conductivity would overstate its insulation."

fn explain_thermal(error: ThermalError) -> Text {
  match error {
    :gap_with_conductivity => "an air gap can't have a conductivity. {why_gaps_differ} "
      + "Remove the conductivity and state the gap's own thermal resistance, as in resistance=0.18"
    :gap_without_resistance => "an air gap needs its own thermal resistance, as in resistance=0.18"
    :solid_with_resistance => "a solid takes a conductivity, and only a gap takes a resistance"
    :solid_without_conductivity => "a solid needs a conductivity, as in conductivity=0.04"
  }
}

fn explain_clue(clue: air_gaps.Clue) -> Text {
  as_a_gap = "this solid {clue.description}, and an air gap isn't a solid. {why_gaps_differ} "
    + "Enter it as a gap with its own thermal resistance, as in resistance=0.18"
  match clue {
    // A name may only say where the layer is, and making insulation a gap can hide condensation.
    :by_name | :by_material => "{as_a_gap}. But if the space is filled, or the layer is really "
      + "solid, keep it a solid and name it, or its material, for what it's made of"
    :by_values => as_a_gap
  }
}
