// Reads the solid and gap lines of a wall file, and the material lines that they draw on.
import ./air_gaps
import ./fields { Field, Fields, Mistake, mistake }
import ./names
import ./wall { Kind, Layer, ThermalError, ThermalResistance, VaporResistance }

const layer_fields: List<Field> = [:thickness, :conductivity, :resistance, :mu, :sd]

// The values on each material line, by its name.
pub type Materials = Map<Text, Fields>

pub fn define_material(edit materials: Materials, words: [Str]) {
  name_end = fields.find_name_end(words)
  if name_end == 0 { fail fields.missing_name("material") }
  if name_end > 1 {
    fail mistake("a material's name is one word, and each value after it needs an =")
  }

  (name, values) = (words[0], words[1..])
  if materials.has(name) { fail mistake("there's already a material named \"{name}\"") }

  if values.is_empty() {
    fail mistake("a material needs at least one value, as in mu=10")
  }

  // These are checked here as well as in each layer, since a material needn't be used.
  given = Fields.parse(values, layer_fields)
  for field in layer_fields { _ = given.positive(field) }
  _ = given_vapor_resistance(given)
  materials[name] = given
}

// The material's values and name are filled in first, so that they meet every check that a layer's
// own would.
pub fn parse_layer(kind: Kind, words: [Str], materials: Materials) -> Layer {
  name_end = fields.find_name_end(words)
  (own_name, values) = (words[..name_end].join(" "), words[name_end..])
  material_name = fields.material_named_in(values)
  name = if name_end > 0 {
    own_name
  } else {
    Text(material_name else fail fields.missing_name(kind.name))
  }

  supplied = material_values(material_name, materials)
  if kind is :gap {
    check_gap(name, values, supplied)
    if material_name is none { check_name_for_material(name, materials) }
  }

  own = Fields.parse(values, layer_fields + [:material])
  check_name_for_replacements(own_name, own, supplied)
  given = own.filled_from(supplied)
  (conductivity, resistance) = (given.positive(:conductivity), given.positive(:resistance))
  thermal = ThermalResistance(kind, conductivity, resistance) catch e {
    fail mistake(explain_thermal(e))
  }

  layer = Layer {
    name,
    thickness: given.required_positive(:thickness),
    thermal,
    vapor: given_vapor_resistance(given) else default_vapor_resistance(kind, name),
  }

  if air_gaps.clue_to_gap(layer, material_name) is some(clue) { fail mistake(explain_clue(clue)) }

  // This comes last, so that "solid Air gap 50mm" is told about gaps and not about its thickness.
  check_name_for_lengths(own_name, own, supplied)

  layer
}

// There are none for a layer that names no material.
fn material_values(name: Str?, materials: Materials) -> Fields {
  wanted = name else return Fields.empty()
  materials.get(wanted) else fail mistake("there's no material named \"{wanted}\" above this line")
}

fn check_gap(name: Str, values: [Str], supplied: Fields) {
  // This comes before the values are read, so that nobody is asked to correct a gap's conductivity.
  conductivity = Field.conductivity
  is_own = conductivity.has_value_in(name) or values.any(word => conductivity.is_meant_by(word))
  if is_own or supplied.gives(conductivity) {
    fail mistake(explain_thermal(:gap_with_conductivity))
  }

  // A gap can do without these values, so one that lacks its = would pass as part of the name.
  for field in [Field.mu, :sd] {
    if field.has_value_in(name) { fail missing_equals(field) }
  }
}

// A value that lacks its = would pass as part of the name, and the material's would take its place.
fn check_name_for_replacements(name: Str, own: Fields, supplied: Fields) {
  for field in layer_fields {
    if is_taken(field, own, supplied) and field.has_value_in(name) { fail missing_equals(field) }
  }
}

// A length could be meant as the value that has its unit, even with no key before it.
fn check_name_for_lengths(name: Str, own: Fields, supplied: Fields) {
  for (field, meaning) in [(Field.thickness, "thickness"), (:sd, "vapor resistance")] {
    if is_taken(field, own, supplied) and names.has_length(name, field.unit) {
      fail mistake(
        "this layer's name has a length in {field.unit}, but its {meaning} comes from its material; "
          + "give {field.key} on this line, as in {field.sample()}, or take the length out of the name"
      )
    }
  }
}

// Whether a layer takes this value from its material.
fn is_taken(field: Field, own: Fields, supplied: Fields) -> Bool {
  supplied.gives(field) and not own.gives(field)
}

// A gap whose material lacks its = would get air's vapor resistance in place of the material's.
fn check_name_for_material(name: Str, materials: Materials) {
  key = Field.material.key
  if not names.has_phrase(name, key) { return }  // This spares most gaps the search.
  if materials.any((defined, _) => names.has_phrase(name, "{key} {defined}")) {
    fail missing_equals(:material)
  }
}

fn missing_equals(field: Field) -> Mistake {
  mistake("{field.key} needs an = before its value, as in {field.sample()}")
}

fn given_vapor_resistance(given: Fields) -> VaporResistance? {
  match (given.positive(:mu), given.positive(:sd)) {
    (some(_), some(_)) => fail mistake("give mu or sd, but not both")
    (some(mu), none) => :factor(mu)
    (none, some(sd)) => :stated(sd)
    (none, none) => none
  }
}

fn default_vapor_resistance(kind: Kind, name: Str) -> VaporResistance {
  match kind {
    :gap if names.has_length(name, Field.sd.unit) => fail mistake(
      "the length in this gap's name could be meant as its sd; give sd as in sd=2m, or mu=1 for air"
    )
    :gap => :factor(1)  // Mu is measured against air.
    :solid => fail mistake("a solid needs a vapor resistance, as in mu=10 or sd=2m")
  }
}

const why_gaps_differ =
  "Heat also crosses a gap by radiation and moving air, so thickness divided by "
    + "conductivity would overstate its insulation."

fn explain_thermal(error: ThermalError) -> Text {
  match error {
    :gap_with_conductivity => "an air gap can't have a conductivity. {why_gaps_differ} "
      + "Remove the conductivity and state the gap's own thermal resistance, as in resistance=0.18"
    :gap_without_resistance => "an air gap needs its own thermal resistance, as in resistance=0.18"
    :solid_with_resistance => "a solid takes a conductivity, and only a gap takes a resistance"
    :solid_without_conductivity => "a solid needs a conductivity, as in conductivity=0.04"
  }
}

fn explain_clue(clue: air_gaps.Clue) -> Text {
  as_a_gap = "this solid {clue.description}, and an air gap isn't a solid. {why_gaps_differ} "
    + "Enter it as a gap with its own thermal resistance, as in resistance=0.18"
  match clue {
    // A name may only say where the layer is, and making insulation a gap can hide condensation.
    :by_name | :by_material => "{as_a_gap}. But if the space is filled, or the layer is really "
      + "solid, keep it a solid and name it, or its material, for what it's made of"
    :by_values => as_a_gap
  }
}
