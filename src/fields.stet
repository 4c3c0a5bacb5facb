// The parts of one line of a wall file: a name, and then fields such as `thickness=100mm`.
import unicode
import ./fraction { Figure, Positive }
import ./names

// A mistake in a wall file, in words for the designer.
pub data Mistake { message: Text }

// Thickness and humidity carry their units, since 0.1 for 100 mm or 0.5 for 50% would otherwise be
// taken at its word, and could make a wet wall look dry.
pub table Field      | key: Str             | unit: Str | example: Str {
  temperature        | "temperature"        | ""        | "20"
  humidity           | "humidity"           | "%"       | "50"
  surface_resistance | "surface-resistance" | ""        | "0.13"
  thickness          | "thickness"          | "mm"      | "100"
  conductivity       | "conductivity"       | ""        | "0.04"
  resistance         | "resistance"         | ""        | "0.18"
  mu                 | "mu"                 | ""        | "10"
  sd                 | "sd"                 | "m"       | "2"
  material           | "material"           | ""        | "wool"
  days               | "days"               | ""        | "31"
  indoor             | "indoor"             | ""        | "20"
  indoor_humidity    | "indoor-humidity"    | "%"       | "50"
  outdoor            | "outdoor"            | ""        | "-5"
  outdoor_humidity   | "outdoor-humidity"   | "%"       | "80"
  water              | "water"              | "g"       | "500"
}

pub fn Field.sample(self) -> Text { "{@key}={@example}{@unit}" }

// Mu and sd are two ways to give one value.
fn Field.gives_same_as(self, other: Field) -> Bool {
  self == other or (self, other) is (:mu, :sd) | (:sd, :mu)
}

// Whether the word is this field's key, or the symbol that data sheets use for it.
fn Field.is_called(self, word: Str) -> Bool {
  word == @key or (self, word) is (:mu, "μ") | (:conductivity, "λ")
}

// Whether the word is meant to give this field, even if it can't be read.
pub fn Field.is_meant_by(self, word: Str) -> Bool {
  @is_called(unicode.fold_simple(word.cut('=').0))
}

// Whether the name has this field's key with a number next, as in "mu 5" or "μ:5".
pub fn Field.has_value_in(self, name: Str) -> Bool {
  words = names.words(name)
  for i in 1..words.size {
    if @is_called(words[i - 1]) and names.is_number(words[i]) { return true }
  }

  false
}

pub type Fields { values: Map<Field, Figure> }

pub fn Fields.empty() -> Fields { Fields { values: Map() } }

pub fn mistake(message: Str) -> Mistake { Mistake { message } }

pub fn parse_figure(text: Str) -> Figure {
  Figure.read(text) else fail mistake(
    "\"{text}\" isn't a number like 12.5, below 9 billion and with at most 9 decimal places"
  )
}

// A name is all the words before the line's first field.
pub fn find_name_end(words: [Str]) -> Size {
  words.find_where(word => word.has('=')) else words.size
}

pub fn missing_name(keyword: Str) -> Mistake {
  mistake("a {keyword} needs a name before its values")
}

pub fn malformed(word: Str) -> Mistake {
  mistake("expected NAME=VALUE, with no spaces, but found \"{word}\"")
}

// Each word has to give one of the allowed fields, and no field may come twice. The line may
// also have the fields in `already_read`, whose words the caller has taken out.
pub fn Fields.parse(words: [Str], allowed: [Field], already_read: [Field] = []) -> Fields {
  var values = Map<Field, Figure>()
  for word in words {
    (key, rest) = word.cut('=')
    value = rest else ""
    if key.is_empty() or value.is_empty() { fail malformed(word) }

    field = with_key(key, allowed)
      else with_key(key, already_read)
      else fail mistake(
        "\"{key}\" isn't known here; use {(allowed + already_read).map(field => field.key).join(", ")}"
      )
    if values.has(field) or already_read.has(field) { fail mistake("{key} is given twice") }

    number = value.strip_suffix(field.unit)
      else fail mistake("{key} needs its unit, as in {field.sample()}")
    values[field] = parse_figure(number)
  }

  Fields { values }
}

fn with_key(key: Str, fields: [Field]) -> Field? { fields.first_where(field => field.key == key) }

// Whether the line gives this field's value, in either of its forms.
pub fn Fields.gives(self, field: Field) -> Bool {
  @values.any((given, _) => given.gives_same_as(field))
}

// Returns a layer's own values, and those of its material that it doesn't replace.
pub fn Fields.filled_from(self, material: Fields) -> Fields {
  // Each value comes from the layer's line if that has it, and otherwise from the material.
  claim every field: Field {
    is_own = if field is :mu | :sd {
      @values.has(:mu) or @values.has(:sd)
    } else {
      @values.has(field)
    }

    result.values.get(field) == if is_own { @values.get(field) } else { material.values.get(field) }
  }

  var values = @values
  for field, figure in material.values {
    if not @gives(field) { values[field] = figure }
  }

  Fields { values }
}

fn missing(field: Field) -> Mistake { mistake("{field.key} is missing, as in {field.sample()}") }

pub fn Fields.required(self, field: Field) -> Figure { @values.get(field) else fail missing(field) }

// Returns none if the field wasn't given.
pub fn Fields.positive(self, field: Field) -> Positive? {
  figure = try @values.get(field)
  Positive.of(figure) else fail mistake("{field.key} must be above 0")
}

pub fn Fields.required_positive(self, field: Field) -> Positive {
  @positive(field) else fail missing(field)
}
