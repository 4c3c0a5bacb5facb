// Tests how a material is defined, and what a layer takes from it.
import random
import ./fields { Field }
import ./sample_file {
  above_sample, added_layers, complaint, every_mix, material_mixes, sample, values_for,
  with_materials,
}
import ./wall { Kind, Layer }
import ./wall_file { parse }

test "a material that isn't used changes nothing, wherever it is" {
  values = each(
    "thickness=12.5mm",
    "sd=2m resistance=0.44",
    "thickness=1mm conductivity=0.025 resistance=0.18 mu=1",
  )
  line = "material {each("Brick", "foil-faced", "material", "煉瓦")} {values}"
  expect parse("{each("", "\u{feff}")}{line}\n{sample}") == parse(sample)
  expect parse("{sample}\n{line}") == parse(sample)
}

test "a material has a name of one word, and at least one value" {
  expect complaint(above_sample(each("material", "material mu=1")))
    == "1: a material needs a name before its values"
  expect complaint(
    above_sample(each("material rock wool mu=1", "material wool mu 1 thickness=5mm"))
  ) == "1: a material's name is one word, and each value after it needs an ="
  expect complaint(above_sample("material wool  # mu=1"))
    == "1: a material needs at least one value, as in mu=10"
}

test "a material's values are checked, even if it isn't used" {
  for field in [Field.thickness, :conductivity, :resistance, :mu, :sd] {
    for number in ["0", "-1"] {
      expect complaint(above_sample("material foam {field.key}={number}{field.unit}"))
        == "1: {field.key} must be above 0"
    }
  }

  expect complaint(above_sample("material foam mu=1 sd=1m")) == "1: give mu or sd, but not both"
  expect complaint(above_sample("material foam mu=1 mu=1")) == "1: mu is given twice"
  expect complaint(above_sample("material foam sd=1")) == "1: sd needs its unit, as in sd=2m"
  expect complaint(above_sample("material foam mu=1,5")).starts_with(`1: "1,5" isn't a number`)
}

test "a material can't name another" {
  expect complaint(above_sample("material wool mu=1\nmaterial batt thickness=5mm material=wool"))
    == `2: "material" isn't known here; use thickness, conductivity, resistance, mu, sd`
}

test "a material can't be defined twice, but capitals make another name" {
  expect complaint(
    above_sample("material wool mu=1\nmaterial wool {each("mu=1", "thickness=5mm")}")
  ) == `2: there's already a material named "wool"`
  expect complaint(above_sample("material wool mu=1\nmaterial Wool mu=1")) == "nothing"
}

test "a layer takes the values that it doesn't give, and the name if it has none" {
  expect added_layers("""
    solid material=gypsum
    solid Over studs thickness=50mm material=wool conductivity=0.035
    gap thickness=25mm material=foil-faced
    """)
    == [
      Layer { name: "gypsum", thickness: 12.5, thermal: :solid(0.25), vapor: :factor(8) },
      Layer { name: "Over studs", thickness: 50, thermal: :solid(0.035), vapor: :factor(1) },
      Layer { name: "foil-faced", thickness: 25, thermal: :gap(0.44), vapor: :factor(1) },
    ]
}

test "a layer's mu or sd replaces either, and a material's sd stands whatever the thickness" {
  line = "solid material={each("gypsum", "foil")}"
  expect added_layers("{line} mu=3")[0].vapor == :factor(3)
  expect added_layers("{line} sd=3m")[0].vapor == :stated(3)
  expect complaint(with_materials("{line} mu=3 sd=3m")) == "14: give mu or sd, but not both"
  expect added_layers("solid material=foil thickness=4mm")[0].vapor == :stated(50)
}

test "what one layer replaces changes no other" {
  plain_board = "solid material=gypsum"
  layers = added_layers("""
    {plain_board}
    solid material=gypsum thickness=15mm conductivity=0.3 sd=1m
    {plain_board}
    """)
  expect [layers[0], layers[2]].all(layer => layer == added_layers(plain_board)[0])
}

test "a layer names one material, which is defined above it" {
  expect complaint(with_materials("solid material=Gypsum"))
    == `14: there's no material named "Gypsum" above this line`
  expect complaint(
    with_materials("solid A thickness=1mm conductivity=1 mu=1 material=x\nmaterial x mu=1")
  ) == `14: there's no material named "x" above this line`
  expect complaint(with_materials("solid material=gypsum material={each("gypsum", "wool")}"))
    == "14: material is given twice"
  expect complaint(with_materials("solid material="))
    == `14: expected NAME=VALUE, with no spaces, but found "material="`
  expect complaint(with_materials("solid Board materal=gypsum"))
    == `14: "materal" isn't known here; use thickness, conductivity, resistance, mu, sd, material`
}

test "a layer that still lacks a value, or gives an impossible one, is rejected" {
  expect complaint(with_materials("solid material=wool"))
    == "14: thickness is missing, as in thickness=100mm"
  expect complaint(with_materials("solid material=gypsum mu=0")) == "14: mu must be above 0"
  expect complaint(
    with_materials("material brick conductivity=0.77\nsolid thickness=1mm material=brick")
  ) == "15: a solid needs a vapor resistance, as in mu=10 or sd=2m"
}

test "a gap can't get a conductivity from its material, nor a solid a resistance" {
  expect complaint(
    with_materials("gap Cavity material=gypsum {each("", "resistance=0.18", "resistance=0")}")
  ).starts_with("14: an air gap can't have a conductivity. Heat also crosses")
  expect complaint(with_materials("solid thickness=1mm conductivity=1 mu=1 material=foil-faced"))
    == "14: a solid takes a conductivity, and only a gap takes a resistance"
}

// A plain model of materials, which writes their values out on the layer's line.
fn written_out(own: [Text], material: [Text]) -> Text {
  has_vapor = own.any(word => word.starts_with("mu=") or word.starts_with("sd="))
  taken = material.filter(word => {
    key = word.cut('=').0
    if key == "mu" or key == "sd" { not has_vapor } else { not own.any(it => it.cut('=').0 == key) }
  })

  "{own.join(" ")} {taken.join(" ")}"
}

// Both reports are made from the wall alone, so equal walls get equal reports.
test "every mix of values gives the wall, or the mistake, that writing them out does" {
  kind = each("solid", "gap")
  material_name = each("board", "cavity", "sd5")
  own_name = each("", "Own name")
  name = if own_name.is_empty() { material_name } else { own_name }
  for material_mix in material_mixes() {
    material = values_for(material_mix, 1)
    definition = "material {material_name} {material.join(" ")}"
    for own_mix in every_mix() {
      own = values_for(own_mix, 2)
      short = "{definition}\n{kind} {own_name} material={material_name} {own.join(" ")}"
      long = "\n{kind} {name} {written_out(own, material)}"
      problem = complaint(above_sample(long))

      // Writing the values out loses the material's name, which is judged too.
      if problem == "nothing" and kind == "solid" and material_name == "cavity" {
        expect complaint(above_sample(short))
          .starts_with("2: this solid has a material that's named like an air gap")
        continue
      }

      expect (short, complaint(above_sample(short))) == (short, problem)
      if problem == "nothing" {
        expect parse(above_sample(short)) == parse(above_sample(long))
      }
    }
  }
}

// A thickness, and the conductivity or resistance that suits the kind.
fn thermal_fields(kind: Kind) -> List<Field> {
  [:thickness, if kind is :solid { :conductivity } else { :resistance }]
}

const vapor_fields: List<Field> = [:mu, :sd]

test "layers that share materials are each as if written out" (seed: u64) {
  var rng = random.new(seed), short = Text(sample), long = Text(sample)
  var defined = List<(Kind, List<Text>)>()
  for step in 1..=20 {
    is_new = defined.is_empty() or rng.below(4) == 0
    if is_new {
      kind: Kind = if rng.below(3) == 0 { :gap } else { :solid }
      values = values_for(thermal_fields(kind) + [vapor_fields[rng.below(2)]], step + 30)
      short.add("\nmaterial m{defined.size} {values.join(" ")}")
      defined.push((kind, values))
    } else {
      index = rng.below(defined.size)
      (kind, material) = defined[index]
      var own_mix = thermal_fields(kind).filter(_ => rng.below(2) == 0)
      if rng.below(3) > 0 { own_mix.push(vapor_fields[rng.below(2)]) }
      own = values_for(own_mix, step + 30)
      short.add("\n{kind.name} {own.join(" ")} material=m{index}")
      long.add("\n{kind.name} m{index} {written_out(own, material)}")
    }
  }

  expect parse(short) == parse(long)
}
