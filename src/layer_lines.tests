// Tests a layer's own values, and which of its mistakes is reported. Names are tested in
// layer_names.tests, and materials in materials.tests.
import ./fraction { Figure }
import ./sample_file { complaint, sample, with_materials }

test "mistakes in a layer" {
  expect complaint(sample.replace("resistance=0.18", ""))
    == "6: an air gap needs its own thermal resistance, as in resistance=0.18"
  expect complaint(sample.replace("resistance=0.18", "resistance=0"))
    == "6: resistance must be above 0"
  expect complaint(sample.replace("conductivity=0.04", ""))
    == "5: a solid needs a conductivity, as in conductivity=0.04"
  expect complaint(sample.replace("conductivity=0.04", "conductivity=0"))
    == "5: conductivity must be above 0"
  expect complaint(sample.replace("conductivity=0.04", "resistance=2.5"))
    == "5: a solid takes a conductivity, and only a gap takes a resistance"
  expect complaint(sample.replace("mu=1.5", ""))
    == "5: a solid needs a vapor resistance, as in mu=10 or sd=2m"
  expect complaint(sample.replace("mu=1.5", "mu=1.5 sd=1m")) == "5: give mu or sd, but not both"
  expect complaint(sample.replace("thickness=50mm resistance=0.18", ""))
    == "6: an air gap needs its own thermal resistance, as in resistance=0.18"
  expect complaint(sample.replace("Cavity", "")) == "6: a gap needs a name before its values"
}

test "a gap with a conductivity is rejected with the reason, even if it has a resistance too" {
  message = complaint(
    sample.replace("resistance=0.18", each("conductivity=0.025", "resistance=2 conductivity=0.025"))
  )
  expect message.starts_with("6: an air gap can't have a conductivity.")
  expect message.contains("radiation and moving air") and message.contains("overstate")
}

test "a gap with a conductivity of 0 is told that it can't have one" {
  expect complaint(sample.replace("resistance=0.18", "conductivity=0"))
    .starts_with("6: an air gap can't have a conductivity.")
}

test "a gap is told why it can't have a conductivity, however that's written" (figure: Figure) {
  key = each("conductivity", "Conductivity", "λ")
  value = each("{figure}", "{figure}W/mK", "0,025", "")
  others = each("", "resistance=0.18", "resistance=0", "colour=red")
  expect complaint(sample.replace("resistance=0.18", "{others} {key}={value}"))
    .starts_with("6: an air gap can't have a conductivity.")
}

// Each line mends the mistake that the one before it was told about.
test "a gap's mistakes are reported in order" {
  for (line, message) in [
    ("gap λ 1 sd 2m material foil material=fiol x=1", "there's no material named"),
    ("gap λ 1 sd 2m material foil x=1", "an air gap can't have a conductivity"),
    ("gap sd 2m material foil x=1", "sd needs an ="),
    ("gap 2m material foil x=1", "material needs an ="),
    ("gap 2m x=1", `"x" isn't known here`),
    ("gap 2m resistance=1", "thickness is missing"),
    ("gap 2m resistance=1 thickness=1mm", "the length in this gap's name"),
  ] {
    expect (line, complaint(with_materials(line)).starts_with("14: {message}")) == (line, true)
  }
}

test "a solid's mistakes are reported in order" {
  for (line, message) in [
    ("solid Air gap 5mm λ 1 mu=0 x=1 material=", "expected NAME=VALUE"),
    ("solid Air gap 5mm λ 1 mu=0 x=1 material=gypsum material=wool", `"x" isn't known here`),
    ("solid Air gap 5mm λ 1 mu=0 material=gypsum material=wool x=1", "material is given twice"),
    ("solid Air gap 5mm λ 1 mu=0 material=gypsum", "conductivity needs an ="),
    ("solid Air gap 5mm mu=0 material=gypsum", "mu must be above 0"),
    ("solid Air gap 5mm material=gypsum", "this solid is named like an air gap"),
    ("solid Board 5mm material=gypsum", "this layer's name has a length in mm"),
  ] {
    expect (line, complaint(with_materials(line)).starts_with("14: {message}")) == (line, true)
  }
}
