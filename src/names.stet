// Reads a layer's name, which the designer may have pasted from anywhere.
import unicode

type CharKind = letter | digit | other

fn kind_of(c: Char) -> CharKind {
  if unicode.is_letter(c) { :letter } else if unicode.is_digit(c) { :digit } else { :other }
}

// Returns each run of letters, in lower case, and each run of digits.
pub fn words(name: Str) -> List<Text> {
  chars = unicode.fold_simple(name).char_list()
  chars
    .chunks_by(c => kind_of(c))
    .filter(run => kind_of(run[0]) != :other)
    .map(run => run.map(c => "{c}").join(""))
}

// Whether the name has the phrase's words in a row.
pub fn has_phrase(name: Str, phrase: Str) -> Bool {
  " {words(name).join(" ")} ".contains(" {words(phrase).join(" ")} ")
}

pub fn is_number(word: Str) -> Bool { word.chars.all(c => unicode.is_digit(c)) }

// Whether the name has a number and then this unit, as in "15mm", "15 MM" or "15-mm". This can't go
// by `words`, which drops the marks that tell "4 m" from "4/m" and "4 m²".
pub fn has_length(name: Str, unit: Str) -> Bool {
  chars = unicode.fold_simple(name).char_list()
  wanted = unit.char_list()
  for i in 1..chars.size {
    if not unicode.is_digit(chars[i - 1]) { continue }

    rest = if is_space_or_hyphen(chars[i]) { chars[i + 1..] } else { chars[i..] }
    runs_on = rest.get(wanted.size) is some(next) and continues_unit(next)
    if rest.first_items(wanted.size) == wanted and not runs_on { return true }
  }

  false
}

// Data sheets often keep a number with its unit by a no-break space or hyphen.
fn is_space_or_hyphen(c: Char) -> Bool { c.is_space() or c is '-' | '\u{2010}' | '\u{2011}' }

fn continues_unit(c: Char) -> Bool { kind_of(c) != :other or c is '²' | '/' | '&' }

expect words("Air–gap\u{a0}(12.5mm)") == ["air", "gap", "12", "5", "mm"]
