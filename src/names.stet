// Reads a layer's name, which the designer may have pasted from anywhere.
import unicode

type CharKind = letter | digit | other

fn kind_of(c: Char) -> CharKind {
  if unicode.is_letter(c) { :letter } else if unicode.is_digit(c) { :digit } else { :other }
}

// Returns each run of letters, in lower case, and each run of digits.
pub fn words(name: Str) -> List<Text> {
  chars = unicode.fold_simple(name).char_list()
  chars
    .chunks_by(c => kind_of(c))
    .filter(run => kind_of(run[0]) != :other)
    .map(run => run.map(c => "{c}").join(""))
}

// Whether the name has the phrase's words in a row.
pub fn has_phrase(name: Str, phrase: Str) -> Bool {
  " {words(name).join(" ")} ".contains(" {words(phrase).join(" ")} ")
}

pub fn is_number(word: Str) -> Bool { word.chars.all(c => unicode.is_digit(c)) }

expect words("Air–gap\u{a0}(12.5mm)") == ["air", "gap", "12", "5", "mm"]
