// Compares what was typed with people's names.
import unicode

// Names that differ only in capitals, in spacing or in how an accent is encoded have the same key.
pub fn name_key(name: Str) -> Text { unicode.name_key(unicode.words(name).join(" ")) }

// How much of a person's name was typed. A name is whole with or without its number.
pub type Likeness = whole | whole_words | partial | unlike

// The label is the name as it's shown, with any number.
pub fn likeness(name: Str, label: Str, typed_key: Str) -> Likeness {
  label_key = name_key(label)
  if not label_key.contains(typed_key) { return :unlike }
  if label_key == typed_key or name_key(name) == typed_key { return :whole }
  if has_whole_words(label_key, typed_key) { :whole_words } else { :partial }
}

// Returns whether the part is somewhere in the name with no word touching either end of it.
fn has_whole_words(name: Str, part: Str) -> Bool {
  var is_after_word = false
  for (at, char) in unicode.char_indices(name) {
    if not is_after_word and name[at..].strip_prefix(part) is some(rest) {
      if not (rest.chars.first() is some(next) and is_in_word(next)) { return true }
    }

    is_after_word = is_in_word(char)
  }

  false
}

// An accent or a vowel sign belongs to its letter, and a # to a namesake's number.
fn is_in_word(char: Char) -> Bool {
  unicode.is_letter(char)
    or unicode.is_digit(char)
    or char == '#'
    or unicode.category(char) is :nonspacing_mark | :spacing_mark
}
