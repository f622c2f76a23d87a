// A cell of the grid: the transcription as it was typed, and the clues that were read from it.
import unicode
import ./calendar { Ages, Period, Range }
import ./clue { Clue, MarriageClue }
import ./mistake { mistake }
import ./phrases { Length, Unit }
import ./transcription { Note }

// A clue about a marriage, and the spouse's name if one was typed.
pub data NamedClue { clue: MarriageClue, name: Text? }

pub type Entry {
  pub readonly text: Text,
  pub readonly clues: List<Clue>,
  pub readonly marriage_clues: List<NamedClue> = [],
  // Why a saved text can't be read, if it can't. It then has no clues.
  pub readonly problem: Text? = none,
}

// Semicolons separate clues, and anything in [square brackets] is a note.
pub fn Entry.parse(text: Str) -> Entry {
  claim if succeeds { result.text == text }

  var clues = List<Clue>(), marriage_clues = List<NamedClue>()
  for phrase in transcription.split(text) {
    (words, name) = words_and_name(phrase.text)
    if read_marriage_clue(words) is some(clue) {
      marriage_clues.push(NamedClue { clue, name })
    } else if name is not none {
      fail not_understood(phrase.text)
    } else if not words.is_empty() {
      clues.push(read_clue(words, phrase.text))
      check_no_unit_in_note(words, phrase.notes)
    }
  }

  Entry { text, clues, marriage_clues }
}

// An earlier version may have saved a text that's refused today, and it mustn't be lost.
pub fn Entry.from_saved(text: Str) -> Entry {
  claim result.text == text

  Entry.parse(text) catch refusal { Entry { text, clues: [], problem: refusal.message } }
}

// A note isn't read, so "3 [weeks]" would be three years.
fn check_no_unit_in_note(words: [Text], notes: [Note]) {
  if notes.any(note => is_only_a_unit(note.text) and ends_bare_age(words, note.words_before)) {
    fail mistake("Write the unit outside the note, as in 3 months or under 1 month.")
  }
}

fn is_only_a_unit(note: Str) -> Bool {
  phrases.words(note) is [unit] | [unit, "old"]
    and (phrases.is_weeks_or_days(unit) or phrases.unit_named(unit) == :months)
}

// Returns whether a clue's first `end` words end in an age that has no unit.
fn ends_bare_age(words: [Text], end: Size) -> Bool {
  age = without_old(words[(words[..end].find("aged") else 0)..end])
  has_unit_next = words.get(end) is some(next) and phrases.unit_named(next) is not none
  age is [.., last] and phrases.is_number(last) and read_ages(age) is not none and not has_unit_next
}

// A spouse's name comes before the date, or at the end.
fn words_and_name(phrase: Str) -> (List<Text>, Text?) {
  (before, rest) = phrase.cut('(')
  opening = phrases.words(before)
  (inside, after) = (rest else return (opening, none)).cut_last(')')
  ending = phrases.words(after else fail not_understood(phrase))
  name: Text = unicode.trim(inside)
  if name.is_empty() or not (opening is ["married"] or ending.is_empty()) {
    fail not_understood(phrase)
  }

  (opening + ending, name)
}

// Returns none if the words are about something else.
fn read_marriage_clue(words: [Text]) -> MarriageClue? {
  match words {
    ["married"] =>
      fail mistake("Say when, as in married 3 May 1830, or else write already married.")
    ["married", ..] => :married(read_dates(words[1..]))
    ["already", "married"] => :already_married
    ["widow" | "widower"] => :widowed
    else => none
  }
}

fn read_clue(words: [Text], phrase: Str) -> Clue {
  match words {
    ["alive" | "living"] => :aged(Ages {})
    ["deceased" | "dead"] | ["already", "deceased" | "dead"] => :deceased
    ["died"] | ["died", "aged", ..] =>
      fail mistake("Say when, as in died 3 May 1880 aged 72, or else write deceased.")
    ["born", ..] => :born(read_dates(words[1..]))
    ["died", ..] if words.find("aged") is some(at) => :died_aged(
      phrases.read_period(without_preposition(words[1..at])),
      read_ages(words[at..]) else fail not_understood(phrase),
    )
    ["died", ..] => :died(read_dates(words[1..]))
    ["baptised" | "baptized" | "christened", ..] => {
      (date, ages) = read_date_and_age(words[1..], phrase)
      :baptised(date, ages)
    }
    ["buried", ..] => {
      (date, ages) = read_date_and_age(words[1..], phrase)
      :buried(date, ages)
    }
    else => :aged(read_ages(words) else fail not_understood(phrase))
  }
}

// A baptism or a burial may have either, both or neither.
fn read_date_and_age(words: [Text], phrase: Str) -> (Period?, Ages?) {
  if words is ["before" | "after" | "by", ..] {
    fail mistake(
      "A baptism or a burial can't be before, after or by a date. Write the date itself."
    )
  }

  at = words.find("aged") else words.size
  var date: Period? = none, ages: Ages? = none
  if at > 0 { date = phrases.read_period(without_preposition(words[..at])) }
  if at < words.size {
    ages = read_ages(words[at..]) else fail not_understood(phrase)
  }

  (date, ages)
}

fn not_understood(phrase: Str) -> mistake.Mistake {
  // Brackets around the unit would leave a number of years.
  if phrases.counts_weeks_or_days(phrase) {
    return mistake("Write the age in months, as in under 1 month, not in weeks or days.")
  }

  mistake("\"{unicode.trim(phrase)}\" isn't a clue. Put any other words in [square brackets].")
}

fn without_preposition(words: [Text]) -> [Text] {
  if words is ["on" | "in", ..] { words[1..] } else { words }
}

fn read_dates(words: [Text]) -> Range {
  match words {
    ["before", ..] => Range { latest: calendar.last_day_until(read_one_date(words[1..]).first - 1) }
    ["after", ..] => Range { earliest: calendar.first_day_from(read_one_date(words[1..]).last + 1) }
    ["by", ..] => Range { latest: phrases.read_period(words[1..]).last }
    else => phrases.read_period(without_preposition(words)).range()
  }
}

// "Before 1810 to 1812" could mean before 1810, or before a date that may be as late as 1812.
fn read_one_date(words: [Text]) -> Period {
  if words.has("to") {
    fail mistake("Before or after a span has two meanings. Write one date.")
  }

  phrases.read_period(words)
}

fn read_ages(words: [Text]) -> Ages? {
  match words {
    ["aged" | "age", "aged" | "age", ..] => none
    ["aged" | "age", ..] => read_ages(words[1..])
    ["full", "age"] => read_ages(["over", "21"])
    ["minor"] => read_ages(["under", "21"])
    ["under", ..] => {
      under = (try read_age(words[1..])).months
      if under > 0 { Ages { under } } else { none }
    }
    ["over", ..] => Ages { at_least: (try read_age(words[1..])).months }
    ["at", "least", ..] => Ages { at_least: (try read_age(words[2..])).months }
    _ if words.find("to") is some(at) => {
      // A bare number is in the first unit after it, so "2 to 3 years 6 months" starts at 2 years.
      unit = words[at + 1..].filter_map(word => phrases.unit_named(word)).first() else :years
      ages_through(try read_age(words[..at], unit), try read_age(words[at + 1..]))
    }
    else => ages_through(try read_age(words), try read_age(words))
  }
}

fn read_age(words: [Text], usual_unit: Unit = :years) -> Length? {
  phrases.read_length(without_old(words), usual_unit)
}

fn without_old(words: [Text]) -> [Text] {
  if words.last() == "old" { words[..words.size - 1] } else { words }
}

// Someone stays 40 for a year, and 3 months old for a month.
fn ages_through(youngest: Length, oldest: Length) -> Ages? {
  under = oldest.months + oldest.unit.in_months
  if youngest.months < under { Ages { at_least: youngest.months, under } } else { none }
}
