// Reads dates and lengths of time as people write them, and writes them back.
import unicode
import ./calendar { Day, Months, Period, Years }
import ./mistake { mistake }

const full_month_names =
  "january february march april may june july august september october november december"

const numbers_below_twenty = """
  zero one two three four five six seven eight nine ten eleven twelve thirteen fourteen fifteen
  sixteen seventeen eighteen nineteen
  """
const tens_from_twenty = "twenty thirty forty fifty sixty seventy eighty ninety"

fn is_digits(word: Str) -> Bool {
  not word.is_empty() and word.bytes.all(byte => byte.is_digit())
}

// Splits text into lower-case words. "40-44" becomes "40 to 44", and "3m" becomes "3 months".
// "twenty-one" stays one word.
pub fn words(text: Str) -> List<Text> {
  var found = List<Text>()
  for spaced in unicode.split_where(text, char => char.is_space() or char is ',' | '\u{a0}') {
    word = spaced.lower_ascii().trim_suffix(".").replace("–", "-")
    parts = word.split('-').list()
    (digits, suffix) = unicode.split_prefix_where(word, char => char.is_digit())
    if parts.size == 2 and parts.all(part => is_digits(part)) {
      found.append([parts[0], "to", parts[1]])
    } else if digits.is_empty() and number_below_hundred([word]) is not none {
      found.push(word)
    } else if parts.size == 2 and digits.is_empty() and not parts.has("") {
      found.append([parts[0], parts[1]])
    } else if not digits.is_empty() and unit_named(suffix) is not none {
      found.append([digits, suffix])
    } else if suffix == "m" and digits.to_int() is some(count) and is_months(spaced, count, found) {
      found.append([digits, "months"])
    } else if not word.is_empty() {
      found.push(word)
    }
  }

  found
}

// In a census, "40M" and "40m" mean male or married. So an m stands for months only after years, as
// in "72Y 3M", or as a small letter in a baby's age, such as "18m".
fn is_months(typed: Str, count: Int, before: [Text]) -> Bool {
  (before.last() is some(word) and unit_named(word) == :years) or (typed.has('m') and count < 24)
}

fn word_position(list: Str, word: Str) -> Int? { list.words().list().find(word) }

// Reads "21", "twenty one" or "one hundred and two".
fn read_number(words: [Text]) -> Int? {
  match words {
    [word] if is_digits(word) => word.to_int()
    ["one" | "a", "hundred"] => 100
    ["one" | "a", "hundred", "and", ..] => 100 + try number_below_hundred(words[3..])
    ["one" | "a", "hundred", ..] => 100 + try number_below_hundred(words[2..])
    else => number_below_hundred(words)
  }
}

fn number_below_hundred(words: [Text]) -> Int? {
  parts = words.flat_map(word => word.split('-').list())
  first = try parts.first()
  if parts.size == 1 and word_position(numbers_below_twenty, first) is some(number) {
    return number
  }

  tens = 20 + 10 * try word_position(tens_from_twenty, first)
  if parts.size == 1 { return tens }
  ones = try word_position(numbers_below_twenty, parts[1])
  if parts.size == 2 and 1 <= ones <= 9 { tens + ones } else { none }
}

pub fn is_number(word: Str) -> Bool { word == "hundred" or read_number([word]) is not none }

pub table Unit | in_months: Int {
  years        | 12
  months       | 1
}

// An "m" by itself isn't here, since in a census "40 M" means male or married.
pub table unit_named(word: Str) -> Unit? {
  "years" or "year" or "yrs" or "yr" or "y" => Unit.years
  "months" or "month" or "mos" or "mo"      => Unit.months
  else                                      => none
}

// No length is read in these.
pub fn is_weeks_or_days(word: Str) -> Bool { word.trim_suffix("s") is "week" | "wk" | "day" }

// Splits at every mark, and after a word's leading digits. `words` won't do for finding a unit in
// text that was refused, since it only splits the forms that can be read, and so leaves "3wks",
// "3-weeks" and "weeks?" whole.
fn loose_words(text: Str) -> List<Text> {
  var parts = List<Text>()
  for run in unicode.split_where(text, char => not (unicode.is_letter(char) or char.is_digit())) {
    (digits, rest) = unicode.split_prefix_where(run, char => char.is_digit())
    for part in [digits, rest] {
      if not part.is_empty() { parts.push(part.lower_ascii()) }
    }
  }

  parts
}

// True of "3 weeks", "3wks" and "a day old", but not of "40 day labourer".
pub fn counts_weeks_or_days(text: Str) -> Bool {
  parts = loose_words(text)
  for at in 1..parts.size {
    (count, unit) = (parts[at - 1], parts[at])
    is_trade = unit == "day" and parts.get(at + 1) is some(next) and next != "old"
    is_count = count is "1" | "one" | "a" or (is_number(count) and not is_trade)
    if is_count and is_weeks_or_days(unit) { return true }
  }

  false
}

// A length of time, and the unit that it was counted in.
pub data Length { months: Months, unit: Unit }

// Reads "40", "forty years", "3 months" or "2 years 3 months". A bare number is in `usual_unit`.
pub fn read_length(words: [Text], usual_unit: Unit) -> Length? {
  at = words.find_where(word => unit_named(word) is not none) else words.size
  count = try Years.of(try read_number(words[..at]))
  unit = if at == words.size { usual_unit } else { try unit_named(words[at]) }

  // "Seventy, three months" isn't 73 months.
  if unit == :months and at > 1 { return none }
  if at + 1 >= words.size { return Length { months: count * unit.in_months, unit } }

  if unit != :years or unit_named(words[words.size - 1]) != :months { return none }
  extra = try read_number(words[at + 1..words.size - 1])
  if extra < 12 { Length { months: count * 12 + extra, unit: :months } } else { none }
}

pub fn length_text(months: Int) -> Text {
  in_years = (months / 12).with_noun("year", "years")
  in_months = (months % 12).with_noun("month", "months")
  if months % 12 == 0 {
    in_years
  } else if months < 12 {
    in_months
  } else {
    "{in_years} {in_months}"
  }
}

// A year has four digits, so that "51" isn't taken for the year 51.
fn read_year(word: Str) -> Int? {
  if word.size == 4 and is_digits(word) and word != "0000" { word.to_int() } else { none }
}

fn read_month(word: Str) -> Int? {
  if word.size < 3 { return none }
  1 + try full_month_names.words().list().find_where(name => name.starts_with(word))
}

fn read_day(year: Str, month: Int, day: Str) -> Period? {
  (digits, suffix) = unicode.split_prefix_where(day, char => char.is_digit())
  if suffix is not "" | "st" | "nd" | "rd" | "th" { return none }
  found = try calendar.date(try read_year(year), month, try digits.parse_digits(10))
  Period { first: found, last: found }
}

fn whole_months(year: Int, first_month: Int, last_month: Int) -> Period? {
  first = try calendar.date(year, first_month, 1)
  start_of_last = try calendar.date(year, last_month, 1)
  Period { first, last: calendar.last_day_until(start_of_last + calendar.slots_per_month - 1) }
}

// Forms such as 3/4/1851 and 1810-11 aren't read, since they mean different things to different
// people.
fn read_date(words: [Text]) -> Period? {
  match words {
    [word] if word.split('-').list() is [year, month, day] =>
      read_day(year, try month.parse_digits(10), day)
    [year] => whole_months(try read_year(year), 1, 12)
    [name, year] if read_month(name) is some(month) =>
      whole_months(try read_year(year), month, month)
    [day, name, year] if read_month(name) is some(month) => read_day(year, month, day)
    [name, day, year] => read_day(year, try read_month(name), day)
    else => none
  }
}

// Reads "30 Mar 1851", "March 30, 1851", "1851-03-30", "Mar 1851", "1851" or "1850 to 1852".
pub fn read_period(words: [Text]) -> Period {
  ends = words.split_where(word => word == "to").map(end => read_date(end))
  match ends {
    [some(period)] => period
    [some(start), some(end)] if start.first <= end.last => Period {
      first: start.first,
      last: end.last,
    }
    [some(_), some(_)] => fail mistake("Those dates are in the wrong order.")
    else => fail mistake("Write a real date, such as 30 Mar 1851, Mar 1851, 1851 or 1850 to 1852.")
  }
}

// Returns the shortest text that `read_period` reads as this period.
pub fn period_text(period: Period) -> Text {
  (first, last) = (period.first, period.last)
  are_months = calendar.day_of_month(first) == 1
    and calendar.day_of_month(calendar.first_day_from(last + 1)) == 1
  are_years = are_months and calendar.month_of(first) == 1 and calendar.month_of(last) == 12
  (start, end) = if are_years {
    (calendar.year_text(first), calendar.year_text(last))
  } else if are_months {
    (calendar.month_text(first), calendar.month_text(last))
  } else {
    (calendar.day_text(first), calendar.day_text(last))
  }

  if start == end { start } else { "{start} to {end}" }
}
