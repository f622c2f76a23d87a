import ./clue { Delays, Reading }
import ./grid
import ./helpers
import ./random_families

// Returns what the text says about the birth and the death, in a census of 30 March 1851.
fn meaning(text: Str) -> Text {
  reading = Reading { dated: phrases.read_period(phrases.words("30 Mar 1851")), tolerance: 0 }
  entry = Entry.parse(text) catch refusal { return "refused: {refusal.message}" }
  entry.clues
    .map(
      clue => "{clue.range(reading, Delays {}, :birth).text()} / {clue.range(reading, Delays {}, :death).text()}"
    )
    .join("; ")
}

fn births(text: Str) -> Text { meaning(text).trim_suffix(" / on or after 30 Mar 1851") }

// ## Any text

test "what isn't understood is refused, and never guessed at" {
  text = each(
    "1810",
    "about 40",
    "40 widow",
    "44-40",
    "under 0",
    "aged",
    "born",
    "died",
    "died aged 72",
    "born 30 Feb 1810",
    "40 [widow",
    "40]",
    "40; lodger",
    "died before 1840 aged 3",
  )
  expect meaning(text).starts_with("refused")
}

test "no run of words makes the reader panic" (choices: List<u8>) {
  vocabulary = "aged age under over at least to old born died baptised buried married already widow ( ) before after by in 40 0 999 twenty one hundred and months years Mar 30 1851 9999 0001 ; [ ] - é".words()
    .list()
  _ = meaning(choices.map(choice => vocabulary[choice % vocabulary.size]).join(" "))
}

// ## Ages

expect births(each("40", "aged forty", "Age 40", "40 years old")) == "31 Mar 1810 to 30 Mar 1811"
expect births(each("under twenty-one", "aged under 21", "minor")) == "31 Mar 1830 to 30 Mar 1851"
expect births(each("over 21", "at least 21", "Full age")) == "on or before 30 Mar 1830"
expect births(each("40-44", "aged 40 to 44")) == "31 Mar 1806 to 30 Mar 1811"
expect births("aged 3 months") == "1 Dec 1850 to 30 Dec 1850"
expect births("1 to 18 months") == "31 Aug 1849 to 28 Feb 1851"
expect births("2 to 3 years 6 months") == "31 Aug 1847 to 30 Mar 1849"
expect births("0") == "31 Mar 1850 to 30 Mar 1851"
expect births("alive") == "on or before 30 Mar 1851"

test "words that only look like an age are refused" {
  // Someone in her 40th year is 39, and M is for male or married.
  expect meaning(each("40th year", "40th", "40 M", "40, m")).starts_with("refused")
}

test "a man of 40 in a census isn't 40 months old" {
  expect meaning(each("40M", "40m", "aged 40M.", "3M")).starts_with("refused")
}

// The text is true of someone who is this many months old. It may be refused, but not misread.
fn expect_not_misread(text: Str, months: Int) {
  entry = Entry.parse(text) catch _ { return }
  for clue in entry.clues {
    expect clue is :aged(ages) | :died_aged(_, ages)
      and ages.at_least <= months
      and not (ages.under is some(under) and under <= months)
  }
}

// Records mark sex and marriage with a letter. Only a baby's age in months is written like "18m".
test "no letter after an age in years makes it another age" {
  for years in 0..=110 {
    for letter in "abcdefghijklmnopqrstuvwxyzABCDEFGHIJKLMNOPQRSTUVWXYZ".chars {
      for between in ["", " ", ",", "-", "/"] {
        is_baby = years < 24 and between == "" and letter == 'm'
        expect_not_misread("{years}{between}{letter}", if is_baby { years } else { years * 12 })
      }
    }
  }
}

test "seventy years and three months isn't 73 months" {
  expect meaning(each("died 3 May 1883 aged seventy, three months", "one hundred, two months"))
    .starts_with("refused")
}

fn in_words(number: Int) -> Text {
  small = "zero one two three four five six seven eight nine ten eleven twelve thirteen fourteen fifteen sixteen seventeen eighteen nineteen".words()
    .list()
  tens = "twenty thirty forty fifty sixty seventy eighty ninety".words().list()
  if number > 100 { return "one hundred and {in_words(number - 100)}" }
  if number == 100 { return "one hundred" }
  if number < 20 { return small[number] }
  tens[number / 10 - 2] + if number % 10 == 0 { "" } else { "-{small[number % 10]}" }
}

test "years and months never run together into one number" {
  for years in 1..=110 {
    for months in 1..12 {
      for (first, second) in [("{years}", "{months}"), (in_words(years), in_words(months))] {
        expect meaning("{first} years, {second} months") == meaning("{years}y {months}mo")
        for between in [" ", ",", ", ", ". ", ", and ", " and ", " [years] ", " yrs., "] {
          expect_not_misread("aged {first}{between}{second} months", years * 12 + months)
        }
      }
    }
  }
}

// ## Ages in weeks or days

test "an age in weeks or days is refused, with advice to use months and not brackets" {
  refusal = meaning(each("3 weeks", "buried aged 3 days"))
  expect refusal.contains("under 1 month") and not refusal.contains("bracket")
}

expect meaning(each("40 day labourer", "40 paid by the week")).contains("[square brackets]")
expect meaning(each("3 weeks daughter", "1 day son")).contains("under 1 month")

const short_units: List<Text> = ["day", "days", "week", "weeks", "wk", "wks"]

// Every form of age that has no unit, in every kind of clue that takes one.
fn bare_ages() -> List<Text> {
  openings: List<Text> = ["", "age ", "died 1850 aged ", "baptised aged ", "[a] buried 1850, aged "]
  ages: List<Text> = [
    "1", "three", "twenty one", "a hundred", "2-3", "two to 3", "under 3", "over 3", "at least 3",
  ]
  openings.flat_map(opening => ages.map(age => opening + age))
}

fn spellings(unit: Str) -> List<Text> {
  [unit, "{unit.upper_ascii()}.", "{unit} old", "{unit}. Old", " {unit}  old. "]
}

test "any age in weeks or days is refused with advice to use months" {
  for age in bare_ages() + ["a", "about 3", "3 months 2", "died 1883 aged 72y 3m 4"] {
    for unit in short_units.flat_map(unit => spellings(unit) + ["{unit}-old", "{unit} [son]"]) {
      for between in if age[age.size - 1].is_digit() { [" ", "-", ""] } else { [" ", "-", ", "] } {
        text = age + between + unit
        expect meaning(text).contains("under 1 month") and not meaning(text).contains("bracket")
      }
    }
  }
}

// ## Births and deaths

expect meaning(each("already deceased", "Dead.")) == "at any time / on or before 30 Mar 1851"
expect meaning("born on 2 May 1810") == "2 May 1810 / at any time"
expect meaning("born before 1810") == "on or before 31 Dec 1809 / at any time"
expect meaning("died after Feb 1810") == "at any time / on or after 1 Mar 1810"
expect meaning("died by 1810") == "at any time / on or before 31 Dec 1810"
expect meaning("died 3 May 1840, aged 72") == "4 May 1767 to 3 May 1768 / 3 May 1840"

test "before or after a span is refused, and by a span isn't" {
  expect meaning(each("born before 1810 to 1812", "died after 1860 to 1862")).contains("one date")
  expect meaning("born by 1810 to 1812") == "on or before 31 Dec 1812 / at any time"
}

// A span may stand for one date that's in doubt, and that may be at either end of it.
test "a clue with a span is refused, or allows every day that it would with one of its dates" {
  (verb, age) =
    each(("born", ""), ("died", ""), ("died", "aged 3"), ("baptised", ""), ("buried", "aged 3"))
  word = each("", "in", "on", "before", "after", "by")
  (first, last) = each(("1810", "1812"), ("Feb 1810", "1811"), ("1810-02-28", "1 Mar 1810"))
  for between in [" to ", " TO ", "-", "–"] {
    spanned = Entry.parse("{verb} {word} {first}{between}{last} {age}") catch _ { continue }
    reading = Reading { dated: phrases.read_period(["1851"]), tolerance: 0 }
    for date in [first, last] {
      for milestone in clue.Milestone.all {
        wide = spanned.clues[0].range(reading, Delays {}, milestone)
        narrow =
          Entry.parse("{verb} {word} {date} {age}").clues[0].range(reading, Delays {}, milestone)
        if wide.earliest is some(end) { expect narrow.earliest is some(day) and end <= day }
        if wide.latest is some(end) { expect narrow.latest is some(day) and day <= end }
      }
    }
  }
}

// ## Baptisms and burials

expect births(each("baptised", "Baptized.", "christened on 30 Mar 1851"))
  == "30 Mar 1850 to 30 Mar 1851"

expect meaning("baptised, aged 40") == meaning("40")
expect meaning("buried in 1840") == "at any time / 1 Dec 1839 to 31 Dec 1840"

test "a month from a death at the end of January runs to 1 March" {
  expect meaning("buried 1 Mar 1851") == "at any time / 29 Jan 1851 to 1 Mar 1851"
  expect meaning("buried") == "at any time / 1 Mar 1851 to 30 Mar 1851"
}

test "after a semicolon, an age is a clue of its own, and not the burial's" {
  var family = grid.Grid.new()
  helpers.source(edit family, "Register", "5 May 1883", [("Ann", "buried; aged 72")])
  expect Entry.parse("buried; aged 72").clues.size == 2
  expect helpers.life(family, "Ann") == "6 May 1810 to 5 May 1811 / 5 May 1883"
}

test "a baptism or a burial takes only a plain date, and then an age" {
  rest = each(
    "before 1810",
    "after 1810",
    "by 1810",
    "on",
    "in aged 5",
    "5",
    "aged",
    "1810 aged",
    "aged 5 1810",
    "30 Feb 1810",
  )
  expect meaning("{each("baptised", "buried")} {rest}").starts_with("refused")
}

// ## Marriages

fn names_in(text: Str) -> List<Text> {
  Entry.parse(text).marriage_clues.map(said => said.name else "nobody")
}

expect names_in("40; widow; already married (Ann)") == ["nobody", "Ann"]

expect names_in(each("Married( Ann )by 1830", "married 1830 (Ann).", "widower [(Bo] (Ann) [)]"))
  == ["Ann"]

expect names_in("widower (Ann (Nan) [Lee; Leigh]); 40") == ["Ann (Nan) [Lee; Leigh]"]

test "married takes just the dates that born does" {
  for word in ["", "in", "on", "before", "after", "by", "about"] {
    for date in ["", "1830", "Feb 1830", "3 May 1830", "1830 to 1832", "1830 aged 20"] {
      born = Entry.from_saved("born {word} {date}").clues
        .filter_map(said => if said is :born(range) {
          some(MarriageClue.married(range))
        } else {
          none
        })

      expect Entry.from_saved("married {word} {date}").marriage_clues.map(said => said.clue) == born
    }
  }
}

test "round brackets are only for one spouse's name" {
  text = each(
    "married (Ann)",
    "married () 1830",
    "married (Ann 1830",
    "married Ann) 1830",
    "married 1(2) May 1830",
    "(Ann) married 1830",
    "(Ann)",
    "40 (Ann)",
    "buried (Ely)",
    "widow 1830",
    "already married 1830",
  )
  expect meaning(text).starts_with("refused")
}

// ## Notes

test "a cell can hold several clues, and notes" {
  expect meaning("born 1810 [or 16?; blotted [sic]]; dead")
    == "1 Jan 1810 to 31 Dec 1810 / at any time; at any time / on or before 30 Mar 1851"
  expect meaning("[illegible]") == ""
  expect births(each("40[widow]", "[head]40", "40 [?][4[0]]", "40,[1]", "[a]; 40 []"))
    == births("40")
}

expect meaning("40 [widow") == "refused: A note needs its closing ]."
expect meaning("married (Ann 1830") == "refused: A spouse's name needs its closing )."

test "a mistake in the brackets is told first, and otherwise the leftmost one is" {
  (text, message) = each(
    ("lodger; 4[0]", "What's in brackets isn't read."),
    ("4[0", "What's in brackets isn't read."),
    ("lodger; 3 [weeks]", `"lodger" isn't a clue.`),
    ("3 [weeks]; lodger", "Write the unit outside the note"),
  )
  expect meaning(text).starts_with("refused: {message}")
}

test "a refusal quotes the clue with its notes blanked out" {
  expect meaning("40 [né] widow [sic]").starts_with(`refused: "40      widow" isn't a clue.`)
}

test "a restored or unreadable digit in brackets isn't dropped from its number" {
  expect meaning(each("4[0]", "4[?]", "[4]5", "born 1[2] May 1810", "seven[teen]"))
    .starts_with("refused")
}

test "brackets that cut a word or a number are refused" (seed: u64) {
  drawn = random_families.some_case(seed, 2).0.records.map(record => record.text())
  for text in drawn.last_items(3)
      + ["aged sixty-seven", "under nineteen", "one hundred and sixteen"] {
    expect not Entry.parse(text).clues.is_empty()
    for cut in 1..text.size {
      if text[cut - 1] is ' ' | ';' or text[cut] is ' ' | ';' { continue }
      for other in 0..=text.size {
        (start, end) = (min(cut, other), max(cut, other))
        bracketed = "{text[..start]}[{text[start..end]}]{text[end..]}"
        expect Entry.parse(bracketed) fails mistake.Mistake { .. }
      }
    }
  }
}

// ## A unit in a note

test "a baby isn't made years old by a unit in a note" {
  text = each(
    "3 [weeks]",
    "3[Wks.]",
    "three [weeks old]",
    "3 [months]",
    "2-3 [mos]",
    "buried aged 3 [days]",
    "died 1850 aged 1 [day]",
  )
  expect meaning(text).starts_with("refused")
}

test "only the listed units are refused in a note, whatever letters come before them" {
  expect births(each("3 [hours]", "3 [weeks?]", "[née Ó Dálaigh] 3 [weeks, daughter]"))
    == "31 Mar 1847 to 30 Mar 1848"
  expect Entry.from_saved("[née Ó Dálaigh] 3 [weeks]").problem is not none
}

expect births("under 1 month [3 weeks]") == "1 Mar 1851 to 30 Mar 1851"
expect births("40 [day labourer]") == "31 Mar 1810 to 30 Mar 1811"
expect births("3 years [4 days]") == "31 Mar 1847 to 30 Mar 1848"

test "a note that's only a unit is refused just after an age that has none, and nowhere else" {
  for unit in (short_units + ["month", "months", "mo", "mos"]).flat_map(unit => spellings(unit)) {
    for age in bare_ages() {
      for rest in ["", " old", " [sic]", "; alive"] {
        expect meaning("dead; {age} [{unit}]{rest}").contains("under 1 month")
      }

      for text in [
        "{age} years [{unit}]",
        "{age} [{unit}] years",
        "{age}; [{unit}]",
        "[{unit}] {age}",
        "{age} [4 {unit}]",
        "{age} [{unit} labourer]",
        "{age} [sic] [{unit}]",
      ] {
        expect Entry.parse(text).clues == Entry.parse(age).clues
      }
    }

    for text in ["2 [] to 3", "2 [] to 3 months", "3, []", "3 old []", "6 months to 2 []"] {
      expect meaning(text.replace("[]", "[{unit}]")).contains("under 1 month")
    }

    for text in ["minor []", "full age []", "born 1850 []", "died 3 [] May 1850 [] aged 3 [y]"] {
      expect Entry.parse(text.replace("[]", "[{unit}]")).clues == Entry.parse(text).clues
    }
  }
}
