// The forms that the user fills in, and what each does to the grid.
import ./assumptions { Assumptions }
import ./calendar { Months }
import ./clue { Reading }
import ./grid { Cell, Grid, PersonId }
import ./mistake { mistake }
import ./phrases

pub type Purpose =
  | new_person
  | person(PersonId)
  | new_source
  | source(Size)
  | entry(Cell)
  | assumptions

pub data Field { label: Text, text: Text = "", example: Text = "" }

pub data Form {
  purpose: Purpose,
  title: Text,
  fields: List<Field>,
  help: Text = "",
  // Why the form was refused, if it was.
  problem: Text = "",
}

pub fn new_person() -> Form {
  Form { purpose: :new_person, title: "New person", fields: [Field { label: "Name" }] }
}

pub fn person(grid: Grid, id: PersonId) -> Form {
  fields: List<Field> = [Field { label: "Name", text: grid.people[id].name }]
  Form { purpose: :person(id), title: "Rename", fields }
}

const source_help =
  "The tolerance is how far off the ages and dates in this source may be, either way."

fn source_fields(title: Str, date: Str, tolerance: Str) -> List<Field> {
  [
    Field { label: "Title", text: title, example: "Census, Ely" },
    Field { label: "Date", text: date, example: "30 Mar 1851, or Mar 1851, or 1851" },
    Field { label: "Tolerance", text: tolerance, example: "none, or 2 years, or 6 months" },
  ]
}

pub fn new_source() -> Form {
  Form {
    purpose: :new_source,
    title: "New source",
    fields: source_fields("", "", ""),
    help: source_help,
  }
}

pub fn source(grid: Grid, at: Size) -> Form {
  reading = grid.sources[at].reading
  tolerance = if reading.tolerance == 0 { "" } else { phrases.length_text(reading.tolerance) }
  fields = source_fields(grid.sources[at].title, phrases.period_text(reading.dated), tolerance)
  Form { purpose: :source(at), title: "Source", fields, help: source_help }
}

const clue_help = """
  aged forty · 40-44 · 3 months · under 21 · over 21 · alive · deceased
  born 2 May 1810 · born before 1812 · died after 1860 · died 1880 aged 72
  baptised · baptised 3 May 1810 aged 5 · buried aged 72 · full age · minor
  married 1830 · married (Ann) by 1830 · already married · widower (Ann)
  Put ; between clues, and any other words in [square brackets].
  """

pub fn entry(grid: Grid, cell: Cell) -> Form {
  Form {
    purpose: :entry(cell),
    title: "{grid.label(cell.person)} in {grid.sources[cell.source].title}",
    fields: [Field { label: "Says", text: grid.entry(cell)?.text else "" }],
    help: clue_help,
  }
}

// The fields of the form of assumptions, from top to bottom.
table Assumption      | label: Str {
  youngest_mother     | "Youngest mother, in years"
  oldest_mother       | "Oldest mother, in years"
  youngest_father     | "Youngest father, in years"
  oldest_father       | "Oldest father, in years"
  longest_life        | "Longest life, in years"
  after_fathers_death | "Birth after father's death, in months"
  baptism_delay       | "Longest from birth to baptism, in months"
  burial_delay        | "Longest from death to burial, in months"
  youngest_spouse     | "Youngest at marriage, in years"
  before_wedding      | "Birth before parents' wedding, in months"
}

type SmallNumber = Int where 0 <= it <= 999

fn Assumption.get(self, assumed: Assumptions) -> Int {
  match self {
    :youngest_mother => assumed.mother.youngest
    :oldest_mother => assumed.mother.oldest
    :youngest_father => assumed.father.youngest
    :oldest_father => assumed.father.oldest
    :longest_life => assumed.longest_life
    :after_fathers_death => assumed.after_fathers_death
    :baptism_delay => assumed.delays.baptism
    :burial_delay => assumed.delays.burial
    :youngest_spouse => assumed.youngest_spouse
    :before_wedding => assumed.before_wedding
  }
}

fn Assumption.set(self, edit assumed: Assumptions, number: SmallNumber) {
  match self {
    :youngest_mother => assumed.mother.youngest = number
    :oldest_mother => assumed.mother.oldest = number
    :youngest_father => assumed.father.youngest = number
    :oldest_father => assumed.father.oldest = number
    :longest_life => assumed.longest_life = number
    :after_fathers_death => assumed.after_fathers_death = number
    :baptism_delay => assumed.delays.baptism = number
    :burial_delay => assumed.delays.burial = number
    :youngest_spouse => assumed.youngest_spouse = number
    :before_wedding => assumed.before_wedding = number
  }
}

pub fn assumptions(assumed: Assumptions) -> Form {
  Form {
    purpose: :assumptions,
    title: "Assumptions",
    fields: Assumption.all.map(row => Field { label: row.label, text: "{row.get(assumed)}" }),
    help: "Years run to the birthday, so an oldest mother of 50 has her last child by the day that she turns 50.",
  }
}

fn Field.number(self) -> SmallNumber {
  if @text.trim().parse_digits(10) is some(number) and number <= 999 { return number }
  fail mistake("{@label}: write a whole number below 1000.")
}

fn Form.assumed(self) -> Assumptions {
  var assumed = Assumptions {}
  for at, row in Assumption.all { row.set(edit assumed, @fields[at].number()) }
  assumed
}

fn read_tolerance(text: Str) -> Months {
  words = phrases.words(text)
  if words is [] | ["none"] { return 0 }
  length = phrases.read_length(words, :years)
    else fail mistake("Write a tolerance such as 2 years or 6 months, or leave it empty.")
  length.months
}

fn Form.reading(self) -> Reading {
  Reading {
    dated: phrases.read_period(phrases.words(@fields[1].text)),
    tolerance: read_tolerance(@fields[2].text),
  }
}

// The row or the source that a form added or moved, for the cursor to go to.
pub data Place { row: Size? = none, source: Size? = none }

pub fn Form.apply(self, edit grid: Grid) -> Place {
  match @purpose {
    :new_person => {
      id = grid.add_person(@fields[0].text)
      return Place { row: grid.people.position(id) }
    }
    :person(id) => grid.rename_person(id, @fields[0].text)
    :new_source => return Place { source: grid.add_source(@fields[0].text, @reading()) }
    :source(at) => return Place { source: grid.describe_source(at, @fields[0].text, @reading()) }
    :entry(cell) => grid.transcribe(cell, @fields[0].text)
    :assumptions => grid.assume(@assumed())
  }

  Place {}
}
