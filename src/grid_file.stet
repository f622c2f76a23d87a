// The grid as JSON. It holds only what the user entered, in a form that she can read.
import json { Json }
import ./assumptions { Assumptions, ParentAges }
import ./calendar { Months, Years }
import ./clue { Delays, Reading }
import ./grid { Cell, Grid, Person, PersonId }
import ./mistake { mistake }
import ./phrases

data SavedGrid {
  assumptions: SavedAssumptions,
  people: List<SavedPerson>,
  marriages: List<SavedMarriage> = [],
  sources: List<SavedSource>,
}

const starting = Assumptions {}

// An assumption that the file leaves out has its starting value.
data SavedAssumptions {
  mother: ParentAges = starting.mother,
  father: ParentAges = starting.father,
  after_fathers_death: Months = starting.after_fathers_death,
  longest_life: Years = starting.longest_life,
  // `restored` fills these in, since a default would refuse a file that has one as null, and the
  // youngest age at marriage depends on the longest life.
  birth_to_baptism: Months?,
  death_to_burial: Months?,
  youngest_at_marriage: Years?,
  birth_before_wedding: Months?,
}

data SavedPerson { id: PersonId, name: Text, mother: PersonId?, father: PersonId? }
data SavedMarriage { person: PersonId, spouse: PersonId }

data SavedSource {
  title: Text,
  date: Text,
  tolerance_months: Months,
  is_set_aside: Bool,
  entries: List<SavedEntry>,
}

data SavedEntry { person: PersonId, says: Text }

SavedGrid is Json { is_saved = true }

fn SavedAssumptions.of(assumed: Assumptions) -> SavedAssumptions {
  SavedAssumptions {
    mother: assumed.mother,
    father: assumed.father,
    after_fathers_death: assumed.after_fathers_death,
    longest_life: assumed.longest_life,
    birth_to_baptism: assumed.delays.baptism,
    death_to_burial: assumed.delays.burial,
    youngest_at_marriage: assumed.youngest_spouse,
    birth_before_wedding: assumed.before_wedding,
  }
}

fn SavedAssumptions.restored(self) -> Assumptions {
  Assumptions {
    mother: @mother,
    father: @father,
    after_fathers_death: @after_fathers_death,
    longest_life: @longest_life,
    delays: Delays {
      baptism: @birth_to_baptism else starting.delays.baptism,
      burial: @death_to_burial else starting.delays.burial,
    },
    // An older grid has to open even if its longest life is shorter than the starting age.
    youngest_spouse: @youngest_at_marriage else min(starting.youngest_spouse, @longest_life),
    before_wedding: @birth_before_wedding else starting.before_wedding,
  }
}

pub fn encode(grid: Grid) -> Text {
  people = grid.people.map((id, person) => SavedPerson {
    id,
    name: person.name,
    mother: person.mother,
    father: person.father,
  })

  var marriages = List<SavedMarriage>()
  for id, person in grid.people {
    for spouse in person.spouses {
      if id < spouse { marriages.push(SavedMarriage { person: id, spouse }) }
    }
  }

  sources = grid.sources.map(source => SavedSource {
    title: source.title,
    date: phrases.period_text(source.reading.dated),
    tolerance_months: source.reading.tolerance,
    is_set_aside: source.is_set_aside,
    entries: source.entries.map((person, entry) => SavedEntry { person, says: entry.text }),
  })

  assumed = SavedAssumptions.of(grid.assumptions)
  json.pretty(json.encode(SavedGrid { assumptions: assumed, people, marriages, sources })) + "\n"
}

// The file may have been edited, so it's held to the same rules as what's typed, except that an
// entry that can't be read is kept and marked.
pub fn decode(bytes: [u8]) -> Grid {
  saved = json.decode_saved<SavedGrid>(bytes) catch e { fail mistake("{e}") }
  var people = Map<PersonId, Person>()
  for person in saved.people {
    if people.has(person.id) { fail mistake("Two people have the id {Int(person.id)}.") }
    people[person.id] = Person { name: person.name, mother: person.mother, father: person.father }
  }

  var loaded = Grid.with_people(people)
  loaded.assume(saved.assumptions.restored())
  for marriage in saved.marriages {
    for id in [marriage.person, marriage.spouse] { check_id(loaded, id) }
    loaded.marry(marriage.person, marriage.spouse)
  }

  for source in saved.sources {
    add_source(edit loaded, source) catch refusal {
      fail mistake("In the source \"{source.title}\": {refusal.message}")
    }
  }

  loaded
}

fn check_id(grid: Grid, id: PersonId) {
  if not grid.people.has(id) { fail mistake("Nobody has the id {Int(id)}.") }
}

fn add_source(edit grid: Grid, saved: SavedSource) {
  dated = phrases.read_period(phrases.words(saved.date))
  source = grid.add_source(saved.title, Reading { dated, tolerance: saved.tolerance_months })
  grid.set_aside(source, saved.is_set_aside)
  for entry in saved.entries {
    cell = Cell { person: entry.person, source }
    check_id(grid, cell.person)
    if grid.entry(cell) is not none { fail mistake("{grid.label(cell.person)} has two entries.") }
    grid.restore_entry(cell, entry.says)
  }
}
