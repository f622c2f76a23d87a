// The grid as JSON. It holds only what the user entered, in a form that she can read.
import json { Json }
import ./assumptions { Assumptions }
import ./calendar { Months }
import ./clue { Reading }
import ./grid { Cell, Grid, Person, PersonId }
import ./mistake { mistake }
import ./phrases

data SavedGrid { assumptions: Assumptions, people: List<SavedPerson>, sources: List<SavedSource> }
data SavedPerson { id: PersonId, name: Text, mother: PersonId?, father: PersonId? }

data SavedSource {
  title: Text,
  date: Text,
  tolerance_months: Months,
  is_set_aside: Bool,
  entries: List<SavedEntry>,
}

data SavedEntry { person: PersonId, says: Text }

SavedGrid is Json { is_saved = true }

pub fn encode(grid: Grid) -> Text {
  people = grid.people.map((id, person) => SavedPerson {
    id,
    name: person.name,
    mother: person.mother,
    father: person.father,
  })

  sources = grid.sources.map(source => SavedSource {
    title: source.title,
    date: phrases.period_text(source.reading.dated),
    tolerance_months: source.reading.tolerance,
    is_set_aside: source.is_set_aside,
    entries: source.entries.map((person, entry) => SavedEntry { person, says: entry.text }),
  })

  json.pretty(json.encode(SavedGrid { assumptions: grid.assumptions, people, sources })) + "\n"
}

// The file may have been edited, so it's held to the same rules as what's typed, except that an
// entry that can't be read is kept and marked.
pub fn decode(bytes: [u8]) -> Grid {
  saved = json.decode_saved<SavedGrid>(bytes) catch e { fail mistake("{e}") }
  var people = Map<PersonId, Person>()
  for person in saved.people {
    if people.has(person.id) { fail mistake("Two people have the id {Int(person.id)}.") }
    people[person.id] = Person { name: person.name, mother: person.mother, father: person.father }
  }

  var loaded = Grid.with_people(people)
  loaded.assume(saved.assumptions)
  for source in saved.sources {
    add_source(edit loaded, source) catch refusal {
      fail mistake("In the source \"{source.title}\": {refusal.message}")
    }
  }

  loaded
}

fn add_source(edit grid: Grid, saved: SavedSource) {
  dated = phrases.read_period(phrases.words(saved.date))
  source = grid.add_source(saved.title, Reading { dated, tolerance: saved.tolerance_months })
  grid.set_aside(source, saved.is_set_aside)
  for entry in saved.entries {
    cell = Cell { person: entry.person, source }
    if not grid.people.has(cell.person) { fail mistake("Nobody has the id {Int(cell.person)}.") }
    if grid.entry(cell) is not none { fail mistake("{grid.label(cell.person)} has two entries.") }
    grid.restore_entry(cell, entry.says)
  }
}
