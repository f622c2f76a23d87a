// Finds who has a stated birth. The time to their baptism then needn't be assumed.
import ./entry { Entry }
import ./facts
import ./grid { Grid, People, PersonId }

// For each person who has one, the leftmost source that states it.
pub type StatedBirths = Map<PersonId, Size>

type Column = Frozen<Map<PersonId, Entry>>

// A source counts even while it's set aside. Otherwise setting it aside would bring the assumed
// time back, and could narrow a range.
pub fn stated(grid: Grid) -> StatedBirths {
  stated_in(grid.sources.map(source => source.entries), grid.people)
}

fn stated_in(columns: [Column], people: People) -> StatedBirths {
  var found = StatedBirths()
  for at, column in columns {
    for person, entry in column {
      if states_birth(entry, person, people) { _ = found.get_or_insert(person, at) }
    }
  }

  found
}

fn states_birth(entry: Entry, person: PersonId, people: People) -> Bool {
  entry.clues.any(clue => clue.is_stated_birth()) and facts.problem(entry, person, people) is none
}
