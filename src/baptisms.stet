// Decides which baptisms are excused. If a birth is stated, the time from it needn't be assumed.
import ./clue { Clue }
import ./entry { Entry }
import ./facts { Fact }
import ./grid { Grid, People, PersonId }

// For each person who has one, the leftmost source that states it.
pub type StatedBirths = Map<PersonId, Size>

type Column = Frozen<Map<PersonId, Entry>>

spec fn is_read_with_birth(entry: Entry, person: PersonId, people: People) -> Bool {
  opaque
  entry.problem is none and facts.all_fit(entry, person, people) and any clue in entry.clues {
    clue is :born(range) and range.earliest is not none and range.latest is not none
  }
}

spec fn is_stated_in(column: Column, person: PersonId, people: People) -> Bool {
  column.get(person) is some(entry) and is_read_with_birth(entry, person, people)
}

// A source counts even while it's set aside. Otherwise setting it aside would bring the assumed
// time back, and could narrow a range.
pub fn stated_births(grid: Grid) -> StatedBirths {
  claim every person: PersonId {
    result.get(person)
      == grid.sources.find_where(source => is_stated_in(source.entries, person, grid.people))
  }

  stated_in(grid.sources.map(source => source.entries), grid.people)
}

fn stated_in(columns: [Column], people: People) -> StatedBirths {
  claim every person: PersonId {
    result.get(person) == columns.find_where(column => is_stated_in(column, person, people))
  }

  var found = StatedBirths()
  for at, column in columns {
    spec before = found
    for person, entry in column {
      invariant every other: PersonId {
        is_new =
          not before.has(other) and not _rest.has(other) and is_stated_in(column, other, people)
        found.get(other) == if is_new { some(at) } else { before.get(other) }
      }

      if states_birth(entry, person, people) { _ = found.get_or_insert(person, at) }
    }
  }

  found
}

fn states_birth(entry: Entry, person: PersonId, people: People) -> Bool {
  claim result == is_read_with_birth(entry, person, people)

  entry.clues.any(clue => clue.is_stated_birth()) and facts.problem(entry, person, people) is none
}

// If the clue is a baptism that's excused, returns the source that states the birth.
pub fn excusing_source(clue: Clue, person: PersonId, stated: StatedBirths) -> Size? {
  if clue is :baptised(_, none) { stated.get(person) } else { none }
}

// Returns the facts that give limits, once a stated birth has excused a late baptism.
pub fn facts_as_taken(
  entry: Entry,
  person: PersonId,
  people: People,
  stated: StatedBirths,
) -> List<Fact> {
  claim result.size == facts.of(entry, person, people).size
  claim every at, fact in facts.of(entry, person, people) {
    result[at]
      == if stated.has(person) and fact is :own(clue) { Fact.own(clue.excused()) } else { fact }
  }

  var taken = facts.of(entry, person, people)
  for edit fact in taken {
    if fact is :own(clue) and excusing_source(clue, person, stated) is not none {
      fact = :own(clue.excused())
    }
  }

  taken
}
