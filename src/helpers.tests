// Short ways for tests to fill in a grid. People are named, and are added when they're first used.
import ./calendar { Months }
import ./clue { Reading }
import ./grid { Cell, Grid, PersonId, Role }
import ./phrases

pub fn person(edit family: Grid, name: Str) -> PersonId {
  family.people.keys().first_where(id => family.people[id].name == name)
    else family.add_person(name)
}

pub fn link(edit family: Grid, child: Str, role: Role, parent: Str) {
  (child_id, parent_id) = (person(edit family, child), person(edit family, parent))
  family.set_parent(child_id, role, parent_id)
}

pub fn marry(edit family: Grid, name: Str, spouse: Str) {
  (id, spouse_id) = (person(edit family, name), person(edit family, spouse))
  family.marry(id, spouse_id)
}

// Adds a source. Each entry is a name and what the source says.
pub fn source(
  edit family: Grid,
  title: Str,
  date: Str,
  entries: [(Str, Str)],
  tolerance: Months = 0,
) {
  at = family.add_source(title, Reading {
    dated: phrases.read_period(phrases.words(date)),
    tolerance,
  })

  for (name, text) in entries {
    cell = Cell { person: person(edit family, name), source: at }
    family.transcribe(cell, text)
  }
}
