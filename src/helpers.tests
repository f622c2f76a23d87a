// Short ways for tests to fill in a grid, and to read what follows from it. People are named, and
// are added when they're first used.
import ./calendar { Months }
import ./clue { Reading }
import ./findings { Findings }
import ./grid { Cell, Grid, PersonId, Role }
import ./phrases
import ./premise
import ./ranges { Ranges }
import ./report

pub fn person(edit family: Grid, name: Str) -> PersonId {
  family.people.keys().first_where(id => family.people[id].name == name)
    else family.add_person(name)
}

pub fn link(edit family: Grid, child: Str, role: Role, parent: Str) {
  (child_id, parent_id) = (person(edit family, child), person(edit family, parent))
  family.set_parent(child_id, role, parent_id)
}

pub fn marry(edit family: Grid, name: Str, spouse: Str) {
  (id, spouse_id) = (person(edit family, name), person(edit family, spouse))
  family.marry(id, spouse_id)
}

// Adds a source. Each entry is a name and what the source says.
pub fn source(
  edit family: Grid,
  title: Str,
  date: Str,
  entries: [(Str, Str)],
  tolerance: Months = 0,
) {
  at = family.add_source(title, Reading {
    dated: phrases.read_period(phrases.words(date)),
    tolerance,
  })

  for (name, text) in entries {
    cell = Cell { person: person(edit family, name), source: at }
    family.transcribe(cell, text)
  }
}

// Returns the ranges of the person's birth and death, with a slash between them.
pub fn life(take family: Grid, name: Str) -> Text {
  id = person(edit family, name)
  found = Ranges.of(family)
  "{found.range(premise.birth_of(id)).text()} / {found.range(premise.death_of(id)).text()}"
}

pub fn exported(family: Grid) -> Text { report.text(family, Findings.of(family)) }

// Returns the one contradiction, as the export argues it.
pub fn only_argument(family: Grid) -> Text {
  written = exported(family)
  arguments = written.split_text("\n\n").filter(part => part.starts_with("CONTRADICTION"))
  expect arguments.size == 1
  arguments[0]
}

pub fn all_agree(family: Grid) -> Bool { not exported(family).contains("CONTRADICTION") }
