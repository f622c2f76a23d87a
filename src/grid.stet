// Everything that the genealogist has entered, and the ways to change it.
import unicode
import ./mistake { mistake }

pub type PersonId = distinct Int where it >= 1

pub data Person { name: Text }

pub type Grid {
  // In the order of their rows.
  pub readonly people: Map<PersonId, Person> = Map(),
}

pub fn Grid.new() -> Grid { Grid {} }

fn read_name(typed: Str) -> Text {
  name = unicode.trim(typed)
  if name.is_empty() { fail mistake("A person needs a name.") }
  name
}

// Adds a row at the bottom.
pub fn Grid.add_person(edit self, name: Str) -> PersonId {
  id = PersonId((@people.map((taken, _) => Int(taken)).max() else 0) + 1)
  @people[id] = Person { name: read_name(name) }
  id
}

pub fn Grid.rename_person(edit self, id: PersonId, name: Str) { @people[id].name = read_name(name) }
