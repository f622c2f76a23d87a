// Choosing a person by typing part of a name.
import unicode
import ./grid { Grid, PersonId, Role }
import ./names { likeness, name_key }

pub type Purpose = find | parent(child: PersonId, Role) | spouse(of: PersonId)

pub data Picker { purpose: Purpose, typed: Text = "", selected: Size = 0 }

pub type Choice = person(PersonId) | new_person | nobody

pub fn Picker.title(self, grid: Grid) -> Text {
  match @purpose {
    :find => "Find a person"
    :parent(child, role) => "The {role.name} of {grid.label(child)}"
    :spouse(person) => "Add or remove a spouse of {grid.label(person)}"
  }
}

// A whole name comes first, with or without its number. Otherwise they're in row order.
fn people_matching(grid: Grid, wanted: Str) -> List<PersonId> {
  var whole = List<PersonId>(), partial = List<PersonId>()
  for id, person in grid.people {
    match likeness(person.name, person.label(id), wanted) {
      :whole => whole.push(id)
      :whole_words | :partial => partial.push(id)
      :unlike => {}
    }
  }

  whole + partial
}

// With nothing typed, the first choice changes nothing, so that a stray Enter does no harm.
pub fn Picker.choices(self, grid: Grid) -> List<Choice> {
  wanted = name_key(@typed)
  var matches = people_matching(grid, wanted).map(id => Choice.person(id))
  (subject, first): (PersonId, List<Choice>) = match @purpose {
    :find => return matches
    :parent(child, role) if grid.people[child].parent(role) is some(id) =>
      (child, [:person(id), :nobody])
    :parent(child, _) => (child, [:nobody])
    :spouse(person) => (person, [Choice.nobody] + grid.spouses(person).map(id => Choice.person(id)))
  }

  matches.retain(choice => choice != :person(subject))
  if not wanted.is_empty() { return matches + [:new_person] }
  first + matches.filter(choice => not first.has(choice))
}

pub fn Picker.choice_text(self, grid: Grid, choice: Choice) -> Text {
  match choice {
    :person(id) if @purpose is :spouse(person) and grid.are_married(person, id) =>
      "Remove the marriage to {grid.label(id)}"
    :person(id) => grid.label(id)
    :new_person => "Add \"{unicode.trim(@typed)}\" as a new person"
    :nobody => if @purpose is :spouse(_) { "(no change)" } else { "(not known)" }
  }
}
