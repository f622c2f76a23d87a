// Choosing a person by typing part of a name.
import unicode
import ./grid { Grid, PersonId, Role, name_key }

pub type Purpose = find | parent(child: PersonId, Role)

pub data Picker { purpose: Purpose, typed: Text = "", selected: Size = 0 }

pub type Choice = person(PersonId) | new_person | nobody

pub fn Picker.title(self, grid: Grid) -> Text {
  match @purpose {
    :find => "Find a person"
    :parent(child, role) => "The {role.name} of {grid.label(child)}"
  }
}

// A whole name comes first, with or without its number. Otherwise they're in row order.
fn people_matching(grid: Grid, wanted: Str) -> List<PersonId> {
  var whole = List<PersonId>(), partial = List<PersonId>()
  for id, person in grid.people {
    label = name_key(grid.label(id))
    if not label.contains(wanted) { continue }
    is_whole = label == wanted or name_key(person.name) == wanted
    if is_whole { whole.push(id) } else { partial.push(id) }
  }

  whole + partial
}

// With nothing typed, the present parent comes first, so that a stray Enter changes nothing.
pub fn Picker.choices(self, grid: Grid) -> List<Choice> {
  wanted = name_key(@typed)
  var matches = people_matching(grid, wanted)
  :parent(child, role) = @purpose else return matches.map(id => Choice.person(id))

  matches.retain(id => id != child)
  if not wanted.is_empty() { return matches.map(id => Choice.person(id)) + [:new_person] }

  present = grid.people[child].parent(role)
  var choices = List<Choice>()
  if present is some(id) { choices.push(:person(id)) }
  choices.push(:nobody)
  for id in matches {
    if id != present { choices.push(:person(id)) }
  }

  choices
}

pub fn Picker.choice_text(self, grid: Grid, choice: Choice) -> Text {
  match choice {
    :person(id) => grid.label(id)
    :new_person => "Add \"{unicode.trim(@typed)}\" as a new person"
    :nobody => "(not known)"
  }
}
