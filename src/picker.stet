// Choosing a person by typing part of a name.
import unicode
import ./grid { Grid, PersonId, Role, name_key }

pub type Purpose = find | parent(child: PersonId, Role)

pub data Picker { purpose: Purpose, typed: Text = "", selected: Size = 0 }

pub type Choice = person(PersonId) | new_person | nobody

pub fn Picker.title(self, grid: Grid) -> Text {
  match @purpose {
    :find => "Find a person"
    :parent(child, role) => "The {role.name} of {grid.label(child)}"
  }
}

// With nothing typed, the present parent comes first, so that a stray Enter changes nothing.
pub fn Picker.choices(self, grid: Grid) -> List<Choice> {
  wanted = name_key(@typed)
  var matches = grid.people.keys().filter(id => name_key(grid.label(id)).contains(wanted))
  :parent(child, role) = @purpose else return matches.map(id => Choice.person(id))

  matches.retain(id => id != child)
  if not wanted.is_empty() { return matches.map(id => Choice.person(id)) + [:new_person] }

  present = grid.people[child].parent(role)
  var choices = List<Choice>()
  if present is some(id) { choices.push(:person(id)) }
  choices.push(:nobody)
  for id in matches {
    if id != present { choices.push(:person(id)) }
  }

  choices
}

pub fn Picker.choice_text(self, grid: Grid, choice: Choice) -> Text {
  match choice {
    :person(id) => grid.label(id)
    :new_person => "Add \"{unicode.trim(@typed)}\" as a new person"
    :nobody => "(not known)"
  }
}
