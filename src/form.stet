// The forms that the user fills in, and what each does to the grid.
import ./grid { Grid, PersonId }

pub type Purpose = new_person | person(PersonId)

pub data Field { label: Text, text: Text = "", example: Text = "" }

pub data Form {
  purpose: Purpose,
  title: Text,
  fields: List<Field>,
  // Why the form was refused, if it was.
  problem: Text = "",
}

pub fn new_person() -> Form {
  Form { purpose: :new_person, title: "New person", fields: [Field { label: "Name" }] }
}

pub fn person(grid: Grid, id: PersonId) -> Form {
  fields: List<Field> = [Field { label: "Name", text: grid.people[id].name }]
  Form { purpose: :person(id), title: "Rename", fields }
}

// The row that a form added or changed, for the cursor to go to.
pub data Place { row: Size? = none }

pub fn Form.apply(self, edit grid: Grid) -> Place {
  match @purpose {
    :new_person => {
      id = grid.add_person(@fields[0].text)
      return Place { row: grid.people.position(id) }
    }
    :person(id) => grid.rename_person(id, @fields[0].text)
  }

  Place {}
}
