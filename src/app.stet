// The state of the interface, and what the user can do to it. It knows nothing about the screen.
import ./form { Form }
import ./grid { Grid, PersonId }

// What's open in front of the grid.
pub type Dialog = form(Form)

pub type App {
  // Frozen, because the whole App is copied at every key.
  pub readonly grid: Frozen<Grid>,
  pub readonly row: Size = 0,
  pub dialog: Dialog? = none,
}

pub fn App.new(take grid: Grid) -> App { App { grid: Frozen.of(grid) } }

// Returns the person in the cursor's row.
pub fn App.person(self) -> PersonId? {
  if @row < @grid.people.size { @grid.people.key_at(@row) } else { none }
}

// Moves the cursor, which stops at the edges.
pub fn App.go_to(edit self, row: Int) { @row = row.clamp(0, max(@grid.people.size - 1, 0)) }

// Every change to the grid goes through here. One that fails changes nothing.
fn App.change<R, E>(edit self, apply: fn(edit Grid) -> R fails E) -> R {
  var changed = copy @grid.value
  outcome = apply(edit changed)
  @grid = Frozen.of(changed)
  outcome
}

pub fn App.add_person(edit self) { @dialog = :form(form.new_person()) }

pub fn App.edit_cell(edit self) {
  person = @person() else return
  @dialog = :form(form.person(@grid.value, person))
}

// Applies the open form and closes it, or else leaves it open with the reason.
pub fn App.submit_form(edit self) {
  some(:form(filled)) = copy @dialog else return
  place = @change((edit grid) => filled.apply(edit grid)) catch refusal {
    @dialog = :form(Form { ..filled, problem: refusal.message })
    return
  }

  @dialog = none
  @go_to(place.row else @row)
}
