// The state of the interface, and what the user can do to it. It knows nothing about the screen.
import ./findings { Findings }
import ./form { Form }
import ./grid { Cell, Grid, PersonId, Role }
import ./picker { Choice, Picker }
import ./reasoning { Line }

// What's open in front of the grid.
pub type Dialog =
  | form(Form)
  | picker(Picker)
  | page(Page)
  | contradictions(selected: Size)
  | removal(Removal)

pub type Removal = person(PersonId) | source(Size)

// Something to read.
pub data Page { title: Text, lines: List<Line> }

// Each version is a whole grid, so only the latest are kept.
const max_undo_steps = 100

// A grid to go back to, and where the cursor was when it changed.
data Version { grid: Frozen<Grid>, row: Size, column: Size }

// The version of a grid that has had no change since it was opened, not even one that was undone.
pub const never_changed = 0

pub type App {
  // Frozen, because the whole App is copied at every key.
  pub readonly grid: Frozen<Grid>,
  pub readonly findings: Frozen<Findings>,
  earlier: List<Version> = [],
  undone: List<Version> = [],
  // This goes up whenever the grid changes.
  pub readonly version: Int = never_changed,
  // The view sets this, and whoever has the files exports the reasoning and clears it.
  pub wants_export: Bool = false,
  pub readonly row: Size = 0,
  // Column 0 has the names, and the sources follow it.
  pub readonly column: Size = 0,
  pub dialog: Dialog? = none,
  // A message that lasts until the next key.
  pub notice: Text = "",
}
  // The ranges and contradictions are never those of an earlier grid.
  claim identical(@findings.value, Findings.of(@grid.value))
  // Saving goes by the version, so no change can slip past it.
  claim every method {
    @version > old @version or (@version == old @version and identical(@grid, old @grid))
  }

pub fn App.new(take grid: Grid) -> App {
  claim result.version == never_changed

  App { findings: Frozen.of(Findings.of(grid)), grid: Frozen.of(grid) }
}

// Returns the person in the cursor's row.
pub fn App.person(self) -> PersonId? {
  if @row < @grid.people.size { @grid.people.key_at(@row) } else { none }
}

// Returns the position of the source in the cursor's column.
pub fn App.source(self) -> Size? { Size.of(@column - 1) }

pub fn App.cell(self) -> Cell? { Cell { person: try @person(), source: try @source() } }

// Moves the cursor, which stops at the edges.
pub fn App.go_to(edit self, row: Int, column: Int) {
  @row = row.clamp(0, max(@grid.people.size - 1, 0))
  @column = column.clamp(0, @grid.sources.size)
}

pub fn App.move_by(edit self, rows: Int, columns: Int) { @go_to(@row + rows, @column + columns) }

// Every change to the grid goes through here. One that fails changes nothing.
fn App.change<R, E>(edit self, apply: fn(edit Grid) -> R fails E) -> R {
  var changed = copy @grid.value
  outcome = apply(edit changed)
  if changed == @grid.value and changed.people.keys() == @grid.people.keys() { return outcome }

  if @earlier.size == max_undo_steps { _ = @earlier.remove(0) }
  @earlier.push(@current())
  @undone.clear()
  @switch_to(Version { grid: Frozen.of(changed), row: @row, column: @column })
  outcome
}

fn App.current(self) -> Version { Version { grid: @grid, row: @row, column: @column } }

fn App.switch_to(edit self, take next: Version) {
  @findings = Frozen.of(Findings.of(next.grid.value))
  @grid = next.grid
  @version += 1
  @go_to(next.row, next.column)
}

pub fn App.undo(edit self) {
  previous = @earlier.pop() else return @say("There's nothing to undo.")
  @undone.push(Version { ..previous, grid: @grid })
  @switch_to(previous)
}

pub fn App.redo(edit self) {
  next = @undone.pop() else return @say("There's nothing to redo.")
  @earlier.push(Version { ..next, grid: @grid })
  @switch_to(next)
}

fn App.say(edit self, message: Str) { @notice = message }

pub fn App.add_person(edit self) { @dialog = :form(form.new_person()) }

pub fn App.add_source(edit self) { @dialog = :form(form.new_source()) }

pub fn App.edit_person(edit self) {
  person = @person() else return @ask_for_person()
  @dialog = :form(form.person(@grid.value, person))
}

pub fn App.edit_source(edit self) {
  source = @source() else return @ask_for_source()
  @dialog = :form(form.source(@grid.value, source))
}

pub fn App.edit_cell(edit self) {
  cell = @cell() else return @edit_person()
  @dialog = :form(form.entry(@grid.value, cell))
}

pub fn App.edit_assumptions(edit self) { @dialog = :form(form.assumptions(@grid.assumptions)) }

pub fn App.find_person(edit self) { @dialog = :picker(Picker { purpose: :find }) }

pub fn App.choose_parent(edit self, role: Role) {
  child = @person() else return @ask_for_person()
  @dialog = :picker(Picker { purpose: :parent(child, role) })
}

pub fn App.choose_spouse(edit self) {
  person = @person() else return @ask_for_person()
  @dialog = :picker(Picker { purpose: :spouse(person) })
}

pub fn App.explain_person(edit self) {
  person = @person() else return @ask_for_person()
  lines = reasoning.person_lines(@grid.value, @findings.value, person)
  @dialog = :page(Page { title: @grid.label(person), lines })
}

// The list opens at the one that names the cursor's entry.
pub fn App.list_contradictions(edit self) {
  if @findings.contradictions.is_empty() { return @say("Nothing in use disagrees.") }

  @dialog =
    :contradictions(if @cell() is some(cell) { @findings.disputed.get(cell) else 0 } else { 0 })
}

// Swaps the cursor's row with the one above or below it.
pub fn App.move_person(edit self, rows: Int) {
  (from, to) = (@row, @row + rows)
  if not 0 <= to < @grid.people.size or @person() is none { return }
  @change((edit grid) => grid.swap_rows(from, to))
  @go_to(to, @column)
}

pub fn App.clear_entry(edit self) {
  cell = @cell() else return
  if @grid.entry(cell) is none { return }
  @change((edit grid) => grid.clear_entry(cell))
  @say("The entry is cleared. Press u to undo.")
}

// Asks whether to remove the source under the cursor, or else the person.
pub fn App.ask_to_remove(edit self) {
  @dialog = :removal(
    if @source() is some(source) {
      :source(source)
    } else {
      :person(@person() else return @ask_for_person())
    }
  )
}

pub fn App.toggle_set_aside(edit self) {
  claim @grid.sources.size == old @grid.sources.size
  claim every at, was in old @grid.sources { identical(@grid.sources[at].entries, was.entries) }

  source = @source() else return @ask_for_source()
  @change((edit grid) => grid.set_aside(source, not grid.sources[source].is_set_aside))
}

fn App.ask_for_person(edit self) { @say("Add a person first, with p.") }

fn App.ask_for_source(edit self) { @say("Move to a source's column first, or add one with s.") }

// Closes the dialog, and does what it says.
pub fn App.accept_dialog(edit self) {
  dialog = @dialog.take() else return
  match dialog {
    :form(filled) => @submit_form(filled)
    :picker(picked) => @submit_choice(picked)
    :page(_) => {}
    :removal(:person(id)) => @change((edit grid) => grid.remove_person(id))
    :removal(:source(at)) => @change((edit grid) => grid.remove_source(at))
    :contradictions(selected) => @go_to_contradiction(selected)
  }
}

// A form that's refused opens again, with the reason.
fn App.submit_form(edit self, filled: Form) {
  place = @change((edit grid) => filled.apply(edit grid)) catch refusal {
    @dialog = :form(Form { ..filled, problem: refusal.message })
    return
  }

  @go_to(place.row else @row, place.source.map(source => source + 1) else @column)
}

fn App.submit_choice(edit self, picked: Picker) {
  choices = picked.choices(@grid.value)
  choice = choices.get(picked.selected) else return
  match picked.purpose {
    :find => if choice is :person(id) { @go_to_person(id, @column) }
    :parent(child, role) => @change((edit grid) => {
      parent = chosen_person(edit grid, choice, picked.typed)
      grid.set_parent(child, role, parent)
    }) catch refusal {
      @say(refusal.message)
    }
    :spouse(person) if choice is :person(spouse) and @grid.are_married(person, spouse) => {
      @change((edit grid) => grid.remove_marriage(person, spouse))
      @say("The marriage is removed. Press u to undo.")
    }
    :spouse(person) => @change((edit grid) => {
      if chosen_person(edit grid, choice, picked.typed) is some(spouse) {
        grid.marry(person, spouse)
      }
    }) catch refusal {
      @say(refusal.message)
    }
  }
}

// Adds the person first, if they're new.
fn chosen_person(edit grid: Grid, choice: Choice, typed: Str) -> PersonId? {
  match choice {
    :person(id) => id
    :new_person => grid.add_person(typed)
    :nobody => none
  }
}

fn App.go_to_person(edit self, id: PersonId, column: Size) {
  @go_to(@grid.people.position(id) else panic("an id comes from the grid"), column)
}

// Goes to an entry that it names, and to the next if the cursor is already on one. An
// impossible loop names no entries, so that goes to a child in it. There always is one, since
// marriages alone are possible if a life is long enough for a wedding.
fn App.go_to_contradiction(edit self, at: Size) {
  contradiction = copy @findings.contradictions[at]
  cells = contradiction.cells()
  if cells.is_empty() {
    links = contradiction.premises().flat_map(premise => premise.links())
    return @go_to_person(links[0].child, 0)
  }

  next = cells.find_where(cell => cell == @cell()).map(here => (here + 1) % cells.size) else 0
  @go_to_person(cells[next].person, cells[next].source + 1)
}
