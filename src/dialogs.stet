// Draws whatever is open in front of the grid, and handles its keys.
import extra/term_ui as ui
import extra/tui { Style }
import ./app { App }
import ./form { Form }
import ./grid { Grid }
import ./picker { Picker }

const width: ui.Length = :fixed(78)
const muted = Style { dim: true }

// What the last key did to a dialog.
type Outcome = open | accepted | canceled

pub fn show(edit app: App) {
  edit dialog = app.dialog else return
  outcome = match edit dialog {
    :form(form) => show_form(edit form)
    :picker(picker) => show_picker(edit picker, app.grid.value)
  }

  match outcome {
    :open => {}
    :accepted => app.accept_dialog()
    :canceled => app.dialog = none
  }
}

fn show_form(edit form: Form) -> Outcome {
  var outcome = Outcome.open
  label_width = (form.fields.map(field => field.label.size).max() else 0) + 2
  last = form.fields.size - 1
  ui.dialog("form", form.title, width: width, () => {
    for at, edit field in form.fields {
      ui.row(() => {
        ui.label(field.label, width: :fixed(label_width))
        if ui.text_input("field {at}", edit field.text, placeholder: field.example) {
          if at == last { outcome = :accepted } else { ui.focus("field {at + 1}") }
        }
      })
    }

    if not form.help.is_empty() { ui.text("\n{form.help}", style: muted) }
    if not form.problem.is_empty() { ui.text(form.problem, style: Style { color: :red }) }
    enter = if ui.has_focus("field {last}") { "save" } else { "next field" }
    ui.label("Enter {enter}   Esc cancel", style: muted)
    if ui.is_pressed(:escape) { outcome = :canceled }
  })

  outcome
}

fn show_picker(edit picker: Picker, grid: Grid) -> Outcome {
  var outcome = Outcome.open
  ui.dialog("picker", picker.title(grid), width: width, height: :fixed(14), () => {
    before = copy picker.typed
    if ui.text_input("name", edit picker.typed, placeholder: "Type a name") { outcome = :accepted }
    if picker.typed != before { picker.selected = 0 }

    choices = picker.choices(grid)
    picker.selected = ui.list("choices", choices.size, picker.selected, takes_focus: false, at => {
      ui.label(picker.choice_text(grid, choices[at]))
    })

    ui.label("↑↓ move   Enter choose   Esc cancel", style: muted)
    if ui.is_pressed(:escape) { outcome = :canceled }
  })

  outcome
}
