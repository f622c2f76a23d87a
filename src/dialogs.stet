// Draws whatever is open in front of the grid, and handles its keys.
import extra/term_ui as ui
import extra/tui { Style }
import ./app { App, Page, Removal }
import ./findings { Findings }
import ./form { Form }
import ./grid { Grid }
import ./line_view
import ./picker { Picker }
import ./reasoning { Line }

const width: ui.Length = :fixed(78)
const muted = Style { dim: true }

// What the last key did to a dialog.
type Outcome = open | accepted | canceled

pub fn show(edit app: App) {
  edit dialog = app.dialog else return
  outcome = match edit dialog {
    :form(form) => show_form(edit form)
    :picker(picker) => show_picker(edit picker, app.grid.value)
    :removal(removal) => show_removal(removal, app.grid.value)
    :page(page) => show_page(page)
    :contradictions(selected) =>
      show_contradictions(edit selected, app.grid.value, app.findings.value)
  }

  match outcome {
    :open => {}
    :accepted => app.accept_dialog()
    :canceled => app.dialog = none
  }
}

fn show_form(edit form: Form) -> Outcome {
  var outcome = Outcome.open
  label_width = (form.fields.map(field => field.label.size).max() else 0) + 2
  last = form.fields.size - 1
  ui.dialog("form", form.title, width: width, () => {
    for at, edit field in form.fields {
      ui.row(() => {
        ui.label(field.label, width: :fixed(label_width))
        if ui.text_input("field {at}", edit field.text, placeholder: field.example) {
          if at == last { outcome = :accepted } else { ui.focus("field {at + 1}") }
        }
      })
    }

    if not form.help.is_empty() { ui.text("\n{form.help}", style: muted) }
    if not form.problem.is_empty() { ui.text(form.problem, style: Style { color: :red }) }
    enter = if ui.has_focus("field {last}") { "save" } else { "next field" }
    ui.label("Enter {enter}   Esc cancel", style: muted)
    if ui.is_pressed(:escape) { outcome = :canceled }
  })

  outcome
}

fn show_picker(edit picker: Picker, grid: Grid) -> Outcome {
  var outcome = Outcome.open
  ui.dialog("picker", picker.title(grid), width: width, height: :fixed(14), () => {
    before = copy picker.typed
    if ui.text_input("name", edit picker.typed, placeholder: "Type a name") { outcome = :accepted }
    if picker.typed != before { picker.selected = 0 }

    choices = picker.choices(grid)
    picker.selected = ui.list("choices", choices.size, picker.selected, takes_focus: false, at => {
      ui.label(picker.choice_text(grid, choices[at]))
    })

    ui.label("↑↓ move   Enter choose   Esc cancel", style: muted)
    if ui.is_pressed(:escape) { outcome = :canceled }
  })

  outcome
}

fn show_page(page: Page) -> Outcome {
  var outcome = Outcome.open
  ui.dialog("page", page.title, width: :fill, height: :fill, () => {
    ui.scroll_list("lines", page.lines.size, at => line_view.show(page.lines[at]))
    ui.label("↑↓ scroll   Esc close", style: muted)
    if is_closed() { outcome = :canceled }
  })

  outcome
}

fn is_closed() -> Bool { ui.is_pressed(:escape) or ui.is_pressed(:char('q')) }

fn show_contradictions(edit selected: Size, grid: Grid, findings: Findings) -> Outcome {
  var outcome = Outcome.open
  all = findings.contradictions
  ui.dialog("contradictions", "Contradictions", width: :fill, height: :fill, () => {
    selected = ui.list("headlines", all.size, selected, height: :fixed(min(all.size, 7)), at => {
      ui.label("{at + 1}. {reasoning.headline(grid, all[at])}")
    })

    ui.separator()
    lines = reasoning.argument_lines(grid, all[selected])
    ui.scroll_list("argument {selected}", lines.size, at => line_view.show(Line {
      ..lines[at],
      depth: 1,
    }))

    ui.label("↑↓ choose   Tab scroll the argument   Enter go to an entry   Esc close", style: muted)
    if ui.is_pressed(:enter) { outcome = :accepted }
    if is_closed() { outcome = :canceled }
  })

  outcome
}

fn show_removal(removal: Removal, grid: Grid) -> Outcome {
  var outcome = Outcome.open
  question = match removal {
    :person(id) =>
      "Remove the person {grid.label(id)}, with their entries, marriages and family links?"
    :source(at) => "Remove the source {reasoning.citation(grid, at)}, with its whole column? To keep its transcriptions, set it aside with x instead."
  }

  ui.dialog("removal", "Remove", width: width, () => {
    ui.text(question)
    ui.label("y remove   n keep", style: muted)
    if ui.is_pressed(:char('y')) { outcome = :accepted }
    if ui.is_pressed(:char('n')) or is_closed() { outcome = :canceled }
  })

  outcome
}
