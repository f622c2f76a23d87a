// The main screen, and what each key does there.
import extra/term_ui as ui
import extra/tui { Style }
import ./app { App }
import ./dialogs
import ./grid_view

// This runs again after every key, so it changes the state only inside a handler.
pub fn show(edit app: App) {
  ui.label(" Family Evidence Grid", style: Style { bold: true, reverse: true })
  ui.with_size((_, rows) => {
    ui.canvas((edit frame) => grid_view.draw(edit frame, app))
    movement_keys(edit app, page: grid_view.people_per_page(rows))
  })

  command_keys(edit app)
  ui.key_help()
  dialogs.show(edit app)
}

fn movement_keys(edit app: App, page: Int) {
  if ui.is_pressed(:up) or ui.is_pressed(:char('k')) { app.go_to(app.row - 1) }
  if ui.is_pressed(:down) or ui.is_pressed(:char('j')) { app.go_to(app.row + 1) }
  if ui.is_pressed(:page_up) { app.go_to(app.row - page) }
  if ui.is_pressed(:page_down) { app.go_to(app.row + page) }
}

fn command_keys(edit app: App) {
  if ui.is_pressed(:enter, help: "edit") { app.edit_cell() }
  if ui.is_pressed(:char('p'), help: "person") { app.add_person() }
  if ui.is_pressed(:char('q'), help: "quit") { ui.quit() }
}
