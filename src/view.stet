// The main screen, and what each key does there.
import extra/term_ui as ui
import extra/tui { Style }
import ./app { App }
import ./details
import ./dialogs
import ./grid_view
import ./help
import ./saving { Saver }

// More would crowd out the table.
const max_kept_warnings = 3

// This runs again after every key, so it changes the state only inside a handler.
pub fn show(edit app: App, saver: Saver) {
  ui.intercept_keys(event => {
    if is_ignored(app, event) { return true }
    app.notice.clear()
    false
  })

  title_bar(app)
  if saver.problem is some(problem) {
    ui.label(" NOT SAVED: {problem}", style: Style { color: :red, bold: true, reverse: true })
  }

  kept_warnings(saver)
  unread_warning(app)
  ui.with_size((_, rows) => {
    ui.canvas((edit frame) => grid_view.draw(edit frame, app))
    movement_keys(edit app, page: grid_view.people_per_page(rows))
  })

  details.show(app)
  command_keys(edit app)
  if app.notice.is_empty() {
    ui.key_help()
  } else {
    ui.label(app.notice, style: Style { color: :yellow })
  }

  dialogs.show(edit app)
}

// With Alt, a key can only move or delete by a word, where the user is typing.
fn is_ignored(app: App, event: tui.Event) -> Bool {
  :key(key, mods) = event else return false
  is_word_key = mods == :alt and key is :char('b' | 'f' | 'd') | :backspace | :left | :right
  mods.has_alt and not (is_word_key and app.dialog is some(:form(_) | :picker(_)))
}

fn title_bar(app: App) {
  count = app.findings.contradictions.size
  style = Style { bold: true, reverse: true }
  ui.row(() => {
    ui.label(" Family Evidence Grid", style: style, width: :fill)
    ui.label(" {count.with_noun("contradiction", "contradictions")} ", style: Style {
      ..style,
      color: if count > 0 { :red } else { :usual },
    })
  })
}

// These stay until the program is closed, and it then prints every name.
fn kept_warnings(saver: Saver) {
  for name in saver.kept_files.last_items(max_kept_warnings) {
    ui.label(" KEPT AS {name}: something else had changed grid.json.", style: Style {
      color: :red,
      bold: true,
      reverse: true,
    })
  }
}

fn unread_warning(app: App) {
  count = app.findings.unread.sum()
  if count == 0 { return }
  ui.label(
    " NOT READ: {count.with_noun("entry", "entries")}, marked ?, will give no limits until corrected.",
    style: Style { color: :yellow, bold: true, reverse: true },
  )
}

fn movement_keys(edit app: App, page: Int) {
  if ui.is_pressed(:up) or ui.is_pressed(:char('k')) { app.move_by(-1, 0) }
  if ui.is_pressed(:down) or ui.is_pressed(:char('j')) { app.move_by(1, 0) }
  if ui.is_pressed(:left) or ui.is_pressed(:char('h')) { app.move_by(0, -1) }
  if ui.is_pressed(:right) or ui.is_pressed(:char('l')) { app.move_by(0, 1) }
  if ui.is_pressed(:page_up) { app.move_by(-page, 0) }
  if ui.is_pressed(:page_down) { app.move_by(page, 0) }
  if ui.is_pressed(:home) { app.go_to(app.row, 0) }
  if ui.is_pressed(:end) { app.go_to(app.row, app.grid.sources.size) }
}

fn command_keys(edit app: App) {
  if ui.is_pressed(:enter) { app.edit_cell() }
  if ui.is_pressed(:char('p'), help: "person") { app.add_person() }
  if ui.is_pressed(:char('P')) { app.edit_person() }
  if ui.is_pressed(:char('s'), help: "source") { app.add_source() }
  if ui.is_pressed(:char('S')) { app.edit_source() }
  if ui.is_pressed(:char('m')) { app.choose_parent(:mother) }
  if ui.is_pressed(:char('f')) { app.choose_parent(:father) }
  if ui.is_pressed(:char('M')) { app.choose_spouse() }
  if ui.is_pressed(:char('a')) { app.edit_assumptions() }
  if ui.is_pressed(:char('/')) { app.find_person() }
  if ui.is_pressed(:char('x'), help: "aside") { app.toggle_set_aside() }
  if ui.is_pressed(:char('K')) { app.move_person(-1) }
  if ui.is_pressed(:char('J')) { app.move_person(1) }
  if ui.is_pressed(:delete) or ui.is_pressed(:char('d')) { app.clear_entry() }
  if ui.is_pressed(:char('D')) { app.ask_to_remove() }
  if ui.is_pressed(:char('u')) { app.undo() }
  if ui.is_pressed(:char('r')) { app.redo() }
  if ui.is_pressed(:char('w'), help: "why") { app.explain_person() }
  if ui.is_pressed(:char('c'), help: "conflicts") { app.list_contradictions() }
  if ui.is_pressed(:char('e'), help: "export") { app.wants_export = true }
  if ui.is_pressed(:char('?'), help: "help") { app.dialog = :page(help.page()) }
  if ui.is_pressed(:char('q'), help: "quit") { ui.quit() }
}
