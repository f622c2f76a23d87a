// Writes the reasoning beside the grid, when the user presses e.
import io
import ./app { App }
import ./mistake { Mistake, mistake }
import ./report
import ./symlinks

pub fn export_if_asked(folder: Path, edit app: App) {
  if replace(edit app.wants_export, false) { app.notice = export(folder, app) }
}

// Returns what to tell the user.
fn export(folder: Path, app: App) -> Text {
  path: Path = "{folder}/reasoning.txt"
  write_sparing_grids(folder, path, report.text(app.grid.value, app.findings.value)) catch e {
    reason: Text = match e {
      Mistake(refusal) => refusal.message
      io.Error(error) => "{error}"
    }

    return "Not exported: {reason}"
  }

  "The reasoning is in {path.display()}"
}

fn write_sparing_grids(folder: Path, path: Path, text: Str) {
  if symlinks.grid_changed_by_writing(folder, path) is some(name) {
    fail mistake("a link makes reasoning.txt the same file as {name}.")
  }

  io.save(path, text)
}
