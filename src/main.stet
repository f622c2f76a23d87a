// evidence-grid FOLDER [--export]
//
// Shows the grid that's kept in FOLDER until the user quits, and saves each change there.
import cli
import io
import screen_io { ScreenIo }
import system
import terminal
import extra/term_ui as ui
import ./app { App }
import ./findings { Findings }
import ./grid { Grid }
import ./grid_file
import ./report
import ./view

// Works out birth and death ranges from what old records say. The grid is kept in FOLDER, which is
// made if it's new.
data Options {
  folder: cli.File,
  export: Bool,  // print the reasoning behind every range, and don't open the screen
}

Options is cli.Cli { folder as "FOLDER" }

// How long the program has to finish after a signal such as SIGTERM.
const time_to_stop = 5s
const save_delay = 100ms
const retry_delay = 2s

type Failure { message: LogLine }

// `saved_version` is the version of the grid that the folder holds.
type State { app: App, saved_version: Int }

fn grid_path(folder: Path) -> Path { "{folder}/grid.json" }

// Two copies of the program would overwrite each other's work.
fn reserve(folder: Path) -> io.Lock {
  io.make_folders(folder) catch e { fail Failure { message: "can't make the folder: {e}" } }
  io.lock("{folder}/", 0s) catch e {
    if e.reason is :busy {
      fail Failure { message: "that grid is already open in another window" }
    }

    fail Failure { message: "can't use the folder: {e}" }
  }
}

// Returns none if nothing has been saved yet.
fn load(folder: Path) -> Grid? {
  bytes = io.read(grid_path(folder)) catch e {
    if e.reason is :missing { return none }
    fail Failure { message: "can't read the grid: {e}" }
  }

  grid_file.decode(bytes) catch refusal {
    fail Failure { message: "can't read grid.json: {system.unquoted_line(refusal.message)}" }
  }
}

fn save_changes(folder: Path, edit state: State) {
  // A version only counts as saved once its grid has been written.
  claim if fails { identical(state, old state) }
  claim if succeeds and old state.saved_version != old state.app.version {
    any io.save(path, bytes, _) returned _ {
      path == grid_path(folder) and bytes == grid_file.encode(state.app.grid.value).bytes
    }
  }

  if state.saved_version == state.app.version { return }
  io.save(grid_path(folder), grid_file.encode(state.app.grid.value))
  state.saved_version = state.app.version
  state.app.save_problem = none
}

// Work goes on after a failure, under a warning, and the save is tried again.
fn autosave(folder: Path, edit state: State) {
  delay = if state.app.save_problem is none { save_delay } else { retry_delay }
  if state.saved_version != state.app.version and ui.every("save", delay) {
    save_changes(folder, edit state) catch e { state.app.save_problem = "{e}" }
  }
}

fn export_if_asked(folder: Path, edit app: App) {
  if not replace(edit app.wants_export, false) { return }
  path: Path = "{folder}/reasoning.txt"
  io.save(path, report.text(app.grid.value, app.findings.value)) catch e {
    app.notice = "Not exported: {e}"
    return
  }

  app.notice = "The reasoning is in {path.display()}"
}

// Takes over the terminal, runs the view until it ends, and then puts the terminal back.
fn run_on_screen(folder: Path, edit state: State) -> ui.Ending {
  // With the mouse off, the terminal lets the user select and copy text.
  options = ui.Options { uses_mouse: false, uses_alt: false }
  (ending, received) = terminal.full_screen(time_to_stop, screen => with ScreenIo = screen.io() {
    ui.run(edit state, options, (edit draft, edit provider) => with ui.View = edit provider {
      view.show(edit draft.app)
      export_if_asked(folder, edit draft.app)
      autosave(folder, edit draft)
    })
  }) catch e {
    fail Failure { message: "can't use the terminal: {e}" }
  }

  // If a signal stopped the program, it exits by that signal once main has returned.
  if received is some(signal) { Signals.exit_with_signal(signal) }
  ending
}

fn edit_grid(folder: Path) -> ui.Ending {
  _lock = reserve(folder)
  app = App.new(load(folder) else Grid.new())
  var state = State { saved_version: app.version, app }
  ending = run_on_screen(folder, edit state)
  save_changes(folder, edit state) catch e {
    Console.print(grid_file.encode(state.app.grid.value))
    fail Failure { message: "can't save, so the text of grid.json is printed above: {e}" }
  }

  ending
}

fn print_reasoning(folder: Path) {
  saved = load(folder) else fail Failure { message: "there's no grid.json in that folder" }
  Console.print(report.text(saved, Findings.of(saved)).trim_suffix("\n"))
}

fn run(options: Options) -> u8 {
  if options.export {
    print_reasoning(options.folder.path())
    return 0
  }

  match edit_grid(options.folder.path()) {
    :quit => 0
    :interrupted => 130  // as a shell reports Ctrl-C
  }
}

fn main() -> u8 {
  options = cli.read<Options>("evidence-grid") catch e { return cli.report(e) }
  run(options) catch failure { io.report(1, "evidence-grid: {failure.message}") }
}
