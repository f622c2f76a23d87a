// evidence-grid FOLDER [--export]
//
// Shows the grid that's kept in FOLDER until the user quits, and saves each change there.
import cli
import file_details
import io
import screen_io { ScreenIo }
import terminal
import extra/term_ui as ui
import ./app { App }
import ./exporting
import ./failure { Failure }
import ./findings { Findings }
import ./grid { Grid }
import ./grid_file
import ./grid_folder { grid_path, read_grid_file }
import ./keyboard
import ./report
import ./view

// Works out birth and death ranges from what old records say. The grid is kept in FOLDER, which is
// made if it's new.
data Options {
  folder: cli.File,
  export: Bool,  // print the reasoning behind every range, and don't open the screen
}

Options is cli.Cli { folder as "FOLDER" }

// How long the program has to finish after a signal such as SIGTERM.
const time_to_stop = 5s
const save_delay = 100ms
const retry_delay = 2s

type State {
  app: App,
  // The version of the grid that was last read from the folder or written to it.
  saved_version: Int,
  // What a save may overwrite: the grid.json that this window last read, wrote or kept a copy of.
  known_file: Frozen<List<u8>>?,
}

fn save(folder: Path, edit state: State) {
  // A version only counts as saved once its grid has been written.
  claim if fails { state.saved_version == old state.saved_version }
  claim state.app.version == old state.app.version and identical(state.app.grid, old state.app.grid)
  claim if succeeds {
    any io.save(path, bytes, _) returned _ {
      path == grid_path(folder) and bytes == grid_file.encode(state.app.grid.value).bytes
    }
  }

  // It looks before it writes, and a file that this window doesn't know is copied first.
  claim before io.save(path, _, _) {
    (any io.read(from, _) failed io.Error { reason: :missing, .. } { from == path })
      or (any io.read(from, _) returned found {
        from == path and (old state.known_file) is some(known) and found == known.value
      })
      or (any file_details.copy_new(from, _, _) returned _ { from == path })
  }

  if read_grid_file(folder) is some(found)
      and not (state.known_file is some(known) and known.value == found) {
    state.app.kept_files.push(grid_folder.keep_copy(folder))
    state.known_file = Frozen.of(found)
  }

  contents = grid_file.encode(state.app.grid.value)
  io.save(grid_path(folder), contents)
  state.known_file = Frozen.of(contents.into_bytes())
  state.saved_version = state.app.version
  state.app.save_problem = none
}

// Work goes on after a failure, under a warning, and the save is tried again.
fn autosave(folder: Path, edit state: State) {
  delay = if state.app.save_problem is none { save_delay } else { retry_delay }
  if state.saved_version != state.app.version and ui.every("save", delay) {
    save(folder, edit state) catch e { state.app.save_problem = "{e}" }
  }
}

// A sync may have replaced or removed grid.json since the last change was saved.
fn save_on_closing(folder: Path, edit state: State) {
  // If the grid was ever changed, it's now written to grid.json, or is found there.
  claim if succeeds and old state.app.version != 0 {
    (any io.save(path, bytes, _) returned _ {
      path == grid_path(folder) and bytes == grid_file.encode(state.app.grid.value).bytes
    })
      or (any io.read(path, _) returned bytes {
        path == grid_path(folder) and bytes == grid_file.encode(state.app.grid.value).bytes
      })
  }

  claim identical(state.app.grid, old state.app.grid)
  claim if old state.app.version == 0 { io.save never called }

  if state.app.version == 0 { return }
  is_saved = state.saved_version == state.app.version
    and read_grid_file(folder) is some(found)
    and found == grid_file.encode(state.app.grid.value).bytes
  if not is_saved { save(folder, edit state) }
}

// Takes over the terminal, runs the view until it ends, and then puts the terminal back.
fn run_on_screen(folder: Path, edit state: State) -> ui.Ending {
  // With the mouse off, the terminal lets the user select and copy text.
  options = ui.Options { uses_mouse: false }
  (ending, received) = terminal.full_screen(time_to_stop, screen => with ScreenIo = screen.io() {
    with ScreenIo = keyboard.AltFilter {} {
      ui.run(edit state, options, (edit draft, edit provider) => with ui.View = edit provider {
        view.show(edit draft.app)
        exporting.export_if_asked(folder, edit draft.app)
        autosave(folder, edit draft)
      })
    }
  }) catch e {
    fail Failure { message: "can't use the terminal: {e}" }
  }

  // If a signal stopped the program, it exits by that signal once main has returned.
  if received is some(signal) { Signals.exit_with_signal(signal) }
  ending
}

fn edit_grid(folder: Path) -> ui.Ending {
  _lock = grid_folder.reserve(folder)
  loaded = grid_folder.load(folder)
  app = App.new(loaded?.0 else Grid.new())
  known_file = loaded.map(((_, bytes)) => Frozen.of(bytes))
  var state = State { saved_version: app.version, app, known_file }
  ending = run_on_screen(folder, edit state) catch failure {
    close_grid(folder, edit state)
    fail failure
  }

  close_grid(folder, edit state)
  ending
}

fn close_grid(folder: Path, edit state: State) {
  save_on_closing(folder, edit state) catch e {
    Console.print(grid_file.encode(state.app.grid.value))
    print_kept_files(folder, state.app)
    fail Failure { message: "can't save, so the text of grid.json is printed above: {e}" }
  }

  print_kept_files(folder, state.app)
}

fn print_kept_files(folder: Path, app: App) {
  for name in app.kept_files {
    path: Path = "{folder}/{name}"
    Console.print("Something else had changed grid.json. That file is kept as {path.display()}")
  }
}

fn print_reasoning(folder: Path) {
  (saved, _) = grid_folder.load(folder)
    else fail Failure { message: "there's no grid.json in that folder" }
  Console.print(report.text(saved, Findings.of(saved)).trim_suffix("\n"))
}

fn run(options: Options) -> u8 {
  if options.export {
    print_reasoning(options.folder.path())
    return 0
  }

  match edit_grid(options.folder.path()) {
    :quit => 0
    :interrupted => 130  // as a shell reports Ctrl-C
  }
}

fn main() -> u8 {
  options = cli.read<Options>("evidence-grid") catch e { return cli.report(e) }
  run(options) catch failure { io.report(1, "evidence-grid: {failure.message}") }
}
