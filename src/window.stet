// Opens a grid, shows it on the terminal until the user quits, and closes it.
import screen_io { ScreenIo }
import terminal
import extra/term_ui as ui
import ./app { App }
import ./exporting
import ./failure { Failure }
import ./grid { Grid }
import ./grid_file
import ./grid_folder
import ./keyboard
import ./saving { Saver }
import ./view

// How long the program has to finish after a signal such as SIGTERM.
const time_to_stop = 5s

type State { app: App, saver: Saver }

pub fn edit_grid(folder: Path) -> ui.Ending {
  _lock = grid_folder.reserve(folder)
  loaded = grid_folder.load(folder)
  app = App.new(loaded?.0 else Grid.new())
  var state = State { saver: Saver.new(app, loaded?.1), app }
  ending = run_on_screen(folder, edit state) catch failure {
    close_grid(folder, edit state)
    fail failure
  }

  close_grid(folder, edit state)
  ending
}

// Takes over the terminal, runs the view until it ends, and then puts the terminal back.
fn run_on_screen(folder: Path, edit state: State) -> ui.Ending {
  // With the mouse off, the terminal lets the user select and copy text.
  options = ui.Options { uses_mouse: false }
  (ending, received) = terminal.full_screen(time_to_stop, screen => with ScreenIo = screen.io() {
    with ScreenIo = keyboard.AltFilter {} {
      ui.run(edit state, options, (edit draft, edit provider) => with ui.View = edit provider {
        view.show(edit draft.app, draft.saver)
        exporting.export_if_asked(folder, edit draft.app)
        if draft.saver.delay(draft.app) is some(delay) and ui.every("save", delay) {
          draft.saver.autosave(folder, draft.app)
        }
      })
    }
  }) catch e {
    fail Failure { message: "can't use the terminal: {e}" }
  }

  // If a signal stopped the program, it exits by that signal once main has returned.
  if received is some(signal) { Signals.exit_with_signal(signal) }
  ending
}

fn close_grid(folder: Path, edit state: State) {
  state.saver.save_on_closing(folder, state.app) catch e {
    Console.print(grid_file.encode(state.app.grid.value))
    print_kept_files(folder, state.saver)
    fail Failure { message: "can't save, so the text of grid.json is printed above: {e}" }
  }

  print_kept_files(folder, state.saver)
}

fn print_kept_files(folder: Path, saver: Saver) {
  for name in saver.kept_files {
    path: Path = "{folder}/{name}"
    Console.print("Something else had changed grid.json. That file is kept as {path.display()}")
  }
}
