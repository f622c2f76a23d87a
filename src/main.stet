// evidence-grid FOLDER [--export]
//
// Shows the grid that's kept in FOLDER until the user quits, and saves each change there.
import cli
import io
import ./failure { Failure }
import ./findings { Findings }
import ./grid_folder
import ./report
import ./window

// Works out birth and death ranges from what old records say. The grid is kept in FOLDER, which is
// made if it's new.
data Options {
  folder: cli.File,
  export: Bool,  // print the reasoning behind every range, and don't open the screen
}

Options is cli.Cli { folder as "FOLDER" }

fn print_reasoning(folder: Path) {
  (saved, _) = grid_folder.load(folder)
    else fail Failure { message: "there's no grid.json in that folder" }
  Console.print(report.text(saved, Findings.of(saved)).trim_suffix("\n"))
}

fn run(options: Options) -> u8 {
  if options.export {
    print_reasoning(options.folder.path())
    return 0
  }

  match window.edit_grid(options.folder.path()) {
    :quit => 0
    :interrupted => 130  // as a shell reports Ctrl-C
  }
}

fn main() -> u8 {
  options = cli.read<Options>("evidence-grid") catch e { return cli.report(e) }
  run(options) catch failure { io.report(1, "evidence-grid: {failure.message}") }
}
