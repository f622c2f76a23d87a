// The folder that holds grid.json, and any copies of it that were kept.
import file_details
import io
import system
import unicode
import ./failure { Failure }
import ./grid { Grid }
import ./grid_file

pub fn grid_path(folder: Path) -> Path { "{folder}/grid.json" }

fn copy_name(number: Str) -> Text { "grid.other-{number}.json" }

// Says whether it's the name of the grid, or of a kept copy.
pub fn is_grid_name(name: Str) -> Bool {
  runs_of_digits = unicode.split_where(name, char => not char.is_digit())
  name == "grid.json" or runs_of_digits.any(run => not run.is_empty() and name == copy_name(run))
}

// Two copies of the program would overwrite each other's work.
pub fn reserve(folder: Path) -> io.Lock {
  io.make_folders(folder) catch e { fail Failure { message: "can't make the folder: {e}" } }
  io.lock("{folder}/", 0s) catch e {
    if e.reason is :busy {
      fail Failure { message: "that grid is already open in another window" }
    }

    fail Failure { message: "can't use the folder: {e}" }
  }
}

// Returns none if there's no grid.json.
pub fn read_grid_file(folder: Path) -> List<u8>? {
  io.read(grid_path(folder)) catch io.Error { reason: :missing, .. } { none }
}

// Returns the grid and its file, or none if nothing has been saved yet.
pub fn load(folder: Path) -> (Grid, List<u8>)? {
  found = read_grid_file(folder) catch e { fail Failure { message: "can't read the grid: {e}" } }
  bytes = try found
  loaded = grid_file.decode(bytes) catch refusal {
    fail Failure { message: "can't read grid.json: {system.unquoted_line(refusal.message)}" }
  }

  (loaded, bytes)
}

// Returns the copy's name. If grid.json were moved, a failed save would leave the folder with none.
pub fn keep_copy(folder: Path) -> Text {
  var number = 1
  loop {
    name = copy_name("{number}")
    path: Path = "{folder}/{name}"
    if not io.exists(path) {
      file_details.copy_new(grid_path(folder), path)
      return name
    }

    number += 1
  }
}
