// Keeps grid.json up to date, without destroying a file that something else has put there.
import file_details
import io
import ./app { App, never_changed }
import ./grid_file
import ./grid_folder { grid_path, keep_copy, read_grid_file }

const save_delay = 100ms
const retry_delay = 2s

pub type Saver {
  // The version of the grid that was last read from the folder or written to it.
  saved_version: Int,
  // What a save may overwrite: the grid.json that this window last read, wrote or kept a copy of.
  known_file: Frozen<List<u8>>?,
  // Why the latest changes aren't saved, if a save has failed.
  pub readonly problem: Text? = none,
  // The names under which saves have kept a grid.json that something else had changed.
  pub readonly kept_files: List<Text> = [],
}

// The file is the one that the app's grid was read from, or none for a new grid.
pub fn Saver.new(app: App, take file: List<u8>?) -> Saver {
  Saver { saved_version: app.version, known_file: file.map(bytes => Frozen.of(bytes)) }
}

// Returns how long to wait before the next autosave, or none if every change is saved.
pub fn Saver.delay(self, app: App) -> Duration? {
  if @saved_version == app.version { return none }
  if @problem is none { save_delay } else { retry_delay }
}

// Work goes on after a failure, under a warning, and the save is tried again.
pub fn Saver.autosave(edit self, folder: Path, app: App) {
  @save(folder, app) catch e { @problem = "{e}" }
}

// A sync may have replaced or removed grid.json since the last change was saved.
pub fn Saver.save_on_closing(edit self, folder: Path, app: App) {
  // If the grid was ever changed, it's now written to grid.json, or is found there.
  claim if succeeds and app.version != never_changed {
    (any io.save(path, bytes, _) returned _ {
      path == grid_path(folder) and bytes == grid_file.encode(app.grid.value).bytes
    })
      or (any io.read(path, _) returned bytes {
        path == grid_path(folder) and bytes == grid_file.encode(app.grid.value).bytes
      })
  }

  claim if app.version == never_changed { io.save never called }

  if app.version == never_changed { return }
  is_saved = @saved_version == app.version
    and read_grid_file(folder) is some(found)
    and found == grid_file.encode(app.grid.value).bytes
  if not is_saved { @save(folder, app) }
}

fn Saver.save(edit self, folder: Path, app: App) {
  // A version only counts as saved once its grid has been written.
  claim if fails { @saved_version == old @saved_version }
  claim if succeeds {
    any io.save(path, bytes, _) returned _ {
      path == grid_path(folder) and bytes == grid_file.encode(app.grid.value).bytes
    }
  }

  // It looks before it writes, and a file that this window doesn't know is copied first.
  claim before io.save(path, _, _) {
    (any io.read(from, _) failed io.Error { reason: :missing, .. } { from == path })
      or (any io.read(from, _) returned found {
        from == path and (old @known_file) is some(known) and found == known.value
      })
      or (any file_details.copy_new(from, _, _) returned _ { from == path })
  }

  if read_grid_file(folder) is some(found)
      and not (@known_file is some(known) and known.value == found) {
    @kept_files.push(keep_copy(folder))
    @known_file = Frozen.of(found)
  }

  contents = grid_file.encode(app.grid.value)
  io.save(grid_path(folder), contents)
  @known_file = Frozen.of(contents.into_bytes())
  @saved_version = app.version
  @problem = none
}
