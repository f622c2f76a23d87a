// Finds the saved grid that a write would change, by way of symbolic links in either direction.
import file_details
import io
import ./grid_folder { is_grid_name }

// Returns that grid's name. It needn't exist yet, since a write through a link makes the file.
pub fn grid_changed_by_writing(folder: Path, path: Path) -> Text? {
  written = destination(path)
  written_name = written.display().split('/').last() else panic("a path has a name")
  for name in io.list_names(folder) + [written_name] {
    if is_grid_name(name) and leads_to("{folder}/{name}", written) { return name }
  }

  none
}

// This is only compared, so a link doesn't choose what's read or written.
fn destination(path: Path) -> Path { file_details.resolve_link(path.any_links()) }

// Links that go round, or end outside the folder or in a missing one, lead to nothing that can be
// written.
fn leads_to(path: Path, written: Path) -> Bool {
  // Unlike is_same_file, this tells hard links apart, as a save does, and allows a missing file.
  {
    end = destination(path)
    io.is_within(end, written) and io.is_within(written, end)
  } catch io.Error { reason: :invalid | :denied | :missing | :not_folder, .. } {
    false
  }
}
