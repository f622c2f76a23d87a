import file_details
import system { FakeDisk }
import server/scenarios { main_host, read_file, run_command, write_file }
import ./grid { Grid }
import ./main
import ./window_helpers { census, example, open, open_example, press }

test "e exports the reasoning, and --export prints the same" with scenarios {
  scenarios.run(main.main, autostart: false, () => {
    expect run_command("family --export").exit_code == 1
    app = open()
    press(app, census + "e", "The reasoning is in family/reasoning.txt")
    app.type_text("q")
    expect app.wait_for_exit(5s) == 0

    printed = run_command("family --export")
    expect printed.exit_code == 0 and printed.stdout.contains("Born: 31 Mar 1810 to 30 Mar 1811")
    expect read_file("family/reasoning.txt") == printed.stdout
  })
}

test "exporting from a new folder leaves only reasoning.txt there" with scenarios {
  scenarios.run(main.main, autostart: false, () => {
    app = open()
    app.type_text("eq")
    expect app.wait_for_exit(5s) == 0
    main_host().run_function(() => {
      expect (io.list_names("family") catch e { panic("{e}") }) == ["reasoning.txt"]
    })
  })
}

test "an export that fails says so" with scenarios {
  scenarios.run(main.main, autostart: false, () => {
    app = open()
    main_host().edit_disk(disk => disk.free_bytes = 0)
    press(app, "e", "Not exported")
  })
}

// ## Links

fn link(name: Str, target: Str) {
  file_details.make_symlink_below(io.Folder.open_to_edit("family"), name, target)
}

test "e doesn't write the reasoning over a grid that it's linked with" with scenarios {
  scenarios.run(main.main, autostart: false, () => {
    (name, target) = each(
      ("reasoning.txt", "grid.json"),
      ("grid.json", "reasoning.txt"),
      ("reasoning.txt", "grid.other-1.json"),
    )
    write_file("family/{target}", example)
    main_host().run_function(() => link(name, target) catch e { panic("{e}") })
    press(open(), "e", "Not exported")
    expect read_file("family/{target}") == example.utf8()
  })
}

test "e follows a link to an ordinary file" with scenarios {
  scenarios.run(main.main, autostart: false, () => {
    write_file("family/notes.txt", "old")
    main_host().run_function(() => link("reasoning.txt", "notes.txt") catch e { panic("{e}") })
    press(open_example(), "e", "The reasoning is in family/reasoning.txt")
    expect read_file("family/notes.txt") == run_command("family --export").stdout
  })
}

// The second and third are grids.
const folder_names: List<Text> = [
  "reasoning.txt", "grid.json", "grid.other-12.json", "grid.other-notes.json",
]

// What a name in the folder is. A link is to one of those names.
type Place = missing | file | link(Size)

const places: List<Place> = [:missing, :file, :link(0), :link(1), :link(2), :link(3)]

// Returns the name where the links end, or none if they go round.
fn end_of_links(folder: [Place], start: Size) -> Size? {
  var at = start
  for _ in folder {
    :link(next) = folder[at] else return at
    at = next
  }

  none
}

test "whichever way links run, an export writes nothing if it would change or make a grid"
    with Fs, Disk, FileInfo, FileControl = FakeDisk.new() {
  folder = [each(places), each(places), each(places), each(places)]
  io.make_folders("family")
  for at, name in folder_names {
    if folder[at] is :file { io.save("family/{name}", name) }
    if folder[at] is :link(to) { link(name, folder_names[to]) }
  }

  var expected = copy Fs.files, app = App.new(Grid.new())
  app.wants_export = true
  export_if_asked("family", edit app)
  if end_of_links(folder, 0) is some(end) and [1, 2].all(at => end_of_links(folder, at) != end) {
    expected["family/{folder_names[end]}"] =
      report.text(app.grid.value, app.findings.value).into_bytes()
    expect app.notice.starts_with("The reasoning is in")
  } else {
    expect app.notice.starts_with("Not exported")
  }

  expect Fs.files == expected
}

type HarmlessLink = hard | same_name | elsewhere

test "a link that leaves every grid as it was doesn't stop an export"
    with Fs, Disk, FileInfo, FileControl = FakeDisk.new() {
  io.make_folders("family/old")
  io.save("family/grid.json", example)
  match each(HarmlessLink.all) {
    :hard => file_details.make_hard_link("family/grid.json", "family/reasoning.txt")
    :same_name => link("reasoning.txt", "old/grid.json")
    :elsewhere => link("grid.other-1.json", each(".", "gone/grid.json", "grid.json/below"))
  }

  expect export("family", App.new(Grid.new())).starts_with("The reasoning is in")
  expect io.read("family/grid.json") == example
}

test "a link to the grid in other capitals is refused on a disk that ignores them"
    with Fs, Disk, FileInfo, FileControl = FakeDisk.new() {
  Fs.ignores_case = true
  io.make_folders("family")
  io.save("family/grid.json", example)
  link("reasoning.txt", "Grid.JSON")
  expect export("family", App.new(Grid.new())).starts_with("Not exported")
  expect io.read("family/grid.json") == example
}
