// Helpers for the tests that run the real main on a simulated machine, where waiting takes no time.
// Each window is open on the folder "family".
import extra/tui
import server/scenarios { HostProcess, becomes_true, read_file, start_command, wait, write_file }

pub const example: [u8] = embed "../examples/hartley/grid.json"

// The keys that add Ann, a census, and her age in it.
pub const census = "pAnn\rsCensus\r30 Mar 1851\r\r\raged forty\r"

pub fn screen(app: HostProcess) -> Text {
  var pane = tui.Pane.new(80, 24, 0)
  _ = pane.push(app.terminal_output().bytes)
  pane.frame(0).text()
}

// Types the keys, and waits for the screen to show the text.
pub fn press(app: HostProcess, keys: Str, expected: Str) {
  app.type_text(keys)
  expect becomes_true(5s, () => screen(app).contains(expected))
}

// Returns the screen once the keys have had time to act, and any change to be saved.
pub fn screen_after(app: HostProcess, keys: Str) -> Text {
  app.type_text(keys)
  wait(300ms)
  screen(app)
}

pub fn open() -> HostProcess {
  app = start_command("family", has_terminal: true)
  press(app, "", "Person")
  app
}

pub fn open_example() -> HostProcess {
  write_file("family/grid.json", example)
  open()
}

pub fn saved() -> Text { read_file("family/grid.json") else "" }
