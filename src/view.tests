// These tests type into the whole interface, with no terminal.
import ./grid { Grid }

const up = "\x1b[A"
const escape = "\x1b"
const clear_field = "\x15"

type Desk { app: App, session: ui.Session }

fn Desk.new(size: (Int, Int) = (80, 24)) -> Desk {
  Desk { app: App.new(Grid.new()), session: ui.Session.new(size) }
}

fn Desk.frame(edit self) -> tui.Frame {
  @session.render((edit provider) => with ui.View = edit provider { show(edit @app) })
}

// Returns the screen after these keys.
fn Desk.press(edit self, keys: Str) -> ignorable Text {
  @session.send_keys(keys, uses_alt: false)
  @frame().text()
}

fn Desk.names(self) -> List<Text> { @app.grid.people.map((_, person) => person.name) }

test "people are added and renamed" {
  var desk = Desk.new()
  desk.press("pAnn\rp  Bo \r{up}\r Hart\r")
  expect desk.names() == ["Ann Hart", "Bo"]
}

test "a form that's refused says why and stays open, and Esc changes nothing" {
  var desk = Desk.new()
  expect desk.press("pAnn\r\r{clear_field}\r").contains("A person needs a name.")
  desk.press(escape)
  expect desk.app.dialog is none and desk.names() == ["Ann"]
}

test "a long table turns to the cursor's page" {
  var desk = Desk.new()
  for number in 1..=50 { desk.press("pChild {number}\r") }
  expect desk.press("").contains("Child 50") and not desk.press("").contains("Child 10")
  expect desk.press("\x1b[5~".repeat(9)).contains("Child 1") and desk.app.row == 0
}
