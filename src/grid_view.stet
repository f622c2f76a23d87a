// Draws the table, with a row for each person.
import extra/tui { Frame, Style }
import ./app { App }

const header_rows = 1

pub fn people_per_page(rows: Size) -> Int { max(rows - header_rows, 1) }

// Draws the page of people that the cursor is on.
pub fn draw(edit frame: Frame, app: App) {
  frame.put(1, 0, "Person", Style { bold: true })
  page = people_per_page(frame.rows)
  top = app.row - app.row % page
  for row in top..min(top + page, app.grid.people.size) {
    name = app.grid.people.value_at(row).name
    frame.put(1, header_rows + row - top, name, Style { reverse: row == app.row })
  }
}
