// Draws the table, with a row for each person and a column for each source.
import extra/tui { Frame, Style }
import ./app { App }
import ./grid { Cell, Source }
import ./phrases

const header_rows = 3
const name_width = 18

// This includes the rule on a source's left.
const source_width = 15

const muted = Style { dim: true }
const heading = Style { bold: true }

pub fn people_per_page(rows: Size) -> Int { max(rows - header_rows, 1) }

// Returns the first of `count` items to show and the end of them, with the cursor near the middle.
fn window(count: Size, room: Int, cursor: Int) -> (Size, Size) {
  first = (cursor - room / 2).clamp(0, max(count - room, 0))
  (first, min(first + room, count))
}

// Fills the whole width, so that the cursor shows on an empty cell.
fn put_fitted(edit frame: Frame, x: Int, y: Int, width: Size, text: Str, style: Style) {
  frame.put(x, y, " ".repeat(width), style)
  frame.put(x, y, tui.truncate(text, width), style)
}

pub fn draw(edit frame: Frame, app: App) {
  rows = window(app.grid.people.size, people_per_page(frame.rows), app.row)
  left = draw_people(edit frame, app, rows)
  room = max((frame.columns - left) / source_width, 1)
  (first, end) = window(app.grid.sources.size, room, app.column - 1)
  for source in first..end {
    draw_source(edit frame, app, source, left + (source - first) * source_width, rows)
  }

  if first > 0 { frame.put(left, 0, "◂", heading) }
  if end < app.grid.sources.size { frame.put(frame.columns - 1, 0, "▸", heading) }
}

// Returns where the sources can begin.
fn draw_people(edit frame: Frame, app: App, rows: (Size, Size)) -> Int {
  (top, end) = rows
  count = app.grid.people.size
  frame.put(
    0,
    header_rows - 1,
    if end - top < count { "Person {app.row + 1}/{count}" } else { "Person" },
    heading,
  )
  for row in top..end {
    style = Style { bold: row == app.row, reverse: row == app.row and app.column == 0 }
    name = app.grid.label(app.grid.people.key_at(row))
    put_fitted(edit frame, 0, header_rows + row - top, name_width - 1, name, style)
  }

  name_width
}

fn draw_source(edit frame: Frame, app: App, at: Size, x: Int, rows: (Size, Size)) {
  (top, end) = rows
  source = app.grid.sources[at]
  is_current = app.source() == at
  for y in 0..header_rows + end - top { frame.put(x, y, "│", muted) }

  title_style = Style { bold: true, underline: is_current, dim: source.is_set_aside }
  frame.put(x + 1, 0, tui.truncate(source.title, source_width - 1), title_style)
  put_fitted(
    edit frame,
    x + 1,
    1,
    source_width - 1,
    phrases.period_text(source.reading.dated),
    muted,
  )
  (standing, standing_style) = standing_of(source)
  put_fitted(edit frame, x + 1, 2, source_width - 1, standing, standing_style)

  for row in top..end {
    cell = Cell { person: app.grid.people.key_at(row), source: at }
    style = Style { dim: source.is_set_aside, reverse: is_current and row == app.row }
    text = app.grid.entry(cell)?.text else ""
    put_fitted(edit frame, x + 1, header_rows + row - top, source_width - 1, text, style)
  }
}

fn standing_of(source: Source) -> (Text, Style) {
  if source.is_set_aside { return ("set aside", Style { color: :yellow }) }
  tolerance = source.reading.tolerance
  (if tolerance == 0 { "exact" } else { "±{phrases.length_text(tolerance)}" }, muted)
}
