// Draws the table, with a row for each person and a column for each source.
import extra/tui { Frame, Style }
import ./app { App }
import ./calendar { Day, Range }
import ./findings { Findings }
import ./grid { Cell, Source }
import ./phrases
import ./premise { Event }

const header_rows = 3

// From this many columns, ranges are shown to the day.
const wide_screen = 130

// Sources share the room that's left. These widths include the rule on a source's left.
const min_source_width = 13
const max_source_width = 30

const muted = Style { dim: true }
const heading = Style { bold: true }
const caution = Style { color: :yellow }
const alarm = Style { color: :red, bold: true }

pub fn people_per_page(rows: Size) -> Int { max(rows - header_rows, 1) }

// Returns the first of `count` items to show and the end of them, with the cursor near the middle.
fn window(count: Size, room: Int, cursor: Int) -> (Size, Size) {
  first = (cursor - room / 2).clamp(0, max(count - room, 0))
  (first, min(first + room, count))
}

// Fills the whole width, so that the cursor shows on an empty cell.
fn put_fitted(edit frame: Frame, x: Int, y: Int, width: Size, text: Str, style: Style) {
  frame.put(x, y, " ".repeat(width), style)
  frame.put(x, y, tui.truncate(text, width), style)
}

pub fn draw(edit frame: Frame, app: App) {
  rows = window(app.grid.people.size, people_per_page(frame.rows), app.row)
  left = draw_people(edit frame, app, rows)
  room = frame.columns - left - 1
  (first, end) = window(app.grid.sources.size, max(room / min_source_width, 1), app.column - 1)
  for source in first..end {
    width = (room / (end - first)).clamp(min_source_width, max_source_width)
    draw_source(edit frame, app, source, left + (source - first) * width, width, rows)
  }

  if first > 0 { frame.put(left, 0, "◂", heading) }
  if end < app.grid.sources.size { frame.put(frame.columns - 1, 0, "▸", heading) }
}

// Returns where the sources can begin.
fn draw_people(edit frame: Frame, app: App, rows: (Size, Size)) -> Int {
  (top, end) = rows
  is_wide = frame.columns >= wide_screen
  (name_width, range_width) = if is_wide { (24, 26) } else { (17, 11) }
  count = app.grid.people.size
  title = if end - top < count { "Person {app.row + 1}/{count}" } else { "Person" }
  frame.put(0, header_rows - 1, title, heading)
  frame.put(name_width, header_rows - 1, "Born", heading)
  frame.put(name_width + range_width, header_rows - 1, "Died", heading)

  for row in top..end {
    person = app.grid.people.key_at(row)
    y = header_rows + row - top
    style = Style { bold: row == app.row, reverse: row == app.row and app.column == 0 }
    put_fitted(edit frame, 0, y, name_width - 1, app.grid.label(person), style)
    for at, event in [premise.birth_of(person), premise.death_of(person)] {
      (text, range_style) = range_cell(app.findings.value, event, is_wide)
      put_fitted(edit frame, name_width + at * range_width, y, range_width, text, range_style)
    }
  }

  name_width + 2 * range_width
}

// Each color comes with a word or a mark, for a screen that has none.
fn range_cell(findings: Findings, event: Event, shows_days: Bool) -> (Text, Style) {
  range = findings.ranges.range(event)
  if range.is_empty() { return ("conflict", alarm) }
  if range == Range {} { return ("·", muted) }

  (start, end) = (end_text(range.earliest, shows_days), end_text(range.latest, shows_days))
  text = if start == end { start } else { "{start}–{end}" }
  if findings.is_doubtful(event) { ("{text}?", caution) } else { (text, Style { color: :green }) }
}

fn end_text(end: Day?, shows_days: Bool) -> Text {
  day = end else return ""
  if shows_days { calendar.day_text(day) } else { calendar.year_text(day) }
}

fn draw_source(edit frame: Frame, app: App, at: Size, x: Int, width: Size, rows: (Size, Size)) {
  (top, end) = rows
  source = app.grid.sources[at]
  is_current = app.source() == at
  for y in 0..header_rows + end - top { frame.put(x, y, "│", muted) }

  title_style = Style { bold: true, underline: is_current, dim: source.is_set_aside }
  frame.put(x + 1, 0, tui.truncate("{at + 1} {source.title}", width - 1), title_style)
  put_fitted(edit frame, x + 1, 1, width - 1, phrases.period_text(source.reading.dated), muted)
  (standing, standing_style) = standing_of(source)
  put_fitted(edit frame, x + 1, 2, width - 1, standing, standing_style)
  if app.findings.disputes[at] > 0 {
    count = " {app.findings.disputes[at]}!"
    frame.put(x + width - count.size, 2, count, alarm)
  }

  for row in top..end {
    cell = Cell { person: app.grid.people.key_at(row), source: at }
    (mark, mark_style) = mark_of(app, cell)
    style = Style { ..mark_style, dim: source.is_set_aside, reverse: is_current and row == app.row }

    text = mark + (app.grid.entry(cell)?.text else "")
    put_fitted(edit frame, x + 1, header_rows + row - top, width - 1, text, style)
  }
}

fn mark_of(app: App, cell: Cell) -> (Text, Style) {
  if app.findings.disputed.has(cell) { return ("! ", Style { color: :red }) }
  if app.grid.problem(cell) is not none { return ("? ", caution) }
  ("", Style {})
}

fn standing_of(source: Source) -> (Text, Style) {
  if source.is_set_aside { return ("set aside", caution) }
  tolerance = source.reading.tolerance
  (if tolerance == 0 { "exact" } else { "±{phrases.length_text(tolerance)}" }, muted)
}
