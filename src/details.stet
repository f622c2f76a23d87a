// The panel below the table, which spells out what's under the cursor.
import extra/term_ui as ui
import extra/tui
import ./app { App }
import ./grid { Cell, PersonId }
import ./line_view
import ./reasoning { Line }

const height = 7

// A grid that has any marriage gets these on every row, so that the table doesn't jump.
const wedding_rows = 3

pub fn show(app: App) {
  has_marriages = app.grid.people.any((_, person) => not person.spouses.is_empty())
  ui.panel(
    title(app),
    height: :fixed(if has_marriages { height + wedding_rows } else { height }),
    () => {
      ui.with_size((columns, rows) => {
        for line in contents(app, columns, rows) {
          ui.label(line.text, style: line_view.style_of(line.tone))
        }
      })
    },
  )
}

fn title(app: App) -> Text {
  person = app.person() else return "An empty grid"
  "{app.grid.label(person)} · {reasoning.parents_text(app.grid.value, person)}"
}

fn contents(app: App, columns: Size, rows: Size) -> List<Line> {
  person = app.person() else return [
    Line { text: "Press p to add a person, and s to add a dated document." },
    Line { text: "Press Enter where they meet, and type a clue such as aged forty." },
  ]

  life = reasoning.milestones(person)
    .map(((label, event)) => reasoning.range_line(app.findings.value, label, event))
  entry: List<Line> = if app.cell() is some(cell) { cell_lines(app, cell) } else { [] }
  life + wedding_lines(app, person, columns, rows - life.size - entry.size) + entry
}

// Returns the weddings that fit in that many rows, and a count of the rest.
fn wedding_lines(app: App, person: PersonId, columns: Size, room: Int) -> List<Line> {
  weddings = reasoning.weddings(app.grid.value, person)
  var lines = List<Line>()
  for at, (label, event) in weddings {
    rows = fitted(reasoning.range_line(app.findings.value, label, event), label, columns)
    left = weddings.size - at
    if lines.size + rows.size > if left == 1 { room } else { room - 1 } {
      more = left.with_noun("more spouse", "more spouses")
      return lines + [Line { text: "And {more}. Press w to see them all." }]
    }

    lines.append(rows)
  }

  lines
}

// A long name gets a row of its own, so that it can't push the range or its flag out of sight.
fn fitted(line: Line, label: Str, columns: Size) -> List<Line> {
  if tui.display_width(line.text) <= columns { return [line] }
  heading = "{label}:"
  [Line { ..line, text: heading }, Line { ..line, text: " {line.text.trim_prefix(heading)}" }]
}

fn cell_lines(app: App, cell: Cell) -> List<Line> {
  grid = app.grid.value
  citation = reasoning.citation(grid, cell.source)
  entry = grid.entry(cell) else return [Line { text: "{citation}: press Enter to type a clue." }]
  var lines: List<Line> = [
    Line { text: "{citation}: \"{entry.text}\"" },
    Line { text: "By itself: {reasoning.meaning(grid, app.findings.value, cell)}" },
  ]

  if grid.sources[cell.source].is_set_aside {
    lines.push(Line { text: "This source is set aside. Press x to bring it back." })
  } else if app.findings.disputed.get(cell) is some(dispute) {
    headline = reasoning.headline(grid, app.findings.contradictions[dispute])
    lines.push(Line { text: "! {headline}", tone: :warning })
  }

  lines
}
