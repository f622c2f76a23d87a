// The panel below the table, which spells out what's under the cursor.
import extra/term_ui as ui
import ./app { App }
import ./grid { Cell }
import ./line_view
import ./reasoning { Line }

const height = 7

pub fn show(app: App) {
  (title, lines) = contents(app)
  ui.panel(title, height: :fixed(height), () => {
    for line in lines { ui.label(line.text, style: line_view.style_of(line.tone)) }
  })
}

fn contents(app: App) -> (Text, List<Line>) {
  grid = app.grid.value
  person = app.person()
    else return (
      "An empty grid",
      [
        Line { text: "Press p to add a person, and s to add a dated document." },
        Line { text: "Press Enter where they meet, and type a clue such as aged forty." },
      ],
    )

  lines = reasoning.milestones(person)
    .map(((label, event)) => reasoning.range_line(app.findings.value, label, event))
  title = "{grid.label(person)} · {reasoning.parents_text(grid, person)}"
  (title, if app.cell() is some(cell) { lines + cell_lines(app, cell) } else { lines })
}

fn cell_lines(app: App, cell: Cell) -> List<Line> {
  grid = app.grid.value
  citation = reasoning.citation(grid, cell.source)
  entry = grid.entry(cell) else return [Line { text: "{citation}: press Enter to type a clue." }]
  var lines: List<Line> = [
    Line { text: "{citation}: \"{entry.text}\"" },
    Line { text: "By itself: {reasoning.meaning(grid, cell)}" },
  ]

  if grid.sources[cell.source].is_set_aside {
    lines.push(Line { text: "This source is set aside. Press x to bring it back." })
  } else if app.findings.disputed.get(cell) is some(dispute) {
    headline = reasoning.headline(grid, app.findings.contradictions[dispute])
    lines.push(Line { text: "! {headline}", tone: :warning })
  }

  lines
}
