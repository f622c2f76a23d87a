// Draws lines of reasoning.
import extra/term_ui as ui
import extra/tui { Style }
import ./reasoning { Line, Tone }

pub table style_of(tone: Tone) -> Style {
  :plain   => Style {}
  :heading => Style { bold: true }
  :warning => Style { color: :red }
}

// A long line wraps, and hangs from a bullet if it's a step in an argument.
pub fn show(line: Line) {
  ui.row(() => {
    if line.depth > 0 {
      ui.label("{"  ".repeat(line.depth - 1)}· ", width: :fixed(2 * line.depth))
    }

    ui.text(line.text, style: style_of(line.tone), width: :fill)
  })
}
