// The exported document: the assumptions, the sources, and the reasoning behind every range.
import printf
import ./assumptions { Assumptions }
import ./findings { Findings }
import ./grid { Grid }
import ./reasoning { Line, months, years }

pub fn text(grid: Grid, findings: Findings) -> Text {
  var out =
    "FAMILY EVIDENCE GRID\nAll dates are Gregorian, and a range includes both of its ends.\n"
  add_section(edit out, "ASSUMPTIONS", assumption_lines(grid.assumptions))
  add_section(edit out, "SOURCES", source_lines(grid, findings))

  if findings.contradictions.is_empty() { out.add("\nThere are no contradictions.\n") }
  for at, contradiction in findings.contradictions {
    title = "CONTRADICTION {at + 1}: {reasoning.headline(grid, contradiction)}"
    add_section(edit out, title, reasoning.argument_lines(grid, contradiction))
  }

  for id, _ in grid.people {
    add_section(edit out, "PERSON: {grid.label(id)}", reasoning.person_lines(grid, findings, id))
  }

  out
}

// The grid's file may have come from someone else, and this may be printed on a terminal.
fn add_section(edit out: Text, title: Str, lines: [Line]) {
  out.add("\n{printf.replace_control_chars(title)}\n")
  for line in lines {
    out.add("{"  ".repeat(line.depth + 1)}{printf.replace_control_chars(line.text)}\n")
  }
}

fn assumption_lines(assumed: Assumptions) -> List<Line> {
  after_death = months(assumed.after_fathers_death)
  [
    Line {
      text: "A mother is {assumed.mother.youngest} to {assumed.mother.oldest} years older than her child, and is alive on the day of the birth.",
    },
    Line {
      text: "A father is {assumed.father.youngest} to {assumed.father.oldest} years older than his child, and dies no more than {after_death} before the birth.",
    },
    Line { text: "A life lasts at most {years(assumed.longest_life)}." },
    Line {
      text: "A baptism is at most {months(assumed.delays.baptism)} after the birth, unless it gives an age, or any source states the birth, even one that's set aside.",
    },
    Line { text: "A burial is at most {months(assumed.delays.burial)} after the death." },
    Line {
      text: "Both spouses are alive at their wedding, and at least {years(assumed.youngest_spouse)} old.",
    },
    Line {
      text: "A birth is at most {months(assumed.before_wedding)} before the parents' wedding.",
    },
  ]
}

fn source_lines(grid: Grid, findings: Findings) -> List<Line> {
  var lines = List<Line>()
  for at, source in grid.sources {
    standing = if source.is_set_aside {
      "set aside"
    } else {
      "named in {findings.disputes[at].with_noun("contradiction", "contradictions")}"
    }

    entries = source.entries.size.with_noun("entry", "entries")
    unread = if findings.unread[at] > 0 { " ({findings.unread[at]} NOT READ)" } else { "" }
    lines.push(Line { text: "{reasoning.citation(grid, at)}: {entries}{unread}, {standing}." })
  }

  lines
}
