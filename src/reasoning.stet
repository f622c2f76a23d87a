// Puts the reasoning behind ranges and contradictions into words, for the screen and the export.
import ./bounds
import ./calendar { Day }
import ./clue { Milestone }
import ./contradictions { Contradiction }
import ./evidence { Limit, Side }
import ./findings { Findings }
import ./grid { Cell, Grid, PersonId, Role }
import ./phrases
import ./premise { Event, Link, Premise }

pub type Tone = plain | heading | warning

pub data Line { text: Text, depth: Size = 0, tone: Tone = :plain }

fn indented(take lines: List<Line>) -> List<Line> {
  lines.map(line => Line { ..line, depth: line.depth + 1 })
}

fn years(count: Int) -> Text { count.with_noun("year", "years") }

// Sources are numbered by their columns, since two may have one title.
pub fn source_name(grid: Grid, at: Size) -> Text { "[{at + 1}] {grid.sources[at].title}" }

pub fn citation(grid: Grid, at: Size) -> Text {
  reading = grid.sources[at].reading
  tolerance = if reading.tolerance == 0 {
    ""
  } else {
    ", ±{phrases.length_text(reading.tolerance)}"
  }

  "{source_name(grid, at)} ({phrases.period_text(reading.dated)}{tolerance})"
}

fn conclusion(grid: Grid, event: Event, side: Side, day: Day) -> Text {
  happened = if event.milestone == :birth { "was born" } else { "died" }
  bound = if side == :earliest { "on or after" } else { "on or before" }
  "So {grid.label(event.person)} {happened} {bound} {calendar.day_text(day)}."
}

fn limit_text(grid: Grid, limit: Limit) -> Text {
  cell = limit.statement.cell
  entry = grid.entry(cell) else panic("a limit comes from an entry")
  "{citation(grid, cell.source)} says of {grid.label(cell.person)}: \"{entry.text}\". "
    + conclusion(grid, limit.event, limit.side, limit.day)
}

fn link_text(grid: Grid, link: Link) -> Text {
  "{grid.label(link.parent)} is the {link.role.name} of {grid.label(link.child)}"
}

fn premise_text(grid: Grid, premise: Premise) -> Text {
  match premise {
    :born_before_death(_) => "Nobody dies before they're born."
    :longest_life(_, age) => "A life is assumed to last at most {years(age)}."
    :youngest_parent(link, age) =>
      "{link_text(grid, link)}, and is assumed to be at least {years(age)} older."
    :oldest_parent(link, age) =>
      "{link_text(grid, link)}, and is assumed to be at most {years(age)} older."
    :living_parent(link, 0) => "{link_text(grid, link)}, and was alive on the day of the birth."
    :living_parent(link, months) =>
      "{link_text(grid, link)}, and is assumed to have died no more than "
        + "{phrases.length_text(months)} before the birth."
  }
}

// Returns a line for the limit, and one for each premise that carries it.
fn chain_lines(grid: Grid, limit: Limit, premises: [Premise]) -> List<Line> {
  var lines: List<Line> = [Line { text: limit_text(grid, limit) }], day = limit.day
  for premise in premises {
    day = bounds.carry(premise.gap(), limit.side, day)
    reached = conclusion(grid, bounds.end_of(premise.gap(), limit.side), limit.side, day)
    lines.push(Line { text: "{premise_text(grid, premise)} {reached}" })
  }

  lines
}

pub fn headline(grid: Grid, contradiction: Contradiction) -> Text {
  match contradiction.cells() {
    [one, other] if one.person == other.person => "{source_name(grid, one.source)} and {source_name(grid, other.source)} disagree about {grid.label(one.person)}"
    [one, other] => "{entry_name(grid, one)} doesn't fit {entry_name(grid, other)}"
    [only] => "{entry_name(grid, only)} can't be true as it stands"
    else => {
      var children = contradiction.premises().filter_map(premise => premise.link()?.child).sorted()
      children.dedup()
      "The parents given for {children.map(child => grid.label(child)).join(", ")} can't all be right"
    }
  }
}

fn entry_name(grid: Grid, cell: Cell) -> Text {
  "{grid.label(cell.person)} in {source_name(grid, cell.source)}"
}

pub fn argument_lines(grid: Grid, contradiction: Contradiction) -> List<Line> {
  match contradiction.argument {
    :clash(earliest, premises, latest) =>
      chain_lines(grid, earliest, premises) + [Line { text: "But {limit_text(grid, latest)}" }]
    :circle(premises) => {
      excess = phrases.length_text(premises.sum(premise => premise.gap().months))
      ending = "Together these miss by {excess}, whatever the dates. Until a parent or an assumption is changed, these links carry no limits."
      premises.map(premise => Line { text: premise_text(grid, premise) }) + [Line { text: ending }]
    }
  }
}

pub fn range_line(findings: Findings, event: Event) -> Line {
  range = findings.ranges.range(event)
  label = if event.milestone == :birth { "Born" } else { "Died" }
  if range.is_empty() {
    return Line { text: "{label}: {range.text()}", tone: :warning }
  }

  doubt = if findings.is_doubtful(event) { " (rests on a disputed entry)" } else { "" }
  Line { text: "{label}: {range.text()}{doubt}", tone: :heading }
}

fn bound_lines(grid: Grid, findings: Findings, event: Event, side: Side) -> List<Line> {
  chain = findings.ranges.chain(event, side)
    else return [Line { text: "Nothing gives the {side.name} day." }]
  [Line { text: "The {side.name} day:" }] + indented(chain_lines(grid, chain.limit, chain.premises))
}

pub fn parents_text(grid: Grid, id: PersonId) -> Text {
  Role.all
    .map(role => {
      parent = grid.people[id].parent(role)
      "{role.name} {parent.map(found => grid.label(found)) else "not known"}"
    })
    .join(", ")
}

// Says what an entry gives by itself, with its source's tolerance.
pub fn meaning(grid: Grid, cell: Cell) -> Text {
  entry = grid.entry(cell) else return ""
  if entry.problem is some(problem) { return "NOT READ. {problem.trim_suffix(".")}" }

  var parts = List<Text>()
  for clue in entry.clues {
    for (milestone, label) in [(Milestone.birth, "born"), (Milestone.death, "died")] {
      range = clue.range(grid.sources[cell.source].reading, milestone)
      if range != calendar.Range {} { parts.push("{label} {range.text()}") }
    }
  }

  if parts.is_empty() { "no limits" } else { parts.join("; ") }
}

fn entry_lines(grid: Grid, findings: Findings, id: PersonId) -> List<Line> {
  var lines = List<Line>()
  for at, source in grid.sources {
    cell = Cell { person: id, source: at }
    quoted = "{citation(grid, at)}: \"{(grid.entry(cell) else continue).text}\""
    lines.push(
      if source.is_set_aside {
        Line { text: "{quoted}. Set aside." }
      } else if findings.disputed.get(cell) is some(dispute) {
        Line { text: "{quoted}. Disputed in contradiction {dispute + 1}.", tone: :warning }
      } else {
        Line { text: "{quoted}." }
      }
    )
    lines.push(Line { text: "By itself: {meaning(grid, cell)}.", depth: 1 })
  }

  lines
}

pub fn person_lines(grid: Grid, findings: Findings, id: PersonId) -> List<Line> {
  var lines: List<Line> = [Line { text: "Parents: {parents_text(grid, id)}" }]
  for event in [premise.birth_of(id), premise.death_of(id)] {
    lines.push(range_line(findings, event))
    for side in Side.all {
      lines.append(indented(bound_lines(grid, findings, event, side)))
    }
  }

  entries = entry_lines(grid, findings, id)
  if not entries.is_empty() {
    lines.append([Line { text: "Entries", tone: :heading }] + indented(entries))
  }

  lines
}
