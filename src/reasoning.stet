// Puts the reasoning behind ranges and contradictions into words, for the screen and the export.
import ./baptisms
import ./bounds
import ./calendar { Day, Range }
import ./clue { Clue, Delays, Reading }
import ./contradictions { Contradiction }
import ./evidence { Limit, Side, Statement }
import ./facts { Fact }
import ./findings { Findings }
import ./grid { Cell, Grid, PersonId, Role }
import ./phrases
import ./premise { Event, Gap, Link, Marriage, Premise }
import ./ranges { Chain }
import ./ties { AgeLimit, Tie }

pub type Tone = plain | heading | warning

pub data Line { text: Text, depth: Size = 0, tone: Tone = :plain }

fn indented(take lines: List<Line>) -> List<Line> {
  lines.map(line => Line { ..line, depth: line.depth + 1 })
}

pub fn years(count: Int) -> Text { count.with_noun("year", "years") }
pub fn months(count: Int) -> Text { count.with_noun("month", "months") }

// Sources are numbered by their columns, since two may have one title.
pub fn source_name(grid: Grid, at: Size) -> Text { "[{at + 1}] {grid.sources[at].title}" }

pub fn citation(grid: Grid, at: Size) -> Text {
  reading = grid.sources[at].reading
  tolerance = if reading.tolerance == 0 {
    ""
  } else {
    ", ±{phrases.length_text(reading.tolerance)}"
  }

  "{source_name(grid, at)} ({phrases.period_text(reading.dated)}{tolerance})"
}

fn couple(grid: Grid, marriage: Marriage) -> Text {
  "{grid.label(marriage.one)} and {grid.label(marriage.other)}"
}

fn conclusion(grid: Grid, event: Event, side: Side, day: Day) -> Text {
  happened = match event {
    :life(person, :birth) => "{grid.label(person)} was born"
    :life(person, :death) => "{grid.label(person)} died"
    :wedding(marriage) => "{couple(grid, marriage)} married"
  }

  bound = if side == :earliest { "on or after" } else { "on or before" }
  "So {happened} {bound} {calendar.day_text(day)}."
}

fn quotation(grid: Grid, cell: Cell) -> Text {
  entry = grid.entry(cell) else panic("a limit comes from an entry")
  "{citation(grid, cell.source)} says of {grid.label(cell.person)}: \"{entry.text}\"."
}

fn delay_text(clue: Clue, delays: Delays) -> Text? {
  match clue {
    :baptised(_, none) =>
      "A baptism is assumed to be at most {months(delays.baptism)} after the birth."
    :buried(_, _) => "A burial is assumed to be at most {months(delays.burial)} after the death."
    else => none
  }
}

fn excuse_text(grid: Grid, source: Size) -> Text {
  standing = if grid.sources[source].is_set_aside { ", even though it's set aside" } else { "" }
  "The assumed time to a baptism isn't applied, since {citation(grid, source)} states the birth{standing}."
}

// Returns what an end of a statement's range rests on, besides its entry.
fn support(grid: Grid, statement: Statement, event: Event, side: Side) -> Text? {
  match (statement.fact, event) {
    (:own(clue), :life(_, milestone)) if side == :earliest and clue.uses_delay(milestone) =>
      delay_text(clue, statement.delays)
    (:marital(spouse, :widowed), _) => "{marriage_text(grid, statement.cell.person, spouse)}."
    else => none
  }
}

fn followed_by(sentence: Str, next: Text?) -> Text {
  if next is some(more) { "{sentence} {more}" } else { sentence }
}

fn limit_text(grid: Grid, limit: Limit) -> Text {
  reason = followed_by(
    quotation(grid, limit.statement.cell),
    support(grid, limit.statement, limit.event, limit.side),
  )
  "{reason} {conclusion(grid, limit.event, limit.side, limit.day)}"
}

fn age_text(grid: Grid, age: AgeLimit) -> Text {
  opening = if age.statement.reading.tolerance == 0 {
    "That's"
  } else {
    "With the tolerance, that's"
  }

  bound = if age.gap.is_strict { "under" } else { "at least" }
  length = phrases.length_text(age.gap.months.abs())
  "{quotation(grid, age.statement.cell)} {opening} {bound} {length} on the day of death."
}

fn link_text(grid: Grid, link: Link) -> Text {
  "{grid.label(link.parent)} is the {link.role.name} of {grid.label(link.child)}"
}

fn marriage_text(grid: Grid, person: PersonId, spouse: PersonId) -> Text {
  "{grid.label(person)} married {grid.label(spouse)}"
}

fn premise_text(grid: Grid, premise: Premise) -> Text {
  match premise {
    :born_before_death(_) => "Nobody dies before they're born."
    :longest_life(_, age) => "A life is assumed to last at most {years(age)}."
    :youngest_parent(link, age) =>
      "{link_text(grid, link)}, and is assumed to be at least {years(age)} older."
    :oldest_parent(link, age) =>
      "{link_text(grid, link)}, and is assumed to be at most {years(age)} older."
    :living_parent(link, 0) => "{link_text(grid, link)}, and was alive on the day of the birth."
    :living_parent(link, length) =>
      "{link_text(grid, link)}, and is assumed to have died no more than "
        + "{phrases.length_text(length)} before the birth."
    :youngest_spouse(person, spouse, age) => "{marriage_text(grid, person, spouse)}, and the youngest age at marriage is assumed to be {years(age)}."
    :living_spouse(person, spouse) =>
      "{marriage_text(grid, person, spouse)}, and was alive on the day of the wedding."
    :married_parents(_, mother, father, length) => premise.links()
        .map(link => link_text(grid, link))
        .join(", ")
      + ", and {marriage_text(grid, mother, father)}. "
      + "A birth is assumed to be at most {months(length)} before the parents' wedding."
  }
}

fn tie_text(grid: Grid, tie: Tie) -> Text {
  match tie {
    :assumed(premise) => premise_text(grid, premise)
    :aged(age) => age_text(grid, age)
  }
}

// Returns a line for the limit, and one for each tie that carries it. A limit can go round a
// tangled family and gain a day each time, so ties that have been given already share a line.
fn chain_lines(grid: Grid, chain: Chain, carry: fn(Gap, Side, Day) -> Day) -> List<Line> {
  side = chain.limit.side
  var lines: List<Line> = [Line { text: limit_text(grid, chain.limit) }], day = chain.limit.day
  var given = Set<Tie>()
  for at, tie in chain.ties {
    gap = tie.gap()
    day = carry(gap, side, day)
    reason = if not given.add(tie) {
      if chain.ties.get(at + 1) is some(next) and given.has(next) { continue }
      "The steps above apply again, and tighten the limit each time round."
    } else if tie is :aged(age) and bounds.is_out_of_reach(gap, side, day) {
      assumed = support(grid, age.statement, bounds.end_of(gap, side), side.opposite())
      "{followed_by(age_text(grid, age), assumed)} It leaves none of the days that this entry allows."
    } else {
      tie_text(grid, tie)
    }

    lines.push(Line { text: "{reason} {conclusion(grid, bounds.end_of(gap, side), side, day)}" })
  }

  lines
}

pub fn headline(grid: Grid, contradiction: Contradiction) -> Text {
  cells = contradiction.cells()
  match cells {
    [] => loop_headline(grid, contradiction.premises())
    [only] => "{entry_name(grid, only)} can't be true as it stands"
    [first, ..] if cells.all(cell => cell.person == first.person) => {
      sources = cells.map(cell => source_name(grid, cell.source))
      "{listed(sources)} disagree about {grid.label(first.person)}"
    }
    [one, other] => "{entry_name(grid, one)} doesn't fit {entry_name(grid, other)}"
    else => "{listed(cells.map(cell => entry_name(grid, cell)))} can't all be true"
  }
}

fn loop_headline(grid: Grid, premises: [Premise]) -> Text {
  var children = premises.flat_map(premise => premise.links()).map(link => link.child).sorted()
  children.dedup()
  parents = "The parents given for {children.map(child => grid.label(child)).join(", ")}"
  marriages = Set.of(premises.filter_map(premise => premise.marriage()))
    .map(marriage => " and the marriage of {couple(grid, marriage)}")
  "{parents}{marriages.join("")} can't all be right"
}

fn listed(names: [Text]) -> Text {
  require names.size >= 2

  "{names[..names.size - 1].join(", ")} and {names[names.size - 1]}"
}

fn entry_name(grid: Grid, cell: Cell) -> Text {
  "{grid.label(cell.person)} in {source_name(grid, cell.source)}"
}

pub fn argument_lines(grid: Grid, contradiction: Contradiction) -> List<Line> {
  match contradiction.argument {
    :clash(earliest, ties, latest) => chain_lines(
      grid,
      Chain { limit: earliest, ties },
      bounds.carry,
    ) + [Line { text: "But {limit_text(grid, latest)}" }]
    :circle(ties) =>
      ties.map(tie => Line { text: tie_text(grid, tie) }) + [Line { text: circle_ending(ties) }]
  }
}

fn circle_ending(ties: [Tie]) -> Text {
  if ties.any(tie => tie is :aged(_)) { return "No life fits all of this, whatever the dates." }
  excess = phrases.length_text(ties.sum(tie => tie.gap().months))
  effect = if ties.any(tie => tie is :assumed(premise) and premise.marriage() is not none) {
    "Until a marriage, a parent or an assumption is changed, these marriages and links carry no limits."
  } else {
    "Until a parent or an assumption is changed, these links carry no limits."
  }

  "Together these miss by {excess}, whatever the dates. {effect}"
}

// Returns a person's birth and death, each with its heading.
pub fn milestones(id: PersonId) -> List<(Text, Event)> {
  [("Born", premise.birth_of(id)), ("Died", premise.death_of(id))]
}

// Returns a person's weddings, each with its heading.
pub fn weddings(grid: Grid, id: PersonId) -> List<(Text, Event)> {
  grid.spouses(id).map(spouse => ("Married {grid.label(spouse)}", premise.wedding_of(id, spouse)))
}

pub fn range_line(findings: Findings, label: Str, event: Event) -> Line {
  range = findings.ranges.range(event)
  if range.is_empty() {
    return Line { text: "{label}: {range.text()}", tone: :warning }
  }

  doubt = if findings.is_doubtful(event) { " (rests on a disputed entry)" } else { "" }
  Line { text: "{label}: {range.text()}{doubt}", tone: :heading }
}

fn bound_lines(grid: Grid, findings: Findings, event: Event, side: Side) -> List<Line> {
  chain = findings.ranges.chain(event, side)
    else return [Line { text: "Nothing gives the {side.name} day." }]
  [Line { text: "The {side.name} day:" }]
    + indented(chain_lines(grid, chain, bounds.carry_in_reach))
}

pub fn parents_text(grid: Grid, id: PersonId) -> Text {
  Role.all
    .map(role => {
      parent = grid.people[id].parent(role)
      "{role.name} {parent.map(found => grid.label(found)) else "not known"}"
    })
    .join(", ")
}

// Says what an entry gives by itself, with its source's tolerance.
pub fn meaning(grid: Grid, findings: Findings, cell: Cell) -> Text {
  entry = grid.entry(cell) else return ""
  if grid.problem(cell) is some(problem) { return "NOT READ. {problem.trim_suffix(".")}" }

  stated = findings.ranges.stated_births
  var parts = List<Text>()
  for fact in baptisms.facts_as_taken(entry, cell.person, grid.people, stated) {
    for (label, range) in labeled_ranges(grid, fact, grid.sources[cell.source].reading) {
      if range != Range {} { parts.push("{label} {range.text()}") }
    }
  }

  if parts.is_empty() { "no limits" } else { parts.join("; ") }
}

fn labeled_ranges(grid: Grid, fact: Fact, reading: Reading) -> [(Text, Range); 2] {
  delays = grid.assumptions.delays
  match fact {
    :own(clue) => [
      ("born", clue.range(reading, delays, :birth)),
      ("died", clue.range(reading, delays, :death)),
    ]
    :marital(spouse, clue) => [
      ("married {grid.label(spouse)}", clue.wedding(reading)),
      ("{grid.label(spouse)} died", clue.spouses_death(reading)),
    ]
  }
}

fn entry_lines(grid: Grid, findings: Findings, id: PersonId) -> List<Line> {
  var lines = List<Line>()
  for at, source in grid.sources {
    cell = Cell { person: id, source: at }
    entry = grid.entry(cell) else continue
    quoted = "{citation(grid, at)}: \"{entry.text}\""
    lines.push(
      if source.is_set_aside {
        Line { text: "{quoted}. Set aside." }
      } else if findings.disputed.get(cell) is some(dispute) {
        Line { text: "{quoted}. Disputed in contradiction {dispute + 1}.", tone: :warning }
      } else {
        Line { text: "{quoted}." }
      }
    )
    lines.push(Line { text: "By itself: {meaning(grid, findings, cell)}.", depth: 1 })
    for fact in facts.of(entry, id, grid.people) {
      :own(clue) = fact else continue
      note = if baptisms.excusing_source(clue, id, findings.ranges.stated_births) is some(stating) {
        some(excuse_text(grid, stating))
      } else {
        delay_text(clue, grid.assumptions.delays)
      }

      lines.push(Line { text: note else continue, depth: 1 })
    }
  }

  lines
}

pub fn person_lines(grid: Grid, findings: Findings, id: PersonId) -> List<Line> {
  var lines: List<Line> = [Line { text: "Parents: {parents_text(grid, id)}" }]
  for (label, event) in milestones(id) + weddings(grid, id) {
    lines.push(range_line(findings, label, event))
    for side in Side.all {
      lines.append(indented(bound_lines(grid, findings, event, side)))
    }
  }

  entries = entry_lines(grid, findings, id)
  if not entries.is_empty() {
    lines.append([Line { text: "Entries", tone: :heading }] + indented(entries))
  }

  lines
}
