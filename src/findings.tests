// Tests the whole way from typed text to ranges and contradictions, against a model that's written
// on the standard library's dates and shares no code with the program.
import random
import time { Date }
import ./assumptions { Assumptions, ParentAges }
import ./grid { PersonId, Role }
import ./helpers
import ./calendar

data Life { birth: Date, death: Date }

type Says = aged(Int) | under(Int) | over(Int) | deceased | born_in(Int) | died_in(Int)

data Record { person: Size, on: Date, tolerance_years: Int, says: Says }
data Link { child: Size, role: Role, parent: Size }
data Case { size: Size, links: List<Link>, records: List<Record> }

const assumed = Assumptions {
  mother: ParentAges { youngest: 15, oldest: 45 },
  father: ParentAges { youngest: 17, oldest: 60 },
  after_fathers_death: 9,
  longest_life: 95,
}

// The same day of the month, some months on. It may not exist, so it's only for comparing.
fn later(date: Date, months: Int) -> (Int, Int) { (date.year * 12 + date.month + months, date.day) }

fn age(life: Life, on: Date) -> Int {
  has_had_birthday = (on.month, on.day) >= (life.birth.month, life.birth.day)
  on.year - life.birth.year - if has_had_birthday { 0 } else { 1 }
}

fn Record.holds(self, life: Life) -> Bool {
  is_alive = life.birth <= @on <= life.death
  match @says {
    :aged(years) => is_alive and (age(life, @on) - years).abs() <= @tolerance_years
    :under(years) => is_alive and age(life, @on) < years + @tolerance_years
    :over(years) => is_alive and age(life, @on) >= years - @tolerance_years
    :deceased => life.death <= @on
    :born_in(year) => (life.birth.year - year).abs() <= @tolerance_years
    :died_in(year) => (life.death.year - year).abs() <= @tolerance_years
  }
}

fn Link.holds(self, lives: [Life]) -> Bool {
  (born, parent) = (later(lives[@child].birth, 0), lives[@parent])
  (youngest, oldest, after_death) = if @role == :mother { (15, 45, 0) } else { (17, 60, 9) }
  later(parent.birth, youngest * 12) <= born <= later(parent.birth, oldest * 12)
    and born <= later(parent.death, after_death)
}

fn Case.holds(self, lives: [Life]) -> Bool {
  lives.all(life => life.birth <= life.death and later(life.death, 0) <= later(life.birth, 95 * 12))
    and @links.all(link => link.holds(lives))
    and @records.all(record => record.holds(lives[record.person]))
}

fn Record.text(self) -> Text {
  match @says {
    :aged(years) => "aged {years}"
    :under(years) => "under {years}"
    :over(years) => "over {years}"
    :deceased => "deceased"
    :born_in(year) => "born {year}"
    :died_in(year) => "died {year}"
  }
}

// Each record is a source of its own, whose title is the record's position.
fn Case.grid(self) -> Grid {
  var family = Grid.new()
  family.assume(assumed)
  for person in 0..@size { _ = family.add_person("{person}") }
  for link in @links {
    helpers.link(edit family, "{link.child}", link.role, "{link.parent}")
  }

  for at, record in @records {
    (name, text) = ("{record.person}", record.text())
    helpers.source(
      edit family,
      "{at}",
      "{record.on}",
      [(name[..], text[..])],
      record.tolerance_years * 12,
    )
  }

  family
}

// Half of the dates are next to the end of February, where mistakes are likeliest.
fn some_date(edit rng: random.Rng, year: Int) -> Date {
  offset = if rng.below(2) == 0 { 57 + rng.below(4) } else { rng.below(365) }
  Date.of(year, 1, 1)?.plus_days(offset) else panic("no such year")
}

fn some_record(edit rng: random.Rng, person: Size, life: Life) -> Record {
  on = some_date(edit rng, life.birth.year + rng.below(80))
  (error, years) = (rng.below(7) - 3, max(age(life, on), 0))
  says: Says = match rng.below(7) {
    0 | 1 => :aged(max(years + error, 0))
    2 => :under(max(years + error, 1))
    3 => :over(max(years + error, 0))
    4 => :deceased
    5 => :born_in(life.birth.year + error)
    else => :died_in(life.death.year + error)
  }

  Record { person, on, tolerance_years: rng.below(3), says }
}

// Returns a family, and what's said of it. One in `error_odds` of the false things that are drawn
// is kept, or none if that's 0.
fn some_case(seed: u64, error_odds: Size) -> (Case, List<Life>) {
  var rng = random.new(seed), lives = List<Life>(), links = List<Link>(), records = List<Record>()
  size = 1 + rng.below(7)
  for person in 0..size {
    birth = some_date(edit rng, 1790 + 12 * person + rng.below(12))
    life = Life { birth, death: some_date(edit rng, birth.year + 1 + rng.below(94)) }
    lives.push(life)

    // This gives every range two ends.
    records.push(Record { person, on: birth, tolerance_years: 60, says: :born_in(birth.year) })
    for _ in 0..rng.below(5) {
      record = some_record(edit rng, person, life)
      if record.holds(life) or (error_odds > 0 and rng.below(error_odds) == 0) {
        records.push(record)
      }
    }
  }

  for child in 0..size {
    first = rng.below(size)
    for (role, parent) in [(Role.mother, first), (Role.father, (first + 1) % size)] {
      link = Link { child, role, parent }
      is_kept = link.holds(lives) or (error_odds > 0 and rng.below(error_odds * 2) == 0)
      if parent != child and is_kept { links.push(link) }
    }
  }

  (Case { size, links, records }, lives)
}

fn as_date(end: calendar.Day?) -> Date {
  day = end else panic("the range is open")
  Date.of(calendar.year_of(day), calendar.month_of(day), calendar.day_of_month(day))
    else panic("no such day")
}

// Returns the lives in which everything happens at that end of its range.
fn extreme_lives(case: Case, findings: Findings, side: Side) -> List<Life> {
  List.filled_by(case.size, person => Life {
    birth: as_date(side.of(findings.ranges.range(premise.birth_of(PersonId(person + 1))))),
    death: as_date(side.of(findings.ranges.range(premise.death_of(PersonId(person + 1))))),
  })
}

fn record_at(family: Grid, cell: Cell) -> Int {
  family.sources[cell.source].title.to_int() else panic("no number")
}

test "true records never contradict each other, and the truth is inside the ranges" (seed: u64) {
  (case, lives) = some_case(seed, 0)
  findings = Findings.of(case.grid())
  expect case.holds(lives) and findings.contradictions.is_empty()
  (earliest, latest) =
    (extreme_lives(case, findings, :earliest), extreme_lives(case, findings, :latest))
  for person, life in lives {
    expect earliest[person].birth <= life.birth <= latest[person].birth
    expect earliest[person].death <= life.death <= latest[person].death
  }
}

test "with no contradiction, both ends of every range are possible" (seed: u64) {
  (case, _) = some_case(seed, 6)
  findings = Findings.of(case.grid())
  if not findings.contradictions.is_empty() { return }
  for side in Side.all { expect case.holds(extreme_lives(case, findings, side)) }
}

test "what a contradiction names is still contradictory by itself, and isn't the truth" (
  seed: u64,
) {
  (case, lives) = some_case(seed, 2)
  family = case.grid()
  for contradiction in Findings.of(family).contradictions {
    named = Case {
      size: case.size,
      records: contradiction.cells().map(cell => case.records[record_at(family, cell)]),
      links: contradiction.premises().filter_map(premise => premise.link()).map(link => Link {
        child: Int(link.child) - 1,
        role: link.role,
        parent: Int(link.parent) - 1,
      }),
    }

    expect named.links.all(link => case.links.has(link))
    expect not named.holds(lives) and not Findings.of(named.grid()).contradictions.is_empty()
  }
}

test "any entry that disagrees with another, or with itself, is named" (seed: u64) {
  set_time_limit(120s)
  (case, _) = some_case(seed, 2)
  family = case.grid()
  findings = Findings.of(family)
  if not findings.ranges.loops.is_empty() { return }

  disputed = findings.disputed.keys().map(cell => record_at(family, cell))
  for at, record in case.records {
    if disputed.has(at) { continue }
    for other in disputed + [at] {
      pair = Case { ..case, records: [record, case.records[other]] }
      alone = Case { ..case, records: [case.records[other]] }
      if other == at or Findings.of(alone.grid()).contradictions.is_empty() {
        expect Findings.of(pair.grid()).contradictions.is_empty()
      }
    }
  }
}

test "as sources are set aside one after another, no end of a range moves in" (seed: u64) {
  (case, _) = some_case(seed, 2)
  var family = case.grid(), before = Findings.of(family)
  for source in 0..family.sources.size {
    family.set_aside(source, true)
    after = Findings.of(family)
    expect after.disputes[..=source].sum() == 0
    for person in family.people.keys() {
      for event in [premise.birth_of(person), premise.death_of(person)] {
        (was, now) = (before.ranges.range(event), after.ranges.range(event))
        if now.earliest is some(day) { expect was.earliest is some(bound) and day <= bound }
        if now.latest is some(day) { expect was.latest is some(bound) and day >= bound }
      }
    }

    before = after
  }
}

test "the drawn cases include agreement, clashes through a family, and impossible loops" {
  all = List.filled_by(200, seed => Findings.of(some_case(u64(seed), 2).0.grid()))
  expect all.count(found => found.contradictions.is_empty()) > 20
  expect all.count(found => not found.ranges.loops.is_empty()) > 5
  expect all.count(
    found => found.contradictions.any(one => one.cells().size == 2 and one.premises().size > 1)
  ) > 20
}
