// Draws cases for the model in families.tests: a family, and what its documents say.
import random { Rng }
import time { Date }
import ./assumptions { Assumptions, ParentAges }
import ./clue { Delays }
import ./families {
  Age, Case, Couple, Life, Link, Record, Relation, Says, Span, Spouse, Truth, anniversary, date,
  later, shifted,
}
import ./findings { Findings }
import ./grid { Role }

// Half of the dates are next to the end of February, where mistakes are likeliest.
fn some_date(edit rng: Rng, year: Int) -> Date {
  shifted(date(year, 1, 1), if rng.below(2) == 0 { 57 + rng.below(4) } else { rng.below(365) })
}

fn whole_year(year: Int) -> Span {
  Span { first: date(year, 1, 1), last: date(year, 12, 31), text: "{year}" }
}

fn whole_month(day: Date) -> Span {
  name = "Jan Feb Mar Apr May Jun Jul Aug Sep Oct Nov Dec".words().list()[day.month - 1]
  first = day.with_day(1)
  Span { first, last: shifted(shifted(first, 31).with_day(1), -1), text: "{name} {day.year}" }
}

// Half of these are the day itself, and the rest are around it.
fn some_span(edit rng: Rng, day: Date) -> Span {
  match rng.below(6) {
    0 => whole_year(day.year)
    1 => whole_month(day)
    2 => {
      (start, last) = (whole_month(shifted(day, -rng.below(200))), shifted(day, rng.below(200)))
      Span { first: start.first, last, text: "{start.text} to {last}" }
    }
    else => Span { first: day, last: day, text: "{day}" }
  }
}

// Before or after a run of dates is refused.
fn some_span_for(edit rng: Rng, relation: Relation, day: Date) -> Span {
  loop {
    span = some_span(edit rng, day)
    if relation is :within | :by or not span.text.contains(" to ") { return span }
  }
}

// Returns an age that's close to the true one, in years or months.
fn some_age(edit rng: Rng, birth: Date, on: Date) -> Age {
  months = later(on, 0).0 - later(birth, 0).0
  (unit, word) = if months < 240 and rng.below(2) == 0 { (1, " months") } else { (12, "") }
  error = if rng.below(2) == 0 { 0 } else { rng.below(7) - 3 }
  count = max(months / unit + error, 0)
  oldest = count + rng.below(5)
  (from, until) = (count * unit, (oldest + 1) * unit)
  match rng.below(5) {
    0 => Age { from: 0, until: from + unit, text: "aged under {count + 1}{word}" }
    1 => Age { from, until: none, text: "aged over {count}{word}" }
    2 => Age { from, until, text: "aged {count}-{oldest}{word}" }
    else => Age { from, until: from + unit, text: "aged {count}{word}" }
  }
}

// Returns the day, or one that's days, months or years from it.
fn some_day_near(edit rng: Rng, day: Date) -> Date {
  reach = [0, 2, 90, 1100][rng.below(4)]
  shifted(day, rng.below(2 * reach + 1) - reach)
}

fn some_clue(edit rng: Rng, life: Life, on: Date) -> Says {
  relation = if rng.below(2) == 0 { Relation.within } else { Relation.all[1 + rng.below(3)] }

  // This makes a limit only just true, if nothing else moves it.
  nudge = match relation {
    :before => 1
    :after => -1
    :within | :by => 0
  }

  birth = shifted(some_day_near(edit rng, life.birth), nudge)
  death = shifted(some_day_near(edit rng, life.death), nudge)
  match rng.below(12) {
    0 => :aged(Age { from: 0, until: none, text: "alive" })
    1 => :deceased
    2 | 3 => :born(relation, some_span_for(edit rng, relation, birth))
    4 | 5 => :died(relation, some_span_for(edit rng, relation, death))
    6 | 7 => :died_aged(some_span(edit rng, death), some_age(edit rng, life.birth, life.death))
    else => :aged(some_age(edit rng, life.birth, on))
  }
}

fn some_tolerance(edit rng: Rng) -> Int { [0, 0, 12, 24, 1, 2 + rng.below(17)][rng.below(6)] }

// Returns a baptism or a burial, which is often on the first or the last day that's assumed.
fn some_register_record(edit rng: Rng, person: Size, life: Life, delays: Delays) -> Record {
  is_baptism = rng.below(2) == 0
  (start, months) = if is_baptism {
    (life.birth, delays.baptism)
  } else {
    (life.death, delays.burial)
  }

  on = some_day_near(edit rng, anniversary(start, months * rng.below(2)))
  var stated: Span? = none, age: Age? = none
  if rng.below(2) == 0 { stated = some_span(edit rng, on) }
  if rng.below(2) == 0 {
    age = some_age(edit rng, life.birth, if is_baptism { on } else { life.death })
  }

  says: Says = if is_baptism { :baptised(stated, age) } else { :buried(stated, age) }
  dated = some_span(edit rng, on)
  Record { person, dated, tolerance: some_tolerance(edit rng), says: [says] }
}

fn some_record(edit rng: Rng, person: Size, life: Life) -> Record {
  years = if rng.below(4) == 0 { rng.below(2) } else { rng.below(80) }
  on = some_date(edit rng, life.birth.year + years)
  var says: List<Says> = [some_clue(edit rng, life, on)]
  if rng.below(4) == 0 { says.push(some_clue(edit rng, life, on)) }
  tolerance = some_tolerance(edit rng)
  Record { person, dated: some_span(edit rng, on), tolerance, says }
}

// Now and then a parent has only one possible age, which makes a loop that adds up to zero.
fn some_parent_ages(edit rng: Rng) -> ParentAges {
  youngest = 12 + rng.below(8)
  ParentAges { youngest, oldest: youngest + if rng.below(8) == 0 { 0 } else { 25 + rng.below(25) } }
}

pub type Kind = ordinary | graveyard | parish | churchyard

// Returns a family, and what's said of it. One in `error_odds` of the false things that are drawn
// is kept, or none if that's 0.
pub fn some_case(seed: u64, error_odds: Size, kind: Kind = :ordinary) -> (Case, Truth) {
  match kind {
    :ordinary => some_ordinary_case(seed, error_odds)
    :graveyard => some_graveyard(seed, error_odds)
    :parish => with_registers(some_ordinary_case(seed, error_odds * 3), ~seed, error_odds)
    :churchyard => with_registers(some_graveyard(seed, error_odds * 3), ~seed, error_odds)
  }
}

// Adds marriages, and what the parish registers say.
fn with_registers(take drawn: (Case, Truth), seed: u64, error_odds: Size) -> (Case, Truth) {
  var rng = random.new(seed), case = drawn.0, truth = drawn.1
  var records = List<Record>()
  case.assumed.delays = Delays { baptism: rng.below(15), burial: rng.below(3) }
  for person, life in truth.lives {
    // Everyone comes with a stated birth, which would leave no baptism under the assumption.
    if rng.below(2) == 0 { unstate_births(edit case, person) }
    for _ in 0..rng.below(4) {
      records.push(some_register_record(edit rng, person, life, case.assumed.delays))
    }
  }

  add_missing_parents(edit case, truth.lives)
  add_marriages(edit rng, edit case, edit truth, error_odds)
  for couple, wedding in truth.weddings {
    for _ in 0..rng.below(3) {
      records.push(some_marriage_record(edit rng, case, truth.lives, couple, wedding))
    }
  }

  for record in records {
    if record.holds(truth, case, :strict) or slips_in(edit rng, error_odds) {
      case.records.push(record)
    }
  }

  (case, truth)
}

// Says the same of the person's birth with `after` and `by`.
fn unstate_births(edit case: Case, person: Size) {
  for edit record in case.records {
    if record.person != person { continue }
    record.says = record.says.flat_map(says => says.unstated())
  }
}

fn Says.unstated(self) -> List<Says> {
  :born(:within, span) = self else return [self]
  eve = shifted(span.first, -1)
  [:born(:after, Span { first: eve, last: eve, text: "{eve}" }), :born(:by, span)]
}

// Otherwise few children would have two.
fn add_missing_parents(edit case: Case, lives: [Life]) {
  for child in 0..case.size {
    for parent in 0..case.size {
      for role in Role.all {
        link = Link { child, role, parent }
        is_taken = case.links.any(
          other => other.child == child and (other.role == role or other.parent == parent)
        )
        if not is_taken and link.holds(lives, case.assumed) { case.links.push(link) }
      }
    }
  }
}

// Most parents marry, and so do some others, often on the first or the last day that they could.
fn add_marriages(edit rng: Rng, edit case: Case, edit truth: Truth, error_odds: Size) {
  oldest = if rng.below(6) == 0 {
    case.assumed.longest_life
  } else {
    case.assumed.mother.youngest + 1
  }

  case.assumed.youngest_spouse = rng.below(oldest + 1)
  case.assumed.before_wedding = rng.below(2) * rng.below(30)
  for other in 0..case.size {
    for one in 0..other {
      couple = Couple { one, other }
      if rng.below(4) >= if case.children(couple).is_empty() { 1 } else { 3 } { continue }
      (first, last) = case.wedding_days(couple, truth.lives)
      if first > last and not slips_in(edit rng, error_odds) { continue }
      case.couples.push(couple)
      truth.weddings[couple] =
        [first, last, max(first, shifted(last, -rng.below(999)))][rng.below(3)]
    }
  }
}

fn some_marriage_record(
  edit rng: Rng,
  case: Case,
  lives: [Life],
  couple: Couple,
  wedding: Date,
) -> Record {
  (person, other) = if rng.below(2) == 0 {
    (couple.one, couple.other)
  } else {
    (couple.other, couple.one)
  }

  is_only = case.couples.count(each => each.one == person or each.other == person) == 1
  spouse = Spouse { person: other, couple, text: if is_only { "" } else { " ({other})" } }
  on = some_day_near(edit rng, wedding)
  relation = Relation.all[rng.below(4)]
  (says, written): (Says, Date) = match rng.below(4) {
    0 => (:widowed(spouse), some_day_near(edit rng, lives[other].death))
    1 => (:already_married(spouse), on)
    else => (:married(spouse, relation, some_span_for(edit rng, relation, on)), on)
  }

  dated = some_span(edit rng, written)
  Record { person, dated, tolerance: some_tolerance(edit rng), says: [says] }
}

fn slips_in(edit rng: Rng, odds: Int) -> Bool { odds > 0 and rng.below(odds) == 0 }

fn some_ordinary_case(seed: u64, error_odds: Size) -> (Case, Truth) {
  var rng = random.new(seed), lives = List<Life>(), links = List<Link>(), records = List<Record>()
  size = 1 + rng.below(7)
  assumed = Assumptions {
    mother: some_parent_ages(edit rng),
    father: some_parent_ages(edit rng),
    after_fathers_death: rng.below(13),
    longest_life: 80 + rng.below(31),
  }

  for person in 0..size {
    birth = some_date(edit rng, 1790 + 12 * person + rng.below(12))
    death = some_date(edit rng, birth.year + rng.below(assumed.longest_life))
    life = Life { birth, death: max(birth, death) }
    lives.push(life)

    // This gives every range two ends.
    year = whole_year(birth.year)
    records.push(Record { person, dated: year, tolerance: 720, says: [:born(:within, year)] })
    for _ in 0..rng.below(5) {
      record = some_record(edit rng, person, life)
      if record.holds(Truth { lives }, Case { size, assumed, links, records }, :strict)
          or slips_in(edit rng, error_odds) {
        records.push(record)
      }
    }
  }

  for child in 0..size {
    first = rng.below(size)
    for (role, parent) in [(Role.mother, first), (Role.father, (first + 1) % size)] {
      link = Link { child, role, parent }
      is_kept = link.holds(lives, assumed) or slips_in(edit rng, error_odds * 2)
      if parent != child and is_kept { links.push(link) }
    }
  }

  (Case { size, assumed, links, records }, Truth { lives })
}

// Returns a tangled family of young parents, who die soon after their last child is born. Each has
// gravestones that may be a little out, so the ages at death decide most of the ranges.
fn some_graveyard(seed: u64, error_odds: Size) -> (Case, Truth) {
  var rng = random.new(seed), lives = List<Life>(), links = List<Link>(), records = List<Record>()
  ages = ParentAges { youngest: 1, oldest: 9 }
  assumed = Assumptions {
    mother: ages,
    father: ages,
    after_fathers_death: rng.below(13),
    longest_life: 9,
    youngest_spouse: 1,
  }

  size = 1 + rng.below(5)
  for child in 0..size {
    birth = shifted(date(1803, 2, 27), 380 * child + rng.below(14))
    lives.push(Life { birth, death: shifted(birth, rng.below(3280)) })
    first = rng.below(size)
    for (role, parent) in [(Role.mother, first), (Role.father, (first + 1) % size)] {
      if parent >= child { continue }
      links.push(Link { child, role, parent })
      lives[parent].death = shifted(birth, rng.below(40))
    }
  }

  for person, life in lives {
    dated = whole_year(life.birth.year)
    records.push(Record { person, dated, tolerance: 720, says: [:born(:within, dated)] })
    for _ in 0..rng.below(5) {
      says: Says = match rng.below(5) {
        0 => :born(:within, some_span(edit rng, life.birth))
        1 => :died(:within, some_span(edit rng, life.death))
        else => :died_aged(whole_year(life.death.year), some_age(edit rng, life.birth, life.death))
      }

      record = Record { person, dated, tolerance: rng.below(4) / 3, says: [says] }
      if record.holds(Truth { lives }, Case { size, assumed, links, records }, :strict)
          or slips_in(edit rng, error_odds) {
        records.push(record)
      }
    }
  }

  (Case { size, assumed, links, records }, Truth { lives })
}

test "the drawn cases include agreement, clashes through a family, and impossible loops" {
  all = List.filled_by(200, seed => Findings.of(some_case(u64(seed), 2).0.grid()))
  expect all.count(found => found.contradictions.is_empty()) > 20
  expect all.count(found => not found.ranges.loops.is_empty()) > 5
  expect all.count(
    found => found.contradictions.any(one => one.cells().size == 2 and one.premises().size > 1)
  ) > 20
}

test "true records of every kind are drawn, with and without a tolerance" {
  records = List.filled_by(300, seed => some_case(u64(seed), 0).0.records).flat_map(drawn => drawn)
  for is_exact in [true, false] {
    drawn = records.filter(record => (record.tolerance == 0) == is_exact)
    for word in [
      "alive", "deceased", "under", "over", "months", "before", "after", "by", " to ", ";",
    ] {
      expect drawn.count(record => record.text().contains(word)) >= 10
    }

    expect drawn.count(
      record => record.says is [:died_aged(span, _), ..] and span.first == span.last
    ) >= 5
    expect drawn.count(record => record.says is [:aged(age), ..] and age.text.contains("-")) >= 5
    expect drawn.count(
      record => record.says is [:aged(_), ..] and record.dated.first < record.dated.last
    ) >= 10
  }
}

test "the drawn parishes have every clue of a register, and marriages that clash or are impossible" {
  texts = List
    .filled_by(800, seed => some_case(u64(seed), 0, :parish).0.records)
    .flat_map(drawn => drawn.map(record => record.text()))
  for word in [
    "baptised 1", "baptised aged", "buried 1", "buried aged", "married 1", "married (",
    "married before", "already", "widow",
  ] {
    expect texts.count(text => text.contains(word)) >= 5
  }

  all = List.filled_by(400, seed => Findings.of(some_case(u64(seed), 2, :parish).0.grid()))
  expect all.count(found => found.contradictions.is_empty()) > 20
  through_parents = all
    .flat_map(found => found.contradictions)
    .filter(one => one.premises().any(premise => premise is :married_parents(_, _, _, _)))
  expect through_parents.count(one => one.cells().is_empty()) >= 5
  expect through_parents.count(one => one.cells().size >= 2) >= 5
}

test "the drawn parishes include baptisms under the assumption, and late ones that are excused" {
  var assumed = 0, late = 0
  for seed in 0..400 {
    (case, truth) = some_case(u64(seed), 0, :parish)
    for record in case.records.filter(record => record.has_plain_baptism()) {
      if not case.has_stated_birth(record.person) {
        assumed += 1
      } else if record.dated.first > shifted(truth.lives[record.person].birth, 500) {
        late += 1
      }
    }
  }

  expect assumed >= 100 and late >= 10
}
