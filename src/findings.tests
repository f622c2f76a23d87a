// Tests the whole way from typed text to ranges and contradictions, against the model in
// families.tests.
import time { Date }
import ./calendar
import ./families { Case, Couple, Life, Link, Truth, shifted }
import ./grid { PersonId }
import ./random_families { Kind, some_case }

fn as_date(end: calendar.Day?) -> Date {
  day = end else panic("the range is open")
  Date.of(calendar.year_of(day), calendar.month_of(day), calendar.day_of_month(day))
    else panic("no such day")
}

fn marriage_of(couple: Couple) -> premise.Marriage {
  premise.Marriage.of(PersonId(couple.one + 1), PersonId(couple.other + 1))
}

// Returns the history in which everything happens at that end of its range.
fn extreme(case: Case, findings: Findings, side: Side) -> Truth {
  lives = List.filled_by(case.size, person => Life {
    birth: as_date(side.of(findings.ranges.range(premise.birth_of(PersonId(person + 1))))),
    death: as_date(side.of(findings.ranges.range(premise.death_of(PersonId(person + 1))))),
  })

  weddings = Map.of(case.couples, couple => {
    (couple, as_date(side.of(findings.ranges.range(:wedding(marriage_of(couple))))))
  })

  Truth { lives, weddings }
}

fn record_at(family: Grid, cell: Cell) -> Int {
  family.sources[cell.source].title.to_int() else panic("no number")
}

test "true records never contradict each other, and the truth is inside the ranges" (
  seed: u64,
  kind: Kind,
) {
  (case, truth) = some_case(seed, 0, kind)
  findings = Findings.of(case.grid())
  expect case.holds(truth) and findings.contradictions.is_empty()
  (earliest, latest) = (extreme(case, findings, :earliest), extreme(case, findings, :latest))
  for person, life in truth.lives {
    expect earliest.lives[person].birth <= life.birth <= latest.lives[person].birth
    expect earliest.lives[person].death <= life.death <= latest.lives[person].death
  }

  for couple, wedding in truth.weddings {
    expect earliest.weddings[couple] <= wedding <= latest.weddings[couple]
  }
}

test "with no contradiction, both ends of every range are possible" (seed: u64, kind: Kind) {
  (case, _) = some_case(seed, 6, kind)
  findings = Findings.of(case.grid())
  if not findings.contradictions.is_empty() { return }
  for side in Side.all { expect case.holds(extreme(case, findings, side), :generous) }
}

test "with no contradiction, the day beyond each end is impossible" (seed: u64, kind: Kind) {
  (case, _) = some_case(seed, 6, kind)
  findings = Findings.of(case.grid())
  if not findings.contradictions.is_empty() { return }
  for (side, step) in [(Side.earliest, -1), (Side.latest, 1)] {
    truth = extreme(case, findings, side)
    for person, life in truth.lives {
      for beyond in [
        Life { ..life, birth: shifted(life.birth, step) },
        Life { ..life, death: shifted(life.death, step) },
      ] {
        var moved = copy truth
        moved.lives[person] = beyond
        expect not case.holds(moved, :generous)
      }
    }

    for couple, wedding in truth.weddings {
      var moved = copy truth
      moved.weddings[couple] = shifted(wedding, step)
      expect not case.holds(moved, :generous)
    }
  }
}

test "what a contradiction names is still contradictory by itself, and isn't the truth" (
  seed: u64,
  kind: Kind,
) {
  (case, truth) = some_case(seed, 2, kind)
  family = case.grid()
  for contradiction in Findings.of(family).contradictions {
    records = contradiction.cells().map(cell => case.records[record_at(family, cell)])
    marriages = contradiction.premises().filter_map(premise => premise.marriage())
    named = Case {
      ..case.with_only(records),
      couples: case.couples.filter(couple => {
        marriages.has(marriage_of(couple)) or records.any(record => record.mentions(couple))
      }),
      links: contradiction.premises().flat_map(premise => premise.links()).map(link => Link {
        child: Int(link.child) - 1,
        role: link.role,
        parent: Int(link.parent) - 1,
      }),
    }

    expect named.links.all(link => case.links.has(link))
    expect not named.holds(truth) and not Findings.of(named.grid()).contradictions.is_empty()
  }
}

test "any entry that disagrees with another, or with itself, is named" (seed: u64, kind: Kind) {
  set_time_limit(120s)
  (case, _) = some_case(seed, 2, kind)
  family = case.grid()
  findings = Findings.of(family)
  if not findings.ranges.loops.is_empty() { return }

  disputed = findings.disputed.keys().map(cell => record_at(family, cell))
  for at, record in case.records {
    if disputed.has(at) { continue }
    for other in disputed + [at] {
      pair = case.with_only([record, case.records[other]])
      alone = case.with_only([case.records[other]])
      if other == at or Findings.of(alone.grid()).contradictions.is_empty() {
        expect Findings.of(pair.grid()).contradictions.is_empty()
      }
    }
  }
}

test "as sources are set aside one after another, no end of a range moves in" (
  seed: u64,
  kind: Kind,
) {
  (case, _) = some_case(seed, 2, kind)
  var family = case.grid(), before = Findings.of(family)
  for source in 0..family.sources.size {
    family.set_aside(source, true)
    after = Findings.of(family)
    expect after.disputes[..=source].sum() == 0
    for person in family.people.keys() {
      weddings = family.spouses(person).map(spouse => premise.wedding_of(person, spouse))
      for event in weddings + [premise.birth_of(person), premise.death_of(person)] {
        (was, now) = (before.ranges.range(event), after.ranges.range(event))
        if now.earliest is some(day) { expect was.earliest is some(bound) and day <= bound }
        if now.latest is some(day) { expect was.latest is some(bound) and day >= bound }
      }
    }

    before = after
  }
}
