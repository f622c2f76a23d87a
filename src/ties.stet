// What ties one event to another: one of the user's assumptions, or an age at death.
import ./calendar { Day, Range, slots_per_month }
import ./evidence { Limit, Statement }
import ./grid { Cell, Grid }
import ./premise { Gap, History, Premise, birth_of, death_of }

// One end of an age at death: the least that it can be, or what it's under.
pub type AgeLimit { pub readonly statement: Statement, pub readonly gap: Gap }
  claim every history: History {
    if @statement.is_true(history) { @gap.is_kept(history) }
  }
  claim (@gap.from, @gap.to) is (:life(one, start), :life(other, end))
    and one == @statement.cell.person
    and other == one
    and start != end
  claim @gap.reach is some(reach)
    and reach.earliest == @statement.range(@gap.from).earliest
    and reach.latest == @statement.range(@gap.to).latest

// Returns the end of an age at death that keeps an earliest limit's event from being too early. The
// least age does that for the death, and the greatest for the birth.
pub fn AgeLimit.beside(earliest: Limit) -> AgeLimit? {
  claim if result is some(age) { age.statement == earliest.statement }

  statement = earliest.statement
  :own(clue) = statement.fact else return none
  ages = try clue.ages_at_death(statement.reading)
  (birth, death) = (birth_of(statement.cell.person), death_of(statement.cell.person))
  var gap = match earliest.event {
    :life(_, :death) if ages.at_least > 0 => Gap { from: birth, to: death, months: ages.at_least }
    :life(_, :birth) => Gap { from: death, to: birth, months: -(try ages.under), is_strict: true }
    else => return none
  }

  gap.reach = Range {
    earliest: statement.range(gap.from).earliest,
    latest: statement.range(gap.to).latest,
  }

  AgeLimit { statement, gap }
}

pub type Tie = assumed(Premise) | aged(AgeLimit)

pub spec fn Tie.is_true(self, history: History) -> Bool {
  match self {
    :assumed(premise) => premise.is_true(history)
    :aged(age) => age.statement.is_true(history)
  }
}

// It's one of the grid's own assumptions, or an entry that's in use.
pub spec fn Tie.is_from(self, grid: Grid) -> Bool {
  match self {
    :assumed(premise) => premise.is_from(grid.people, grid.assumptions)
    :aged(age) => age.statement.is_in_use(grid)
  }
}

pub spec fn are_true(ties: [Tie], history: History) -> Bool {
  every tie in ties { tie.is_true(history) }
}

pub fn Tie.gap(self) -> Gap {
  claim every history: History {
    if @is_true(history) { result.is_kept(history) }
  }

  match self {
    :assumed(premise) => premise.gap()
    :aged(age) => age.gap
  }
}

pub fn Tie.premise(self) -> Premise? {
  if self is :assumed(premise) { premise } else { none }
}

pub fn Tie.cell(self) -> Cell? {
  if self is :aged(age) { age.statement.cell } else { none }
}

// A day that some months lack counts as the first of the next month. Then gaps add up exactly.
spec fn rounded_up(day: Day) -> Int {
  slot = day.floor_mod(slots_per_month)
  if slot < 28 { day } else { day - slot + slots_per_month }
}

// Says whether the ties put an event after itself, whatever the dates.
pub fn is_circle(ties: [Tie]) -> Bool {
  claim every history: History {
    if result { not are_true(ties, history) }
  }

  misses_by_months(ties) or misses_by_a_day(ties)
}

fn misses_by_months(ties: [Tie]) -> Bool {
  claim every history: History {
    if result { not are_true(ties, history) }
  }

  start = (ties.first() else return false).gap().from
  var event = start, months = 0
  for tie in ties {
    invariant every history: History {
      if are_true(ties, history) {
        rounded_up(history.day(event)) >= rounded_up(history.day(start)) + months * slots_per_month
      }
    }

    gap = tie.gap()
    if gap.from != event { return false }
    (event, months) = (gap.to, months + gap.months)
  }

  event == start and months > 0
}

// "Under 73" and "at least 73" do that. An "at most" may make up the day, if its last is missing.
fn misses_by_a_day(ties: [Tie]) -> Bool {
  claim every history: History {
    if result { not are_true(ties, history) }
  }

  start = (ties.first() else return false).gap().from
  var event = start, slots = 0
  for tie in ties {
    invariant every history: History {
      if are_true(ties, history) { history.day(event) >= history.day(start) + slots }
    }

    gap = tie.gap()
    if gap.from != event or (gap.months < 0 and not gap.is_strict) { return false }
    event = gap.to
    slots += gap.months * slots_per_month + if gap.is_strict { 1 } else { 0 }
  }

  event == start and slots > 0
}
