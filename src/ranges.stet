// The range of each birth, death and wedding, from the whole grid.
import ./baptisms { StatedBirths }
import ./bounds { Bound, Bounds }
import ./calendar { Day, Range }
import ./evidence { Limit, Side, Statement }
import ./grid { Cell, Grid }
import ./lifespans { DeathAges }
import ./loops { Untangled }
import ./premise { Event, Gap, History, Premise }
import ./ties { AgeLimit, Tie }

// The limits on one side of the ranges, and the bounds that follow from them.
pub type Half { pub readonly limits: List<Limit>, bounds: Bounds }

// Its bounds are the loosest that are settled.
spec fn Half.is_solved(self, side: Side, gaps: [Gap]) -> Bool {
  opaque
  bounds.is_settled(@bounds.days, side, @limits, gaps) and every other: bounds.Days {
    if bounds.is_settled(other, side, @limits, gaps) {
      bounds.is_no_tighter(@bounds.days, side, other)
    }
  }
}

pub type Ranges {
  // The family links and marriages that were left out, as `loops.untangle` found them.
  pub readonly loops: List<List<Premise>>,
  premises: List<Premise>,
  pub readonly stated_births: StatedBirths,
  pub readonly ages: DeathAges,
  // One for each premise, and then one for each age that's carried.
  gaps: List<Gap>,
  earliest: Half,
  latest: Half,
}

spec fn is_true(grid: Grid, history: History) -> Bool {
  evidence.are_true(grid, history) and history.is_as_assumed(grid.people, grid.assumptions)
}

// The premise is carried, or it's in an impossible loop.
pub spec fn Ranges.has_premise(self, premise: Premise) -> Bool {
  @premises.has(premise) or any circle in @loops { circle.has(premise) }
}

pub spec fn Ranges.draws_on(self, grid: Grid) -> Bool {
  (every limit in @earliest.limits { limit.statement.is_in_use(grid) })
    and (every limit in @latest.limits { limit.statement.is_in_use(grid) })
    and every tie: Tie {
      if @has_tie(tie) { tie.is_from(grid) }
    }
}

// The other end of the event's range leaves no day that the limit allows.
pub spec fn Ranges.overrules(self, limit: Limit, side: Side) -> Bool {
  bounds.crosses(side, limit.event, limit.day, @half(side.opposite()).bounds.days)
}

fn settle(take limits: List<Limit>, side: Side, gaps: [Gap]) -> Half {
  Half { bounds: bounds.settle(side, limits, gaps), limits }
}

// The sources play no part in this, so setting one aside can't change it.
fn family_of(grid: Grid) -> Untangled {
  claim premise.has_companions(result.usable, grid.assumptions)

  loops.untangle(premise.premises(grid.people, grid.assumptions))
}

fn gaps_of(premises: [Premise], ages: [AgeLimit]) -> List<Gap> {
  claim every premise in premises { result.has(premise.gap()) }
  claim every age in ages { result.has(age.gap) }
  claim every gap in result {
    if gap.is_age() {
      any age in ages { age.gap == gap }
    } else {
      any premise in premises { premise.gap() == gap }
    }
  }

  premises.map(premise => premise.gap()) + ages.map(age => age.gap)
}

pub fn Ranges.of(grid: Grid) -> Ranges {
  // If the entries in use and the assumptions are true, so are the ranges.
  claim every history: History, event: Event {
    if is_true(grid, history) { result.range(event).has(history.day(event)) }
  }

  // No range is wider than any one clue in use allows.
  claim every statement: Statement, event: Event, day: Day {
    if statement.is_in_use(grid) and result.range(event).has(day) {
      statement.range(event).has(day)
    }
  }

  // Each assumption carries both ends of the ranges, for every person, and for every link and
  // marriage that isn't in an impossible loop.
  claim every premise: Premise {
    if premise.is_from(grid.people, grid.assumptions)
        and not loops.is_in_loop(premise, result.loops) {
      bounds.is_carried(result.earliest.bounds.days, :earliest, premise.gap())
        and bounds.is_carried(result.latest.bounds.days, :latest, premise.gap())
    }
  }

  claim every event: Event {
    if result.range(event).is_empty() {
      not result.ages.wrong.is_empty()
        or any limit in result.earliest.limits { result.overrules(limit, :earliest) }
    }
  }

  claim result.draws_on(grid)
  claim result.ages
    == DeathAges.of(result.earliest.limits, family_of(grid).usable, grid.assumptions)
  claim result.gaps == gaps_of(family_of(grid).usable, result.ages.carried)
  claim identical(result.stated_births, baptisms.stated_births(grid))
  claim result.earliest.limits == evidence.limits(grid, baptisms.stated_births(grid), :earliest)
  claim result.latest.limits == evidence.limits(grid, baptisms.stated_births(grid), :latest)
  claim result.earliest.is_solved(:earliest, result.gaps)
    and result.latest.is_solved(:latest, result.gaps)

  family = family_of(grid)
  stated_births = baptisms.stated_births(grid)
  limits = evidence.limits(grid, stated_births, :earliest)
  ages = DeathAges.of(limits, family.usable, grid.assumptions)
  gaps = gaps_of(family.usable, ages.carried)
  latest = settle(evidence.limits(grid, stated_births, :latest), :latest, gaps)
  prove every age in ages.carried { age.statement.is_in_use(grid) }
  prove every history: History {
    if is_true(grid, history) {
      every age in ages.carried { age.statement.is_true(history) }
    }
  }

  prove every history: History {
    if is_true(grid, history) {
      every gap in gaps { gap.is_kept(history) }
    }
  }

  // With nothing to report, every gap carries the latest days, and so the two sides can't cross.
  spec ends = latest.bounds.days
  prove every gap in gaps {
    if ages.wrong.is_empty()
        and (every limit in limits {
          not bounds.crosses(:earliest, limit.event, limit.day, ends)
        }) {
      bounds.is_carried(ends, :latest, gap)
    }
  } by {
    bounds.a_spent_gap_is_carried(ends, :latest, gaps, gap)
  }

  earliest = settle(limits, :earliest, gaps)
  Ranges {
    loops: family.loops,
    premises: family.usable,
    stated_births,
    ages,
    gaps,
    earliest,
    latest,
  }
}

pub fn Ranges.range(self, event: Event) -> Range {
  bound = Bound { event }
  Range { earliest: @earliest.bounds.days.get(bound), latest: @latest.bounds.days.get(bound) }
}

// This holds for each end by itself, so it also covers a range whose ends have crossed.
pub fn setting_aside_never_narrows(grid: Grid, source: Size, event: Event) -> ProofOnly<Bool> {
  claim result

  var changed = copy grid
  changed.set_aside(source, true)
  (before, after) = (Ranges.of(grid), Ranges.of(changed))

  // The family is the same, and there are only fewer limits and ages.
  prove every limit in after.earliest.limits { before.earliest.limits.has(limit) }
  prove every limit in after.latest.limits { before.latest.limits.has(limit) }
  prove every age in after.ages.carried { before.ages.carried.has(age) }
  prove every gap in after.gaps { before.gaps.has(gap) }
  proof fewer_limits_loosen(before.earliest, after.earliest, :earliest, before.gaps, after.gaps)
  proof fewer_limits_loosen(before.latest, after.latest, :latest, before.gaps, after.gaps)

  (was, now) = (before.range(event), after.range(event))
  proof_only(
    (if now.earliest is some(day) { was.earliest is some(old_day) and day <= old_day })
      and (if now.latest is some(day) { was.latest is some(old_day) and day >= old_day }),
  )
}

proof fn fewer_limits_loosen(more: Half, fewer: Half, side: Side, more_gaps: [Gap], gaps: [Gap]) {
  require more.is_solved(side, more_gaps), fewer.is_solved(side, gaps)
  require every gap in gaps { more_gaps.has(gap) }
  require every limit in fewer.limits { more.limits.has(limit) }
  claim bounds.is_no_tighter(fewer.bounds.days, side, more.bounds.days)

  // Bounds that meet more limits also meet fewer, and `fewer` has the loosest that do.
  prove bounds.is_settled(more.bounds.days, side, fewer.limits, gaps)
}

pub fn Ranges.half(self, side: Side) -> read Half {
  if side == :earliest { @earliest } else { @latest }
}

// The reasoning behind a bound: a limit, and the ties that carried it.
pub data Chain { limit: Limit, ties: List<Tie> }

pub fn Chain.cells(self) -> List<Cell> {
  [@limit.statement.cell] + @ties.filter_map(tie => tie.cell())
}

pub spec fn Ranges.has_tie(self, tie: Tie) -> Bool {
  (any circle in @ages.wrong { circle.has(tie) }) or match tie {
    :assumed(premise) => @has_premise(premise)
    :aged(age) => @ages.carried.has(age)
  }
}

fn Ranges.tie_at(self, gap: Size) -> Tie {
  claim @has_tie(result)

  if gap < @premises.size {
    :assumed(@premises[gap])
  } else {
    :aged(@ages.carried[gap - @premises.size])
  }
}

pub fn Ranges.day(self, bound: Bound, side: Side) -> Day? { @half(side).bounds.days.get(bound) }

pub fn Ranges.chain(self, event: Event, side: Side, is_direct: Bool = false) -> Chain? {
  claim if @day(Bound { event, is_direct }, side) is not none { result is not none }
  claim if result is some(chain) {
    @half(side).limits.has(chain.limit) and every tie in chain.ties { @has_tie(tie) }
  }

  half = @half(side)
  trail = try half.bounds.trail(Bound { event, is_direct })
  Chain { limit: half.limits[trail.origin], ties: trail.gaps.map(gap => @tie_at(gap)) }
}
