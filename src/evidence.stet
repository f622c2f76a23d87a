// The limits that the sources in use put on births, deaths and weddings.
import ./baptisms { StatedBirths }
import ./calendar { Day, Months, Range }
import ./clue { Delays, Reading }
import ./facts { Fact }
import ./grid { Cell, Grid, People, Source }
import ./premise { Event, History, birth_of, death_of, wedding_of }

// An end of a range.
pub type Side = earliest | latest

pub fn Side.opposite(self) -> Side {
  if self == :earliest { :latest } else { :earliest }
}

pub fn Side.of(self, range: Range) -> Day? {
  if self == :earliest { range.earliest } else { range.latest }
}

// Says whether `day` is on the right side of a limit. Of two limits, the one that's allowed by the
// other is at least as tight.
pub fn Side.allows(self, limit: Day, day: Day) -> Bool {
  if self == :earliest { day >= limit } else { day <= limit }
}

// One clue, in its place in the grid.
pub data Statement { cell: Cell, fact: Fact, reading: Reading, delays: Delays }

// Returns when the event can have been, going by this statement alone.
pub fn Statement.range(self, event: Event) -> Range {
  claim result == Range {} or event == @events().0 or event == @events().1

  // A clue about a marriage limits only that wedding, or that spouse's death.
  claim if @fact is :marital(spouse, clue) and result != Range {} {
    event == if clue == :widowed { death_of(spouse) } else { wedding_of(@cell.person, spouse) }
  }

  match (@fact, event) {
    (:own(clue), :life(person, milestone)) if person == @cell.person =>
      clue.range(@reading, @delays, milestone)
    (:marital(spouse, clue), _) if event == wedding_of(@cell.person, spouse) =>
      clue.wedding(@reading)
    (:marital(spouse, clue), _) if event == death_of(spouse) => clue.spouses_death(@reading)
    else => Range {}
  }
}

// Returns the only events that it can limit.
pub fn Statement.events(self) -> (Event, Event) {
  match @fact {
    :own(_) => (birth_of(@cell.person), death_of(@cell.person))
    :marital(spouse, _) => (wedding_of(@cell.person, spouse), death_of(spouse))
  }
}

pub spec fn Statement.is_true(self, history: History) -> Bool {
  opaque
  match @fact {
    :own(clue) => clue.is_true(@reading, @delays, history.life(@cell.person))
    :marital(spouse, clue) =>
      clue.is_true(@reading, history.day(wedding_of(@cell.person, spouse)), history.life(spouse))
  }
}

// The claims that no clue is dropped go by a statement's ranges, so those have to be its clue's.
pub proof fn a_statement_has_its_clues_ranges(statement: Statement) {
  spec person = statement.cell.person
  claim match statement.fact {
    :own(clue) => statement.range(birth_of(person))
        == clue.range(statement.reading, statement.delays, :birth)
      and statement.range(death_of(person))
        == clue.range(statement.reading, statement.delays, :death)
    :marital(spouse, clue) => statement.range(wedding_of(spouse, person))
        == clue.wedding(statement.reading)
      and statement.range(death_of(spouse)) == clue.spouses_death(statement.reading)
  }
}

spec fn Statement.is_from(
  self,
  source: Source,
  people: People,
  stated: StatedBirths,
  delays: Delays,
) -> Bool {
  @reading == source.reading
    and @delays == delays
    and source.entries.get(@cell.person) is some(entry)
    and baptisms.facts_as_taken(entry, @cell.person, people, stated).has(@fact)
}

// The grid really says this in the statement's cell.
spec fn Statement.is_in(self, grid: Grid) -> Bool {
  grid.sources.get(@cell.source) is some(source)
    and @is_from(source, grid.people, baptisms.stated_births(grid), grid.assumptions.delays)
}

pub spec fn Statement.is_in_use(self, grid: Grid) -> Bool {
  @is_in(grid) and not grid.sources[@cell.source].is_set_aside
}

// Limits and contradictions come only from statements in use. If the birth is stated, any other
// time to a baptism would do as well in those.
pub proof fn a_stated_birth_leaves_out_the_assumed_time(
  statement: Statement,
  grid: Grid,
  baptism: Months,
) {
  require statement.is_in_use(grid)
  require baptisms.stated_births(grid).has(statement.cell.person)

  spec other = Statement { ..statement, delays: Delays { ..statement.delays, baptism } }
  claim every event: Event { other.range(event) == statement.range(event) }
  claim every history: History { other.is_true(history) == statement.is_true(history) }
}

// Every clue in the cell is true.
pub spec fn is_entry_true(cell: Cell, grid: Grid, history: History) -> Bool {
  every statement: Statement {
    if statement.cell == cell and statement.is_in(grid) { statement.is_true(history) }
  }
}

pub type Limit {
  pub readonly statement: Statement,
  pub readonly event: Event,
  pub readonly side: Side,
  pub readonly day: Day,
}
  claim every history: History {
    if @statement.is_true(history) { @side.allows(@day, history.day(@event)) }
  }

fn Statement.limit(self, event: Event, side: Side) -> Limit? {
  day = try side.of(@range(event))
  Limit { statement: self, event, side, day }
}

pub spec fn are_true(grid: Grid, history: History) -> Bool {
  every statement: Statement {
    if statement.is_in_use(grid) { statement.is_true(history) }
  }
}

pub spec fn are_kept(limits: [Limit], side: Side, history: History) -> Bool {
  every limit in limits { side.allows(limit.day, history.day(limit.event)) }
}

// If the clue gives this end of a range, one of the limits is that day.
pub spec fn Statement.has_limit(self, limits: [Limit], event: Event, side: Side) -> Bool {
  if side.of(@range(event)) is some(day) {
    any limit in limits {
      limit.statement == self and limit.event == event and limit.day == day
    }
  }
}

pub fn source_limits(
  source: Source,
  at: Size,
  people: People,
  stated: StatedBirths,
  delays: Delays,
  side: Side,
) -> List<Limit> {
  // No clue is dropped.
  claim every statement: Statement, event: Event {
    if statement.cell.source == at and statement.is_from(source, people, stated, delays) {
      statement.has_limit(result, event, side)
    }
  }

  claim every limit in result {
    limit.side == side
      and limit.statement.cell.source == at
      and limit.statement.is_from(source, people, stated, delays)
  }

  claim every history: History {
    if (every statement: Statement {
      if statement.is_from(source, people, stated, delays) { statement.is_true(history) }
    }) {
      are_kept(result, side, history)
    }
  }

  var found = List<Limit>()
  for person, entry in source.entries {
    invariant every done: Statement, event: Event {
      if done.cell.source == at
          and done.is_from(source, people, stated, delays)
          and not _rest.has(done.cell.person) {
        done.has_limit(found, event, side)
      }
    }

    spec before = found
    said = baptisms.facts_as_taken(entry, person, people, stated)
    for position, fact in said {
      invariant every limit in found {
        limit.side == side
          and limit.statement.cell.source == at
          and limit.statement.is_from(source, people, stated, delays)
      }

      invariant every limit in before { found.has(limit) }
      invariant every done: Statement, event: Event {
        if done.cell == Cell { person, source: at }
            and done.reading == source.reading
            and done.delays == delays
            and said[..position].has(done.fact) {
          done.has_limit(found, event, side)
        }
      }

      statement = Statement {
        cell: Cell { person, source: at },
        fact,
        reading: source.reading,
        delays,
      }

      (one, other) = statement.events()
      if statement.limit(one, side) is some(limit) { found.push(limit) }
      if statement.limit(other, side) is some(limit) { found.push(limit) }
    }
  }

  found
}

pub fn limits(grid: Grid, stated: StatedBirths, side: Side) -> List<Limit> {
  proved require identical(stated, baptisms.stated_births(grid))
  claim every limit in result { limit.statement.is_in_use(grid) }
  claim every statement: Statement, event: Event {
    if statement.is_in_use(grid) { statement.has_limit(result, event, side) }
  }

  claim every history: History {
    if are_true(grid, history) { are_kept(result, side, history) }
  }

  // They're the limits of the sources in use, and no others.
  claim every at, source in grid.sources {
    source.is_set_aside
      or every limit in source_limits(
        source, at, grid.people, stated, grid.assumptions.delays, side,
      ) {
        result.has(limit)
      }
  }

  claim every limit in result {
    any at, source in grid.sources {
      not source.is_set_aside
        and source_limits(source, at, grid.people, stated, grid.assumptions.delays, side).has(limit)
    }
  }

  // Most entries have one clue, which gives a limit or two on each side.
  var found = List<Limit>()
  found.reserve(2 * grid.sources.sum(source => source.entries.size))
  for at, source in grid.sources {
    invariant every done: Statement, event: Event {
      if done.cell.source < at and done.is_in_use(grid) { done.has_limit(found, event, side) }
    }

    if not source.is_set_aside {
      found.append(source_limits(source, at, grid.people, stated, grid.assumptions.delays, side))
    }
  }

  found
}
