// Finds the entries and links that can't all be true.
//
// A search proposes each contradiction, and a small check decides. Only the check is proved, so a
// mistake in the search could stop it, but couldn't accuse an entry wrongly.
import ./bounds { Bound }
import ./evidence { Limit, Side, Statement }
import ./grid { Cell, Grid }
import ./premise { History, Premise }
import ./ranges { Ranges }
import ./ties { AgeLimit, Tie, are_true, is_circle }

pub type Argument =
  // The ties carry the earliest day to another event, where it falls after the latest day.
  | clash(earliest: Limit, ties: List<Tie>, latest: Limit)
  // The ties put an event after itself.
  | circle(List<Tie>)

pub fn Argument.ties(self) -> [Tie] {
  match self {
    :clash(_, ties, _) | :circle(ties) => ties
  }
}

// All that the argument names is true.
spec fn Argument.is_met_by(self, history: History) -> Bool {
  match self {
    :clash(earliest, ties, latest) => earliest.statement.is_true(history)
      and are_true(ties, history)
      and latest.statement.is_true(history)
    :circle(ties) => are_true(ties, history)
  }
}

// All that it names is among the ranges' limits and ties.
pub spec fn Argument.is_drawn_from(self, ranges: Ranges) -> Bool {
  match self {
    :clash(earliest, ties, latest) => ranges.half(:earliest).limits.has(earliest)
      and (every tie in ties { ranges.has_tie(tie) })
      and ranges.half(:latest).limits.has(latest)
    :circle(ties) => every tie in ties { ranges.has_tie(tie) }
  }
}

pub spec fn Argument.quotes(self, cell: Cell) -> Bool {
  opaque
  (any tie in @ties() { tie.cell() == cell })
    or (self is :clash(earliest, _, latest)
      and (cell == earliest.statement.cell or cell == latest.statement.cell))
}

pub spec fn Argument.cites(self, source: Int) -> Bool {
  any cell: Cell { @quotes(cell) and cell.source == source }
}

// If its links and assumptions are true, one of the cells that it quotes isn't.
pub spec fn Argument.refutes_an_entry(self, grid: Grid) -> Bool {
  opaque
  every history: History {
    if (every tie in @ties() {
      if tie is :assumed(premise) { premise.is_true(history) }
    }) {
      any cell: Cell {
        @quotes(cell) and not evidence.is_entry_true(cell, grid, history)
      }
    }
  }
}

pub type Contradiction { pub readonly argument: Argument }
  claim every history: History { not @argument.is_met_by(history) }

pub spec fn are_quoting(contradictions: [Contradiction], cell: Cell) -> Bool {
  any one in contradictions { one.argument.quotes(cell) }
}

fn is_clash(earliest: Limit, ties: [Tie], latest: Limit) -> Bool {
  claim every history: History {
    if result {
      not (earliest.statement.is_true(history)
        and are_true(ties, history)
        and latest.statement.is_true(history))
    }
  }

  if earliest.side != :earliest or latest.side != :latest { return false }
  var event = earliest.event, day = earliest.day
  for tie in ties {
    invariant every history: History {
      if earliest.statement.is_true(history) and are_true(ties, history) {
        history.day(event) >= day
      }
    }

    gap = tie.gap()
    if gap.from != event { return false }
    (event, day) = (gap.to, bounds.carry(gap, :earliest, day))
  }

  event == latest.event and day > latest.day
}

fn Contradiction.checked(take argument: Argument) -> Contradiction? {
  is_sound = match argument {
    :clash(earliest, ties, latest) => is_clash(earliest, ties, latest)
    :circle(ties) => is_circle(ties)
  }

  if is_sound { Contradiction { argument } } else { none }
}

pub fn Contradiction.premises(self) -> List<Premise> {
  claim every premise: Premise {
    result.has(premise) == @argument.ties().has(:assumed(premise))
  }

  @argument.ties().filter_map(tie => tie.premise())
}

// Returns the entries that it names, from left to right. A cell can contradict itself.
pub fn Contradiction.cells(self) -> List<Cell> {
  claim every cell: Cell { result.has(cell) == @argument.quotes(cell) }
  claim every at, one in result {
    every other in result[at + 1..] { one != other and one.source <= other.source }
  }

  var cells = Set.of(@argument.ties().filter_map(tie => tie.cell()))
  if @argument is :clash(earliest, _, latest) {
    cells.extend([earliest.statement.cell, latest.statement.cell])
  }

  cells.keys().sorted_by(cell => (cell.source, Int(cell.person)))
}

pub proof fn a_named_entry_is_false(contradiction: Contradiction, grid: Grid) {
  require every tie in contradiction.argument.ties() { tie.is_from(grid) }
  require if contradiction.argument is :clash(earliest, _, latest) {
    earliest.statement.is_in_use(grid) and latest.statement.is_in_use(grid)
  }

  claim contradiction.argument.refutes_an_entry(grid)

  prove every statement: Statement, history: History {
    if statement.is_in_use(grid) and evidence.is_entry_true(statement.cell, grid, history) {
      statement.is_true(history)
    }
  }

  prove every tie in contradiction.argument.ties() {
    if tie is :aged(age) { contradiction.argument.quotes(age.statement.cell) }
  }

  prove if contradiction.argument is :clash(earliest, _, latest) {
    contradiction.argument.quotes(earliest.statement.cell)
      and contradiction.argument.quotes(latest.statement.cell)
  }
}

// Returns the case against a limit, if the tightest bound from the other side has passed it.
fn argument_against(limit: Limit, side: Side, ranges: Ranges) -> Argument? {
  claim if result is some(argument) and ranges.half(side).limits.has(limit) {
    argument.is_drawn_from(ranges)
  }

  claim if ranges.overrules(limit, side) {
    result is some(argument) and argument.quotes(limit.statement.cell)
  }

  other_side = side.opposite()
  if side.allows(limit.day, try ranges.day(Bound { event: limit.event }, other_side)) {
    return none
  }

  chain = try ranges.chain(limit.event, other_side)
  match side {
    :earliest => :clash(limit, chain.ties.reversed(), chain.limit)
    :latest => :clash(chain.limit, chain.ties, limit)
  }
}

// Returns the case against an age at death, if the bounds on the birth and the death leave it no
// room.
fn argument_against_age(age: AgeLimit, ranges: Ranges) -> Argument? {
  claim if result is some(argument) and ranges.ages.carried.has(age) {
    argument.is_drawn_from(ranges)
  }

  gap = age.gap
  start = try ranges.day(Bound { event: gap.from, is_direct: true }, :earliest)
  end = try ranges.day(Bound { event: gap.to, is_direct: true }, :latest)
  if bounds.carry(gap, :earliest, start) <= end { return none }

  before = try ranges.chain(gap.from, :earliest, is_direct: true)
  after = try ranges.chain(gap.to, :latest, is_direct: true)
  ties = before.ties + [:aged(age)] + after.ties.reversed()

  // If it comes to an event twice, the others disagree there without the age.
  var events = Set.of([before.limit.event])
  for tie in ties {
    if not events.add(tie.gap().to) { return none }
  }

  :clash(before.limit, ties, after.limit)
}

// Every entry that disagrees with anything is named at least once, beside the one that it disagrees
// with most. Impossible loops come first, and then the shortest arguments.
pub fn find(ranges: Ranges) -> List<Contradiction> {
  claim every contradiction in result { contradiction.argument.is_drawn_from(ranges) }

  // Every loop is reported, and so is every limit that its range overrules.
  claim every premises in ranges.loops {
    any one in result { one.argument == loop_argument(premises) }
  }

  claim if result.is_empty() { ranges.ages.wrong.is_empty() }
  claim every side: Side {
    every limit in ranges.half(side).limits {
      if ranges.overrules(limit, side) { are_quoting(result, limit.statement.cell) }
    }
  }

  var clashes = clashes_on(:earliest, ranges) + clashes_on(:latest, ranges)
  clashes.append(ranges.ages.wrong.map(ties => confirmed(:circle(ties))))
  clashes.append(clashes_of_other_ages(clashes, ranges))
  clashes.sort_by(clash => clash.argument.ties().size)
  ranges.loops.map(premises => confirmed(loop_argument(premises))) + without_repeats(clashes)
}

fn loop_argument(premises: [Premise]) -> Argument {
  :circle(premises.map(premise => Tie.assumed(premise)))
}

fn clashes_on(side: Side, ranges: Ranges) -> List<Contradiction> {
  claim every clash in result { clash.argument.is_drawn_from(ranges) }
  claim every limit in ranges.half(side).limits {
    if ranges.overrules(limit, side) { are_quoting(result, limit.statement.cell) }
  }

  var clashes = List<Contradiction>()
  for limit in ranges.half(side).limits {
    clashes.push(confirmed(argument_against(limit, side, ranges) else continue))
  }

  clashes
}

// An age that's no tighter than another carries no bound, so the clashes found so far leave it out.
fn clashes_of_other_ages(found: [Contradiction], ranges: Ranges) -> List<Contradiction> {
  claim every clash in result { clash.argument.is_drawn_from(ranges) }

  named = Set.of(found.flat_map(clash => clash.cells()))
  var clashes = List<Contradiction>()
  for age in ranges.ages.carried {
    if named.has(age.statement.cell) { continue }
    clashes.push(confirmed(argument_against_age(age, ranges) else continue))
  }

  clashes
}

// Of those that name the same entries, keeps the first.
fn without_repeats(clashes: [Contradiction]) -> List<Contradiction> {
  claim every clash in result { clashes.has(clash) }
  claim result.is_empty() == clashes.is_empty()
  claim every cell: Cell {
    if are_quoting(clashes, cell) { are_quoting(result, cell) }
  }

  var kept = List<Contradiction>(), named = Set<List<Cell>>()
  for clash in clashes {
    invariant every cells in named {
      every cell in cells { are_quoting(kept, cell) }
    }

    if named.add(clash.cells()) { kept.push(clash) }
  }

  kept
}

fn confirmed(take argument: Argument) -> Contradiction {
  claim result.argument == old argument

  Contradiction.checked(argument) else panic("the search proposed a contradiction that isn't one")
}
