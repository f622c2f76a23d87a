// Finds the entries and links that can't all be true.
//
// A search proposes each contradiction, and a small check decides. Only the check is proved, so a
// mistake in the search could stop it, but couldn't accuse an entry wrongly.
import ./bounds
import ./calendar { Day, slots_per_month }
import ./evidence { Limit, Side }
import ./grid { Cell }
import ./premise { Event, History, Premise, are_true }
import ./ranges { Ranges }

pub type Argument =
  // The premises carry the earliest day to another event, where it falls after the latest day.
  | clash(earliest: Limit, premises: List<Premise>, latest: Limit)
  // The premises put an event after itself.
  | circle(List<Premise>)

// All that the argument names is true.
spec fn Argument.is_met_by(self, history: History) -> Bool {
  match self {
    :clash(earliest, premises, latest) => earliest.statement.is_true(history)
      and are_true(premises, history)
      and latest.statement.is_true(history)
    :circle(premises) => are_true(premises, history)
  }
}

// All that it names is among the ranges' limits and premises.
pub spec fn Argument.is_drawn_from(self, ranges: Ranges) -> Bool {
  match self {
    :clash(earliest, premises, latest) => ranges.half(:earliest).limits.has(earliest)
      and (every premise in premises { ranges.has_premise(premise) })
      and ranges.half(:latest).limits.has(latest)
    :circle(premises) => every premise in premises { ranges.has_premise(premise) }
  }
}

pub spec fn Argument.quotes(self, cell: Cell) -> Bool {
  self is :clash(earliest, _, latest)
    and (cell == earliest.statement.cell or cell == latest.statement.cell)
}

pub spec fn Argument.cites(self, source: Int) -> Bool {
  self is :clash(earliest, _, latest)
    and (source == earliest.statement.cell.source or source == latest.statement.cell.source)
}

pub type Contradiction { pub readonly argument: Argument }
  claim every history: History { not @argument.is_met_by(history) }

pub spec fn are_quoting(contradictions: [Contradiction], cell: Cell) -> Bool {
  any one in contradictions { one.argument.quotes(cell) }
}

fn is_clash(earliest: Limit, premises: [Premise], latest: Limit) -> Bool {
  claim every history: History {
    if result {
      not (earliest.statement.is_true(history)
        and are_true(premises, history)
        and latest.statement.is_true(history))
    }
  }

  if earliest.side != :earliest or latest.side != :latest { return false }
  var event = earliest.event, day = earliest.day
  for premise in premises {
    invariant every history: History {
      if earliest.statement.is_true(history) and are_true(premises, history) {
        history.day(event) >= day
      }
    }

    gap = premise.gap()
    if gap.from != event { return false }
    (event, day) = (gap.to, bounds.carry(gap, :earliest, day))
  }

  event == latest.event and day > latest.day
}

// A day that some months lack counts as the first of the next month. Then gaps add up exactly.
spec fn rounded_up(day: Day) -> Int {
  slot = day.floor_mod(slots_per_month)
  if slot < 28 { day } else { day - slot + slots_per_month }
}

fn is_circle(premises: [Premise]) -> Bool {
  claim every history: History {
    if result { not are_true(premises, history) }
  }

  start = (premises.first() else return false).gap().from
  var event = start, months = 0
  for premise in premises {
    invariant every history: History {
      if are_true(premises, history) {
        rounded_up(history.day(event)) >= rounded_up(history.day(start)) + months * slots_per_month
      }
    }

    gap = premise.gap()
    if gap.from != event { return false }
    (event, months) = (gap.to, months + gap.months)
  }

  event == start and months > 0
}

fn Contradiction.checked(take argument: Argument) -> Contradiction? {
  is_sound = match argument {
    :clash(earliest, premises, latest) => is_clash(earliest, premises, latest)
    :circle(premises) => is_circle(premises)
  }

  if is_sound { Contradiction { argument } } else { none }
}

pub fn Contradiction.premises(self) -> [Premise] {
  match @argument {
    :clash(_, premises, _) | :circle(premises) => premises
  }
}

// Returns the entries that it names, from left to right. A cell can contradict itself.
pub fn Contradiction.cells(self) -> List<Cell> {
  claim every cell: Cell { result.has(cell) == @argument.quotes(cell) }
  claim result.size <= 2
    and if result is [one, other] { one != other and one.source <= other.source }

  :clash(earliest, _, latest) = @argument else return []
  var cells: List<Cell> = [earliest.statement.cell, latest.statement.cell]
  cells.dedup()
  cells.sort_by(cell => (cell.source, Int(cell.person)))
  cells
}

// Returns the case against a limit, if the tightest bound from the other side has passed it.
fn argument_against(limit: Limit, side: Side, ranges: Ranges) -> Argument? {
  claim if result is some(argument) and ranges.half(side).limits.has(limit) {
    argument.is_drawn_from(ranges)
  }

  claim if ranges.overrules(limit, side) {
    result is some(argument) and argument.quotes(limit.statement.cell)
  }

  other_side = side.opposite()
  if side.allows(limit.day, try other_side.of(ranges.range(limit.event))) { return none }

  chain = try ranges.chain(limit.event, other_side)
  match side {
    :earliest => :clash(limit, chain.premises.reversed(), chain.limit)
    :latest => :clash(chain.limit, chain.premises, limit)
  }
}

// Every entry that disagrees with anything is named at least once, beside the one that it disagrees
// with most. Impossible loops come first, and then the shortest arguments.
pub fn find(ranges: Ranges) -> List<Contradiction> {
  claim every contradiction in result { contradiction.argument.is_drawn_from(ranges) }

  // Every loop is reported, and so is every limit that its range overrules.
  claim every premises in ranges.loops {
    any one in result { one.argument == :circle(premises) }
  }

  claim every side: Side {
    every limit in ranges.half(side).limits {
      if ranges.overrules(limit, side) { are_quoting(result, limit.statement.cell) }
    }
  }

  var clashes = clashes_on(:earliest, ranges) + clashes_on(:latest, ranges)
  clashes.sort_by(clash => clash.premises().size)
  ranges.loops.map(premises => confirmed(:circle(premises))) + without_repeats(clashes)
}

fn clashes_on(side: Side, ranges: Ranges) -> List<Contradiction> {
  claim every clash in result { clash.argument.is_drawn_from(ranges) }
  claim every limit in ranges.half(side).limits {
    if ranges.overrules(limit, side) { are_quoting(result, limit.statement.cell) }
  }

  var clashes = List<Contradiction>()
  for limit in ranges.half(side).limits {
    clashes.push(confirmed(argument_against(limit, side, ranges) else continue))
  }

  clashes
}

// Of those that name the same entries, keeps the first.
fn without_repeats(clashes: [Contradiction]) -> List<Contradiction> {
  claim every clash in result { clashes.has(clash) }
  claim every cell: Cell {
    if are_quoting(clashes, cell) { are_quoting(result, cell) }
  }

  var kept = List<Contradiction>(), named = Set<List<Cell>>()
  for clash in clashes {
    invariant every cells in named {
      every cell in cells { are_quoting(kept, cell) }
    }

    if named.add(clash.cells()) { kept.push(clash) }
  }

  kept
}

fn confirmed(take argument: Argument) -> Contradiction {
  claim result.argument == old argument

  Contradiction.checked(argument) else panic("the search proposed a contradiction that isn't one")
}
