// All that follows from a grid. It's worked out afresh after each change.
import ./contradictions { Contradiction }
import ./evidence { Side, Statement }
import ./grid { Cell, Grid }
import ./premise { Event, History }
import ./ranges { Ranges }

pub type Findings {
  pub readonly ranges: Ranges,
  pub readonly contradictions: List<Contradiction>,
  // For each entry that a contradiction names, the position of the first that does.
  pub readonly disputed: Map<Cell, Size>,
  // For each source, how many contradictions name it.
  pub readonly disputes: List<Int>,
  // For each source, how many of its entries are NOT READ.
  pub readonly unread: List<Int>,
}

pub fn Findings.of(grid: Grid) -> Findings {
  // A contradiction only quotes what the grid says, and never a source that's set aside.
  claim every contradiction in result.contradictions {
    if contradiction.argument is :clash(earliest, _, latest) {
      earliest.statement.is_in_use(grid) and latest.statement.is_in_use(grid)
    }
  }

  // Its links, its assumptions and its ages at death are the grid's own.
  claim every contradiction in result.contradictions {
    every tie in contradiction.argument.ties() { tie.is_from(grid) }
  }

  // The cells that it names can't all be true, given the links and assumptions that it names.
  claim every contradiction in result.contradictions {
    contradiction.argument.refutes_an_entry(grid)
  }

  // A cell is marked just if a contradiction names it, and its mark leads to one that does.
  claim are_marks_of(result.disputed, result.contradictions)

  // An entry is marked if its range has an end that leaves none of the days that it allows.
  claim every statement: Statement, event: Event, side: Side {
    if statement.is_in_use(grid)
        and side.of(statement.range(event)) is some(day)
        and side.opposite().of(result.ranges.range(event)) is some(end)
        and not side.allows(day, end) {
      result.disputed.has(statement.cell)
    }
  }

  // No range is left without a day, and no link is left out, unless a contradiction is listed.
  claim if result.contradictions.is_empty() {
    result.ranges.loops.is_empty()
      and every event: Event { not result.ranges.range(event).is_empty() }
  }

  claim result.disputes.size == grid.sources.size
  claim every source, count in result.disputes {
    count == result.contradictions.count(one => one.argument.cites(source))
  }

  claim identical(result.ranges, Ranges.of(grid))

  found_ranges = Ranges.of(grid)
  found = contradictions.find(found_ranges)
  prove every statement: Statement, event: Event, side: Side {
    if statement.is_in_use(grid) {
      statement.has_limit(found_ranges.half(side).limits, event, side)
    }
  }

  prove every contradiction in found { contradiction.argument.refutes_an_entry(grid) } by {
    contradictions.a_named_entry_is_false(contradiction, grid)
  }

  Findings {
    disputed: first_mentions(found),
    disputes: count_by_source(found, grid.sources.size),
    unread: grid.sources.map(source => grid.unread_count(source)),
    ranges: found_ranges,
    contradictions: found,
  }
}

spec fn are_marks_of(marks: Map<Cell, Size>, found: [Contradiction]) -> Bool {
  every cell: Cell {
    match marks.get(cell) {
      some(at) => found.get(at) is some(one) and one.argument.quotes(cell)
      none => not contradictions.are_quoting(found, cell)
    }
  }
}

fn first_mentions(found: [Contradiction]) -> Map<Cell, Size> {
  claim are_marks_of(result, found)

  var marks = Map<Cell, Size>()
  for at, contradiction in found {
    spec before = marks
    cells = contradiction.cells()
    for position, cell in cells {
      invariant every other: Cell {
        marks.get(other)
          == if not before.has(other) and cells[..position].has(other) {
            some(at)
          } else {
            before.get(other)
          }
      }

      _ = marks.get_or_insert(cell, at)
    }
  }

  marks
}

fn count_by_source(found: [Contradiction], source_count: Size) -> List<Int> {
  claim result.size == source_count
  claim every source, count in result { count == found.count(one => one.argument.cites(source)) }

  var counts = List.filled(source_count, 0)
  for at, contradiction in found {
    invariant every source, count in counts {
      count == found[..at].count(one => one.argument.cites(source))
    }

    cited = Set.of(contradiction.cells().map(cell => cell.source))
    prove every source: Size { cited.has(source) == contradiction.argument.cites(source) }
    for source in cited { counts[source] += 1 }
  }

  counts
}

// Says whether an end of the range rests on an entry that a contradiction names.
pub fn Findings.is_doubtful(self, event: Event) -> Bool {
  Side.all.any(side => {
    @ranges.chain(event, side) is some(chain) and chain.cells().any(cell => @disputed.has(cell))
  })
}
