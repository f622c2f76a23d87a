// All that follows from a grid. It's worked out afresh after each change.
import ./contradictions { Contradiction }
import ./evidence { Side }
import ./grid { Cell, Grid }
import ./premise { Event, History }
import ./ranges { Ranges }

pub type Findings {
  pub readonly ranges: Ranges,
  pub readonly contradictions: List<Contradiction>,
  // For each entry that a contradiction names, the position of the first that does.
  pub readonly disputed: Map<Cell, Size>,
  // For each source, how many contradictions name it.
  pub readonly disputes: List<Int>,
}

pub fn Findings.of(grid: Grid) -> Findings {
  // A contradiction only quotes what the grid says, and never a source that's set aside.
  claim every contradiction in result.contradictions {
    if contradiction.argument is :clash(earliest, _, latest) {
      earliest.statement.is_in_use(grid.sources) and latest.statement.is_in_use(grid.sources)
    }
  }

  // Its links and its assumptions are the grid's own.
  claim every contradiction in result.contradictions {
    every premise in contradiction.premises() { premise.is_from(grid.people, grid.assumptions) }
  }

  // The cells that it names can't all be true, given the links and assumptions that it names.
  claim every contradiction in result.contradictions {
    every history: History {
      if premise.are_true(contradiction.premises(), history) {
        any cell in contradiction.cells() {
          not evidence.is_entry_true(cell, grid.sources, history)
        }
      }
    }
  }

  // A cell is marked just if a contradiction names it, and its mark leads to one that does.
  claim every cell: Cell {
    match result.disputed.get(cell) {
      some(at) => result.contradictions.get(at) is some(one) and one.argument.quotes(cell)
      none => every one in result.contradictions { not one.argument.quotes(cell) }
    }
  }

  claim result.disputes.size == grid.sources.size
  claim every source, count in result.disputes {
    count == result.contradictions.count(one => one.argument.cites(source))
  }

  claim identical(result.ranges, Ranges.of(grid))

  found_ranges = Ranges.of(grid)
  found = contradictions.find(found_ranges)
  var disputed = Map<Cell, Size>(), disputes = List.filled(grid.sources.size, 0)
  for at, contradiction in found {
    invariant every source, count in disputes {
      count == found[..at].count(one => one.argument.cites(source))
    }

    cells = contradiction.cells()
    for cell in cells { _ = disputed.get_or_insert(cell, at) }
    for source in Set.of(cells.map(cell => cell.source)) { disputes[source] += 1 }
  }

  Findings { ranges: found_ranges, contradictions: found, disputed, disputes }
}

// Says whether an end of the range rests on an entry that a contradiction names.
pub fn Findings.is_doubtful(self, event: Event) -> Bool {
  Side.all.any(side => {
    @ranges.chain(event, side) is some(chain) and @disputed.has(chain.limit.statement.cell)
  })
}
