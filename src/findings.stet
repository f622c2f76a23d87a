// All that follows from a grid. It's worked out afresh after each change.
import ./contradictions { Contradiction }
import ./evidence { Side }
import ./grid { Cell, Grid }
import ./premise { Event }
import ./ranges { Ranges }

pub type Findings {
  pub readonly ranges: Ranges,
  pub readonly contradictions: List<Contradiction>,
  // For each entry that a contradiction names, the position of the first that does.
  pub readonly disputed: Map<Cell, Size>,
  // For each source, how many contradictions name it.
  pub readonly disputes: List<Int>,
}

pub fn Findings.of(grid: Grid) -> Findings {
  // A contradiction only quotes what the grid says, and never a source that's set aside.
  claim every contradiction in result.contradictions {
    if contradiction.argument is :clash(earliest, _, latest) {
      earliest.statement.is_in_use(grid.sources) and latest.statement.is_in_use(grid.sources)
    }
  }

  found_ranges = Ranges.of(grid)
  found = contradictions.find(found_ranges)
  var disputed = Map<Cell, Size>(), disputes = List.filled(grid.sources.size, 0)
  for at, contradiction in found {
    cells = contradiction.cells()
    for cell in cells { _ = disputed.get_or_insert(cell, at) }
    for source in Set.of(cells.map(cell => cell.source)) { disputes[source] += 1 }
  }

  Findings { ranges: found_ranges, contradictions: found, disputed, disputes }
}

// Says whether an end of the range rests on an entry that a contradiction names.
pub fn Findings.is_doubtful(self, event: Event) -> Bool {
  Side.all.any(side => {
    @ranges.chain(event, side) is some(chain) and @disputed.has(chain.limit.statement.cell)
  })
}
