// Makes any run of edits to a grid and to a plain model, and saves and loads the grid after each.
import ./grid_file
import ./phrases

// With few rows, columns and dates, the steps often meet.
type Pick = Int where 0 <= it <= 3

type Step =
  | add_person(Pick)
  | rename(row: Pick, name: Pick)
  | remove_person(Pick)
  | swap_rows(Pick, Pick)
  | set_parent(child: Pick, Role, parent: Pick)
  | marry(Pick, Pick)
  | remove_marriage(Pick, Pick)
  | add_source(date: Pick)
  | redate(column: Pick, date: Pick)
  | remove_source(Pick)
  | set_aside(Pick, Bool)
  | write(row: Pick, column: Pick, note: Text)
  | write_nonsense(row: Pick, column: Pick)
  | erase(row: Pick, column: Pick)

const sample_names: [Str; 4] = ["Ann", "Bo", "Ann Ó \"Nan\"", "\\"]
const dates: [Str; 4] = ["29 Feb 1840", "1851", "1 Jan 1851 to Mar 1852", "Dec 1851"]

// Each row and column has a key that's never used again, and an entry is found by those.
data Row { key: Int, name: Text, mother: Int? = none, father: Int? = none }
data Column { key: Int, date: Pick, is_set_aside: Bool = false }

type Model {
  rows: List<Row> = [],
  columns: List<Column> = [],
  entries: Map<(Int, Int), Text> = Map(),
  couples: Set<(Int, Int)> = Set(),
}

fn Model.couple(self, one: Size, other: Size) -> (Int, Int) {
  (min(@rows[one].key, @rows[other].key), max(@rows[one].key, @rows[other].key))
}

fn reading(date: Pick) -> Reading {
  Reading { dated: phrases.read_period(phrases.words(dates[date])), tolerance: date * 5 }
}

fn Grid.cell(self, row: Size, source: Size) -> Cell { Cell { person: @people.key_at(row), source } }

// A step that names a row or a column that isn't there does nothing.
fn take_step(edit grid: Grid, edit model: Model, step: Step, key: Int) {
  (rows, columns) = (model.rows.size, model.columns.size)
  match step {
    :add_person(name) => {
      _ = grid.add_person(sample_names[name])
      model.rows.push(Row { key, name: sample_names[name] })
    }
    :rename(row, name) if row < rows => {
      grid.rename_person(grid.people.key_at(row), sample_names[name])
      model.rows[row].name = sample_names[name]
    }
    :remove_person(row) if row < rows => {
      grid.remove_person(grid.people.key_at(row))
      _ = model.rows.remove(row)
    }
    :swap_rows(one, other) if max(one, other) < rows => {
      grid.swap_rows(one, other)
      model.rows.swap(one, other)
    }
    :set_parent(child, role, parent) if max(child, parent) < rows => {
      chosen = model.rows[parent].key
      edit row = model.rows[child]
      is_allowed = child != parent
        and chosen != if role == :mother { row.father } else { row.mother }
      grid.set_parent(grid.people.key_at(child), role, grid.people.key_at(parent)) catch _ {
        expect not is_allowed
        return
      }

      expect is_allowed
      if role == :mother { row.mother = chosen } else { row.father = chosen }
    }
    :marry(one, other) if max(one, other) < rows => {
      is_allowed = one != other and model.couples.add(model.couple(one, other))
      grid.marry(grid.people.key_at(one), grid.people.key_at(other)) catch _ {
        expect not is_allowed
        return
      }

      expect is_allowed
    }
    :remove_marriage(one, other) if max(one, other) < rows => {
      grid.remove_marriage(grid.people.key_at(one), grid.people.key_at(other))
      _ = model.couples.swap_remove(model.couple(one, other))
    }
    :add_source(date) =>
      model.columns.insert(grid.add_source("{key}", reading(date)), Column { key, date })
    :redate(at, date) if at < columns => {
      column = Column { ..model.columns.remove(at), date }
      model.columns.insert(grid.describe_source(at, "{column.key}", reading(date)), column)
    }
    :remove_source(at) if at < columns => {
      grid.remove_source(at)
      _ = model.columns.remove(at)
    }
    :set_aside(at, is_set_aside) if at < columns => {
      grid.set_aside(at, is_set_aside)
      model.columns[at].is_set_aside = is_set_aside
    }
    :write(row, at, note) if row < rows and at < columns => {
      // Any note may follow an age that has a unit, but a bracket would end it or begin another.
      text = " Aged  {key} years [{note.replace("[", "(").replace("]", ")")}] "
      grid.transcribe(grid.cell(row, at), text)
      model.entries[(model.rows[row].key, model.columns[at].key)] = text
    }
    :write_nonsense(row, at) if row < rows and at < columns => {
      expect grid.transcribe(grid.cell(row, at), "40; lodger") fails mistake.Mistake { .. }
    }
    :erase(row, at) if row < rows and at < columns => {
      grid.transcribe(grid.cell(row, at), " ")
      _ = model.entries.swap_remove((model.rows[row].key, model.columns[at].key))
    }
    else => {}
  }
}

fn expect_same(grid: Grid, model: Model) {
  expect grid.people.map((_, person) => person.name) == model.rows.map(row => row.name)
  expect Set.of(grid.people.map((id, _) => grid.label(id))).size == model.rows.size
  for at, row in model.rows {
    spouses = List
      .filled_by(model.rows.size, other => other)
      .filter(other => model.couples.has(model.couple(at, other)))
    expect grid.spouses(grid.people.key_at(at)) == spouses.map(other => grid.people.key_at(other))

    person = grid.people.value_at(at)
    for (parent, key) in [(person.mother, row.mother), (person.father, row.father)] {
      expect parent
        == model.rows.find_where(other => other.key == key).map(found => grid.people.key_at(found))
    }
  }

  expect grid.sources.map(source => source.title) == model.columns.map(column => "{column.key}")
  expect grid.sources.map(source => source.reading.dated.first).is_sorted()
  for at, column in model.columns {
    expect grid.sources[at].reading == reading(column.date)
    expect grid.sources[at].is_set_aside == column.is_set_aside
    for position, row in model.rows {
      expect grid.entry(grid.cell(position, at))?.text == model.entries.get((row.key, column.key))
    }
  }
}

// Three people are in each of two sources, and the first is the child of the others, who are
// married.
const opening: List<Step> = [
  :add_person(0),
  :add_person(1),
  :add_person(0),
  :set_parent(0, :mother, 1),
  :set_parent(0, :father, 2),
  :marry(2, 1),
  :add_source(1),
  :add_source(2),
  :write(0, 0, "mo"),
  :write(1, 0, ""),
  :write(2, 0, ""),
  :write(0, 1, ""),
  :write(1, 1, ""),
  :write(2, 1, ""),
]

test "whatever is edited, saved and loaded, all else stays as it was typed" (steps: List<Step>) {
  var grid = Grid.new(), model = Model {}
  for key, step in opening + steps.first_items(40) {
    take_step(edit grid, edit model, step, key)
    expect_same(grid, model)
    expect_same(grid_file.decode(grid_file.encode(grid)), model)
  }
}

test "whatever people are called, no two labels look alike" (drawn: List<(Pick, List<Pick>)>) {
  stems: [Str; 4] = ["Zo\u{eb} Hart", "Zoe\u{308} Hart", "Zo\u{eb}\u{a0}Hart", "Bo"]
  var grid = Grid.new()
  for (stem, numbers) in drawn.first_items(8) {
    _ = grid.add_person(
      stems[stem] + numbers.first_items(2).map(number => " #{number + 1}").join("")
    )
    seen = grid.people.map(
      (id, _) => grid.label(id).replace("e\u{308}", "\u{eb}").replace("\u{a0}", " ")
    )
    expect Set.of(seen).size == seen.size
  }
}
