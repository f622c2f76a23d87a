// Everything that the genealogist has entered, and the ways to change it.
import unicode
import ./assumptions { Assumptions }
import ./clue { Reading }
import ./entry { Entry }
import ./facts
import ./mistake { mistake }
import ./names { name_key }

pub type PersonId = distinct Int where it >= 1

pub type Role = mother | father

pub data Person {
  name: Text,
  mother: PersonId? = none,
  father: PersonId? = none,
  // Both spouses list a marriage. They're sorted, so the order of entering them makes no
  // difference.
  spouses: List<PersonId> = [],
  // Their name could be taken for someone else's.
  has_namesake: Bool = false,
}

pub type People = Map<PersonId, Person>

pub fn Person.parent(self, role: Role) -> PersonId? {
  match role {
    :mother => @mother
    :father => @father
  }
}

pub data Source {
  title: Text,
  reading: Reading,
  is_set_aside: Bool = false,
  // Frozen, so that the versions that undo keeps share the columns that didn't change.
  entries: Frozen<Map<PersonId, Entry>> = Frozen.of(Map()),
}

// Where a person's row meets a source's column.
pub data Cell { person: PersonId, source: Size }

pub type Grid {
  // In the order of their rows.
  pub readonly people: People = Map(),
  // In the order of their dates.
  pub readonly sources: List<Source> = [],
  pub readonly assumptions: Assumptions = Assumptions {},
}
  // A marriage is between two people who are in the grid, and both of them list it.
  claim every id, person in @people {
    every spouse in person.spouses {
      spouse != id and @people.get(spouse) is some(other) and other.spouses.has(id)
    }
  }
  // Only these touch a source. Each says which transcriptions it keeps.
  claim every method except [
    remove_person,
    insert_by_date,
    add_source,
    describe_source,
    remove_source,
    set_aside,
    transcribe,
    restore_entry,
    clear_entry,
  ] { identical(@sources, old @sources) }

// The columns are as they were, apart from the person's entry in that source, or in every source
// if it's none.
spec fn differ_only_in(now: [Source], was: [Source], person: PersonId, source: Int?) -> Bool {
  now.size == was.size and every at, before in was {
    identical(now[at], Source { ..before, entries: now[at].entries }) and every other: PersonId {
      (other == person and (source is none or source == at))
        or now[at].entries.get(other) == before.entries.get(other)
    }
  }
}

pub fn Grid.new() -> Grid { Grid {} }

pub fn Grid.with_people(take people: People) -> Grid {
  // Marriages are added afterward, by `marry`.
  require people.all((_, person) => person.spouses.is_empty())

  var grid = Grid { people }
  for _, edit person in grid.people { person.name = read_name(person.name) }
  for id, person in grid.people { grid.check_parents(id, person) }
  grid.find_namesakes()
  grid
}

fn read_name(typed: Str) -> Text {
  name = unicode.trim(typed)
  if name.is_empty() { fail mistake("A person needs a name.") }
  name
}

// Adds a row at the bottom.
pub fn Grid.add_person(edit self, name: Str) -> PersonId {
  var id = PersonId(@people.size + 1)
  while @people.has(id) { id = PersonId(Int(id) + 1) }
  @people[id] = Person { name: read_name(name) }
  @find_namesakes()
  id
}

pub fn Grid.rename_person(edit self, id: PersonId, name: Str) {
  @people[id].name = read_name(name)
  @find_namesakes()
}

fn Person.without(take self, gone: PersonId) -> Person {
  claim every spouse: PersonId {
    result.spouses.has(spouse) == (spouse != gone and (old @spouses).has(spouse))
  }

  if @mother == gone { @mother = none }
  if @father == gone { @father = none }
  @spouses.retain(spouse => spouse != gone)
  self
}

fn everyone_but(gone: PersonId, people: People) -> People {
  claim every id: PersonId { result.has(id) == (id != gone and people.has(id)) }
  claim every id, person in result {
    every spouse: PersonId {
      person.spouses.has(spouse) == (spouse != gone and people[id].spouses.has(spouse))
    }
  }

  Map.of(people.keys().filter(id => id != gone), id => (id, people[id].without(gone)))
}

// Their entries and marriages go too, and their children lose the link.
pub fn Grid.remove_person(edit self, id: PersonId) {
  claim differ_only_in(@sources, old @sources, id, none)

  @people = everyone_but(id, @people)
  for source in 0..@sources.size { @clear_entry(Cell { person: id, source }) }
  @find_namesakes()
}

pub fn Grid.swap_rows(edit self, one: Size, other: Size) {
  var order = @people.keys()
  order.swap(one, other)
  @people = Map.of(order, id => (id, @people[id]))
}

// A name can match another name, or another name with its number.
fn Grid.find_namesakes(edit self) {
  keys = @people.map((id, person) => (id, name_key(person.name)))
  var counts = Map<Text, Int>()
  for (id, key) in keys {
    counts.increment(key)
    counts.increment(numbered(key, id))
  }

  for (id, key) in keys { @people[id].has_namesake = counts[key] > 1 }
}

fn numbered(name: Str, id: PersonId) -> Text { "{name} #{Int(id)}" }

// Families reuse names, so namesakes are told apart by a number.
pub fn Person.label(self, id: PersonId) -> Text {
  if @has_namesake { numbered(@name, id) } else { @name }
}

pub fn Grid.label(self, id: PersonId) -> Text { @people[id].label(id) }

pub fn Grid.set_parent(edit self, child: PersonId, role: Role, parent: PersonId?) {
  var person = copy @people[child]
  match role {
    :mother => person.mother = parent
    :father => person.father = parent
  }

  @check_parents(child, person)
  @people[child] = person
}

fn Grid.check_parents(self, id: PersonId, person: Person) {
  for role in Role.all {
    parent = person.parent(role) else continue
    if parent == id {
      fail mistake("{person.name} can't be their own {role.name}.")
    }

    if not @people.has(parent) {
      fail mistake("The {role.name} of {person.name} isn't in the grid.")
    }
  }

  if person.mother is not none and person.mother == person.father {
    fail mistake("One person can't be both parents of {person.name}.")
  }
}

pub fn Grid.are_married(self, one: PersonId, other: PersonId) -> Bool {
  @people[one].spouses.has(other)
}

// In the order of their rows.
pub fn Grid.spouses(self, id: PersonId) -> List<PersonId> {
  @people[id].spouses.sorted_by(
    spouse => @people.position(spouse) else panic("a spouse is in the grid")
  )
}

pub fn Grid.marry(edit self, one: PersonId, other: PersonId) {
  require @people.has(one), @people.has(other)

  if one == other { fail mistake("{@label(one)} can't be their own spouse.") }
  if @are_married(one, other) {
    fail mistake("{@label(one)} and {@label(other)} are already married.")
  }

  @people[one].spouses = (@people[one].spouses + [other]).sorted()
  @people[other].spouses = (@people[other].spouses + [one]).sorted()
}

pub fn Grid.remove_marriage(edit self, one: PersonId, other: PersonId) {
  @people[one].spouses.retain(spouse => spouse != other)
  @people[other].spouses.retain(spouse => spouse != one)
}

fn read_title(typed: Str) -> Text {
  title = unicode.trim(typed)
  if title.is_empty() { fail mistake("A source needs a title.") }
  title
}

// Returns the source's position.
fn Grid.insert_by_date(edit self, take source: Source) -> Size {
  claim result < @sources.size
    and identical(@sources[result], old source)
    and identical(@sources.without(result), old @sources)

  first = source.reading.dated.first
  at = @sources.find_where(other => other.reading.dated.first > first) else @sources.size
  @sources.insert(at, source)
  at
}

// Returns the new source's position.
pub fn Grid.add_source(edit self, title: Str, reading: Reading) -> Size {
  claim identical(if succeeds { @sources.without(result) } else { @sources }, old @sources)

  @insert_by_date(Source { title: read_title(title), reading })
}

// Returns the source's position, which a new date may change.
pub fn Grid.describe_source(edit self, at: Size, title: Str, reading: Reading) -> Size {
  claim if fails { identical(self, old self) }
  claim if succeeds {
    identical(@sources[result], Source {
      ..(old @sources)[at],
      title: @sources[result].title,
      reading,
    }) and identical(@sources.without(result), (old @sources).without(at))
  }

  described = Source { ..@sources[at], title: read_title(title), reading }
  if reading.dated.first == @sources[at].reading.dated.first {
    @sources[at] = described
    return at
  }

  _ = @sources.remove(at)
  @insert_by_date(described)
}

pub fn Grid.remove_source(edit self, at: Size) {
  claim identical(@sources, (old @sources).without(at))

  _ = @sources.remove(at)
}

// Sets a source aside, or brings it back.
pub fn Grid.set_aside(edit self, at: Size, is_set_aside: Bool) {
  // Only the mark changes, so no transcription is lost.
  claim @sources.size == old @sources.size
    and identical(self, Grid { ..old self, sources: @sources })
  claim every i, was in old @sources {
    identical(@sources[i], if i == at { Source { ..was, is_set_aside } } else { was })
  }

  @sources[at].is_set_aside = is_set_aside
}

pub fn Grid.entry(self, cell: Cell) -> read Entry? {
  @sources[cell.source].entries.get(cell.person)
}

// Returns why the cell's entry is NOT READ, if it is.
pub fn Grid.problem(self, cell: Cell) -> Text? {
  facts.problem(try @entry(cell), cell.person, @people)
}

pub fn Grid.unread_count(self, source: Source) -> Int {
  source.entries.count((person, entry) => facts.problem(entry, person, @people) is not none)
}

// Blank text empties the cell.
pub fn Grid.transcribe(edit self, cell: Cell, text: Str) {
  require @people.has(cell.person)
  claim if succeeds {
    if text.is_blank() { @entry(cell) is none } else { @entry(cell)?.text == text }
  }

  claim differ_only_in(@sources, old @sources, cell.person, cell.source)
  claim if fails { identical(self, old self) }

  if text.is_blank() { return @clear_entry(cell) }
  parsed = Entry.parse(text)
  if facts.problem(parsed, cell.person, @people) is some(problem) { fail mistake(problem) }
  @sources[cell.source].entries.edit_value(entries => entries[cell.person] = parsed)
}

// Fills a cell from the saved file. Unlike typed text, this is kept even if it can't be read.
pub fn Grid.restore_entry(edit self, cell: Cell, text: Str) {
  require @people.has(cell.person)
  claim if text.is_blank() { @entry(cell) is none } else { @entry(cell)?.text == text }
  claim differ_only_in(@sources, old @sources, cell.person, cell.source)

  if text.is_blank() { return @clear_entry(cell) }
  saved = Entry.from_saved(text)
  @sources[cell.source].entries.edit_value(entries => entries[cell.person] = saved)
}

pub fn Grid.clear_entry(edit self, cell: Cell) {
  claim @entry(cell) is none
  claim differ_only_in(@sources, old @sources, cell.person, cell.source)

  if @entry(cell) is none { return }
  @sources[cell.source].entries.edit_value(
    entries => entries.retain((person, _) => person != cell.person)
  )
}

pub fn Grid.assume(edit self, assumptions: Assumptions) {
  assumptions.check()
  @assumptions = assumptions
}
