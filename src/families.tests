// A model of a family and its documents, which decides whether what they say is true. It's written
// on the standard library's dates, and shares no logic with the program.
import time { Date }
import ./assumptions { Assumptions }
import ./grid { Grid, Role }
import ./helpers

pub data Life { birth: Date, death: Date }

// There's a life for each of a case's people, and a wedding for each of its couples.
pub data Truth { lives: List<Life>, weddings: Map<Couple, Date> = Map() }

pub data Couple { one: Size, other: Size } where one < other

// A day, a month, a year or a run of those, and how it's written.
pub data Span { first: Date, last: Date, text: Text }

// The age is at least `from` months, and under `until`.
pub data Age { from: Int, until: Int?, text: Text }

pub type Relation = within | before | after | by

pub type Says =
  | aged(Age)
  | deceased
  | born(Relation, Span)
  | died(Relation, Span)
  | died_aged(Span, Age)
  | baptised(Span?, Age?)
  | buried(Span?, Age?)
  | married(Spouse, Relation, Span)
  | already_married(Spouse)
  | widowed(Spouse)

// The text is their name in brackets, or is empty.
pub data Spouse { person: Size, couple: Couple, text: Text }

// One cell. Its tolerance is in months.
pub data Record { person: Size, dated: Span, tolerance: Int, says: List<Says> }
pub data Link { child: Size, role: Role, parent: Size }

pub data Case {
  size: Size,
  assumed: Assumptions,
  links: List<Link>,
  couples: List<Couple> = [],
  records: List<Record>,
  set_aside: List<Record> = [],
}

// Where a source's own date or a baptism's is vague, the truth has one day on which the person was
// both that age and alive. The ranges take the most generous day for each, as README.md says. For
// any other clue, these two are the same.
pub type Standard = strict | generous

pub fn date(year: Int, month: Int, day: Int) -> Date {
  Date.of(year, month, day) else panic("no such day")
}

// The same day of the month, some months on. It may not exist, so it's only for comparing.
pub fn later(date: Date, months: Int) -> (Int, Int) {
  (date.year * 12 + date.month + months, date.day)
}

// The day on which those months are complete. If it's missing, that's the first of the next month.
pub fn anniversary(start: Date, months: Int) -> Date {
  month = start.year * 12 + start.month - 1 + months
  Date.of(month / 12, month % 12 + 1, start.day)
    else date((month + 1) / 12, (month + 1) % 12 + 1, 1)
}

pub fn shifted(date: Date, days: Int) -> Date { date.plus_days(days) else panic("no such day") }

fn Age.holds(self, birth: Date, on: Date, tolerance: Int) -> Bool {
  birth <= on
    and later(birth, @from - tolerance) <= later(on, 0)
    and not (@until is some(until) and later(birth, until + tolerance) <= later(on, 0))
}

fn Relation.holds(self, date: Date, span: Span, tolerance: Int) -> Bool {
  (lowest, highest) = (later(date, -tolerance), later(date, tolerance))
  (start, end) = (later(span.first, 0), later(shifted(span.last, 1), 0))
  match self {
    :within => start <= highest and lowest < end
    :before => lowest < start
    :after => end <= highest
    :by => lowest < end
  }
}

// Lists the days on which a baptism or a burial may have been.
fn Record.days(self, stated: Span?) -> List<Date> {
  span = stated else return @dated.first.through(@dated.last).list()
  shifted(span.first, -32 * @tolerance)
    .through(shifted(span.last, 32 * @tolerance))
    .filter(day => Relation.within.holds(day, span, @tolerance))
}

fn Record.is_alive_at(self, age: Age, days: [Date], life: Life, standard: Standard) -> Bool {
  days.any(on => {
    age.holds(life.birth, on, @tolerance)
      and life.death >= if standard == :strict { on } else { days[0] }
  })
}

fn Record.states_birth_of(self, person: Size) -> Bool {
  @person == person and @says.any(says => says is :born(:within, _))
}

pub fn Record.has_plain_baptism(self) -> Bool { @says.any(says => says is :baptised(_, none)) }

pub fn Case.has_stated_birth(self, person: Size) -> Bool {
  (@records + @set_aside).any(record => record.states_birth_of(person))
}

// Leaves just these records in use. A birth that excused one of their baptisms is kept, set aside.
pub fn Case.with_only(self, take records: List<Record>) -> Case {
  set_aside = records
    .filter(record => record.has_plain_baptism())
    .flat_map(baptism => @records.filter(other => other.states_birth_of(baptism.person)))
  Case { ..self, records, set_aside }
}

fn Record.bears_out(self, says: Says, truth: Truth, case: Case, standard: Standard) -> Bool {
  (life, delays) = (truth.lives[@person], case.assumed.delays)
  match says {
    :aged(age) => @is_alive_at(age, @days(none), life, standard)
    :deceased => life.death <= @dated.last
    :born(relation, span) => relation.holds(life.birth, span, @tolerance)
    :died(relation, span) => relation.holds(life.death, span, @tolerance)
    :died_aged(span, age) => Relation.within.holds(life.death, span, @tolerance)
      and age.holds(life.birth, life.death, @tolerance)
    :baptised(stated, none) if case.has_stated_birth(@person) =>
      @days(stated).any(on => life.birth <= on <= life.death)
    :baptised(stated, none) => {
      last = min(life.death, anniversary(life.birth, delays.baptism))
      @days(stated).any(on => life.birth <= on <= last)
    }
    :baptised(stated, some(age)) => @is_alive_at(age, @days(stated), life, standard)
    :buried(stated, stated_age) => {
      last = anniversary(life.death, delays.burial)
      @days(stated).any(on => life.death <= on <= last)
        and not (stated_age is some(age) and not age.holds(life.birth, life.death, @tolerance))
    }
    :married(spouse, relation, span) =>
      relation.holds(truth.weddings[spouse.couple], span, @tolerance)
    :already_married(spouse) => truth.weddings[spouse.couple] <= @dated.last
    :widowed(spouse) => truth.lives[spouse.person].death <= @dated.last
  }
}

pub fn Record.holds(self, truth: Truth, case: Case, standard: Standard) -> Bool {
  @says.all(says => @bears_out(says, truth, case, standard))
}

pub fn Link.holds(self, lives: [Life], assumed: Assumptions) -> Bool {
  (born, parent) = (lives[@child].birth, lives[@parent])
  (ages, after_death) = if @role == :mother {
    (assumed.mother, 0)
  } else {
    (assumed.father, assumed.after_fathers_death)
  }

  anniversary(parent.birth, ages.youngest * 12) <= born
    and born <= anniversary(parent.birth, ages.oldest * 12)
    and born <= anniversary(parent.death, after_death)
}

pub fn Case.children(self, couple: Couple) -> List<Size> {
  @links
    .filter(link => link.parent == couple.one)
    .map(link => link.child)
    .filter(child => @links.any(link => link.child == child and link.parent == couple.other))
}

// Returns the first and the last day on which the couple could have married.
pub fn Case.wedding_days(self, couple: Couple, lives: [Life]) -> (Date, Date) {
  (one, other) = (lives[couple.one], lives[couple.other])
  var last = min(one.death, other.death)
  for child in @children(couple) {
    last = min(last, anniversary(lives[child].birth, @assumed.before_wedding))
  }

  (anniversary(max(one.birth, other.birth), @assumed.youngest_spouse * 12), last)
}

pub fn Case.holds(self, truth: Truth, standard: Standard = :strict) -> Bool {
  (lives, longest) = (truth.lives, @assumed.longest_life * 12)
  lives.all(life => life.birth <= life.death <= anniversary(life.birth, longest))
    and @links.all(link => link.holds(lives, @assumed))
    and @couples.all(couple => {
      (first, last) = @wedding_days(couple, lives)
      first <= truth.weddings[couple] <= last
    })
    and @records.all(record => record.holds(truth, self, standard))
}

fn Says.text(self) -> Text {
  match self {
    :aged(age) => age.text
    :deceased => "deceased"
    :born(:within, span) => "born {span.text}"
    :died(:within, span) => "died {span.text}"
    :born(relation, span) => "born {relation.name} {span.text}"
    :died(relation, span) => "died {relation.name} {span.text}"
    :died_aged(span, age) => "died {span.text} {age.text}"
    :baptised(span, age) =>
      "baptised {span?.text else ""} {age?.text else ""}".words().list().join(" ")
    :buried(span, age) => "buried {span?.text else ""} {age?.text else ""}".words().list().join(" ")
    :married(spouse, :within, span) => "married{spouse.text} {span.text}"
    :married(spouse, relation, span) => "married{spouse.text} {relation.name} {span.text}"
    :already_married(spouse) => "already married{spouse.text}"
    :widowed(spouse) => "widow{spouse.text}"
  }
}

pub fn Record.mentions(self, couple: Couple) -> Bool {
  @says.any(
    says => says is :married(spouse, _, _) | :already_married(spouse) | :widowed(spouse)
      and spouse.couple == couple
  )
}

pub fn Record.text(self) -> Text { @says.map(says => says.text()).join("; ") }

// Each record is a source of its own, whose title is the record's position.
pub fn Case.grid(self) -> Grid {
  var family = Grid.new()
  family.assume(@assumed)
  for person in 0..@size { _ = family.add_person("{person}") }
  for link in @links {
    helpers.link(edit family, "{link.child}", link.role, "{link.parent}")
  }

  for couple in @couples { helpers.marry(edit family, "{couple.one}", "{couple.other}") }
  for at, record in @records + @set_aside {
    (name, text) = ("{record.person}", record.text())
    helpers.source(edit family, "{at}", record.dated.text, [(name[..], text[..])], record.tolerance)
    if at >= @records.size {
      column = family.sources.find_where(source => source.title == "{at}") else panic("it's added")
      family.set_aside(column, true)
    }
  }

  family
}
