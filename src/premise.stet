// The user's assumptions, applied to each person, link and marriage. Every premise keeps two events
// a number of months apart.
import ./assumptions { Assumptions }
import ./calendar {
  Day, Months, Range, SignedMonths, Years, is_at_most_after, slots_per_month, years_old,
}
import ./clue { Life, Milestone }
import ./grid { People, Person, PersonId, Role }

pub type Marriage { pub readonly one: PersonId, pub readonly other: PersonId }

// It's the same marriage whichever spouse is given first.
pub fn Marriage.of(person: PersonId, spouse: PersonId) -> Marriage {
  if person < spouse {
    Marriage { one: person, other: spouse }
  } else {
    Marriage { one: spouse, other: person }
  }
}

pub type Event = life(PersonId, Milestone) | wedding(Marriage)

pub fn birth_of(person: PersonId) -> Event { :life(person, :birth) }
pub fn death_of(person: PersonId) -> Event { :life(person, :death) }

pub fn wedding_of(person: PersonId, spouse: PersonId) -> Event {
  :wedding(Marriage.of(person, spouse))
}

// One way that things may really have been. Claims range over all of them.
pub data History {
  lives: Map<PersonId, Life>,
  anyone_else: Life,
  weddings: Map<Marriage, Day>,
  any_other_wedding: Day,
}

pub spec fn History.life(self, person: PersonId) -> Life { @lives.get(person) else @anyone_else }

pub spec fn History.day(self, event: Event) -> Day {
  match event {
    :life(person, milestone) => @life(person).day(milestone)
    :wedding(marriage) => @weddings.get(marriage) else @any_other_wedding
  }
}

pub data Link { child: PersonId, parent: PersonId, role: Role }

// The longest that the child can be born after the parent's death.
fn Link.after_death(self, assumed: Assumptions) -> Months {
  if @role == :mother { 0 } else { assumed.after_fathers_death }
}

pub type Premise =
  | born_before_death(PersonId)
  | longest_life(PersonId, Years)
  | youngest_parent(Link, Years)
  | oldest_parent(Link, Years)
  // The child is born no more than this long after the parent's death.
  | living_parent(Link, Months)
  // The person is old enough at their wedding to that spouse, and is alive at it.
  | youngest_spouse(PersonId, spouse: PersonId, Years)
  | living_spouse(PersonId, spouse: PersonId)
  // The child is born no more than this long before its parents' wedding.
  | married_parents(child: PersonId, mother: PersonId, father: PersonId, Months)

// What it means for a premise to be true. Every range and contradiction is judged against this.
pub spec fn Premise.is_true(self, history: History) -> Bool {
  match self {
    :born_before_death(person) => history.life(person).birth <= history.life(person).death
    :longest_life(person, years) =>
      is_at_most_after(history.life(person).birth, history.life(person).death, years * 12)
    :youngest_parent(link, years) =>
      years_old(history.life(link.parent).birth, history.life(link.child).birth) >= years
    :oldest_parent(link, years) =>
      is_at_most_after(history.life(link.parent).birth, history.life(link.child).birth, years * 12)
    :living_parent(link, months) =>
      is_at_most_after(history.life(link.parent).death, history.life(link.child).birth, months)
    :youngest_spouse(person, spouse, years) =>
      years_old(history.life(person).birth, history.day(wedding_of(person, spouse))) >= years
    :living_spouse(person, spouse) =>
      history.day(wedding_of(person, spouse)) <= history.life(person).death
    :married_parents(child, mother, father, months) =>
      is_at_most_after(history.life(child).birth, history.day(wedding_of(mother, father)), months)
  }
}

// Says that `to` comes at least `months` after `from`. A negative number lets it come that much
// before.
pub data Gap {
  from: Event,
  to: Event,
  months: SignedMonths,
  // Exactly that many months won't do.
  is_strict: Bool = false,
  // For an age at death, the earliest `from` and the latest `to` that its entry allows.
  reach: Range? = none,
}

pub fn Gap.is_age(self) -> Bool { @reach is not none }

// Months are always counted from the earlier day, as an age is.
pub spec fn Gap.allows(self, from: Day, to: Day) -> Bool {
  if @is_strict {
    to > from + @months * slots_per_month
  } else if @months >= 0 {
    to >= from + @months * slots_per_month
  } else {
    is_at_most_after(to, from, -@months)
  }
}

// If the other begins where this ends, it leads straight back, with at least a month to spare.
pub spec fn Gap.leaves_room_for(self, other: Gap) -> Bool {
  if @to == other.from { other.to == @from and @months + other.months < 0 }
}

pub spec fn Gap.is_kept(self, history: History) -> Bool {
  @allows(history.day(@from), history.day(@to))
}

pub fn Premise.gap(self) -> Gap {
  claim every history: History { @is_true(history) == result.is_kept(history) }
  claim not result.is_age()

  (from, to, months) = match self {
    :born_before_death(person) => (birth_of(person), death_of(person), 0)
    :longest_life(person, years) => (death_of(person), birth_of(person), -12 * years)
    :youngest_parent(link, years) => (birth_of(link.parent), birth_of(link.child), 12 * years)
    :oldest_parent(link, years) => (birth_of(link.child), birth_of(link.parent), -12 * years)
    :living_parent(link, months) => (birth_of(link.child), death_of(link.parent), -months)
    :youngest_spouse(person, spouse, years) =>
      (birth_of(person), wedding_of(person, spouse), 12 * years)
    :living_spouse(person, spouse) => (wedding_of(person, spouse), death_of(person), 0)
    :married_parents(child, mother, father, months) =>
      (wedding_of(mother, father), birth_of(child), -months)
  }

  Gap { from, to, months }
}

pub fn Premise.links(self) -> List<Link> {
  match self {
    :born_before_death(_)
      | :longest_life(_, _)
      | :youngest_spouse(_, _, _)
      | :living_spouse(_, _) => []
    :youngest_parent(link, _) | :oldest_parent(link, _) | :living_parent(link, _) => [link]
    :married_parents(child, mother, father, _) => [
      Link { child, parent: mother, role: :mother },
      Link { child, parent: father, role: :father },
    ]
  }
}

pub fn Premise.marriage(self) -> Marriage? {
  match self {
    :youngest_spouse(one, other, _)
      | :living_spouse(one, other)
      | :married_parents(_, one, other, _) => Marriage.of(one, other)
    else => none
  }
}

// Whoever has to be old enough for a child or a wedding also has to live long enough for it. Given
// the first premise, this returns the second.
pub fn Premise.companion(self, assumed: Assumptions) -> Premise? {
  match self {
    :youngest_parent(link, _) => :living_parent(link, link.after_death(assumed))
    :youngest_spouse(person, spouse, _) => :living_spouse(person, spouse)
    else => none
  }
}

pub spec fn has_companions(premises: [Premise], assumed: Assumptions) -> Bool {
  every premise in premises {
    if premise.companion(assumed) is some(companion) { premises.has(companion) }
  }
}

// Every life, every wedding, and every birth to the parents that are given, is as the user assumes.
pub spec fn History.is_as_assumed(self, people: People, assumed: Assumptions) -> Bool {
  every id, person in people {
    @suits(id, person, assumed) and @suits_marriages(id, person, people, assumed)
  }
}

spec fn History.suits(self, id: PersonId, person: Person, assumed: Assumptions) -> Bool {
  assumed.allow_life(@life(id))
    and (if person.mother is some(mother) { assumed.allow_mother(@life(mother), @life(id)) })
    and (if person.father is some(father) { assumed.allow_father(@life(father), @life(id)) })
}

spec fn are_married(people: People, one: PersonId, other: PersonId) -> Bool {
  people.get(one) is some(person) and person.spouses.has(other)
}

// This covers the person's own weddings, and their parents'.
spec fn History.suits_marriages(
  self,
  id: PersonId,
  person: Person,
  people: People,
  assumed: Assumptions,
) -> Bool {
  (every spouse in person.spouses {
    assumed.allow_spouse(@life(id), @day(wedding_of(id, spouse)))
  })
    and if person.mother is some(mother)
        and person.father is some(father)
        and are_married(people, mother, father) {
          assumed.allow_parents_wedding(@life(id), @day(wedding_of(mother, father)))
        }
}

pub spec fn are_true(premises: [Premise], history: History) -> Bool {
  every premise in premises { premise.is_true(history) }
}

spec fn Link.is_from(self, people: People) -> Bool {
  people.get(@child) is some(child)
    and @parent == if @role == :mother { child.mother } else { child.father }
}

// It's about a person, link or marriage that the user entered, and has the number that she gave.
pub spec fn Premise.is_from(self, people: People, assumed: Assumptions) -> Bool {
  match self {
    :born_before_death(person) => people.has(person)
    :longest_life(person, years) => people.has(person) and years == assumed.longest_life
    :youngest_parent(link, years) => link.is_from(people)
      and years
        == if link.role == :mother { assumed.mother.youngest } else { assumed.father.youngest }
    :oldest_parent(link, years) => link.is_from(people)
      and years == if link.role == :mother { assumed.mother.oldest } else { assumed.father.oldest }
    :living_parent(link, months) => link.is_from(people)
      and months == if link.role == :mother { 0 } else { assumed.after_fathers_death }
    :youngest_spouse(person, spouse, years) =>
      are_married(people, person, spouse) and years == assumed.youngest_spouse
    :living_spouse(person, spouse) => are_married(people, person, spouse)
    :married_parents(child, mother, father, months) => people.get(child) is some(person)
      and person.mother == mother
      and person.father == father
      and are_married(people, mother, father)
      and months == assumed.before_wedding
  }
}

spec fn Premise.subject(self) -> PersonId {
  match self {
    :born_before_death(person) | :longest_life(person, _) => person
    :youngest_parent(link, _) | :oldest_parent(link, _) | :living_parent(link, _) => link.child
    :youngest_spouse(person, _, _) | :living_spouse(person, _) => person
    :married_parents(child, _, _, _) => child
  }
}

pub fn premises(people: People, assumed: Assumptions) -> List<Premise> {
  claim every premise in result { premise.is_from(people, assumed) }
  claim every premise: Premise {
    if premise.is_from(people, assumed) { result.has(premise) }
  }

  // Together they say just what the assumptions do, no more and no less.
  claim every history: History {
    are_true(result, history) == history.is_as_assumed(people, assumed)
  }

  var found = List<Premise>()
  for id, person in people {
    invariant every premise: Premise {
      if premise.is_from(people, assumed) and not _rest.has(premise.subject()) {
        found.has(premise)
      }
    }

    add_life_premises(edit found, id, person, assumed)
    add_marriage_premises(edit found, id, person, people, assumed)
  }

  found
}

// These are about the person's own life, and their links to their parents.
fn add_life_premises(
  edit found: List<Premise>,
  id: PersonId,
  person: Person,
  assumed: Assumptions,
) {
  claim every history: History {
    are_true(found, history)
      == (are_true(old found, history) and history.suits(id, person, assumed))
  }

  found.push(:born_before_death(id))
  found.push(:longest_life(id, assumed.longest_life))
  if person.mother is some(parent) {
    found.extend(link_premises(Link { child: id, parent, role: :mother }, assumed))
  }

  if person.father is some(parent) {
    found.extend(link_premises(Link { child: id, parent, role: :father }, assumed))
  }
}

// These are about the person's own weddings, and their parents'.
fn add_marriage_premises(
  edit found: List<Premise>,
  id: PersonId,
  person: Person,
  people: People,
  assumed: Assumptions,
) {
  proved require people.get(id) == person
  claim every premise in old found { found.has(premise) }
  claim every premise in found { (old found).has(premise) or premise.is_from(people, assumed) }
  claim every premise: Premise {
    if premise.is_from(people, assumed)
        and premise.subject() == id
        and premise.marriage() is not none {
      found.has(premise)
    }
  }

  claim every history: History {
    are_true(found, history)
      == (are_true(old found, history) and history.suits_marriages(id, person, people, assumed))
  }

  for at, spouse in person.spouses {
    invariant every done in person.spouses[..at] {
      found.has(:youngest_spouse(id, done, assumed.youngest_spouse))
        and found.has(:living_spouse(id, done))
    }

    invariant every history: History {
      are_true(found, history)
        == (are_true(old found, history) and every done in person.spouses[..at] {
          assumed.allow_spouse(history.life(id), history.day(wedding_of(id, done)))
        })
    }

    found.push(:youngest_spouse(id, spouse, assumed.youngest_spouse))
    found.push(:living_spouse(id, spouse))
  }

  if person.mother is some(mother)
      and person.father is some(father)
      and people[mother].spouses.has(father) {
    found.push(:married_parents(id, mother, father, assumed.before_wedding))
  }
}

fn link_premises(link: Link, assumed: Assumptions) -> [Premise; 3] {
  ages = if link.role == :mother { assumed.mother } else { assumed.father }
  [
    :youngest_parent(link, ages.youngest),
    :oldest_parent(link, ages.oldest),
    :living_parent(link, link.after_death(assumed)),
  ]
}
