// The user's assumptions, applied to each person and each link. Every premise keeps two events a
// number of months apart.
import ./assumptions { Assumptions }
import ./calendar { Day, Months, Years, day_of_month, months_old, slots_per_month, years_old }
import ./clue { Life, Milestone }
import ./grid { Person, PersonId, Role }

pub data Event { person: PersonId, milestone: Milestone }

pub fn birth_of(person: PersonId) -> Event { Event { person, milestone: :birth } }
pub fn death_of(person: PersonId) -> Event { Event { person, milestone: :death } }

// One way that things may really have been. Claims range over all of them.
pub data History { lives: Map<PersonId, Life>, anyone_else: Life }

pub spec fn History.life(self, person: PersonId) -> Life { @lives.get(person) else @anyone_else }
pub spec fn History.day(self, event: Event) -> Day { @life(event.person).day(event.milestone) }

pub data Link { child: PersonId, parent: PersonId, role: Role }

pub type Premise =
  | born_before_death(PersonId)
  | longest_life(PersonId, Years)
  | youngest_parent(Link, Years)
  | oldest_parent(Link, Years)
  // The child is born no more than this long after the parent's death.
  | living_parent(Link, Months)

spec fn is_at_most_after(start: Day, end: Day, months: Int) -> Bool {
  months_old(start, end) < months
    or (months_old(start, end) == months and day_of_month(start) == day_of_month(end))
}

// What it means for a premise to be true. Every range and contradiction is judged against this.
pub spec fn Premise.is_true(self, history: History) -> Bool {
  match self {
    :born_before_death(person) => history.life(person).birth <= history.life(person).death
    :longest_life(person, years) =>
      is_at_most_after(history.life(person).birth, history.life(person).death, years * 12)
    :youngest_parent(link, years) =>
      years_old(history.life(link.parent).birth, history.life(link.child).birth) >= years
    :oldest_parent(link, years) =>
      is_at_most_after(history.life(link.parent).birth, history.life(link.child).birth, years * 12)
    :living_parent(link, months) =>
      is_at_most_after(history.life(link.parent).death, history.life(link.child).birth, months)
  }
}

// Says that `to` comes at least `months` after `from`. A negative number lets it come that much
// before.
pub data Gap { from: Event, to: Event, months: Int }

pub spec fn Gap.is_kept(self, history: History) -> Bool {
  history.day(@to) >= history.day(@from) + @months * slots_per_month
}

pub fn Premise.gap(self) -> Gap {
  claim every history: History { @is_true(history) == result.is_kept(history) }

  (from, to, months) = match self {
    :born_before_death(person) => (birth_of(person), death_of(person), 0)
    :longest_life(person, years) => (death_of(person), birth_of(person), -12 * years)
    :youngest_parent(link, years) => (birth_of(link.parent), birth_of(link.child), 12 * years)
    :oldest_parent(link, years) => (birth_of(link.child), birth_of(link.parent), -12 * years)
    :living_parent(link, months) => (birth_of(link.child), death_of(link.parent), -months)
  }

  Gap { from, to, months }
}

pub fn Premise.link(self) -> Link? {
  match self {
    :born_before_death(_) | :longest_life(_, _) => none
    :youngest_parent(link, _) | :oldest_parent(link, _) | :living_parent(link, _) => link
  }
}

pub fn premises(people: Map<PersonId, Person>, assumed: Assumptions) -> List<Premise> {
  var found = List<Premise>()
  for child, person in people {
    found.push(:born_before_death(child))
    found.push(:longest_life(child, assumed.longest_life))
    for role in Role.all {
      link = Link { child, parent: person.parent(role) else continue, role }
      (ages, after_death) = match role {
        :mother => (assumed.mother, 0)
        :father => (assumed.father, assumed.after_fathers_death)
      }

      found.push(:youngest_parent(link, ages.youngest))
      found.push(:oldest_parent(link, ages.oldest))
      found.push(:living_parent(link, after_death))
    }
  }

  found
}
