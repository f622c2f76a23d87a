// What an entry says, once each clue about a marriage has been matched with a spouse.
//
// The match is never stored. It's made afresh from today's names and marriages, so that no change
// can leave a clue pointing at someone whom it doesn't fit.
import ./clue { Clue, MarriageClue }
import ./entry { Entry }
import ./grid { People, PersonId }
import ./names { Likeness, name_key }

pub type Fact = own(Clue) | marital(spouse: PersonId, MarriageClue)

fn likeness(people: People, id: PersonId, name: Str) -> Likeness {
  person = people[id]
  names.likeness(person.name, person.label(id), name_key(name))
}

// With no name, every spouse fits. Otherwise those with that whole name do, or failing any, those
// whose name has it as whole words.
spec fn fits(people: People, person: PersonId, name: Text?, spouse: PersonId) -> Bool {
  people.get(person) is some(own)
    and own.spouses.has(spouse)
    and if name is some(typed) {
      has_whole = any other in own.spouses { likeness(people, other, typed) == :whole }
      likeness(people, spouse, typed)
        == if has_whole { Likeness.whole } else { Likeness.whole_words }
    }
}

spec fn fits_only(people: People, person: PersonId, name: Text?, spouse: PersonId) -> Bool {
  opaque
  fits(people, person, name, spouse) and every other: PersonId {
    if fits(people, person, name, other) { other == spouse }
  }
}

pub spec fn all_fit(entry: Entry, person: PersonId, people: People) -> Bool {
  every said in entry.marriage_clues {
    any spouse: PersonId { fits_only(people, person, said.name, spouse) }
  }
}

fn fitting(people: People, person: PersonId, name: Text?) -> List<PersonId> {
  claim every spouse: PersonId { result.has(spouse) == fits(people, person, name, spouse) }

  spouses = people[person].spouses
  typed = name else return spouses
  whole = spouses.filter(id => likeness(people, id, typed) == :whole)
  if whole.is_empty() {
    spouses.filter(id => likeness(people, id, typed) == :whole_words)
  } else {
    whole
  }
}

fn only_fit(people: People, person: PersonId, name: Text?) -> PersonId? {
  claim every spouse: PersonId {
    (result == spouse) == fits_only(people, person, name, spouse)
  }

  spouses = fitting(people, person, name)
  first = try spouses.first()
  if spouses.all(spouse => spouse == first) { first } else { none }
}

// An entry gives no facts at all if one of its clues doesn't fit exactly one marriage.
pub fn of(entry: Entry, person: PersonId, people: People) -> List<Fact> {
  claim every clue: Clue {
    result.has(:own(clue)) == (all_fit(entry, person, people) and entry.clues.has(clue))
  }

  // A clue about a marriage goes to the one spouse that it fits, and to nobody else.
  claim every spouse: PersonId, clue: MarriageClue {
    result.has(:marital(spouse, clue))
      == (all_fit(entry, person, people) and any said in entry.marriage_clues {
        said.clue == clue and fits_only(people, person, said.name, spouse)
      })
  }

  var found = entry.clues.map(clue => Fact.own(clue))
  for said in entry.marriage_clues {
    spouse = only_fit(people, person, said.name) else return []
    found.push(:marital(spouse, said.clue))
  }

  found
}

// Returns why the entry isn't read, if it isn't.
pub fn problem(entry: Entry, person: PersonId, people: People) -> Text? {
  claim (result is none) == (entry.problem is none and all_fit(entry, person, people))

  for said in entry.marriage_clues {
    if only_fit(people, person, said.name) is none { return misfit_text(people, person, said.name) }
  }

  entry.problem
}

fn misfit_text(people: People, person: PersonId, name: Text?) -> Text {
  who = people[person].label(person)
  if people[person].spouses.is_empty() { return "{who} has no marriage. Add one with M." }

  fitted = fitting(people, person, name)
  names = fitted.map(id => people[id].label(id)).join(", ")
  typed = name else return "{who} has several spouses. Name one in (round brackets): {names}."
  if fitted.is_empty() {
    "\"{typed}\" fits no spouse of {who}."
  } else {
    "\"{typed}\" fits several spouses of {who}: {names}."
  }
}
