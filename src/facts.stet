// What an entry says, once each clue about a marriage has been matched with a spouse.
//
// The match is never stored. It's made afresh from today's names and marriages, so that no change
// can leave a clue pointing at someone whom it doesn't fit.
import ./clue { Clue, MarriageClue }
import ./entry { Entry }
import ./grid { People, PersonId, name_key }

pub type Fact = own(Clue) | marital(spouse: PersonId, MarriageClue)

// With no name, every spouse fits.
fn fitting(people: People, person: PersonId, name: Text?) -> List<PersonId> {
  spouses = people[person].spouses
  wanted = name_key(name else return spouses)
  whole = spouses.filter(id => people[id].likeness(id, wanted) == :whole)
  if whole.is_empty() {
    spouses.filter(id => people[id].likeness(id, wanted) == :partial)
  } else {
    whole
  }
}

// An entry gives no facts at all if one of its clues doesn't fit exactly one marriage.
pub fn of(entry: Entry, person: PersonId, people: People) -> List<Fact> {
  var found = entry.clues.map(clue => Fact.own(clue))
  for said in entry.marriage_clues {
    [spouse] = fitting(people, person, said.name) else return []
    found.push(:marital(spouse, said.clue))
  }

  found
}

// Returns why the entry isn't read, if it isn't.
pub fn problem(entry: Entry, person: PersonId, people: People) -> Text? {
  for said in entry.marriage_clues {
    spouses = fitting(people, person, said.name)
    if spouses.size != 1 { return misfit_text(people, person, said.name, spouses) }
  }

  entry.problem
}

fn misfit_text(people: People, person: PersonId, name: Text?, fitted: [PersonId]) -> Text {
  who = people[person].label(person)
  if people[person].spouses.is_empty() { return "{who} has no marriage. Add one with M." }

  names = fitted.map(id => people[id].label(id)).join(", ")
  typed = name else return "{who} has several spouses. Name one in (round brackets): {names}."
  if fitted.is_empty() {
    "\"{typed}\" fits no spouse of {who}."
  } else {
    "\"{typed}\" fits several spouses of {who}: {names}."
  }
}
