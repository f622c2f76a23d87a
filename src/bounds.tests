import ./baptisms
import ./clue { Reading }
import ./evidence
import ./grid { Cell, Grid, PersonId }
import ./phrases

fn birth(person: Int) -> Event { premise.birth_of(PersonId(person)) }

// Returns the limits of a grid in which each person has one of these entries.
fn limits_of(entries: [Str], side: Side) -> List<Limit> {
  var family = Grid.new()
  dated = phrases.read_period(phrases.words("1900"))
  source = family.add_source("Bible", Reading { dated, tolerance: 0 })
  for text in entries {
    family.transcribe(Cell { person: family.add_person("Ann"), source }, text)
  }

  evidence.limits(family, baptisms.stated_births(family), side)
}

fn Bounds.text(self, person: Int) -> Text {
  @days.get(Bound { event: birth(person) }).map(day => calendar.day_text(day)) else "none"
}

// Person 1 comes 15 years before person 2, who comes 13 years before person 3.
fn generations() -> List<Gap> {
  [
    Gap { from: birth(2), to: birth(3), months: 156 },
    Gap { from: birth(1), to: birth(2), months: 180 },
  ]
}

test "an earliest day is carried forward, whatever the order of the gaps" {
  bounds = settle(:earliest, limits_of(["born 2 May 1800", "born 1805"], :earliest), generations())
  expect bounds.text(2) == "2 May 1815" and bounds.text(3) == "2 May 1828"
  expect bounds.trail(Bound { event: birth(3) }) is some(trail)
    and trail.origin == 0
    and trail.gaps == [1, 0]
}

test "a latest day is carried backward, and not forward" {
  bounds = settle(:latest, limits_of(["", "born 2 May 1820"], :latest), generations())
  expect bounds.text(1) == "2 May 1805" and bounds.text(3) == "none"
  expect bounds.trail(Bound { event: birth(3) }) is none
}

test "each bound is a real day before it's carried on" {
  forward = settle(:earliest, limits_of(["born 29 Feb 1804"], :earliest), generations())
  expect forward.text(2) == "1 Mar 1819" and forward.text(3) == "1 Mar 1832"
  backward = settle(:latest, limits_of(["", "", "born 29 Feb 1832"], :latest), generations())
  expect backward.text(2) == "28 Feb 1819" and backward.text(1) == "28 Feb 1804"
}

test "a loop that adds up to zero settles, even from a leap day" {
  gaps = generations() + [Gap { from: birth(3), to: birth(1), months: -336 }]
  expect settle(:earliest, limits_of(["born 29 Feb 1804"], :earliest), gaps).text(1) == "1 Mar 1804"
}
