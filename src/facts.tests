// Makes any run of changes around a man and his wives, and sees whom his entry limits.
import ./calendar
import ./findings { Findings }
import ./grid { Cell, Grid }
import ./grid_file
import ./helpers
import ./premise

type Pick = Int where 0 <= it <= 5

const sample_names: [Str; 6] = [
  "Ann",
  "Ann Lee",
  "Mary Ann Lee",
  "Hannah Leeson",
  "Polly",
  "Ann (Nan) [Lee; Leigh]",
]

const typed_names: [Str; 7] = [
  "",
  "Ann",
  "Ann Lee",
  "Lee",
  "Polly",
  "Ann #2",
  "Ann (Nan) [Lee; Leigh]",
]

// A row counts from the one below his.
type Change =
  | add(name: Pick, is_wife: Bool)
  | rename(row: Pick, name: Pick)
  | remove(row: Pick)
  | toggle_marriage(row: Pick)

const thomas = PersonId(1)

fn Change.apply(self, edit family: Grid) {
  women = family.people.keys().filter(id => id != thomas)
  match self {
    :add(name, is_wife) => {
      id = family.add_person(sample_names[name])
      if is_wife { family.marry(id, thomas) }
    }
    :rename(row, name) => family.rename_person(women.get(row) else return, sample_names[name])
    :remove(row) => family.remove_person(women.get(row) else return)
    :toggle_marriage(row) => {
      id = women.get(row) else return
      if family.are_married(id, thomas) {
        family.remove_marriage(id, thomas)
      } else {
        family.marry(id, thomas)
      }
    }
  }
}

// Puts a space at both ends of every word.
fn spaced_out(name: Str) -> Text {
  var spaced = " {name} "
  for mark in "()[];".chars { spaced = spaced.replace("{mark}", " {mark} ") }
  spaced
}

// A name fits the wives whose whole name it is, or failing any, those who have it as whole words.
fn expected_wife(family: Grid, name: Str) -> PersonId? {
  wives = family.spouses(thomas)
  var fit = wives.filter(id => family.people[id].name == name or family.label(id) == name)
  if fit.is_empty() {
    fit = wives.filter(
      id => name.is_empty() or spaced_out(family.label(id)).contains(spaced_out(name))
    )
  }

  if fit.size == 1 { fit[0] } else { none }
}

test "whatever is added, renamed or removed, a clue limits only the one wife that it fits" (
  changes: List<Change>,
) {
  for name in typed_names {
    var family = Grid.new()
    helpers.source(edit family, "Register", "1840", [])
    cell = Cell { person: family.add_person("Thomas"), source: 0 }
    bracketed = if name.is_empty() { "" } else { "( {name.upper_ascii()})" }
    text = "married {bracketed} 1830; widower {bracketed}"
    family.restore_entry(cell, text)

    for change in [Change.add(0, true)] + changes.first_items(15) {
      change.apply(edit family)
      (wife, findings) = (expected_wife(family, name), Findings.of(family))
      expect family.entry(cell)?.text == text and (findings.unread[0] == 1) == (wife is none)
      for id, _ in family.people {
        for (event, year) in [
          (premise.wedding_of(thomas, id), 1830),
          (premise.death_of(id), 1840),
        ] {
          end = findings.ranges.range(event).latest
          expect (end == calendar.date(year, 12, 31)) == (id == wife)
          if wife is none { expect end is none }
        }
      }

      var loaded = grid_file.decode(grid_file.encode(family)), is_refused = false
      loaded.transcribe(cell, text) catch _ { is_refused = true }
      expect loaded == family and is_refused == (wife is none)
    }
  }
}

fn married_to(wives: [Str]) -> Grid {
  var family = Grid.new()
  helpers.source(edit family, "Census", "30 Mar 1851", [("Tom", "")])
  for name in wives {
    wife = family.add_person(name)
    family.marry(thomas, wife)
  }

  family
}

const his_cell = Cell { person: thomas, source: 0 }

fn is_accepted(take family: Grid, text: Str) -> Bool {
  family.transcribe(his_cell, text) catch _ { return false }
  true
}

fn range_text(family: Grid, event: premise.Event) -> Text {
  Findings.of(family).ranges.range(event).text()
}

test "Ann isn't Hannah" {
  var family = married_to(["Ann Lee", "Hannah Lee"])
  (ann, hannah) = (PersonId(2), PersonId(3))
  family.transcribe(his_cell, "widower (Ann)")
  expect range_text(family, premise.death_of(ann)).ends_with("on or before 30 Mar 1851")

  family.remove_marriage(thomas, ann)
  loaded = grid_file.decode(grid_file.encode(family))
  expect loaded.entry(his_cell)?.text == "widower (Ann)" and loaded.problem(his_cell) is not none
  expect range_text(loaded, premise.death_of(hannah)) == "at any time"
}

expect is_accepted(married_to([each("Mary-Ann Lee", "Lee, Ann", "Hannah Ann")]), "widower (Ann)")
expect not is_accepted(married_to(["Annie Lee"]), "widower (Ann)")

test "a second marriage isn't the one to Mary #2" {
  var family = married_to(["Mary", "Mary"])
  expect not is_accepted(family, "married (2) 1840")
  family.transcribe(his_cell, "married ({each("Mary #3", "#3")}) 1840")
  expect range_text(family, premise.wedding_of(thomas, PersonId(3))) == "1 Jan 1840 to 31 Dec 1840"
}

test "Mary #2 isn't Mary #23" {
  var family = married_to([])
  for _ in 2..=23 { _ = family.add_person("Mary") }
  family.marry(thomas, PersonId(23))
  expect is_accepted(family, "married (Mary #23) 1840")
  expect not is_accepted(family, "married (Mary #2) 1840")
}

// These hold one another. The last two end in a mark that belongs to the letter before it.
const name_words: List<Text> = [
  "Ann",
  "Hannah",
  "Joann",
  "Ann2",
  "Ann#",
  "2",
  "#2",
  "#23",
  "Zo",
  "Zoë",
  "Éann",
  "Ọlọ\u{301}",
  "सीता",
]

const name_marks: List<Text> = [" ", "-", ",", ".", "'"]

test "a part of a name fits exactly when it's a run of its words" (choices: List<(u8, u8)>) {
  var pieces: List<Text> = ["Hannah"]
  for (mark, word) in choices.first_items(3) {
    pieces.push(name_marks[mark % name_marks.size])
    if mark % 2 == 1 and pieces.last() != " " { pieces.push(" ") }
    pieces.push(name_words[word % name_words.size])
  }

  var runs = Set<Text>()
  for first in 0..pieces.size {
    for last in first..pieces.size {
      beside = [first - 1, last + 1].filter_map(at => pieces.get(at))
      if not beside.any(piece => name_words.has(piece)) {
        runs.add(pieces[first..last + 1].join("").lower_ascii())
      }
    }
  }

  (family, chars) = (married_to([pieces.join("")]), pieces.join("").char_list())
  for first in 0..chars.size {
    var part = ""
    for char in chars[first..] {
      part.push_char(char)
      expect is_accepted(family, "widower ({part})") == runs.has(part.trim().lower_ascii())
    }
  }
}
