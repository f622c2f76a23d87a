import ./helpers

fn sample() -> Grid {
  var family = Grid.new()
  ann = family.add_person("Ann \"Nan\" Ó Dálaigh")
  family.set_parent(ann, :mother, family.add_person("Ann"))
  family.set_parent(ann, :father, family.add_person("Ann"))
  family.marry(PersonId(3), PersonId(2))
  family.assume(Assumptions {
    father: ParentAges { youngest: 16, oldest: 70 },
    delays: Delays { baptism: 3, burial: 2 },
    youngest_spouse: 18,
    before_wedding: 7,
  })

  for tolerance, date in ["1851", "2 May 1840 to Jun 1841", "1851"] {
    reading = Reading { dated: phrases.read_period(phrases.words(date)), tolerance: tolerance % 12 }
    source = family.add_source("Roll {tolerance}", reading)
    family.transcribe(Cell { person: ann, source }, " Aged  FORTY [née \\ ?] ")
  }

  family.set_aside(1, true)
  family
}

fn refusal(text: Str) -> Text {
  _ = decode(text) catch refused { return refused.message }
  "accepted"
}

test "a grid reads back exactly, with the transcriptions of a source that's set aside" {
  expect decode(encode(sample())) == sample()
  expect decode(encode(Grid.new())) == Grid.new()
}

test "an edited file that breaks a rule is refused, with the reason" {
  (from, to, reason) = each(
    (`"id": 2`, `"id": 1`, "Two people have the id 1"),
    (`"mother": 2`, `"mother": 9`, "isn't in the grid"),
    (`"mother": 2`, `"mother": 1`, "their own mother"),
    (`"mother": 2`, `"mother": 3`, "both parents"),
    (`"spouse": 3`, `"spouse": 2`, "their own spouse"),
    (`"spouse": 3`, `"spouse": 9`, "Nobody has the id 9"),
    (`"marriages": [`, `"marriages": [{"person": 3, "spouse": 2},`, "already married"),
    (`"name": "Ann"`, `"name": " "`, "needs a name"),
    (`"person": 1`, `"person": 9`, "Nobody has the id 9"),
    (`"entries": [`, `"entries": [{"person": 1, "says": "3"},`, "two entries"),
    ("2 May", "32 May", "real date"),
    (`"youngest": 16`, `"youngest": 71`, "older than the oldest"),
    (`"youngest_at_marriage": 18`, `"youngest_at_marriage": 111`, "more than the longest life"),
    (`"tolerance_months": 1`, `"tolerance_months": -1`, "tolerance_months"),
    (`"title"`, `"colour": "red", "title"`, "isn't known"),
  )
  expect refusal(encode(sample()).replace(from, to)).contains(reason)
}

test "a saved entry that can't be read is kept as it is, with the reason and no clues" {
  text = encode(sample()).replace("FORTY", "FORTY; FORTYISH")
  loaded = decode(text)
  expect encode(loaded) == text
  expect loaded.entry(Cell { person: PersonId(1), source: 0 }) is some(entry)
    and entry.clues.is_empty()
    and entry.problem is some(problem)
    and problem.contains("isn't a clue")
}

test "an older file opens with the starting assumptions, even if no life lasts 14 years" {
  (longest, youngest_spouse) = each((110, 14), (14, 14), (9, 9))
  older = `{"people": [], "sources": [], "assumptions": {"mother": AGES, "father": AGES, "after_fathers_death": 10, "longest_life": LONGEST}}`
  assumed = decode(
    older.replace("AGES", `{"youngest": 1, "oldest": 9}`).replace("LONGEST", "{longest}")
  ).assumptions
  expect assumed.delays == Delays { baptism: 12, burial: 1 } and assumed.before_wedding == 0
  expect assumed.longest_life == longest and assumed.youngest_spouse == youngest_spouse
}

test "a file that gives no assumptions has all the starting ones" {
  written = helpers.exported(decode(`{"people": [], "sources": [], "assumptions": {}}`))
  for assumed in [
    "A mother is 14 to 50 years older",
    "A father is 14 to 80 years older",
    "no more than 10 months before the birth",
    "A life lasts at most 110 years",
    "A baptism is at most 12 months after",
    "A burial is at most 1 month after",
    "at least 14 years old",
    "at most 0 months before the parents' wedding",
  ] {
    expect written.contains(assumed)
  }
}

test "only an assumption for registers may be null" {
  file = `{"people": [], "sources": [], "assumptions": {"NAME": null}}`
  for name in ["mother", "father", "after_fathers_death", "longest_life"] {
    expect refusal(file.replace("NAME", name)).contains("is null")
  }

  for name in [
    "birth_to_baptism", "death_to_burial", "youngest_at_marriage", "birth_before_wedding",
  ] {
    expect decode(file.replace("NAME", name)) == Grid.new()
  }
}
