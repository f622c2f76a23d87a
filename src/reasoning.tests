import ./assumptions { Assumptions }
import ./helpers { link, marry, person, source }
import ./random_families

fn text(lines: [Line]) -> Text {
  lines.map(line => "  ".repeat(line.depth) + line.text).join("\n")
}

fn first_contradiction(family: Grid) -> Text {
  found = Findings.of(family).contradictions[0]
  "{headline(family, found)}\n{text(argument_lines(family, found))}"
}

test "each end of a range is traced back to an entry" {
  var family = Grid.new()
  link(edit family, "Bo", :mother, "Ann")
  source(edit family, "Census", "30 Mar 1851", [("Bo", "under ten")], 12)
  source(edit family, "Will", "1860", [("Ann", "deceased")])
  source(edit family, "Letter", "1900", [("Ann", "born 1700")])
  family.set_aside(2, true)
  ann = person(edit family, "Ann")
  expect text(person_lines(family, Findings.of(family), ann)) == """
    Parents: mother not known, father not known
    Born: 31 Mar 1790 to 30 Mar 1837
      The earliest day:
        [1] Census (30 Mar 1851, ±1 year) says of Bo: "under ten". So Bo was born on or after 31 Mar 1840.
        Ann is the mother of Bo, and is assumed to be at most 50 years older. So Ann was born on or after 31 Mar 1790.
      The latest day:
        [1] Census (30 Mar 1851, ±1 year) says of Bo: "under ten". So Bo was born on or before 30 Mar 1851.
        Ann is the mother of Bo, and is assumed to be at least 14 years older. So Ann was born on or before 30 Mar 1837.
    Died: 31 Mar 1840 to 31 Dec 1860
      The earliest day:
        [1] Census (30 Mar 1851, ±1 year) says of Bo: "under ten". So Bo was born on or after 31 Mar 1840.
        Ann is the mother of Bo, and was alive on the day of the birth. So Ann died on or after 31 Mar 1840.
      The latest day:
        [2] Will (1860) says of Ann: "deceased". So Ann died on or before 31 Dec 1860.
    Entries
      [2] Will (1860): "deceased".
        By itself: died on or before 31 Dec 1860.
      [3] Letter (1900): "born 1700". Set aside.
        By itself: born 1 Jan 1700 to 31 Dec 1700.
    """
}

test "a contradiction is argued from one entry to the other" {
  var family = Grid.new()
  link(edit family, "Bo", :father, "Tom")
  source(edit family, "Will", "1 May 1840", [("Tom", "deceased")])
  source(edit family, "Census", "30 Mar 1851", [("Bo", "9")])
  expect first_contradiction(family) == """
    Tom in [1] Will doesn't fit Bo in [2] Census
    [2] Census (30 Mar 1851) says of Bo: "9". So Bo was born on or after 31 Mar 1841.
    Tom is the father of Bo, and is assumed to have died no more than 10 months before the birth. So Tom died on or after 31 May 1840.
    But [1] Will (1 May 1840) says of Tom: "deceased". So Tom died on or before 1 May 1840.
    """
}

test "an impossible loop names its links" {
  var family = Grid.new()
  link(edit family, "Bo", :father, "Tom")
  link(edit family, "Tom", :father, "Bo")
  argument = first_contradiction(family)
  expect argument.starts_with("The parents given for Bo, Tom can't all be right")
  expect argument.contains("Tom is the father of Bo")
    and argument.contains("Bo is the father of Tom")
  expect argument.contains("miss by 28 years")
}

test "an entry that contradicts itself is quoted for both ends" {
  var family = Grid.new()
  source(edit family, "Bible", "1900", [("Ann", "born 1850; died 1840")])
  expect first_contradiction(family) == """
    Ann in [1] Bible can't be true as it stands
    [1] Bible (1900) says of Ann: "born 1850; died 1840". So Ann was born on or after 1 Jan 1850.
    Nobody dies before they're born. So Ann died on or after 1 Jan 1850.
    But [1] Bible (1900) says of Ann: "born 1850; died 1840". So Ann died on or before 31 Dec 1840.
    """
}

test "the reasoning for each end arrives at the very day that the range shows" (
  seed: u64,
  kind: random_families.Kind,
) {
  family = random_families.some_case(seed, 2, kind).0.grid()
  findings = Findings.of(family)
  for id, person in family.people {
    weddings = person.spouses
      .filter(spouse => id < spouse)
      .map(spouse => (premise.wedding_of(id, spouse), "and {family.label(spouse)} married"))
    for (event, verb) in weddings
        + [(premise.birth_of(id), "was born"), (premise.death_of(id), "died")] {
      range = findings.ranges.range(event)
      for (side, word, end) in [
        (Side.earliest, "after", range.earliest),
        (Side.latest, "before", range.latest),
      ] {
        // A marriage in an impossible loop carries no limits.
        if end is none and event is :wedding(_) and not findings.ranges.loops.is_empty() {
          expect text(bound_lines(family, findings, event, side))
            == "Nothing gives the {side.name} day."
          continue
        }

        day = calendar.day_text(end else panic("a drawn range has two ends"))
        expect text(bound_lines(family, findings, event, side))
          .ends_with(" So {person.name} {verb} on or {word} {day}.")
      }
    }
  }
}

test "the words for a contradiction quote just its entries, and give each of its links" (
  seed: u64,
  kind: random_families.Kind,
) {
  (case, _) = random_families.some_case(seed, 2, kind)
  family = case.grid()
  for contradiction in Findings.of(family).contradictions {
    (title, lines) = (headline(family, contradiction), argument_lines(family, contradiction))
    for at, column in family.sources {
      record = case.records[column.title.to_int() else panic("no number")]
      (number, quote) = ("[{at + 1}] ", "says of {record.person}: \"{record.text()}\"")
      is_named = contradiction.cells().any(cell => cell.source == at)
      expect title.contains(number) == is_named
      expect lines.any(line => line.text.contains(number) and line.text.contains(quote)) == is_named
    }

    for tie in contradiction.premises().flat_map(premise => premise.links()) {
      (parent, child) = (Int(tie.parent) - 1, Int(tie.child) - 1)
      expect text(lines).contains("{parent} is the {tie.role.name} of {child}")
    }

    for marriage in contradiction.premises().filter_map(premise => premise.marriage()) {
      (one, other) = (Int(marriage.one) - 1, Int(marriage.other) - 1)
      expect text(lines).contains("{one} married {other}")
        or text(lines).contains("{other} married {one}")
    }
  }
}

test "an age that misses by a day in a tangled family is argued once, and not for every day" {
  var family = Grid.new()
  link(edit family, "Bo", :mother, "Ann")
  link(edit family, "Cy", :mother, "Ann")
  link(edit family, "Cy", :father, "Bo")
  source(edit family, "Stone", "1900", [("Ann", "died 1883 aged 27")])
  argument = first_contradiction(family)
  expect argument.starts_with("Ann in [1] Stone can't be true") and argument.lines().size == 8
  expect argument.count("Bo is the father of Cy") == 1 and argument.count("apply again") == 1
}

test "an age's step gives its tolerance, and says when it has left its entry's days" {
  var family = Grid.new()
  source(edit family, "Bible", "1900", [("Ann", "born 1 Feb 1800")])
  source(edit family, "Stone", "1900", [("Ann", "died 1883 aged 72")], 6)
  death = premise.death_of(person(edit family, "Ann"))
  expect text(bound_lines(family, Findings.of(family), death, :latest)) == """
    The latest day:
      [1] Bible (1900) says of Ann: "born 1 Feb 1800". So Ann was born on or before 1 Feb 1800.
      [2] Stone (1900, ±6 months) says of Ann: "died 1883 aged 72". With the tolerance, that's under 73 years 6 months on the day of death. It leaves none of the days that this entry allows. So Ann died on or before 30 Jun 1882.
    """
}

test "a marriage that's impossible whatever the dates is named, and carries no limits" {
  var family = Grid.new()
  marry(edit family, "Tom", "Ann")
  link(edit family, "Bo", :mother, "Ann")
  link(edit family, "Bo", :father, "Tom")
  source(edit family, "Bible", "1900", [("Tom", "born 1800")])
  family.assume(Assumptions { youngest_spouse: 51, before_wedding: 12 })
  expect Findings.of(family).contradictions.is_empty()

  family.assume(Assumptions { youngest_spouse: 51, before_wedding: 11 })
  expect first_contradiction(family).contains(
    each(
      "The parents given for Bo and the marriage of Tom and Ann can't all be right",
      "Ann married Tom, and the youngest age at marriage is assumed to be 51 years.",
      "at most 11 months before the parents' wedding",
      "at most 50 years older",
      "miss by 1 month, whatever the dates. Until a marriage,",
    )
  )
  wedding = premise.wedding_of(person(edit family, "Tom"), person(edit family, "Ann"))
  expect Findings.of(family).ranges.range(wedding).text() == "at any time"
}

test "a marriage isn't blamed for a loop that the links make without it" {
  var family = Grid.new()
  family.assume(Assumptions { youngest_spouse: 21 })
  marry(edit family, "Tom", "Ann")
  link(edit family, "Bo", :mother, "Ann")
  link(edit family, "Bo", :father, "Tom")
  link(edit family, "Tom", :father, "Bo")
  expect Findings.of(family).contradictions.size == 1
  expect not first_contradiction(family).contains("Ann")
}

test "an age at death that's too small for a spouse is a contradiction, however vague its date" {
  var family = Grid.new()
  marry(edit family, "Tom", "Ann")
  source(edit family, "Stone", "1900", [("Ann", "{each("died", "buried")} 0100 to 9999 aged 13")])
  argument = first_contradiction(family)
  expect argument.contains("Ann married Tom, and the youngest age at marriage")
  expect argument.ends_with("No life fits all of this, whatever the dates.")
}
