import ./helpers { link, person, source }

fn text(lines: [Line]) -> Text {
  lines.map(line => "  ".repeat(line.depth) + line.text).join("\n")
}

fn first_contradiction(family: Grid) -> Text {
  found = Findings.of(family).contradictions[0]
  "{headline(family, found)}\n{text(argument_lines(family, found))}"
}

test "each end of a range is traced back to an entry" {
  var family = Grid.new()
  link(edit family, "Bo", :mother, "Ann")
  source(edit family, "Census", "30 Mar 1851", [("Bo", "under ten")], 12)
  source(edit family, "Will", "1860", [("Ann", "deceased")])
  source(edit family, "Letter", "1900", [("Ann", "born 1700")])
  family.set_aside(2, true)
  ann = person(edit family, "Ann")
  expect text(person_lines(family, Findings.of(family), ann)) == """
    Parents: mother not known, father not known
    Born: 31 Mar 1790 to 30 Mar 1837
      The earliest day:
        [1] Census (30 Mar 1851, ±1 year) says of Bo: "under ten". So Bo was born on or after 31 Mar 1840.
        Ann is the mother of Bo, and is assumed to be at most 50 years older. So Ann was born on or after 31 Mar 1790.
      The latest day:
        [1] Census (30 Mar 1851, ±1 year) says of Bo: "under ten". So Bo was born on or before 30 Mar 1851.
        Ann is the mother of Bo, and is assumed to be at least 14 years older. So Ann was born on or before 30 Mar 1837.
    Died: 31 Mar 1840 to 31 Dec 1860
      The earliest day:
        [1] Census (30 Mar 1851, ±1 year) says of Bo: "under ten". So Bo was born on or after 31 Mar 1840.
        Ann is the mother of Bo, and was alive on the day of the birth. So Ann died on or after 31 Mar 1840.
      The latest day:
        [2] Will (1860) says of Ann: "deceased". So Ann died on or before 31 Dec 1860.
    Entries
      [2] Will (1860): "deceased".
        By itself: died on or before 31 Dec 1860.
      [3] Letter (1900): "born 1700". Set aside.
        By itself: born 1 Jan 1700 to 31 Dec 1700.
    """
}

test "a contradiction is argued from one entry to the other" {
  var family = Grid.new()
  link(edit family, "Bo", :father, "Tom")
  source(edit family, "Will", "1 May 1840", [("Tom", "deceased")])
  source(edit family, "Census", "30 Mar 1851", [("Bo", "9")])
  expect first_contradiction(family) == """
    Tom in [1] Will doesn't fit Bo in [2] Census
    [2] Census (30 Mar 1851) says of Bo: "9". So Bo was born on or after 31 Mar 1841.
    Tom is the father of Bo, and is assumed to have died no more than 10 months before the birth. So Tom died on or after 31 May 1840.
    But [1] Will (1 May 1840) says of Tom: "deceased". So Tom died on or before 1 May 1840.
    """
}

test "an impossible loop names its links" {
  var family = Grid.new()
  link(edit family, "Bo", :father, "Tom")
  link(edit family, "Tom", :father, "Bo")
  argument = first_contradiction(family)
  expect argument.starts_with("The parents given for Bo, Tom can't all be right")
  expect argument.contains("Tom is the father of Bo")
    and argument.contains("Bo is the father of Tom")
  expect argument.contains("miss by 28 years")
}
