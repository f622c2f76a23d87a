import ./grid { Grid }
import ./helpers { link, source }
import ./calendar

// Lists each contradiction's entries, and how many premises it needs.
fn summary(family: Grid) -> List<Text> {
  find(Ranges.of(family)).map(found => {
    entries =
      found.cells().map(cell => "{family.label(cell.person)}/{family.sources[cell.source].title}")
    "{entries.join(" ")} +{found.premises().size}"
  })
}

test "two ages contradict each other only if they leave no birthday" {
  var family = Grid.new()
  source(edit family, "A", "30 Mar 1851", [("Ann", "40")])
  source(edit family, "B", "31 Mar 1861", [("Ann", "51")])
  source(edit family, "C", "30 Mar 1871", [("Ann", "60")])
  expect summary(family).is_empty()

  source(edit family, "D", "31 Mar 1881", [("Ann", "70")])
  expect summary(family) == ["Ann/B Ann/D +0"]
  family.set_aside(each(1, 3), true)
  expect summary(family).is_empty()
}

test "a tolerance can reconcile two sources" {
  var family = Grid.new()
  source(edit family, "A", "30 Mar 1851", [("Ann", "40")])
  tolerance: calendar.Months = each(12, 13)
  source(edit family, "B", "30 Mar 1861", [("Ann", "48")], tolerance)
  expect summary(family).is_empty() == (tolerance == 13)
}

test "every entry that disagrees is named, and one that fits them all isn't" {
  var family = Grid.new()
  source(edit family, "A", "1900", [("Ann", "born 1810")])
  source(edit family, "B", "1901", [("Ann", "born 1810")])
  source(edit family, "C", "1902", [("Ann", "born 1815")])
  source(edit family, "D", "1903", [("Ann", "born 1800 to 1820")])
  expect summary(family) == ["Ann/A Ann/C +0", "Ann/B Ann/C +0"]
}

test "a contradiction can run through a family" {
  var family = Grid.new()
  link(edit family, "Bo", :mother, "Ann")
  link(edit family, "Cy", :father, "Bo")
  source(edit family, "A", "1900", [("Ann", "born 1810")])
  source(edit family, "B", "1901", [("Cy", "born 1837")])
  expect summary(family) == ["Ann/A Cy/B +2"]
}

test "one entry can contradict itself, or the longest life" {
  var family = Grid.new()
  source(edit family, "A", "1900", [("Ann", "born 1850; died 1840"), ("Bo", "aged 120")])
  expect summary(family) == ["Ann/A +1", "Bo/A +1"]
}

test "an impossible loop is a contradiction with no entries" {
  var family = Grid.new()
  link(edit family, "Bo", :mother, "Ann")
  link(edit family, "Ann", :father, "Bo")
  expect summary(family) == [" +2"]
}

test "the check refuses an argument with a step missing, or with nothing wrong" {
  var family = Grid.new()
  link(edit family, "Bo", :mother, "Ann")
  source(edit family, "A", "1900", [("Ann", "born 1810"), ("Bo", "born 1800")])
  :clash(earliest, ties, latest) = find(Ranges.of(family))[0].argument else panic("no clash")
  expect Contradiction.checked(:clash(earliest, [], latest)) is none
  expect Contradiction.checked(:clash(latest, ties, earliest)) is none
  expect Contradiction.checked(:circle(ties)) is none
  expect Contradiction.checked(:circle([])) is none
}

test "a child may be born on the day that its mother turns 50, even if she was born on 29 February" {
  var family = Grid.new()
  link(edit family, "Bo", :mother, "Ann")
  source(edit family, "A", "1900", [("Ann", "born 29 Feb 1804"), ("Bo", "born 1 Mar 1854")])
  source(edit family, "B", "28 Feb 1854", [("Ann", "49")])
  expect summary(family) == []
}

test "ten months from a father's death on 31 August end on 1 July" {
  var family = Grid.new()
  link(edit family, "Bo", :father, "Tom")
  day = each(1, 2)
  source(edit family, "A", "1900", [("Tom", "died 31 Aug 1840"), ("Bo", "born {day} Jul 1841")])
  expect summary(family).is_empty() == (day == 1)
}

test "two ages at death that disagree don't drag in a burial that fits either" {
  var family = Grid.new()
  when = each("1883", "0100 to 9999")
  source(edit family, "A", "1900", [("Ann", "died {when} aged 72")])
  source(edit family, "B", "1901", [("Ann", "died {when} aged 73")])
  source(edit family, "C", "1902", [("Ann", "died 1 Jun 1883")])
  expect summary(family) == ["Ann/A Ann/B +0"]
}

test "an age at death can be too great for any life, or too small for a parent" {
  (role, age, expected): (grid.Role, Str, Str) = each(
    (:mother, "13", "Ann/A +2"),
    (:mother, "14", ""),
    (:mother, "110", ""),
    (:mother, "110 years 1 month", "Ann/A +1"),
    (:father, "13 years 0 months", "Ann/A +2"),
    // He may be born on 1 March and die on 30 April, and ten months from then end on 1 March.
    (:father, "13 years 1 month", ""),
  )
  var family = Grid.new()
  link(edit family, "Bo", role, "Ann")
  source(edit family, "A", "1900", [("Ann", "died 1883 aged {age}")])
  expect summary(family).join("; ") == expected
}

test "each gravestone with a wrong age is named, though only the first moves a range" {
  var family = Grid.new()
  source(edit family, "A", "1900", [("Ann", "born 1 Feb 1810; died 1 Dec 1883")])
  source(edit family, "B", "1901", [("Ann", "died 1883 aged 72")])
  source(edit family, "C", "1902", [("Ann", "died 1883 aged 72")])
  expect summary(family) == ["Ann/A Ann/B +0", "Ann/A Ann/C +0"]

  source(edit family, "D", "1903", [("Ann", "born 15 Dec 1811")])
  expect summary(family).has("Ann/A Ann/C +0")
}

test "a gravestone that fits either of two births isn't named when they disagree" {
  var family = Grid.new()
  source(edit family, "A", "1900", [("Ann", "born 1 Mar 1810")])
  source(edit family, "B", "1901", [("Ann", "born 1 Oct 1811")])
  source(edit family, "C", "1902", [("Ann", each("died 1883 aged 72", "died 1811 aged 0"))])
  expect summary(family) == ["Ann/A Ann/B +0"]
}

test "the greatest age at death can have the greatest tolerance" {
  var family = Grid.new()
  source(edit family, "A", "1900", [("Ann", "died 0001 to 9999 aged 999")], 11_999)
  expect summary(family) == []
}

test "an age in a source whose own date is vague takes the most generous day" {
  var family = Grid.new()
  source(edit family, "A", "1851", [("Ann", "aged 40")])
  source(edit family, "B", "1900", [("Ann", "born 1 Dec 1811; died 1 Feb 1851")])
  expect summary(family) == []
}
