import ./assumptions { Assumptions, ParentAges }
import ./helpers { life, link, source }

test "each source narrows the ranges, and setting it aside widens them again" {
  var family = Grid.new()
  expect life(family, "Ann") == "at any time / at any time"

  source(edit family, "Census", "30 Mar 1851", [("Ann", "aged forty")])
  alone = life(family, "Ann")
  expect alone == "31 Mar 1810 to 30 Mar 1811 / 30 Mar 1851 to 30 Mar 1921"

  source(edit family, "Will", "1 Jun 1860", [("Ann", "deceased; born 1811")])
  expect life(family, "Ann") == "1 Jan 1811 to 30 Mar 1811 / 30 Mar 1851 to 1 Jun 1860"

  family.set_aside(1, true)
  expect life(family, "Ann") == alone
}

test "a child's birth limits both parents, and a father may die before it" {
  var family = Grid.new()
  link(edit family, "Bo", :mother, "Ann")
  link(edit family, "Bo", :father, "Tom")
  source(edit family, "Baptism", "1840", [("Bo", "born 2 May 1840")])
  expect life(family, "Ann") == "2 May 1790 to 2 May 1826 / 2 May 1840 to 2 May 1936"
  expect life(family, "Tom") == "2 May 1760 to 2 May 1826 / 2 Jul 1839 to 2 May 1936"

  family.assume(Assumptions { mother: ParentAges { youngest: 20, oldest: 40 }, longest_life: 90 })
  expect life(family, "Ann") == "2 May 1800 to 2 May 1820 / 2 May 1840 to 2 May 1910"
}

test "limits pass from one child to another, through their mother" {
  var family = Grid.new()
  link(edit family, "Bo", :mother, "Ann")
  link(edit family, "Cy", :mother, "Ann")
  source(edit family, "Bible", "1900", [("Bo", "born 2 May 1840"), ("Ann", "died 9 Jun 1845")])
  expect life(family, "Cy").starts_with("2 May 1804 to 9 Jun 1845")
}

test "a contradiction leaves the rest of the family with ranges that setting it aside only widens" {
  var family = Grid.new()
  link(edit family, "Bo", :mother, "Ann")
  source(edit family, "Bible", "1900", [("Ann", "born 1 Jan 1810")])
  source(edit family, "Letter", "1901", [("Ann", "born 1 Jan 1815")])
  expect life(family, "Ann").starts_with("no day fits")
  expect life(family, "Bo").starts_with("1 Jan 1829 to 1 Jan 1860")

  family.set_aside(1, true)
  expect life(family, "Bo").starts_with("1 Jan 1824 to 1 Jan 1860")
}

test "links that form an impossible loop carry nothing" {
  var family = Grid.new()
  link(edit family, "Bo", :mother, "Ann")
  link(edit family, "Ann", :father, "Bo")
  source(edit family, "Bible", "1900", [("Ann", "born 1810")])
  expect life(family, "Bo") == "at any time / at any time"
}

test "a parent who has only one possible age has a child on that birthday, even a missing one" {
  var family = Grid.new()
  link(edit family, "Bo", :mother, "Ann")
  family.assume(Assumptions { mother: ParentAges { youngest: 25, oldest: 25 } })
  source(edit family, "Bible", "1900", [("Ann", "born 29 Feb 1804")])
  expect life(family, "Ann") == "29 Feb 1804 / 1 Mar 1829 to 1 Mar 1914"
  expect life(family, "Bo") == "1 Mar 1829 / 1 Mar 1829 to 1 Mar 1939"
}
