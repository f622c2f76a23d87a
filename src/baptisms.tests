import ./calendar { Months }
import ./helpers { all_agree, exported, life, link, only_argument, source }

// Ann is in a register of 3 May 1810, and each other entry is in a Bible of its own.
fn baptised_ann(others: [Str], baptism: Str = "baptised", tolerance: Months = 0) -> Grid {
  var family = Grid.new()
  source(edit family, "Register", "3 May 1810", [("Ann", baptism)])
  for text in others {
    source(edit family, "Bible", "1830", [("Ann", text)], tolerance)
  }

  family
}

fn undisputed_life(family: Grid, name: Str = "Ann") -> Text {
  expect all_agree(family)
  life(family, name)
}

test "a stated birth excuses a late baptism, even from the baptism's own cell" {
  expect undisputed_life(baptised_ann(["born 1 Feb 1805"]))
    == "1 Feb 1805 / 3 May 1810 to 1 Feb 1915"
  expect undisputed_life(baptised_ann([], "baptised; born 1 Feb 1805"))
    == "1 Feb 1805 / 3 May 1810 to 1 Feb 1915"
}

test "an excused baptism is listed without the assumed time, and cites the leftmost stated birth" {
  var family = baptised_ann(["born 1 Feb 1805"])
  expect exported(family).contains("""
    [1] Register (3 May 1810): "baptised".
          By itself: born on or before 3 May 1810; died on or after 3 May 1810.
          The assumed time to a baptism isn't applied, since [2] Bible (1830) states the birth.
        [2] Bible
    """)
  expect not exported(family).contains("A baptism is assumed")

  source(edit family, "Letter", "1807", [("Ann", "born 1805")])
  source(edit family, "Will", "1806", [("Ann", "born by 1806")])
  expect exported(family).contains("since [2] Letter (1807) states the birth.")
}

test "an excuse and an assumed time are listed in the order of their clues" {
  var family = Grid.new()
  says = "born 1 Feb 1805; baptised 3 May 1810; buried 5 May 1883"
  source(edit family, "Bible", "1900", [("Ann", says)])
  expect undisputed_life(family) == "1 Feb 1805 / 5 Apr 1883 to 5 May 1883"
  expect exported(family).contains("""
    The assumed time to a baptism isn't applied, since [1] Bible (1900) states the birth.
          A burial is assumed to be at most 1 month after the death.
    """)
}

test "a month, a year or a span is a stated birth, with any tolerance" {
  (says, tolerance, born): (Str, Months, Str) = each(
    ("born Feb 1805", 0, "1 Feb 1805 to 28 Feb 1805"),
    ("born 1809", 0, "1 Jan 1809 to 31 Dec 1809"),
    ("born 1805", 12, "1 Jan 1804 to 31 Dec 1806"),
    ("born 1808 to 1811", 0, "1 Jan 1808 to 3 May 1810"),
  )
  expect undisputed_life(baptised_ann([says], tolerance: tolerance)).starts_with("{born} / ")
}

test "an excused baptism still rules out a later birth and an earlier death" {
  expect only_argument(baptised_ann(["born 4 May 1810"])) == """
    CONTRADICTION 1: [1] Register and [2] Bible disagree about Ann
      [2] Bible (1830) says of Ann: "born 4 May 1810". So Ann was born on or after 4 May 1810.
      But [1] Register (3 May 1810) says of Ann: "baptised". So Ann was born on or before 3 May 1810.
    """
  expect only_argument(baptised_ann(["born 1 Feb 1805", "died 1808"])) == """
    CONTRADICTION 1: [1] Register and [3] Bible disagree about Ann
      [1] Register (3 May 1810) says of Ann: "baptised". So Ann died on or after 3 May 1810.
      But [3] Bible (1830) says of Ann: "died 1808". So Ann died on or before 31 Dec 1808.
    """
  expect undisputed_life(baptised_ann(["born 3 May 1810", "died 3 May 1810"]))
    == "3 May 1810 / 3 May 1810"
}

test "before, after and by don't state a birth" {
  says = each("born after 1800", "born by 1811", "born after 1800; born before 1812", "[born 1805]")
  expect undisputed_life(baptised_ann([says])).starts_with("3 May 1809 to 3 May 1810 / ")
  expect only_argument(baptised_ann(["born before 1806"]))
    .contains(each("[1] Register and [2] Bible disagree", "at most 12 months after the birth"))
}

test "an age doesn't state a birth, but stops disagreeing once one is stated" {
  var family = baptised_ann([])
  source(edit family, "Census", "30 Mar 1851", [("Ann", "46")])
  expect only_argument(family)
    .contains(each("[1] Register and [2] Census disagree", "at most 12 months after the birth"))

  source(edit family, "Bible", "1830", [("Ann", "born 1 Feb 1805")])
  expect undisputed_life(family) == "1 Feb 1805 / 30 Mar 1851 to 1 Feb 1915"
}

test "a stated birth doesn't excuse an age at a baptism, or a late burial" {
  aged = baptised_ann(["born 1 Feb 1805"], "baptised aged 3")
  expect only_argument(aged).contains("[1] Register and [2] Bible disagree")
  buried = baptised_ann(["born 1 Feb 1805", "died 1808"], "buried")
  expect only_argument(buried).contains("A burial is assumed to be at most 1 month after")
  expect not (exported(aged) + exported(buried)).contains("isn't applied")
}

test "a brother's baptism isn't excused, and both births limit their mother" {
  var family = Grid.new()
  source(edit family, "Register", "3 May 1810", [("Ann", "baptised"), ("John", "baptised")])
  source(edit family, "Bible", "1830", [("Ann", "born 1 Feb 1805")])
  for child in ["Ann", "John"] { link(edit family, child, :mother, "Mary") }
  expect undisputed_life(family, "John").starts_with("3 May 1809 to 3 May 1810 / ")
  expect undisputed_life(family, "Mary") == "3 May 1759 to 1 Feb 1791 / 3 May 1809 to 1 Feb 1901"
  expect exported(family).count("isn't applied") == 1
}

test "setting a stated birth aside doesn't bring the assumed time back" {
  var family = baptised_ann(["born 1 Feb 1805"])
  family.set_aside(1, true)
  expect undisputed_life(family) == "3 May 1700 to 3 May 1810 / 3 May 1810 to 3 May 1920"
  expect exported(family).contains("[2] Bible (1830) states the birth, even though it's set aside.")

  family.remove_source(1)
  expect undisputed_life(family).starts_with("3 May 1809 to 3 May 1810 / ")
}
