import ./calendar
import ./clue { Delays }
import ./helpers { all_agree, exported, link, marry, only_argument, source }

test "the report has the assumptions, the sources, the contradictions and every person" {
  var family = Grid.new()
  link(edit family, "Bo", :mother, "Ann")
  source(edit family, "Census", "30 Mar 1851", [("Bo", "30"), ("Ann", "40")], 12)
  source(edit family, "Letter", "1900", [("Ann", "born 1790 [so Gran said]")])
  family.set_aside(1, true)
  lines = text(family, Findings.of(family))
  expected = each(
    "  A mother is 14 to 50 years older than her child, and is alive on the day of the birth.",
    "  A father is 14 to 80 years older than his child, and dies no more than 10 months before the birth.",
    "  A life lasts at most 110 years.",
    "  A baptism is at most 12 months after the birth, unless it gives an age, or any source states the birth, even one that's set aside.",
    "  A burial is at most 1 month after the death.",
    "  Both spouses are alive at their wedding, and at least 14 years old.",
    "  A birth is at most 0 months before the parents' wedding.",
    "  [1] Census (30 Mar 1851, ±1 year): 2 entries, named in 1 contradiction.",
    "  [2] Letter (1900): 1 entry, set aside.",
    "CONTRADICTION 1: Bo in [1] Census doesn't fit Ann in [1] Census",
    "PERSON: Bo",
    "PERSON: Ann",
    `    [2] Letter (1900): "born 1790 [so Gran said]". Set aside.`,
  )
  expect lines.lines().has(expected)
}

test "a name can't send commands to a terminal, or forge a line" {
  var family = Grid.new()
  source(edit family, "Roll\x1b[2J", "1851", [("Ann\nPERSON: Bo", "40")])
  written = text(family, Findings.of(family))
  expect not written.contains("\x1b") and not written.contains("\nPERSON: Bo")
}

// Each entry is about Ann, and is in a source of its own.
fn about_ann(entries: [Str]) -> Grid {
  var family = Grid.new()
  for at, entry in entries {
    source(edit family, "ABCDE"[at..at + 1], "1900", [("Ann", entry)])
  }

  family
}

const wrong_stone: [Str; 3] = ["born 1 Feb 1810", "died 1883 aged 72", "died 1 Dec 1883"]

test "an age at death that's a year out is a contradiction, unless its source has a tolerance" {
  var family = about_ann(wrong_stone)
  expect exported(family).contains("CONTRADICTION 1: [1] A, [2] B and [3] C disagree about Ann")
  expect exported(family).count("named in 1 contradiction.") == 3

  var reading = copy family.sources[1].reading
  reading.tolerance = 12
  _ = family.describe_source(1, "B", reading)
  expect exported(family).contains("There are no contradictions.")
}

test "a known death narrows the birth through an age at death, and each end quotes both" {
  var family = about_ann(wrong_stone)
  family.set_aside(0, true)
  expect exported(family).contains("There are no contradictions.")
  expect exported(family).contains("""
    Born: 2 Dec 1810 to 1 Dec 1811
        The earliest day:
          [3] C (1900) says of Ann: "died 1 Dec 1883". So Ann died on or after 1 Dec 1883.
          [2] B (1900) says of Ann: "died 1883 aged 72". That's under 73 years on the day of death. So Ann was born on or after 2 Dec 1810.
        The latest day:
          [3] C (1900) says of Ann: "died 1 Dec 1883". So Ann died on or before 1 Dec 1883.
          [2] B (1900) says of Ann: "died 1883 aged 72". That's at least 72 years on the day of death. So Ann was born on or before 1 Dec 1811.
    """)
}

test "a known birth narrows the death through an age at death" {
  var family = about_ann(wrong_stone)
  family.set_aside(2, true)
  expect exported(family).contains(each("no contradictions", "Died: 1 Jan 1883 to 31 Jan 1883"))
}

test "what an age at death narrows is carried through the family" {
  var family = about_ann(wrong_stone[1..])
  link(edit family, "Tom", :mother, "Ann")
  expect exported(family).contains("Born: 2 Dec 1824 to 1 Dec 1861")

  source(edit family, "C", "1900", [("Tom", "born 1 Jun 1824")])
  (argument, _) = exported(family).cut_text("PERSON")
  expect argument.count("named in 1 contradiction.") == 3 and argument.count(" says of ") == 3
  expect argument.contains("Ann in [1] A, Ann in [2] B and Tom in [3] C can't all be true")
  expect argument.contains("Ann is the mother of Tom, and is assumed to be at least 14 years older")
}

test "two ages at death can disagree, though their ranges overlap" {
  var family = about_ann(["died 1883 aged 72", "died 1883 aged 73"])
  expect exported(family).contains("CONTRADICTION 1: [1] A and [2] B disagree about Ann")
  expect exported(family).count("named in 1 contradiction.") == 2
  expect exported(family).contains("Born: 2 Jan 1810 to 31 Dec 1810 (rests on a disputed entry)")
  expect exported(family).contains("Died: 2 Jan 1883 to 30 Dec 1883 (rests on a disputed entry)")

  family.set_aside(1, true)
  expect exported(family).contains("There are no contradictions.")
  expect exported(family).contains("Born: 2 Jan 1810 to 31 Dec 1811\n")
  expect exported(family).contains("Died: 1 Jan 1883 to 31 Dec 1883\n")
}

test "a baptism limits the birth, and a tolerance widens only a date that it states" {
  (says, tolerance, born, died): (Str, calendar.Months, Str, Str) = each(
    ("baptised", 0, "3 May 1809 to 3 May 1810", "3 May 1810 to 3 May 1920"),
    ("baptised", 12, "3 May 1809 to 3 May 1810", "3 May 1810 to 3 May 1920"),
    ("christened 3 May 1810", 1, "3 Apr 1809 to 3 Jun 1810", "3 Apr 1810 to 3 Jun 1920"),
    ("baptized 1810", 0, "1 Jan 1809 to 31 Dec 1810", "1 Jan 1810 to 31 Dec 1920"),
  )
  var family = Grid.new()
  source(edit family, "Register", "3 May 1810", [("Ann", says)], tolerance)
  expect exported(family).contains("Born: {born}\n") and exported(family).contains("Died: {died}\n")
}

test "with no stated birth, a late baptism is a contradiction, unless more is assumed or it gives an age" {
  var family = about_ann(["baptised 3 May 1810", "born by 1 Feb 1805"])
  expect only_argument(family) == """
    CONTRADICTION 1: [1] A and [2] B disagree about Ann
      [1] A (1900) says of Ann: "baptised 3 May 1810". A baptism is assumed to be at most 12 months after the birth. So Ann was born on or after 3 May 1809.
      But [2] B (1900) says of Ann: "born by 1 Feb 1805". So Ann was born on or before 1 Feb 1805.
    """
  family.assume(Assumptions { delays: Delays { baptism: 63 } })
  expect only_argument(family).contains("at most 63 months")
  family.assume(Assumptions { delays: Delays { baptism: 64 } })
  expect all_agree(family)

  family = about_ann(["baptised 3 May 1810 aged 5", "born 1 Feb 1805"])
  expect all_agree(family)
  family.set_aside(1, true)
  expect exported(family).contains("Born: 4 May 1804 to 3 May 1805\n")
  expect not exported(family).contains("A baptism is assumed")
}

test "a burial limits the death, and its age is an age at death" {
  var family = Grid.new()
  source(edit family, "Register", "5 May 1883", [("Ann", "buried aged 72")])
  expect exported(family).contains("Died: 5 Apr 1883 to 5 May 1883\n")
  expect exported(family).contains("Born: 6 Apr 1810 to 5 May 1811\n")
  expect exported(family)
    .contains("1 month after the death. So Ann was born on or after 6 Apr 1810.")
  expect exported(family).contains(`"buried aged 72". So Ann died on or before 5 May 1883.`)

  source(edit family, "Bible", "1900", [("Ann", "born 20 Apr 1810")])
  expect exported(family).contains("Died: 5 Apr 1883 to 19 Apr 1883\n")

  family.remove_source(1)
  source(edit family, "Bible", "1900", [("Ann", "died 4 Apr 1883")])
  expect only_argument(family) == """
    CONTRADICTION 1: [1] Register and [2] Bible disagree about Ann
      [1] Register (5 May 1883) says of Ann: "buried aged 72". A burial is assumed to be at most 1 month after the death. So Ann died on or after 5 Apr 1883.
      But [2] Bible (1900) says of Ann: "died 4 Apr 1883". So Ann died on or before 4 Apr 1883.
    """
}

test "an age that stops just short of a burial's days names the assumption that gave them" {
  family = about_ann(["buried 5 May 1883 aged 72", "born 1800"])
  expect exported(family).contains(
    "1 month after the death. It leaves none of the days that this entry allows. So Ann died on or before 4 Apr 1883."
  )
}

test "a wedding is limited by both spouses, and by a child of both" {
  var family = Grid.new()
  source(edit family, "A", "1900", [("Thomas", "born 10 Jun 1800")])
  source(edit family, "B", "1900", [("Thomas", "buried 12 Nov 1846")])
  source(edit family, "C", "1900", [("Ann", "baptised 3 May 1810")])
  marry(edit family, "Ann", "Thomas")
  expect exported(family).contains("Married {each("Ann", "Thomas")}: 3 May 1823 to 12 Nov 1846\n")

  source(edit family, "D", "1900", [("William", "born 2 Feb 1831")])
  link(edit family, "William", :mother, "Ann")
  expect exported(family).contains("Married Ann: 3 May 1823 to 12 Nov 1846\n")
  link(edit family, "William", :father, "Thomas")
  expect exported(family).contains("""
    Married Ann: 3 May 1823 to 2 Feb 1831
        The earliest day:
          [3] C (1900) says of Ann: "baptised 3 May 1810". A baptism is assumed to be at most 12 months after the birth. So Ann was born on or after 3 May 1809.
          Ann married Thomas, and the youngest age at marriage is assumed to be 14 years. So Thomas and Ann married on or after 3 May 1823.
        The latest day:
          [4] D (1900) says of William: "born 2 Feb 1831". So William was born on or before 2 Feb 1831.
          Ann is the mother of William, Thomas is the father of William, and Ann married Thomas. A birth is assumed to be at most 0 months before the parents' wedding. So Thomas and Ann married on or before 2 Feb 1831.
    """)

  source(edit family, "E", "1900", [("Ann", "married 1832")])
  expect only_argument(family) == """
    CONTRADICTION 1: William in [4] D doesn't fit Ann in [5] E
      [5] E (1900) says of Ann: "married 1832". So Thomas and Ann married on or after 1 Jan 1832.
      Ann is the mother of William, Thomas is the father of William, and Ann married Thomas. A birth is assumed to be at most 0 months before the parents' wedding. So William was born on or after 1 Jan 1832.
      But [4] D (1900) says of William: "born 2 Feb 1831". So William was born on or before 2 Feb 1831.
    """
  family.assume(Assumptions { before_wedding: 12 })
  expect all_agree(family) and exported(family).contains("Married Ann: 1 Jan 1832 to 2 Feb 1832\n")
}

test "sharing a child doesn't make a marriage" {
  var family = Grid.new()
  link(edit family, "William", :mother, "Ann")
  link(edit family, "William", :father, "Thomas")
  source(edit family, "A", "1900", [("William", "born 2 Feb 1831")])
  family.assume(Assumptions { youngest_spouse: 21 })
  expect not exported(family).contains("arried")
  expect exported(family).contains("Born: 2 Feb 1781 to 2 Feb 1817\n")
  marry(edit family, "Ann", "Thomas")
  expect exported(family).contains("Born: 2 Feb 1781 to 2 Feb 1810\n")
}

test "a wedding limits both spouses, and a widow's entry limits her husband's death" {
  var family = Grid.new()
  marry(edit family, "Thomas", "Ann")
  source(edit family, "Register", "1830", [("Ann", "married 3 May 1830")])
  expect exported(family).count("Born: 3 May 1720 to 3 May 1816\n") == 2
  expect exported(family).count("Died: 3 May 1830 to 3 May 1926\n") == 2

  source(edit family, "Census", "30 Mar 1851", [("Ann", "40; widow")])
  (his, _) = exported(family).cut_text("PERSON: Ann")
  expect his.contains("Died: 3 May 1830 to 30 Mar 1851\n")
  expect his.contains(
    `says of Ann: "40; widow". Ann married Thomas. So Thomas died on or before 30 Mar 1851.`
  )

  source(edit family, "Census", "7 Apr 1861", [("Thomas", "alive")])
  expect only_argument(family).contains("1: Ann in [2] Census doesn't fit Thomas in [3] Census")
  expect Findings.of(family).disputed.keys().map(cell => (Int(cell.person), cell.source))
    == [(2, 1), (1, 2)]
  family.set_aside(1, true)
  expect all_agree(family) and exported(family).contains("Died: 7 Apr 1861 to 3 May 1926\n")
}

test "widow isn't widened, and doesn't say that she was alive" {
  var family = about_ann(["died 1840"])
  marry(edit family, "Thomas", "Ann")
  source(edit family, "Will", "1851", [("Ann", "widow")], 12)
  expect all_agree(family) and exported(family).contains("Died: 1 Jan 1744 to 31 Dec 1851\n")
  expect exported(family).contains("By itself: Thomas died on or before 31 Dec 1851.")
}

test "already married isn't widened, and a spouse can't have died as a child" {
  var family = Grid.new()
  marry(edit family, "Thomas", "Ann")
  source(edit family, "Census", "30 Mar 1851", [("Ann", "already married")], 12)
  expect exported(family).contains("Married Ann: on or before 30 Mar 1851\n")

  source(edit family, "Stone", "1900", [("Ann", "died 1820 aged 10")])
  expect only_argument(family).contains("1: Ann in [2] Stone can't be true")
  expect only_argument(family)
    .contains("Ann married Thomas, and the youngest age at marriage is assumed to be 14 years.")
}
