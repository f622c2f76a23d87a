import ./phrases

fn period(text: Str) -> Period { phrases.read_period(phrases.words(text)) }

const forty = Ages { at_least: 480, under: 492 }

fn limits(clue: Clue, dated: Str, tolerance: Months = 0) -> Text {
  reading = Reading { dated: period(dated), tolerance }
  "{clue.range(reading, Delays {}, :birth).text()} / {clue.range(reading, Delays {}, :death).text()}"
}

test "an age limits the birth, and shows that the person was still alive" {
  expect limits(:aged(forty), "30 Mar 1851")
    == "31 Mar 1810 to 30 Mar 1811 / on or after 30 Mar 1851"
  expect limits(:aged(forty), "1851") == "2 Jan 1810 to 31 Dec 1811 / on or after 1 Jan 1851"
}

test "a tolerance widens an age, but nobody is listed before they're born" {
  expect limits(:aged(forty), "30 Mar 1851", 24).starts_with("31 Mar 1808 to 30 Mar 1813")
  expect limits(:aged(Ages { under: 12 }), "30 Mar 1851", 24)
    .starts_with("31 Mar 1848 to 30 Mar 1851")
}

test "a tolerance widens a stated date, and not the document's own" {
  expect limits(:born(period("Feb 1811").range()), "1851", 1)
    == "1 Jan 1811 to 31 Mar 1811 / at any time"
  expect limits(:deceased, "May 1851", 24) == "at any time / on or before 31 May 1851"
}

test "an age at death is counted from the death, and not from the document" {
  expect limits(:died_aged(period("3 May 1840"), forty), "1900")
    == "4 May 1799 to 3 May 1800 / 3 May 1840"
}
