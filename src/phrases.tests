import time

fn period(text: Str) -> Text {
  found = read_period(words(text)) catch _ { return "refused" }
  "{calendar.day_text(found.first)} - {calendar.day_text(found.last)}"
}

fn months(text: Str) -> Int? { read_length(words(text), :years)?.months }

test "a day can be written in several ways" {
  text = each("30 Mar 1851", "30th MARCH 1851", "March 30, 1851", "30 mar. 1851", "1851-03-30")
  expect period(text) == "30 Mar 1851 - 30 Mar 1851"
}

expect period("Feb 1852") == "1 Feb 1852 - 29 Feb 1852"
expect period("1851") == "1 Jan 1851 - 31 Dec 1851"
expect period(each("1850 to 1852", "1850-1852", "1850–1852")) == "1 Jan 1850 - 31 Dec 1852"
expect period("Sept 1850 to 2 May 1851") == "1 Sep 1850 - 2 May 1851"

test "a date that's impossible or ambiguous is refused" {
  impossible = ["", "29 Feb 1900", "31 Apr 1851", "1851-13-01", "0000", "1852 to 1850", "1851 to"]
  ambiguous = ["3/4/1851", "1810-11", "30 Mar 51", "3-4-1851", "Ju 1851", "about 1851"]
  for text in impossible { expect period(text) == "refused" }
  for text in ambiguous { expect period(text) == "refused" }
}

expect months(each("40", "forty", "Forty years", "40y")) == 480
expect months(each("twenty-one", "twenty one")) == 252
expect months(each("one hundred and two", "a hundred two")) == 1224
expect months(each("3 months", "3m", "three mos.")) == 3
expect months(each("2 years 3 months", "2y 3m", "2Y 3M")) == 27
expect months(each("23m", "twenty-three months")) == 23

test "a length that makes no sense is refused" {
  expect months(each("", "-1", "1810", "2.5", "twenty twelve", "3 months 2 years", "1y 12m", "y"))
    is none
}

test "a length reads back as it's written" (length: Months) {
  expect months(length_text(length)) == length
}

test "a period reads back as it's written" (one: time.Date, other: time.Date) {
  (start, end) = (min(one, other), max(one, other))
  if start.year == 0 { return }
  written = read_period(words("{start} to {end}"))
  expect read_period(words(period_text(written))) == written
}

test "a period is written as briefly as it can be" {
  text = each("1851", "Feb 1852", "28 Feb 1852", "1850 to 1852", "Jan 1851 to Mar 1851")
  expect period_text(read_period(words(text))) == text
}

test "no text makes a reader panic" (text: Text) {
  _ = period(text)
  _ = months(text)
}
