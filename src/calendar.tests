import time

fn birthdays_text(age: Int, year: Int, month: Int, day: Int) -> Text {
  on = date(year, month, day) else return "no such day"
  range =
    birthdays(Ages { at_least: age * 12, under: age * 12 + 12 }, Period { first: on, last: on })
  range.text()
}

expect birthdays_text(40, 1851, 3, 30) == "31 Mar 1810 to 30 Mar 1811"
expect birthdays_text(0, 1851, 12, 31) == "1 Jan 1851 to 31 Dec 1851"
expect birthdays_text(1, 1, 6, 30) == "1 Jul 2 BC to 30 Jun 1 BC"

test "someone born on 29 February has her birthday on 1 March in other years" {
  expect birthdays_text(21, 1825, 2, 28) == "1 Mar 1803 to 28 Feb 1804"
  expect birthdays_text(20, 1825, 2, 28) == "29 Feb 1804 to 28 Feb 1805"
  expect birthdays_text(21, 1825, 3, 1) == "2 Mar 1803 to 1 Mar 1804"
  expect birthdays_text(4, 1904, 2, 29) == "1 Mar 1899 to 28 Feb 1900"
}

test "the days are those of the standard library's calendar, over a whole cycle of leap years" {
  for year in 1600..=2000 {
    for month in 0..=13 {
      for day in [0, 1, 28, 29, 30, 31, 32] {
        expect (date(year, month, day) is none) == (time.Date.of(year, month, day) is none)
      }
    }
  }
}
