// Days of the Gregorian calendar, and the birthdays that an age allows.
//
// Ages count calendar months and not days, so every month has 31 *slots* here, of which the last
// few may hold no day. "The same date n months later" is then just 31 * n slots on.

pub const slots_per_month = 31

const month_names: [Str; 12] = [
  "Jan", "Feb", "Mar", "Apr", "May", "Jun", "Jul", "Aug", "Sep", "Oct", "Nov", "Dec",
]

// A length of time that the user has given. It's under a thousand years, so that a year such as
// 1810 can't be taken for an age.
pub type Months = Int where 0 <= it < 12_000

// Such a length either way, or an age and a tolerance together.
pub type SignedMonths = Int where -24_000 < it < 24_000
pub type Years = Int where 0 <= it <= 999

// A slot that holds a real day. Slot 0 is 1 January of the year before AD 1.
pub type Day = Int where is_day(it)

// Months are counted from that January too.
fn month_length(month: Int) -> Int {
  claim 28 <= result <= 31

  year = month.floor_div(12)
  is_leap_year = year % 4 == 0 and (year % 100 != 0 or year % 400 == 0)
  match month.floor_mod(12) + 1 {
    2 => if is_leap_year { 29 } else { 28 }
    4 | 6 | 9 | 11 => 30
    else => 31
  }
}

pub fn is_day(slot: Int) -> Bool {
  slot.floor_mod(slots_per_month) < month_length(slot.floor_div(slots_per_month))
}

pub fn year_of(day: Day) -> Int { day.floor_div(slots_per_month).floor_div(12) }
pub fn month_of(day: Day) -> Int { day.floor_div(slots_per_month).floor_mod(12) + 1 }
pub fn day_of_month(day: Day) -> Int { day.floor_mod(slots_per_month) + 1 }

// Returns none if there's no such day.
pub fn date(year: Int, month: Int, day: Int) -> Day? {
  claim if result is some(found) {
    year_of(found) == year and month_of(found) == month and day_of_month(found) == day
  }

  if not (1 <= month <= 12 and 1 <= day <= slots_per_month) { return none }
  Day.of((year * 12 + month - 1) * slots_per_month + day - 1)
}

pub fn first_day_from(slot: Int) -> Day {
  claim every day: Day { (day >= result) == (day >= slot) }

  if is_day(slot) { slot } else { (slot.floor_div(slots_per_month) + 1) * slots_per_month }
}

pub fn last_day_until(slot: Int) -> Day {
  claim every day: Day { (day <= result) == (day <= slot) }

  month = slot.floor_div(slots_per_month)
  min(slot, month * slots_per_month + month_length(month) - 1)
}

pub spec fn day_after(day: Day) -> Int {
  month = day.floor_div(slots_per_month)
  if day_of_month(day) < month_length(month) { day + 1 } else { (month + 1) * slots_per_month }
}

// Carried limits can reach back before AD 1.
pub fn year_text(day: Day) -> Text {
  year = year_of(day)
  if year >= 1 { year.zero_pad(4) } else { "{1 - year} BC" }
}

pub fn month_text(day: Day) -> Text { "{month_names[month_of(day) - 1]} {year_text(day)}" }
pub fn day_text(day: Day) -> Text { "{day_of_month(day)} {month_text(day)}" }

// A date as precisely as it's known: one day, a month, a year or a span of those.
pub data Period { first: Day, last: Day } where first <= last

// The days on which something can have happened. Both ends count, and none means no limit. If the
// ends have crossed, no day fits.
pub data Range { earliest: Day? = none, latest: Day? = none }

pub spec fn Range.has(self, day: Day) -> Bool {
  (if @earliest is some(earliest) { earliest <= day })
    and (if @latest is some(latest) { day <= latest })
}

pub fn Range.is_empty(self) -> Bool {
  @earliest is some(earliest) and @latest is some(latest) and earliest > latest
}

pub fn Range.text(self) -> Text {
  match (@earliest, @latest) {
    (none, none) => "at any time"
    (some(earliest), none) => "on or after {day_text(earliest)}"
    (none, some(latest)) => "on or before {day_text(latest)}"
    (some(earliest), some(latest)) if earliest == latest => day_text(earliest)
    (some(earliest), some(latest)) if earliest < latest =>
      "{day_text(earliest)} to {day_text(latest)}"
    (some(earliest), some(latest)) =>
      "no day fits: not before {day_text(earliest)}, yet not after {day_text(latest)}"
  }
}

pub fn Period.range(self) -> Range { Range { earliest: @first, latest: @last } }

// Ages in completed months, so "aged 40" is at least 480 and under 492.
pub data Ages { at_least: Int = 0, under: Int? = none }

pub spec fn Ages.has(self, months: Int) -> Bool {
  @at_least <= months and (if @under is some(under) { months < under })
}

// How people count an age: a month is complete when its day comes round again.
pub spec fn months_old(born: Day, on: Day) -> Int {
  months = (year_of(on) - year_of(born)) * 12 + month_of(on) - month_of(born)
  if day_of_month(on) < day_of_month(born) { months - 1 } else { months }
}

pub spec fn years_old(born: Day, on: Day) -> Int {
  has_had_birthday = month_of(on) > month_of(born)
    or (month_of(on) == month_of(born) and day_of_month(on) >= day_of_month(born))
  year_of(on) - year_of(born) - if has_had_birthday { 0 } else { 1 }
}

// The end may be the very day on which those months are complete, but no later.
pub spec fn is_at_most_after(start: Day, end: Day, months: Int) -> Bool {
  due = start + months * slots_per_month
  month = due.floor_div(slots_per_month)
  is_missing = due.floor_mod(slots_per_month) >= month_length(month)
  end <= if is_missing { (month + 1) * slots_per_month } else { due }
}

// Returns the first day that the end is at most those months after.
pub fn earliest_start(end: Day, months: Int) -> Day {
  claim every start: Day { (start >= result) == is_at_most_after(start, end, months) }

  // The months weren't yet complete on the day before the end.
  first_day_from(last_day_until(end - 1) - months * slots_per_month + 1)
}

// Returns when a person was born who had one of these ages on some day of the period.
pub fn birthdays(ages: Ages, period: Period) -> Range {
  claim every born: Day, on: Day {
    if period.first <= on <= period.last and ages.has(months_old(born, on)) { result.has(born) }
  }

  // On a known day, it holds no other birthday.
  claim every born: Day {
    if period.first == period.last and result.has(born) { ages.has(months_old(born, period.first)) }
  }

  Range {
    earliest: ages.under.map(under => first_day_from(period.first - under * slots_per_month + 1)),
    latest: last_day_until(period.last - ages.at_least * slots_per_month),
  }
}

pub proof fn an_age_in_years_is_exact(age: Years, on: Day, born: Day) {
  claim birthdays(Ages { at_least: age * 12, under: age * 12 + 12 }, Period { first: on, last: on })
      .has(born)
    == (years_old(born, on) == age)
}

// A limit in months ends on the very day that an age of those months is reached.
pub proof fn a_limit_runs_to_the_birthday(start: Day, end: Day, months: Months) {
  claim is_at_most_after(start, end, months) == every day: Day {
    if day < end { months_old(start, day) < months }
  }

  if not is_at_most_after(start, end, months) {
    birthday = first_day_from(start + months * slots_per_month)
    prove birthday < end and months_old(start, birthday) >= months
  }
}
