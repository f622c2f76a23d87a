// What a document can say about a person, and the limits that follow from it.
import ./calendar {
  Ages, Day, Months, Period, Range, is_at_most_after, months_old, slots_per_month,
}

pub type Milestone = birth | death

pub type Clue =
  | aged(Ages)  // alive on the document's date, at one of these ages
  | deceased    // dead by the document's date
  | born(Range)
  | died(Range)
  | died_aged(Period, Ages)
  // With no date, these two are on the document's.
  | baptised(Period?, Ages?)  // the age is on that day
  | buried(Period?, Ages?)    // the age is at death

// How to take a source: when it was written, and how far off its ages and dates may be.
pub data Reading { dated: Period, tolerance: Months }

// The longest that the user assumes from a birth to its baptism, and from a death to its burial.
pub data Delays { baptism: Months = 12, burial: Months = 1 }

// When someone really was born and died.
pub data Life { birth: Day, death: Day }

pub spec fn Life.day(self, milestone: Milestone) -> Day {
  match milestone {
    :birth => @birth
    :death => @death
  }
}

spec fn is_about_aged(born: Day, on: Day, ages: Ages, tolerance: Int) -> Bool {
  age = months_old(born, on)
  age >= 0
    and age + tolerance >= ages.at_least
    and (if ages.under is some(under) { age - tolerance < under })
}

// The late end is measured from the following day, so that "February, give or take a month" lasts
// to the end of March.
spec fn is_near(day: Day, range: Range, tolerance: Int) -> Bool {
  leeway = tolerance * slots_per_month
  (if range.earliest is some(earliest) { day + leeway >= earliest })
    and (if range.latest is some(latest) { day - leeway < calendar.day_after(latest) })
}

spec fn Reading.allows(self, stated: Period?, day: Day) -> Bool {
  match stated {
    some(period) => is_near(day, period.range(), @tolerance)
    none => @dated.first <= day <= @dated.last
  }
}

// What it means for a clue to be true. Every range and contradiction is judged against this.
pub spec fn Clue.is_true(self, reading: Reading, delays: Delays, life: Life) -> Bool {
  tolerance = reading.tolerance
  match self {
    :aged(ages) => any on: Day {
      reading.dated.first <= on <= reading.dated.last
        and on <= life.death
        and is_about_aged(life.birth, on, ages, tolerance)
    }
    :deceased => life.death <= reading.dated.last
    :born(range) => is_near(life.birth, range, tolerance)
    :died(range) => is_near(life.death, range, tolerance)
    :died_aged(period, ages) => is_near(life.death, period.range(), tolerance)
      and is_about_aged(life.birth, life.death, ages, tolerance)
    :baptised(stated, age) => any on: Day {
      reading.allows(stated, on) and life.birth <= on <= life.death and match age {
        some(ages) => is_about_aged(life.birth, on, ages, tolerance)
        none => is_at_most_after(life.birth, on, delays.baptism)
      }
    }
    :buried(stated, age) => any on: Day {
      reading.allows(stated, on)
        and life.death <= on
        and is_at_most_after(life.death, on, delays.burial)
        and (if age is some(ages) { is_about_aged(life.birth, life.death, ages, tolerance) })
    }
  }
}

// `born before`, `born after` and `born by` leave an end open.
pub fn Clue.is_stated_birth(self) -> Bool {
  self is :born(Range { earliest: some(_), latest: some(_) })
}

// Returns how to take the clue for someone who has a stated birth. A baptism that gives no age may
// then be at any age.
pub fn Clue.excused(self) -> Clue {
  claim if self is not :baptised(_, none) { result == self }

  // It says just that the person was alive that day.
  claim every reading: Reading, delays: Delays, life: Life {
    if self is :baptised(stated, none) {
      result.is_true(reading, delays, life) == any on: Day {
        reading.allows(stated, on) and life.birth <= on <= life.death
      }
    }
  }

  if self is :baptised(stated, none) { :baptised(stated, Ages {}) } else { self }
}

// It doesn't give an age on a day that's in doubt, which would tie the birth to the death. A
// baptism always gives an age, or else assumes one.
pub fn Clue.is_definite(self, reading: Reading, delays: Delays) -> Bool {
  match self {
    :aged(_) => reading.is_one_day(none)
    :died_aged(period, _) => reading.is_one_day(period)
    :baptised(stated, _) => reading.is_one_day(stated)
    :buried(stated, some(_)) => reading.is_one_day(stated) and delays.burial == 0
    :deceased | :born(_) | :died(_) | :buried(_, none) => true
  }
}

fn Reading.is_one_day(self, stated: Period?) -> Bool {
  match stated {
    some(period) => period.first == period.last and @tolerance == 0
    none => @dated.first == @dated.last
  }
}

fn widened_ages(ages: Ages, tolerance: Months) -> Ages {
  Ages {
    at_least: max(ages.at_least - tolerance, 0),
    under: ages.under.map(under => under + tolerance),
  }
}

fn widened_start(first: Day, tolerance: Months) -> Day {
  calendar.first_day_from(first - tolerance * slots_per_month)
}

fn widened_end(last: Day, tolerance: Months) -> Day {
  calendar.last_day_until(calendar.first_day_from(last + 1) + tolerance * slots_per_month - 1)
}

fn widened_range(range: Range, tolerance: Months) -> Range {
  Range {
    earliest: range.earliest.map(day => widened_start(day, tolerance)),
    latest: range.latest.map(day => widened_end(day, tolerance)),
  }
}

fn widened_period(period: Period, tolerance: Months) -> Period {
  Period {
    first: widened_start(period.first, tolerance),
    last: widened_end(period.last, tolerance),
  }
}

// A tolerance widens a date that's stated, and not the document's own.
fn Reading.days(self, stated: Period?) -> Period {
  claim every day: Day { (result.first <= day <= result.last) == @allows(stated, day) }

  widened_period(stated else return @dated, @tolerance)
}

// Returns the days that are in the period, or at most those months before it.
fn leading_up_to(period: Period, months: Months) -> Period {
  Period { first: calendar.earliest_start(period.first, months), last: period.last }
}

// Returns when the birth or the death can have been, going by this clue alone.
pub fn Clue.range(self, reading: Reading, delays: Delays, milestone: Milestone) -> Range {
  claim every life: Life {
    if @is_true(reading, delays, life) { result.has(life.day(milestone)) }
  }

  // For an age on a known day, each birthday in the range fits.
  claim every born: Day {
    on = reading.dated.first
    if self is :aged(ages) and milestone == :birth and on == reading.dated.last {
      result.has(born) == is_about_aged(born, on, ages, reading.tolerance)
    }
  }

  tolerance = reading.tolerance
  match (self, milestone) {
    (:aged(ages), :birth) => calendar.birthdays(widened_ages(ages, tolerance), reading.dated)
    (:aged(_), :death) => Range { earliest: reading.dated.first }
    (:deceased, :death) => Range { latest: reading.dated.last }
    (:born(range), :birth) | (:died(range), :death) => widened_range(range, tolerance)
    (:died_aged(period, ages), :birth) =>
      calendar.birthdays(widened_ages(ages, tolerance), widened_period(period, tolerance))
    (:died_aged(period, _), :death) => widened_range(period.range(), tolerance)
    (:baptised(stated, none), :birth) => leading_up_to(reading.days(stated), delays.baptism).range()
    (:baptised(stated, some(ages)), :birth) =>
      calendar.birthdays(widened_ages(ages, tolerance), reading.days(stated))
    (:baptised(stated, _), :death) => Range { earliest: reading.days(stated).first }
    (:buried(stated, some(ages)), :birth) => calendar.birthdays(
      widened_ages(ages, tolerance),
      leading_up_to(reading.days(stated), delays.burial),
    )
    (:buried(stated, _), :death) => leading_up_to(reading.days(stated), delays.burial).range()
    (:deceased | :died(_) | :buried(_, none), :birth) | (:born(_), :death) => Range {}
  }
}

// Says whether the earliest day that the clue gives rests on one of the delays.
pub fn Clue.uses_delay(self, milestone: Milestone) -> Bool {
  // No other end does, so the reasoning can't leave one unnamed.
  claim every reading: Reading, one: Delays, other: Delays {
    (range, other_range) = (@range(reading, one, milestone), @range(reading, other, milestone))
    range.latest == other_range.latest and (result or range.earliest == other_range.earliest)
  }

  (self, milestone) is (:baptised(_, none), :birth)
    | (:buried(_, some(_)), :birth)
    | (:buried(_, _), :death)
}

// Returns how old the person can have been on the day of death, if the clue says.
pub fn Clue.ages_at_death(self, reading: Reading) -> Ages? {
  claim (result is not none) == (self is :died_aged(_, _) | :buried(_, some(_)))
  claim every life: Life, delays: Delays {
    if result is some(ages) {
      @is_true(reading, delays, life)
        == (@range(reading, delays, :death).has(life.death)
          and ages.has(months_old(life.birth, life.death)))
    }
  }

  if self is :died_aged(_, ages) | :buried(_, some(ages)) {
    widened_ages(ages, reading.tolerance)
  } else {
    none
  }
}

// A definite clue's two ranges hold no life that it rules out.
pub proof fn a_definite_clue_is_exact(clue: Clue, reading: Reading, delays: Delays, life: Life) {
  require clue.is_definite(reading, delays)
  claim clue.is_true(reading, delays, life)
    == (clue.range(reading, delays, :birth).has(life.birth)
      and clue.range(reading, delays, :death).has(life.death))
}

pub proof fn a_baptism_rules_out_a_later_birth_and_an_earlier_death(
  stated: Period?,
  age: Ages?,
  reading: Reading,
  delays: Delays,
) {
  spec baptism = Clue.baptised(stated, age)
  claim every clue in [baptism, baptism.excused()] {
    clue.range(reading, delays, :birth).latest is some(latest)
      and latest <= reading.days(stated).last
      and clue.range(reading, delays, :death).earliest == reading.days(stated).first
  }
}

// What a document can say about one of a person's marriages.
pub type MarriageClue =
  | married(Range)
  | already_married  // by the document's date
  | widowed          // the spouse was dead by the document's date

pub spec fn MarriageClue.is_true(self, reading: Reading, wedding: Day, spouse: Life) -> Bool {
  match self {
    :married(range) => is_near(wedding, range, reading.tolerance)
    :already_married => wedding <= reading.dated.last
    :widowed => spouse.death <= reading.dated.last
  }
}

pub fn MarriageClue.wedding(self, reading: Reading) -> Range {
  match self {
    :married(range) => widened_range(range, reading.tolerance)
    :already_married => Range { latest: reading.dated.last }
    :widowed => Range {}
  }
}

pub fn MarriageClue.spouses_death(self, reading: Reading) -> Range {
  if self == :widowed { Range { latest: reading.dated.last } } else { Range {} }
}

pub proof fn a_marriage_clue_is_exact(
  clue: MarriageClue,
  reading: Reading,
  wedding: Day,
  spouse: Life,
) {
  claim clue.is_true(reading, wedding, spouse)
    == (clue.wedding(reading).has(wedding) and clue.spouses_death(reading).has(spouse.death))
}
