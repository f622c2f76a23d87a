// What a document can say about a person, and the limits that follow from it.
import ./calendar { Ages, Day, Months, Period, Range, months_old, slots_per_month }

pub type Milestone = birth | death

pub type Clue =
  | aged(Ages)  // alive on the document's date, at one of these ages
  | deceased    // dead by the document's date
  | born(Range)
  | died(Range)
  | died_aged(Period, Ages)

// How to take a source: when it was written, and how far off its ages and dates may be.
pub data Reading { dated: Period, tolerance: Months }

// The longest that the user assumes from a birth to its baptism, and from a death to its burial.
pub data Delays { baptism: Months = 12, burial: Months = 1 }

// When someone really was born and died.
pub data Life { birth: Day, death: Day }

pub spec fn Life.day(self, milestone: Milestone) -> Day {
  match milestone {
    :birth => @birth
    :death => @death
  }
}

spec fn is_about_aged(born: Day, on: Day, ages: Ages, tolerance: Int) -> Bool {
  age = months_old(born, on)
  age >= 0
    and age + tolerance >= ages.at_least
    and (if ages.under is some(under) { age - tolerance < under })
}

// The late end is measured from the following day, so that "February, give or take a month" lasts
// to the end of March.
spec fn is_near(day: Day, range: Range, tolerance: Int) -> Bool {
  leeway = tolerance * slots_per_month
  (if range.earliest is some(earliest) { day + leeway >= earliest })
    and (if range.latest is some(latest) { day - leeway < calendar.day_after(latest) })
}

// What it means for a clue to be true. Every range and contradiction is judged against this.
pub spec fn Clue.is_true(self, reading: Reading, life: Life) -> Bool {
  tolerance = reading.tolerance
  match self {
    :aged(ages) => any on: Day {
      reading.dated.first <= on <= reading.dated.last
        and on <= life.death
        and is_about_aged(life.birth, on, ages, tolerance)
    }
    :deceased => life.death <= reading.dated.last
    :born(range) => is_near(life.birth, range, tolerance)
    :died(range) => is_near(life.death, range, tolerance)
    :died_aged(period, ages) => is_near(life.death, period.range(), tolerance)
      and is_about_aged(life.birth, life.death, ages, tolerance)
  }
}

// It doesn't give an age on a day that's in doubt, which would tie the birth to the death.
pub fn Clue.is_definite(self, reading: Reading) -> Bool {
  match self {
    :aged(_) => reading.dated.first == reading.dated.last
    :died_aged(period, _) => period.first == period.last and reading.tolerance == 0
    :deceased | :born(_) | :died(_) => true
  }
}

fn widened_ages(ages: Ages, tolerance: Months) -> Ages {
  Ages {
    at_least: max(ages.at_least - tolerance, 0),
    under: ages.under.map(under => under + tolerance),
  }
}

fn widened_start(first: Day, tolerance: Months) -> Day {
  calendar.first_day_from(first - tolerance * slots_per_month)
}

fn widened_end(last: Day, tolerance: Months) -> Day {
  calendar.last_day_until(calendar.first_day_from(last + 1) + tolerance * slots_per_month - 1)
}

fn widened_range(range: Range, tolerance: Months) -> Range {
  Range {
    earliest: range.earliest.map(day => widened_start(day, tolerance)),
    latest: range.latest.map(day => widened_end(day, tolerance)),
  }
}

fn widened_period(period: Period, tolerance: Months) -> Period {
  Period {
    first: widened_start(period.first, tolerance),
    last: widened_end(period.last, tolerance),
  }
}

// Returns when the birth or the death can have been, going by this clue alone.
pub fn Clue.range(self, reading: Reading, milestone: Milestone) -> Range {
  claim every life: Life {
    if @is_true(reading, life) { result.has(life.day(milestone)) }
  }

  // For an age on a known day, each birthday in the range fits.
  claim every born: Day {
    on = reading.dated.first
    if self is :aged(ages) and milestone == :birth and on == reading.dated.last {
      result.has(born) == is_about_aged(born, on, ages, reading.tolerance)
    }
  }

  tolerance = reading.tolerance
  match (self, milestone) {
    (:aged(ages), :birth) => calendar.birthdays(widened_ages(ages, tolerance), reading.dated)
    (:aged(_), :death) => Range { earliest: reading.dated.first }
    (:deceased, :death) => Range { latest: reading.dated.last }
    (:born(range), :birth) | (:died(range), :death) => widened_range(range, tolerance)
    (:died_aged(period, ages), :birth) =>
      calendar.birthdays(widened_ages(ages, tolerance), widened_period(period, tolerance))
    (:died_aged(period, _), :death) => widened_range(period.range(), tolerance)
    (:deceased | :died(_), :birth) | (:born(_), :death) => Range {}
  }
}

// Returns how old the person can have been on the day of death, if the clue says.
pub fn Clue.ages_at_death(self, reading: Reading) -> Ages? {
  claim (result is not none) == (self is :died_aged(_, _))
  claim every life: Life {
    if result is some(ages) {
      @is_true(reading, life)
        == (@range(reading, :death).has(life.death)
          and ages.has(months_old(life.birth, life.death)))
    }
  }

  if self is :died_aged(_, ages) { widened_ages(ages, reading.tolerance) } else { none }
}

// A definite clue's two ranges hold no life that it rules out.
pub proof fn a_definite_clue_is_exact(clue: Clue, reading: Reading, life: Life) {
  require clue.is_definite(reading)
  claim clue.is_true(reading, life)
    == (clue.range(reading, :birth).has(life.birth) and clue.range(reading, :death).has(life.death))
}
