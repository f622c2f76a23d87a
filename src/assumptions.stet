// What the user takes to be true of every life and every family.
import ./calendar { Months, Years }
import ./mistake { mistake }

// A child is born between these two birthdays of its parent, or on one of them.
pub data ParentAges { youngest: Years, oldest: Years }

pub data Assumptions {
  mother: ParentAges = ParentAges { youngest: 14, oldest: 50 },
  father: ParentAges = ParentAges { youngest: 14, oldest: 80 },
  after_fathers_death: Months = 10,
  longest_life: Years = 110,
}

// Refuses assumptions that no parent could meet.
pub fn Assumptions.check(self) {
  for (parent, ages) in [("mother", @mother), ("father", @father)] {
    if ages.youngest == 0 {
      fail mistake("A {parent} is at least a year older than a child.")
    }

    if ages.youngest > ages.oldest {
      fail mistake("The youngest {parent} is older than the oldest.")
    }

    if ages.youngest > @longest_life {
      fail mistake("The longest life is too short for anyone to become a {parent}.")
    }
  }
}
