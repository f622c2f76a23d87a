// What the user takes to be true of every life and every family.
import ./calendar { Day, Months, Years, is_at_most_after, years_old }
import ./clue { Delays, Life }
import ./mistake { mistake }

// A child is born between these two birthdays of its parent, or on one of them.
pub data ParentAges { youngest: Years, oldest: Years }

pub data Assumptions {
  mother: ParentAges = ParentAges { youngest: 14, oldest: 50 },
  father: ParentAges = ParentAges { youngest: 14, oldest: 80 },
  after_fathers_death: Months = 10,
  longest_life: Years = 110,
  delays: Delays = Delays {},
  youngest_spouse: Years = 14,
  // The longest that a birth precedes the parents' wedding.
  before_wedding: Months = 0,
}

// What the assumptions mean, in terms of real lives. The premises are judged against these.
pub spec fn Assumptions.allow_life(self, life: Life) -> Bool {
  life.birth <= life.death and is_at_most_after(life.birth, life.death, @longest_life * 12)
}

pub spec fn Assumptions.allow_mother(self, mother: Life, child: Life) -> Bool {
  years_old(mother.birth, child.birth) >= @mother.youngest
    and is_at_most_after(mother.birth, child.birth, @mother.oldest * 12)
    and child.birth <= mother.death
}

pub spec fn Assumptions.allow_father(self, father: Life, child: Life) -> Bool {
  years_old(father.birth, child.birth) >= @father.youngest
    and is_at_most_after(father.birth, child.birth, @father.oldest * 12)
    and is_at_most_after(father.death, child.birth, @after_fathers_death)
}

pub spec fn Assumptions.allow_spouse(self, spouse: Life, wedding: Day) -> Bool {
  years_old(spouse.birth, wedding) >= @youngest_spouse and wedding <= spouse.death
}

pub spec fn Assumptions.allow_parents_wedding(self, child: Life, wedding: Day) -> Bool {
  is_at_most_after(child.birth, wedding, @before_wedding)
}

// Refuses assumptions that no parent or spouse could meet.
pub fn Assumptions.check(self) {
  for (parent, ages) in [("mother", @mother), ("father", @father)] {
    if ages.youngest == 0 {
      fail mistake("A {parent} is at least a year older than a child.")
    }

    if ages.youngest > ages.oldest {
      fail mistake("The youngest {parent} is older than the oldest.")
    }

    if ages.youngest > @longest_life {
      fail mistake("The longest life is too short for anyone to become a {parent}.")
    }
  }

  if @youngest_spouse > @longest_life {
    fail mistake("The youngest age at marriage is more than the longest life.")
  }
}
