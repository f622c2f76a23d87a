// Sorts out the ages at death: which carry limits, and which can't be right whatever the dates.
import ./assumptions { Assumptions }
import ./evidence { Limit }
import ./premise { Event, Premise, has_companions }
import ./ties { AgeLimit, Tie }

pub data DeathAges {
  carried: List<AgeLimit>,
  // Each is an age, and the premises or the other age that rule it out.
  wrong: List<List<Tie>>,
}

spec fn is_stated(age: AgeLimit, earliest: [Limit]) -> Bool {
  any limit in earliest { limit.statement == age.statement }
}

pub fn DeathAges.of(earliest: [Limit], premises: [Premise], assumptions: Assumptions) -> DeathAges {
  proved require has_companions(premises, assumptions)
  claim every age in result.carried { is_stated(age, earliest) }
  claim every circle in result.wrong {
    every tie in circle {
      match tie {
        :assumed(premise) => premises.has(premise)
        :aged(age) => is_stated(age, earliest)
      }
    }
  }

  claim if result.wrong.is_empty() {
    every one in result.carried {
      every other in result.carried { one.gap.leaves_room_for(other.gap) }
    }
  }

  // Whether an age is carried doesn't depend on any other entry.
  claim result.carried == ages_to_carry(earliest, Lifespans.assumed(premises, assumptions))

  (ages, assumed) = (ages_in(earliest), Lifespans.assumed(premises, assumptions))
  DeathAges {
    carried: ages_to_carry(earliest, assumed),
    wrong: ages.filter_map(age => assumed.circle_with(age)) + disagreements(ages),
  }
}

fn ages_in(earliest: [Limit]) -> List<AgeLimit> {
  claim every age in result { is_stated(age, earliest) }

  earliest.filter_map(limit => AgeLimit.beside(limit))
}

// An age on a known day has no more to say than its limits do. One that the premises rule out is
// left out, as a loop's links are. But two that disagree both stay, or setting one aside would
// bring the other back, and narrow a range.
fn age_to_carry(earliest: Limit, assumed: Lifespans) -> AgeLimit? {
  claim if result is some(age) { AgeLimit.beside(earliest) == age }

  age = try AgeLimit.beside(earliest)
  is_definite = age.statement.fact is :own(clue)
    and clue.is_definite(age.statement.reading, age.statement.delays)
  if is_definite or assumed.circle_with(age) is not none { none } else { age }
}

spec fn Lifespans.carries(self, earliest: Limit, age: AgeLimit) -> Bool {
  opaque
  age_to_carry(earliest, self) == age
}

fn ages_to_carry(earliest: [Limit], assumed: Lifespans) -> List<AgeLimit> {
  claim every age in result {
    any limit in earliest { assumed.carries(limit, age) }
  }

  claim every limit in earliest {
    every age: AgeLimit {
      if assumed.carries(limit, age) { result.has(age) }
    }
  }

  earliest.filter_map(limit => age_to_carry(limit, assumed))
}

// For each birth and death, the tightest run of premises from it to the other end of the same life.
type Lifespans { tightest: Map<Event, List<Premise>> }

spec fn Lifespans.has(self, premise: Premise) -> Bool {
  any _, run in @tightest { run.has(premise) }
}

fn months_in(run: [Premise]) -> Int { run.sum(premise => premise.gap().months) }

// A life is no longer than the longest, and is long enough for each child and each wedding.
fn Lifespans.assumed(premises: [Premise], assumptions: Assumptions) -> Lifespans {
  proved require has_companions(premises, assumptions)
  claim every premise: Premise {
    if result.has(premise) { premises.has(premise) }
  }

  var tightest = Map<Event, List<Premise>>()
  for premise in premises {
    run: List<Premise> = if premise is :longest_life(_, _) {
      [premise]
    } else {
      [premise, premise.companion(assumptions) else continue]
    }

    start = premise.gap().from
    if tightest.get(start) is some(other) and months_in(other) >= months_in(run) { continue }
    tightest[start] = run
  }

  Lifespans { tightest }
}

// Returns the age and the premises that rule it out, if any do.
fn Lifespans.circle_with(self, age: AgeLimit) -> List<Tie>? {
  claim if result is some(circle) {
    every tie in circle {
      tie == :aged(age) or (tie is :assumed(premise) and @has(premise))
    }
  }

  run = try @tightest.get(age.gap.to)
  circle = [Tie.aged(age)] + run.map(premise => Tie.assumed(premise))
  if ties.is_circle(circle) { circle } else { none }
}

// Pairs each age at death that another rules out with the one that's furthest from it.
fn disagreements(ages: [AgeLimit]) -> List<List<Tie>> {
  claim every circle in result {
    every tie in circle { tie is :aged(age) and ages.has(age) }
  }

  claim if result.is_empty() {
    every one in ages {
      every other in ages { one.gap.leaves_room_for(other.gap) }
    }
  }

  var tightest = Map<Event, AgeLimit>()
  for at, age in ages {
    invariant every start, kept in tightest { kept.gap.from == start and ages.has(kept) }
    invariant every done in ages[..at] {
      tightest.get(done.gap.from) is some(kept) and kept.gap.months >= done.gap.months
    }

    if tightest.get(age.gap.from) is some(other) and other.gap.months >= age.gap.months { continue }
    tightest[age.gap.from] = age
  }

  var found = List<List<Tie>>()
  for at, age in ages {
    invariant if found.is_empty() {
      every done in ages[..at] {
        every other in ages { done.gap.leaves_room_for(other.gap) }
      }
    }

    other = tightest.get(age.gap.to) else continue
    if age.gap.months + other.gap.months >= 0 { found.push([:aged(age), :aged(other)]) }
  }

  found
}
