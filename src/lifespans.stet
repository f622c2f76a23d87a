// Finds the ages at death that don't fit what else is known of a life's length, whatever the dates.
import ./premise { Event, Premise }
import ./ties { AgeLimit, Tie }

// For each birth and death, the tightest run of ties from it to the other end of the same life.
pub type Lifespans { tightest: Map<Event, List<Tie>> = Map() }

pub spec fn Lifespans.has(self, tie: Tie) -> Bool {
  any _, run in @tightest { run.has(tie) }
}

fn months_in(run: [Tie]) -> Int { run.sum(tie => tie.gap().months) }

fn Lifespans.add(edit self, run: [Tie]) {
  claim every tie: Tie {
    if @has(tie) { (old self).has(tie) or run.has(tie) }
  }

  start = run[0].gap().from
  if @tightest.get(start) is some(other) and months_in(other) >= months_in(run) { return }
  @tightest[start] = run
}

// A life is no longer than the longest, and a parent's is long enough to have the child.
pub fn Lifespans.assumed(premises: [Premise]) -> Lifespans {
  claim every tie: Tie {
    if result.has(tie) { tie is :assumed(premise) and premises.has(premise) }
  }

  var found = Lifespans {}
  for at, premise in premises {
    match premises[at..] {
      [:longest_life(_, _), ..] => found.add([:assumed(premise)])
      [:youngest_parent(_, _), _, :living_parent(_, _), ..] =>
        found.add([:assumed(premise), :assumed(premises[at + 2])])
      else => {}
    }
  }

  found
}

pub fn Lifespans.stated(ages: [AgeLimit]) -> Lifespans {
  claim every tie: Tie {
    if result.has(tie) { tie is :aged(age) and ages.has(age) }
  }

  var found = Lifespans {}
  for age in ages { found.add([:aged(age)]) }
  found
}

// Returns the age and the ties that rule it out, if any do.
pub fn Lifespans.circle_with(self, age: AgeLimit) -> List<Tie>? {
  claim if result is some(circle) {
    every tie in circle { tie == :aged(age) or @has(tie) }
  }

  var circle: List<Tie> = [:aged(age)]
  circle.extend(try @tightest.get(age.gap.to))
  if ties.is_circle(circle) { circle } else { none }
}
