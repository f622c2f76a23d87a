// Finds the family links and marriages that contradict the assumptions whatever the dates are, as
// when someone is their own grandfather. Limits would go round such a loop for ever, so its links
// and marriages are left out.
import ./premise { Event, Link, Marriage, Premise }

pub data Untangled {
  // Each premise's gap begins where the one before it ends, and together they add up to more than
  // zero.
  loops: List<List<Premise>>,
  // The premises that are left, which have no such loop.
  usable: List<Premise>,
}

// What the user has said about how two people are related.
type Bond = link(Link) | marriage(Marriage)

fn bonds(premise: Premise) -> List<Bond> {
  var found = premise.links().map(link => Bond.link(link))
  if premise.marriage() is some(marriage) { found.push(:marriage(marriage)) }
  found
}

// One of the loops runs through a link or a marriage that the premise rests on.
pub spec fn is_in_loop(premise: Premise, loops: [List<Premise>]) -> Bool {
  any circle in loops {
    any other in circle {
      any bond in bonds(other) { bonds(premise).has(bond) }
    }
  }
}

// How many months after its start an event has been pushed, and by which premise.
data Push { months: Int, premise: Premise }

spec fn are_among(pushes: Map<Event, Push>, premises: [Premise]) -> Bool {
  every _, push in pushes { premises.has(push.premise) }
}

// This is Bellman and Ford's search for longest paths. If the latest pushes form a circle, it's an
// impossible loop, and as long as there is such a loop, they come to form one.
pub fn untangle(take premises: List<Premise>) -> Untangled {
  claim every premise in result.usable { (old premises).has(premise) }
  claim every circle in result.loops {
    every premise in circle { (old premises).has(premise) }
  }

  // Only the links and marriages in those loops are left out.
  claim every premise in old premises {
    result.usable.has(premise) or is_in_loop(premise, result.loops)
  }

  // Premises that rest on the same links and marriage stay or go together.
  claim every kept in result.usable {
    every other in old premises {
      if bonds(other) == bonds(kept) { result.usable.has(other) }
    }
  }

  var usable = premises, loops = List<List<Premise>>(), pushes = Map<Event, Push>()

  // Links come first, so that a marriage isn't blamed for a loop that they make without it.
  for with_marriages in [false, true] {
    while push_once(edit pushes, usable, with_marriages) {
      found = circles(pushes)
      if found.is_empty() { continue }

      broken = Set.of(found.flat_map(circle => circle.flat_map(premise => bonds(premise))))
      prove every premise in usable {
        if (any bond in bonds(premise) { broken.has(bond) }) { is_in_loop(premise, found) }
      }

      usable.retain(premise => not bonds(premise).any(bond => broken.has(bond)))
      loops.append(found)
      pushes.clear()
    }
  }

  Untangled { loops, usable }
}

// Returns true if any event was pushed.
fn push_once(edit pushes: Map<Event, Push>, premises: [Premise], with_marriages: Bool) -> Bool {
  claim if are_among(old pushes, premises) { are_among(pushes, premises) }

  var has_moved = false
  for premise in premises {
    if not with_marriages and premise.marriage() is not none { continue }
    gap = premise.gap()
    months = (pushes.get(gap.from)?.months else 0) + gap.months
    if months > 0 and months > (pushes.get(gap.to)?.months else 0) {
      pushes[gap.to] = Push { months, premise }
      has_moved = true
    }
  }

  has_moved
}

// Walks back from each event, until it meets its own path or an earlier one.
fn circles(pushes: Map<Event, Push>) -> List<List<Premise>> {
  claim every circle in result {
    every premise in circle {
      any _, push in pushes { push.premise == premise }
    }
  }

  var found = List<List<Premise>>(), visited = Set<Event>()
  for start, _ in pushes {
    var event = start, path = List<Premise>()
    while not visited.has(event) and pushes.get(event) is some(push) {
      visited.add(event)
      path.push(push.premise)
      event = push.premise.gap().from
    }

    if path.find_where(premise => premise.gap().to == event) is some(at) {
      found.push(path[at..].reversed())
    }
  }

  found
}
