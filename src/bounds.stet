// Carries one side's limits through the premises, until no bound can be tightened.
//
// The two sides are worked out separately, and neither stops when it crosses the other. So each
// bound depends only on the evidence that pushes it, and less evidence can only loosen it, even in
// a family that's full of contradictions.
import ./calendar { Day, slots_per_month }
import ./evidence { Limit, Side }
import ./premise { Event, Gap, History, Premise }

// An earliest day is carried forward through a gap, and a latest day backward.
pub fn start_of(gap: Gap, side: Side) -> Event {
  if side == :earliest { gap.from } else { gap.to }
}

pub fn end_of(gap: Gap, side: Side) -> Event {
  if side == :earliest { gap.to } else { gap.from }
}

pub fn carry(gap: Gap, side: Side, day: Day) -> Day {
  claim every other: Day {
    side.allows(result, other)
      == if side == :earliest { gap.allows(day, other) } else { gap.allows(other, day) }
  }

  slots = gap.months * slots_per_month
  match side {
    :earliest if slots >= 0 => calendar.first_day_from(day + slots)
    :latest if slots >= 0 => calendar.last_day_until(day - slots)
    // At most that many months have passed, so they weren't yet complete on the day before.
    :earliest => calendar.first_day_from(calendar.last_day_until(day - 1) + slots + 1)
    :latest => calendar.first_day_from(day - slots)
  }
}

// A bound for each event that has one.
pub type Days = Map<Event, Day>

pub spec fn is_as_tight(days: Days, side: Side, event: Event, day: Day) -> Bool {
  days.get(event) is some(bound) and side.allows(day, bound)
}

pub spec fn is_carried(days: Days, side: Side, gap: Gap) -> Bool {
  if days.get(start_of(gap, side)) is some(day) {
    days.get(end_of(gap, side)) is some(bound) and match side {
      :earliest => gap.allows(day, bound)
      :latest => gap.allows(bound, day)
    }
  }
}

// Every limit has been applied, and carried as far as it goes.
pub spec fn is_settled(days: Days, side: Side, limits: [Limit], gaps: [Gap]) -> Bool {
  (every limit in limits { is_as_tight(days, side, limit.event, limit.day) })
    and (every gap in gaps { is_carried(days, side, gap) })
}

pub spec fn is_no_tighter(days: Days, side: Side, other: Days) -> Bool {
  every event, day in days { is_as_tight(other, side, event, day) }
}

pub spec fn allows(days: Days, side: Side, history: History) -> Bool {
  every event, day in days { side.allows(day, history.day(event)) }
}

// The day has gone past the bound that the other side has for its event.
pub spec fn crosses(side: Side, event: Event, day: Day, opposite: Days) -> Bool {
  opposite.get(event) is some(end) and not side.allows(day, end)
}

pub spec fn stays_clear(days: Days, side: Side, opposite: Days) -> Bool {
  every event, day in days { not crosses(side, event, day, opposite) }
}

spec fn agrees(history: History, side: Side, limits: [Limit], gaps: [Gap]) -> Bool {
  evidence.are_kept(limits, side, history) and (every gap in gaps { gap.is_kept(history) })
}

// How a bound was reached: from a limit, or by carrying an earlier step through a gap.
type Step = stated(limit: Size) | carried(step: Size, gap: Size)

pub type Bounds {
  pub readonly days: Days = Map(),
  steps: List<Step> = [],
  last_steps: Map<Event, Size> = Map(),
}
  claim every event, _ in @days { @last_steps.has(event) }

fn Bounds.would_tighten(self, side: Side, event: Event, day: Day) -> Bool {
  not (@days.get(event) is some(bound) and side.allows(day, bound))
}

fn Bounds.record(edit self, event: Event, day: Day, step: Step) {
  @days[event] = day
  @last_steps[event] = @steps.size
  @steps.push(step)
}

// Returns true if that tightened a bound.
fn Bounds.carry_through(edit self, side: Side, gap: Gap, position: Size) -> Bool {
  claim result != is_carried(old @days, side, gap)
  claim if not result { identical(@days, old @days) }
  claim is_no_tighter(old @days, side, @days)
  claim every other: Days {
    if is_no_tighter(old @days, side, other) and is_carried(other, side, gap) {
      is_no_tighter(@days, side, other)
    }
  }

  claim every history: History {
    if allows(old @days, side, history) and gap.is_kept(history) { allows(@days, side, history) }
  }

  claim every opposite: Days {
    if stays_clear(old @days, side, opposite) and is_carried(opposite, side.opposite(), gap) {
      stays_clear(@days, side, opposite)
    }
  }

  (start, end) = (start_of(gap, side), end_of(gap, side))
  day = carry(gap, side, @days.get(start) else return false)
  if not @would_tighten(side, end, day) { return false }

  @record(end, day, :carried(@last_steps[start], position))
  true
}

// The gaps mustn't form a loop that adds up to more than zero, or this would never end.
pub fn settle(side: Side, limits: [Limit], gaps: [Gap]) -> Bounds {
  claim is_settled(result.days, side, limits, gaps)

  // No bound is tighter than the limits force it to be.
  claim every other: Days {
    if is_settled(other, side, limits, gaps) { is_no_tighter(result.days, side, other) }
  }

  claim every history: History {
    if agrees(history, side, limits, gaps) { allows(result.days, side, history) }
  }

  // The two sides can't cross anywhere, unless they cross at one of the limits.
  claim every opposite: Days {
    if (every gap in gaps { is_carried(opposite, side.opposite(), gap) })
        and (every limit in limits { not crosses(side, limit.event, limit.day, opposite) }) {
      stays_clear(result.days, side, opposite)
    }
  }

  var bounds = Bounds {}
  for origin, limit in limits {
    if bounds.would_tighten(side, limit.event, limit.day) {
      bounds.record(limit.event, limit.day, :stated(origin))
    }
  }

  // Bounds only tighten from here, so the limits stay applied.
  spec stated = bounds.days
  prove every limit in limits { is_as_tight(stated, side, limit.event, limit.day) }

  loop {
    invariant is_no_tighter(stated, side, bounds.days)

    var has_changed = false
    for position, gap in gaps {
      invariant is_no_tighter(stated, side, bounds.days)

      // A pass that changes nothing has found every gap carried already.
      invariant has_changed
        or every done in gaps[..position] { is_carried(bounds.days, side, done) }

      if bounds.carry_through(side, gap, position) { has_changed = true }
    }

    if not has_changed { return bounds }
  }
}

// The way from a limit to a bound, as positions in the lists that `settle` was given.
pub data Trail { origin: Size, gaps: List<Size> }

pub fn Bounds.trail(self, event: Event) -> Trail? {
  claim if @days.has(event) { result is not none }

  var step = try @last_steps.get(event), gaps = List<Size>()
  loop {
    match @steps[step] {
      :stated(origin) => return Trail { origin, gaps: gaps.reversed() }
      :carried(earlier, gap) => {
        gaps.push(gap)
        step = earlier
      }
    }
  }
}
