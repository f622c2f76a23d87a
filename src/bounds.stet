// Carries one side's limits through the gaps, until no bound can be tightened.
//
// The two sides are worked out separately, and neither stops when it crosses the other. So each
// bound depends only on the evidence that pushes it, and less evidence can only loosen it, even in
// a family that's full of contradictions.
import ./calendar { Day, slots_per_month }
import ./evidence { Limit, Side }
import ./premise { Event, Gap, History, Premise }

// An earliest day is carried forward through a gap, and a latest day backward.
pub fn start_of(gap: Gap, side: Side) -> Event {
  if side == :earliest { gap.from } else { gap.to }
}

pub fn end_of(gap: Gap, side: Side) -> Event {
  if side == :earliest { gap.to } else { gap.from }
}

spec fn fits(gap: Gap, side: Side, start: Day, end: Day) -> Bool {
  if side == :earliest { gap.allows(start, end) } else { gap.allows(end, start) }
}

pub fn carry(gap: Gap, side: Side, day: Day) -> Day {
  claim every other: Day { side.allows(result, other) == fits(gap, side, day, other) }

  slots = gap.months * slots_per_month
  match side {
    :earliest if gap.is_strict => calendar.first_day_from(day + slots + 1)
    :latest if gap.is_strict => calendar.last_day_until(day - slots - 1)
    :earliest if slots >= 0 => calendar.first_day_from(day + slots)
    :latest if slots >= 0 => calendar.last_day_until(day - slots)
    :earliest => calendar.earliest_start(day, -gap.months)
    :latest => calendar.first_day_from(day - slots)
  }
}

// Says whether a day at the end of an age's gap leaves none of the days that its entry allows.
pub fn is_out_of_reach(gap: Gap, side: Side, day: Day) -> Bool {
  gap.reach is some(reach) and side.opposite().of(reach) is some(end) and not side.allows(day, end)
}

// Stops at the first day that's out of reach. That's enough to show a contradiction, and ages that
// disagree can't then push a bound round a family for ever.
pub fn carry_in_reach(gap: Gap, side: Side, day: Day) -> Day {
  claim every other: Day {
    side.allows(result, other) == (fits(gap, side, day, other) or is_out_of_reach(gap, side, other))
  }

  claim (if side == :earliest { result - day } else { day - result })
    < (gap.months + 1) * slots_per_month

  carried = carry(gap, side, day)
  end = side.opposite().of(gap.reach else return carried) else return carried
  match side {
    :earliest => min(carried, calendar.first_day_from(end + 1))
    :latest => max(carried, calendar.last_day_until(end - 1))
  }
}

// Each event has an overall bound, and a *direct* one, whose last step isn't an age at death. Ages
// only carry direct bounds. To go to the other end of a life by one age and straight back by
// another adds nothing if they agree, and if they don't, it would overrule dates that fit either.
pub data Bound { event: Event, is_direct: Bool = false }

// A day for each bound that has one.
pub type Days = Map<Bound, Day>

pub spec fn is_as_tight(days: Days, side: Side, bound: Bound, day: Day) -> Bool {
  days.get(bound) is some(present) and side.allows(day, present)
}

spec fn is_applied(days: Days, side: Side, limit: Limit) -> Bool {
  is_as_tight(days, side, Bound { event: limit.event }, limit.day)
    and is_as_tight(days, side, Bound { event: limit.event, is_direct: true }, limit.day)
}

spec fn has_arrived(days: Days, side: Side, gap: Gap, day: Day, is_direct: Bool) -> Bool {
  days.get(Bound { event: end_of(gap, side), is_direct }) is some(end)
    and (fits(gap, side, day, end) or is_out_of_reach(gap, side, end))
}

// The gap has nothing left to tighten.
pub spec fn is_spent(days: Days, side: Side, gap: Gap) -> Bool {
  if days.get(Bound { event: start_of(gap, side), is_direct: gap.is_age() }) is some(day) {
    has_arrived(days, side, gap, day, false)
      and (gap.is_age() or has_arrived(days, side, gap, day, true))
  }
}

// The overall bounds at its two ends are as far apart as the gap says.
pub spec fn is_carried(days: Days, side: Side, gap: Gap) -> Bool {
  if days.get(Bound { event: start_of(gap, side) }) is some(day) {
    days.get(Bound { event: end_of(gap, side) }) is some(end) and fits(gap, side, day, end)
  }
}

// Every limit has been applied, and carried as far as it goes.
pub spec fn is_settled(days: Days, side: Side, limits: [Limit], gaps: [Gap]) -> Bool {
  (every limit in limits { is_applied(days, side, limit) })
    and (every gap in gaps { is_spent(days, side, gap) })
}

pub spec fn is_no_tighter(days: Days, side: Side, other: Days) -> Bool {
  every bound, day in days { is_as_tight(other, side, bound, day) }
}

pub spec fn allows(days: Days, side: Side, history: History) -> Bool {
  every bound, day in days { side.allows(day, history.day(bound.event)) }
}

// The day has gone past the bound that the other side has for its event.
pub spec fn crosses(side: Side, event: Event, day: Day, opposite: Days) -> Bool {
  opposite.get(Bound { event }) is some(end) and not side.allows(day, end)
}

pub spec fn stays_clear(days: Days, side: Side, opposite: Days) -> Bool {
  every bound, day in days { not crosses(side, bound.event, day, opposite) }
}

// An overall bound is the direct one, unless an age at death has carried it further. That went no
// further than its months, and a few days for one that's missing.
pub spec fn is_accounted_for(days: Days, side: Side, gaps: [Gap]) -> Bool {
  every bound, day in days {
    is_as_tight(days, side, Bound { ..bound, is_direct: not bound.is_direct }, day)
      or (not bound.is_direct and any gap in gaps { could_give(days, side, gap, bound.event, day) })
  }
}

spec fn could_give(days: Days, side: Side, gap: Gap, event: Event, day: Day) -> Bool {
  gap.is_age()
    and end_of(gap, side) == event
    and days.get(Bound { event: start_of(gap, side), is_direct: true }) is some(start)
    and (if side == :earliest { day - start } else { start - day })
      < (gap.months + 1) * slots_per_month
}

// If the ages at death agree, nothing is lost by carrying only the direct bounds through them.
pub proof fn a_spent_gap_is_carried(days: Days, side: Side, gaps: [Gap], gap: Gap) {
  require gaps.has(gap), is_spent(days, side, gap), is_accounted_for(days, side, gaps)
  claim if ages_agree(gaps)
      and not (days.get(Bound { event: end_of(gap, side) }) is some(end)
        and is_out_of_reach(gap, side, end)) {
    is_carried(days, side, gap)
  }
}

pub spec fn ages_agree(gaps: [Gap]) -> Bool {
  every one in gaps {
    every other in gaps {
      if one.is_age() and other.is_age() { one.leaves_room_for(other) }
    }
  }
}

spec fn agrees(history: History, side: Side, limits: [Limit], gaps: [Gap]) -> Bool {
  evidence.are_kept(limits, side, history) and (every gap in gaps { gap.is_kept(history) })
}

// How a bound was reached: from a limit, or by carrying an earlier step through a gap.
type Step = stated(limit: Size) | carried(step: Size, gap: Size)

pub type Bounds {
  pub readonly days: Days = Map(),
  steps: List<Step> = [],
  last_steps: Map<Bound, Size> = Map(),
}
  claim every bound, _ in @days { @last_steps.has(bound) }

fn Bounds.would_tighten(self, side: Side, bound: Bound, day: Day) -> Bool {
  not (@days.get(bound) is some(present) and side.allows(day, present))
}

fn Bounds.tighten(edit self, side: Side, bound: Bound, day: Day, step: Step) {
  if not @would_tighten(side, bound, day) { return }

  @days[bound] = day
  @last_steps[bound] = @steps.size
  @steps.push(step)
}

// Applies each limit to its own event.
fn Bounds.stated(side: Side, limits: [Limit]) -> Bounds {
  claim every limit in limits { is_applied(result.days, side, limit) }
  claim every bound, day in result.days {
    any limit in limits { limit.event == bound.event and limit.day == day }
  }

  var bounds = Bounds {}
  for origin, limit in limits {
    invariant every done in limits[..origin] { is_applied(bounds.days, side, done) }
    invariant every other: Event {
      bounds.days.get(Bound { event: other })
        == bounds.days.get(Bound { event: other, is_direct: true })
    }

    (event, step) = (limit.event, Step.stated(origin))
    if bounds.would_tighten(side, Bound { event }, limit.day) {
      bounds.tighten(side, Bound { event }, limit.day, step)
      bounds.tighten(side, Bound { event, is_direct: true }, limit.day, step)
    }
  }

  bounds
}

// What carrying any number of the gaps does to the bounds.
spec fn follows_from(days: Days, before: Days, side: Side, gaps: [Gap]) -> Bool {
  opaque
  is_no_tighter(before, side, days)
    and (if is_accounted_for(before, side, gaps) { is_accounted_for(days, side, gaps) })
    and (every other: Days {
      if is_no_tighter(before, side, other) and (every gap in gaps { is_spent(other, side, gap) }) {
        is_no_tighter(days, side, other)
      }
    })
    and (every history: History {
      if allows(before, side, history) and (every gap in gaps { gap.is_kept(history) }) {
        allows(days, side, history)
      }
    })
    and (every opposite: Days {
      if stays_clear(before, side, opposite)
          and (every gap in gaps { is_carried(opposite, side.opposite(), gap) }) {
        stays_clear(days, side, opposite)
      }
    })
}

proof fn follows_in_turn(last: Days, middle: Days, first: Days, side: Side, gaps: [Gap]) {
  require follows_from(last, middle, side, gaps), follows_from(middle, first, side, gaps)
  claim follows_from(last, first, side, gaps)
}

// Returns true if that tightened a bound.
fn Bounds.carry_through(edit self, side: Side, gaps: [Gap], position: Size) -> Bool {
  require position < gaps.size
  claim result != is_spent(old @days, side, gaps[position])
  claim if not result { identical(@days, old @days) }
  claim every before: Days {
    if follows_from(old @days, before, side, gaps) { follows_from(@days, before, side, gaps) }
  } by {
    follows_in_turn(@days, old @days, before, side, gaps)
  }

  gap = gaps[position]
  start = Bound { event: start_of(gap, side), is_direct: gap.is_age() }
  day = carry_in_reach(gap, side, @days.get(start) else return false)
  event = end_of(gap, side)
  (overall, direct) = (Bound { event }, Bound { event, is_direct: true })
  tightens_direct = not gap.is_age() and @would_tighten(side, direct, day)
  if not (tightens_direct or @would_tighten(side, overall, day)) { return false }

  step = Step.carried(@last_steps[start], position)
  if tightens_direct { @tighten(side, direct, day, step) }
  @tighten(side, overall, day, step)

  prove is_no_tighter(old @days, side, @days)
  prove if gap.is_age() { could_give(@days, side, gap, event, day) }
  prove every any_gap: Gap, end: Event, given: Day {
    if could_give(old @days, side, any_gap, end, given) {
      could_give(@days, side, any_gap, end, given)
    }
  }

  prove if is_accounted_for(old @days, side, gaps) { is_accounted_for(@days, side, gaps) }
  prove every bound, now in @days {
    (old @days).get(bound) == now
      or (now == day and bound.event == event and not (bound.is_direct and gap.is_age()))
  }

  prove every other: Days {
    if is_no_tighter(old @days, side, other) and is_spent(other, side, gap) {
      is_no_tighter(@days, side, other)
    }
  }

  prove every history: History {
    if allows(old @days, side, history) and gap.is_kept(history) { allows(@days, side, history) }
  }

  prove every opposite: Days {
    if stays_clear(old @days, side, opposite) and is_carried(opposite, side.opposite(), gap) {
      stays_clear(@days, side, opposite)
    }
  }

  prove follows_from(@days, old @days, side, gaps)
  true
}

// A gap that has tightened its bound this often is likely to be in a loop that gains a day each
// time round. Such gaps get passes of their own, which saves a pass over the whole grid for each
// day.
const busy_after = 12

fn Bounds.carry_round(edit self, side: Side, gaps: [Gap], positions: [Size]) {
  claim every before: Days {
    if follows_from(old @days, before, side, gaps) { follows_from(@days, before, side, gaps) }
  }

  loop {
    var has_changed = false
    for position in positions {
      if @carry_through(side, gaps, position) { has_changed = true }
    }

    if not has_changed { return }
  }
}

// The gaps mustn't form a loop that adds up to more than zero, unless an age's reach stops it, or
// this would never end.
pub fn settle(side: Side, limits: [Limit], gaps: [Gap]) -> Bounds {
  claim is_settled(result.days, side, limits, gaps) and is_accounted_for(result.days, side, gaps)

  // No bound is tighter than the limits force it to be.
  claim every other: Days {
    if is_settled(other, side, limits, gaps) { is_no_tighter(result.days, side, other) }
  }

  claim every history: History {
    if agrees(history, side, limits, gaps) { allows(result.days, side, history) }
  }

  // The two sides can't cross anywhere, unless they cross at one of the limits.
  claim every opposite: Days {
    if (every gap in gaps { is_carried(opposite, side.opposite(), gap) })
        and (every limit in limits { not crosses(side, limit.event, limit.day, opposite) }) {
      stays_clear(result.days, side, opposite)
    }
  }

  var bounds = Bounds.stated(side, limits)

  // Bounds only tighten from here, so the limits stay applied.
  spec stated = bounds.days
  prove is_accounted_for(stated, side, gaps)

  var changes = List.filled(gaps.size, 0), busy = List<Size>()
  loop {
    invariant follows_from(bounds.days, stated, side, gaps)

    bounds.carry_round(side, gaps, busy)
    var has_changed = false
    for position, gap in gaps {
      invariant follows_from(bounds.days, stated, side, gaps)

      // A pass that changes nothing has found every gap spent already.
      invariant has_changed or every done in gaps[..position] { is_spent(bounds.days, side, done) }

      if not bounds.carry_through(side, gaps, position) { continue }
      has_changed = true
      changes[position] += 1
      if changes[position] == busy_after { busy.push(position) }
    }

    if not has_changed { return bounds }
  }
}

// The way from a limit to a bound, as positions in the lists that `settle` was given.
pub data Trail { origin: Size, gaps: List<Size> }

pub fn Bounds.trail(self, bound: Bound) -> Trail? {
  claim if @days.has(bound) { result is not none }

  var step = try @last_steps.get(bound), gaps = List<Size>()
  loop {
    match @steps[step] {
      :stated(origin) => return Trail { origin, gaps: gaps.reversed() }
      :carried(earlier, gap) => {
        gaps.push(gap)
        step = earlier
      }
    }
  }
}
