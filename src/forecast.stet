// When each unfinished chamber is expected to burn, and how much more wood it should take.
import ./firing { Firing }
import ./kiln_log
import ./kiln_log { Entry }
import ./pace
import ./pace { Percent }

// However late a chamber is, it's given this much longer until its cones have bent.
const least_time_left = 15m

// Until a chamber has burned for this long, its log says too little about its rate.
const minutes_to_judge_by = 60

// One chamber's share of what's left.
pub data Stint {
  chamber: Size,
  starts_at: Moment,
  ends_at: Moment,
  bundles: Int,            // that it has yet to burn
  is_ready: Bool = false,  // It's burning, and both its cones are bent.
}

pub data Paces { time: Percent, wood: Percent }

// `stints` begins with the lowest unfinished chamber, and is empty once the firing is over.
pub data Forecast { paces: Paces, stints: List<Stint> = [] }

pub fn of(firing: Firing, log: [Entry], now: Moment) -> Forecast {
  claim is_right(result, firing, log, now)

  // Whatever the sums above should be, these would do harm.
  claim every stint in result.stints { misleads_nobody(stint, firing, log, now) }
  claim every stint in result.stints { is_not_skimped(stint, firing, log, now) }
  claim every stint in result.stints { keeps_up_with_its_log(stint, firing, log, now) }

  paces = Paces { time: pace.of_time(firing, now), wood: pace.of_wood(firing, log, now) }
  if not firing.is_open() { return Forecast { paces } }

  first = match firing.started_at(firing.current()) {
    some(start) => what_is_left(whole_stint(firing, paces, firing.current(), start), log, now)
    none => whole_stint(firing, paces, 0, max(firing.plan.start(), now))
  }

  var stints: List<Stint> = [first]
  for chamber in firing.current() + 1..firing.plan.chambers.size {
    invariant firing.current() + stints.size == chamber and climbs_from(firing.current(), stints)
    invariant every stint in stints { follows_the_plan(stint, firing, log, now) }

    stints.push(whole_stint(firing, paces, chamber, stints[stints.size - 1].ends_at))
  }

  prove every stint in stints { is_not_skimped(stint, firing, log, now) } by {
    is_never_skimped(stint, firing, log, now)
  }

  prove every stint in stints { keeps_up_with_its_log(stint, firing, log, now) } by {
    always_keeps_up(stint, firing, log, now)
  }

  Forecast { paces, stints }
}

fn whole_stint(firing: Firing, paces: Paces, chamber: Size, starts_at: Moment) -> Stint {
  planned = firing.plan.chambers[chamber]
  Stint {
    chamber,
    starts_at,
    ends_at: starts_at + 1m * pace.applied(paces.time, planned.minutes()),
    bundles: pace.applied(paces.wood, planned.bundles),
  }
}

// A chamber whose cones have bent only waits for the master's word. Any other has three needs,
// and gets the greatest: the rest of its wood, and enough for the time that it has left at each of
// two rates.
fn what_is_left(whole: Stint, log: [Entry], now: Moment) -> Stint {
  proved require not whole.is_ready and whole.bundles >= 0
  claim is_what_is_left(result, whole.ends_at, whole.bundles, log, now)

  if kiln_log.is_ready(log, whole.chamber) {
    return Stint { ..whole, ends_at: now, bundles: 0, is_ready: true }
  }

  ends_at = max(whole.ends_at, now + least_time_left)
  (logged, time_left) = (kiln_log.burned(log, whole.chamber), ends_at - now)
  rest_of_its_wood = whole.bundles - logged
  at_expected_rate = at_the_expected_rate(whole, time_left)
  at_own_rate = at_its_own_rate(logged, now - whole.starts_at, time_left)
  Stint { ..whole, ends_at, bundles: greatest(rest_of_its_wood, at_expected_rate, at_own_rate) }
}

fn greatest(a: Int, b: Int, c: Int) -> Int { max(max(a, b), c) }

// This is a part of the chamber's wood: at least a minute's worth, and never more than all of it,
// even if the clock has been put back to before its start.
fn at_the_expected_rate(whole: Stint, time_left: Duration) -> Int {
  minutes = max((whole.ends_at - whole.starts_at) / 1m, 1)
  (whole.bundles * (time_left / 1m).clamp(1, minutes)).ceil_div(minutes)
}

fn at_its_own_rate(logged: Int, time_burned: Duration, time_left: Duration) -> Int {
  minutes = time_burned / 1m
  if minutes < minutes_to_judge_by { 0 } else { (logged * (time_left / 1m)).ceil_div(minutes) }
}

// ## What's proved

// Every unfinished chamber is counted, each one straight after the one below it. The first starts
// when it really did, or else at the planned lighting, or now if that's late.
pub spec fn is_right(forecast: Forecast, firing: Firing, log: [Entry], now: Moment) -> Bool {
  stints = forecast.stints
  if forecast.paces.time != pace.time_pace(firing, now) { return false }
  if forecast.paces.wood != pace.wood_pace(firing, log, now) { return false }
  if not firing.is_open() { return stints.is_empty() }

  first_start = firing.finishes.last()?.at else firing.lit_at else max(firing.plan.start(), now)
  firing.current() + stints.size == firing.plan.chambers.size
    and stints[0].starts_at == first_start
    and climbs_from(firing.current(), stints)
    and every stint in stints { follows_the_plan(stint, firing, log, now) }
}

// A chamber gets its planned minutes and bundles, stretched by the pace and rounded up. The one
// that's burning gets what's left of those, unless it needs more to keep it going.
spec fn follows_the_plan(stint: Stint, firing: Firing, log: [Entry], now: Moment) -> Bool {
  planned = firing.plan.chambers.get(stint.chamber) else return false
  minutes = (planned.minutes() * pace.time_pace(firing, now)).ceil_div(100)
  bundles = (planned.bundles * pace.wood_pace(firing, log, now)).ceil_div(100)
  due_at = stint.starts_at + 1m * minutes
  if not firing.has_reached(stint.chamber) {
    return stint.ends_at == due_at and stint.bundles == bundles and not stint.is_ready
  }

  is_what_is_left(stint, due_at, bundles, log, now)
}

spec fn is_what_is_left(
  stint: Stint,
  due_at: Moment,
  bundles: Int,
  log: [Entry],
  now: Moment,
) -> Bool {
  opaque

  if stint.is_ready != kiln_log.is_ready(log, stint.chamber) { return false }
  if stint.is_ready { return stint.ends_at == now and stint.bundles == 0 }

  minutes = max((due_at - stint.starts_at) / 1m, 1)
  to_go = min(max((stint.ends_at - now) / 1m, 1), minutes)
  (logged, so_far) = (kiln_log.burned(log, stint.chamber), (now - stint.starts_at) / 1m)
  by_the_plan = max(bundles - logged, (bundles * to_go).ceil_div(minutes))
  stint.ends_at == max(due_at, now + 15m)
    and stint.bundles
      == if so_far >= 60 {
        max(by_the_plan, (logged * ((stint.ends_at - now) / 1m)).ceil_div(so_far))
      } else {
        by_the_plan
      }
}

pub spec fn climbs_from(first_chamber: Int, stints: [Stint]) -> Bool {
  every i, stint in stints {
    stint.chamber == first_chamber + i and (i == 0 or stint.starts_at == stints[i - 1].ends_at)
  }
}

// Nothing that's still to come is put in the past, and no chamber is expected to fire without wood.
spec fn misleads_nobody(stint: Stint, firing: Firing, log: [Entry], now: Moment) -> Bool {
  stint.ends_at >= now
    and (stint.starts_at >= now or firing.has_reached(stint.chamber))
    and stint.bundles >= (if kiln_log.is_ready(log, stint.chamber) { 0 } else { 1 })
}

// After its first hour, a chamber that's still being stoked is expected to burn at least as many
// bundles a minute as it has so far.
spec fn keeps_up_with_its_log(stint: Stint, firing: Firing, log: [Entry], now: Moment) -> Bool {
  (so_far, to_go) = (firing.time_in(stint.chamber, now) / 1m, (stint.ends_at - now) / 1m)
  so_far < 60
    or kiln_log.is_ready(log, stint.chamber)
    or stint.bundles * so_far >= kiln_log.burned(log, stint.chamber) * to_go
}

// However the firing has gone, a cold chamber is allowed half its planned wood. If the finished
// ones ran over their plan, it's allowed to run over by at least as great a share.
spec fn is_not_skimped(stint: Stint, firing: Firing, log: [Entry], now: Moment) -> Bool {
  planned = firing.plan.chambers.get(stint.chamber) else return false
  burned_below = pace.bundles_used(firing, log, now, firing.finishes.size)
  planned_below = firing.plan.chambers[..firing.finishes.size].sum(it => Int(it.bundles))
  firing.has_reached(stint.chamber)
    or (2 * stint.bundles >= planned.bundles
      and stint.bundles * planned_below >= planned.bundles * burned_below)
}

proof fn is_never_skimped(stint: Stint, firing: Firing, log: [Entry], now: Moment) {
  require follows_the_plan(stint, firing, log, now)

  claim is_not_skimped(stint, firing, log, now)

  burned_below = pace.bundles_used(firing, log, now, firing.finishes.size)
  planned_below = firing.plan.chambers[..firing.finishes.size].sum(it => Int(it.bundles))
  percent = pace.wood_pace(firing, log, now)
  planned = firing.plan.chambers[stint.chamber].bundles
  if firing.has_reached(stint.chamber) { return }
  prove planned_below >= 0 and percent * planned_below >= 100 * burned_below
  prove 100 * stint.bundles * planned_below >= planned * percent * planned_below
}

proof fn always_keeps_up(stint: Stint, firing: Firing, log: [Entry], now: Moment) {
  require follows_the_plan(stint, firing, log, now)
  require firing.is_open() and stint.chamber >= firing.current()
  require not firing.has_reached(stint.chamber)
    or firing.started_at(stint.chamber) == stint.starts_at

  claim keeps_up_with_its_log(stint, firing, log, now)
}
