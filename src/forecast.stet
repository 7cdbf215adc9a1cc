// When each unfinished chamber is expected to burn, and how much more wood it should take.
import ./firing { Firing }
import ./kiln_log
import ./kiln_log { Entry }
import ./pace
import ./pace { Percent }

// However late a chamber is, it's given this much longer until its cones have bent.
const least_time_left = 15m

// One chamber's share of what's left. `bundles` are those that it has yet to burn.
pub data Stint { chamber: Size, starts_at: Moment, ends_at: Moment, bundles: Int }

pub data Paces { time: Percent, wood: Percent }

// `stints` begins with the lowest unfinished chamber, and is empty once the firing is over.
pub data Forecast { paces: Paces, stints: List<Stint> = [] }

pub fn of(firing: Firing, log: [Entry], now: Moment) -> Forecast {
  // Every unfinished chamber is counted, each one straight after the one below it.
  claim if firing.is_open() {
    firing.current() + result.stints.size == firing.plan.chambers.size
  } else {
    result.stints.is_empty()
  }

  claim climbs_from(firing.current(), result.stints)
  claim every stint in result.stints { misleads_nobody(stint, firing, log, now) }

  paces = Paces { time: pace.of_time(firing, now), wood: pace.of_wood(firing, log) }
  if not firing.is_open() { return Forecast { paces } }

  first = match firing.started_at(firing.current()) {
    some(start) => what_is_left(whole_stint(firing, paces, firing.current(), start), log, now)
    none => whole_stint(firing, paces, 0, max(firing.plan.start(), now))
  }

  var stints: List<Stint> = [first]
  for chamber in firing.current() + 1..firing.plan.chambers.size {
    invariant firing.current() + stints.size == chamber and climbs_from(firing.current(), stints)
    invariant every stint in stints { misleads_nobody(stint, firing, log, now) }

    stints.push(whole_stint(firing, paces, chamber, stints[stints.size - 1].ends_at))
  }

  Forecast { paces, stints }
}

pub spec fn climbs_from(first_chamber: Int, stints: [Stint]) -> Bool {
  every i, stint in stints {
    stint.chamber == first_chamber + i and (i == 0 or stint.starts_at == stints[i - 1].ends_at)
  }
}

// Nothing that's still to come is put in the past, and no chamber is expected to fire without wood.
spec fn misleads_nobody(stint: Stint, firing: Firing, log: [Entry], now: Moment) -> Bool {
  stint.ends_at >= now
    and (stint.starts_at >= now or firing.has_reached(stint.chamber))
    and stint.bundles >= (if kiln_log.is_ready(log, stint.chamber) { 0 } else { 1 })
}

fn whole_stint(firing: Firing, paces: Paces, chamber: Size, starts_at: Moment) -> Stint {
  planned = firing.plan.chambers[chamber]
  Stint {
    chamber,
    starts_at,
    ends_at: starts_at + 1m * pace.applied(paces.time, planned.minutes()),
    bundles: pace.applied(paces.wood, planned.bundles),
  }
}

// A chamber whose cones have bent only waits for the master's word. Any other needs the rest of
// its wood, and at least enough to feed it for the time that it has left.
fn what_is_left(whole: Stint, log: [Entry], now: Moment) -> Stint {
  if kiln_log.is_ready(log, whole.chamber) { return Stint { ..whole, ends_at: now, bundles: 0 } }

  ends_at = max(whole.ends_at, now + least_time_left)
  minutes = max((whole.ends_at - whole.starts_at) / 1m, 1)
  minutes_left = ((ends_at - now) / 1m).clamp(1, minutes)
  to_keep_burning = (whole.bundles * minutes_left).ceil_div(minutes)
  unburned = whole.bundles - kiln_log.burned(log, whole.chamber)
  Stint { ..whole, ends_at, bundles: max(unburned, to_keep_burning) }
}
