// When each unfinished chamber is expected to burn, and how much more wood it should take.
import ./firing { Firing }
import ./kiln_log
import ./kiln_log { Entry }
import ./pace
import ./pace { Percent }

// However late a chamber is, it's given this much longer until its cones have bent.
const least_time_left = 15m

// One chamber's share of what's left. `bundles` are those that it has yet to burn.
pub data Stint { chamber: Size, starts_at: Moment, ends_at: Moment, bundles: Int }

// `stints` begins with the lowest unfinished chamber, and is empty once the firing is over.
pub data Forecast { time_pace: Percent, wood_pace: Percent, stints: List<Stint> = [] }

pub fn of(firing: Firing, log: [Entry], now: Moment) -> Forecast {
  var forecast = Forecast {
    time_pace: pace.of_time(firing, now),
    wood_pace: pace.of_wood(firing, log),
  }

  if not firing.is_open() { return forecast }

  var stint = match firing.started_at(firing.current()) {
    some(start) => what_is_left(forecast.whole_stint(firing, firing.current(), start), log, now)
    none => forecast.whole_stint(firing, 0, max(firing.plan.start(), now))
  }

  forecast.stints.push(stint)
  for chamber in firing.current() + 1..firing.plan.chambers.size {
    stint = forecast.whole_stint(firing, chamber, stint.ends_at)
    forecast.stints.push(stint)
  }

  forecast
}

fn Forecast.whole_stint(self, firing: Firing, chamber: Size, starts_at: Moment) -> Stint {
  planned = firing.plan.chambers[chamber]
  Stint {
    chamber,
    starts_at,
    ends_at: starts_at + 1m * pace.applied(@time_pace, planned.minutes()),
    bundles: pace.applied(@wood_pace, planned.bundles),
  }
}

// A chamber whose cones have bent only waits for the master's word. Any other needs the rest of
// its wood, and at least enough to feed it for the time that it has left.
fn what_is_left(whole: Stint, log: [Entry], now: Moment) -> Stint {
  if kiln_log.is_ready(log, whole.chamber) { return Stint { ..whole, ends_at: now, bundles: 0 } }

  ends_at = max(whole.ends_at, now + least_time_left)
  minutes = max((whole.ends_at - whole.starts_at) / 1m, 1)
  minutes_left = min((ends_at - now) / 1m, minutes)
  to_keep_burning = (whole.bundles * minutes_left).ceil_div(minutes)
  unburned = whole.bundles - kiln_log.burned(log, whole.chamber)
  Stint { ..whole, ends_at, bundles: max(unburned, to_keep_burning) }
}
