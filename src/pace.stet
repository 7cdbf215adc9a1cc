// How the firing is going against its plan, as a percentage. At 120, chambers are taking a fifth
// more time, or wood, than was planned.
import ./firing { Firing }
import ./kiln_log
import ./kiln_log { Entry }
import ./uncounted

pub type Percent = Int where 50 <= it

// Minutes or bundles.
data Progress { planned: Int, used: Int }

// This is capped, so that one stalled chamber doesn't send every crew to bed for too long.
pub fn of_time(firing: Firing, now: Moment) -> Percent {
  claim result == time_pace(firing, now)
  claim result <= 200

  progress = List.filled_by(firing.reached_count(), chamber => Progress {
    planned: firing.plan.chambers[chamber].minutes(),
    used: firing.time_in(chamber, now) / 1m,
  })

  prove every count in 0..=progress.size {
    share_used(progress[..count]) == time_used(firing, now, count)
  }

  prove share_used(progress) == time_used(firing, now, firing.reached_count())

  min(percent(progress, firing.current()), 200)
}

// This isn't capped, since that would hide a shortage.
pub fn of_wood(firing: Firing, log: [Entry], now: Moment) -> Percent {
  claim result == wood_pace(firing, log, now)

  progress = List.filled_by(firing.reached_count(), chamber => Progress {
    planned: firing.plan.chambers[chamber].bundles,
    used: kiln_log.burned(log, chamber) + uncounted.taken_as_burned(firing, log, chamber, now),
  })

  prove every count in 0..=progress.size {
    share_used(progress[..count]) == wood_used(firing, log, now, count)
  }

  prove share_used(progress) == wood_used(firing, log, now, firing.reached_count())

  percent(progress, firing.current())
}

// The finished chambers set the pace. The one that's burning can only use more from here, so it
// counts just if it raises that. No lucky chamber is trusted to more than halve the rest.
fn percent(reached: [Progress], finished_count: Size) -> Percent {
  proved require finished_count <= reached.size
  claim result == max(max(share_used(reached[..finished_count]), share_used(reached)), 50)

  so_far = max(ratio(reached[..finished_count]), ratio(reached))
  max(so_far, 50)
}

fn ratio(chambers: [Progress]) -> Int {
  planned = chambers.sum(it => it.planned)
  if planned <= 0 { 100 } else { (chambers.sum(it => it.used) * 100).ceil_div(planned) }
}

pub fn applied(pace: Percent, planned: Int) -> Int { (planned * pace).ceil_div(100) }

// ## What's proved
// These say what NOTES.md does, and share nothing with the code above.

pub spec fn time_pace(firing: Firing, now: Moment) -> Int {
  opaque

  finished = time_used(firing, now, firing.finishes.size)
  min(max(max(finished, time_used(firing, now, firing.reached_count())), 50), 200)
}

pub spec fn wood_pace(firing: Firing, log: [Entry], now: Moment) -> Int {
  opaque

  finished = wood_used(firing, log, now, firing.finishes.size)
  max(max(finished, wood_used(firing, log, now, firing.reached_count())), 50)
}

// The whole minutes that the lowest `count` chambers have taken, as a percentage of their plan.
spec fn time_used(firing: Firing, now: Moment, count: Size) -> Int {
  require count <= firing.plan.chambers.size

  minutes = range_list(0, count).sum(chamber => firing.time_in(chamber, now) / 1m)
  percentage(minutes, firing.plan.chambers[..count].sum(it => it.minutes()))
}

spec fn wood_used(firing: Firing, log: [Entry], now: Moment, count: Size) -> Int {
  require count <= firing.plan.chambers.size

  planned = firing.plan.chambers[..count].sum(it => Int(it.bundles))
  percentage(bundles_used(firing, log, now, count), planned)
}

// What's logged for the lowest `count` chambers, and what more they're taken to have burned.
pub spec fn bundles_used(firing: Firing, log: [Entry], now: Moment, count: Size) -> Int {
  require count <= firing.plan.chambers.size

  range_list(0, count).sum(chamber => {
    kiln_log.burned(log, chamber) + uncounted.taken_as_burned(firing, log, chamber, now)
  })
}

spec fn share_used(chambers: [Progress]) -> Int {
  percentage(chambers.sum(it => it.used), chambers.sum(it => it.planned))
}

// This is rounded up. With nothing to go by, the plan is taken to be right.
spec fn percentage(used: Int, planned: Int) -> Int {
  if planned > 0 { (100 * used).ceil_div(planned) } else { 100 }
}
