// How the firing is going against its plan, as a percentage. At 120, chambers are taking a fifth
// more time, or wood, than was planned.
import ./firing { Firing }
import ./kiln_log
import ./kiln_log { Entry }

pub type Percent = Int where 50 <= it

// Minutes or bundles.
data Progress { planned: Int, used: Int }

// This is capped, so that one stalled chamber doesn't send every crew to bed for too long.
pub fn of_time(firing: Firing, now: Moment) -> Percent {
  claim result <= 200

  progress = List.filled_by(firing.reached_count(), chamber => Progress {
    planned: firing.plan.chambers[chamber].minutes(),
    used: firing.time_in(chamber, now) / 1m,
  })

  min(percent(progress, firing.current()), 200)
}

// This isn't capped, since that would hide a shortage.
pub fn of_wood(firing: Firing, log: [Entry]) -> Percent {
  progress = List.filled_by(firing.reached_count(), chamber => Progress {
    planned: firing.plan.chambers[chamber].bundles,
    used: kiln_log.burned(log, chamber),
  })

  percent(progress, firing.current())
}

// The finished chambers set the pace. The one that's burning can only use more from here, so it
// counts just if it raises that. No lucky chamber is trusted to more than halve the rest.
fn percent(reached: [Progress], finished_count: Size) -> Percent {
  so_far = max(ratio(reached[..finished_count]), ratio(reached))
  max(so_far, 50)
}

fn ratio(chambers: [Progress]) -> Int {
  planned = chambers.sum(it => it.planned)
  if planned <= 0 { 100 } else { (chambers.sum(it => it.used) * 100).ceil_div(planned) }
}

pub fn applied(pace: Percent, planned: Int) -> Int { (planned * pace).ceil_div(100) }
