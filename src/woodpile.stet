// How much wood is left, and whether it will last.
import ./firing { Firing }
import ./forecast { Stint }
import ./kiln_log
import ./kiln_log { Entry }

// Where and when the last bundle is expected to go in.
pub data Shortage { bundles: Int, chamber: Size, at: Moment }

pub data Woodpile {
  stacked: Int,
  brought_in: Int,
  burned: Int,
  left: Int,
  needed: Int,
  shortage: Shortage?,
}

// Stokers may log more than the master counted, and then there's taken to be none left.
pub fn of(firing: Firing, log: [Entry], stints: [Stint], now: Moment) -> Woodpile {
  proved require every stint in stints { stint.bundles >= 0 }
  spec pile = max(firing.plan.stock + kiln_log.brought_in(log) - kiln_log.all_burned(log), 0)
  spec missing = stints.sum(stint => stint.bundles) - pile
  claim if missing > 0 { result.shortage?.bundles == missing } else { result.shortage is none }

  stacked = firing.plan.stock
  (brought_in, burned) = (kiln_log.brought_in(log), kiln_log.all_burned(log))
  left = max(stacked + brought_in - burned, 0)
  needed = stints.sum(stint => stint.bundles)
  Woodpile { stacked, brought_in, burned, left, needed, shortage: shortage(stints, left, now) }
}

fn shortage(stints: [Stint], left: Int, now: Moment) -> Shortage? {
  var pile = left
  for stint in stints {
    if stint.bundles > pile {
      from = max(stint.starts_at, now)
      return Shortage {
        bundles: stints.sum(it => it.bundles) - left,
        chamber: stint.chamber,
        at: from + (stint.ends_at - from) * pile / stint.bundles,
      }
    }

    pile -= stint.bundles
  }

  none
}
