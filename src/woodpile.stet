// How much wood is left, and whether it will last.
import ./firing { Firing }
import ./forecast { Stint }
import ./kiln_log
import ./kiln_log { Entry }
import ./uncounted

// Where and when the last bundle is expected to go in.
pub data Shortage { bundles: Int, chamber: Size, at: Moment }

// `burned` is only what was logged.
pub data Woodpile {
  stacked: Int,
  brought_in: Int,
  burned: Int,
  taken_as_burned: Int,
  left: Int,
  needed: Int,
  shortage: Shortage?,
}

// Stokers may log more than the master counted, and then there's taken to be none left.
pub fn of(firing: Firing, log: [Entry], stints: [Stint], now: Moment) -> Woodpile {
  proved require every stint in stints { stint.bundles >= 0 }
  claim is_right(result, firing, log, stints, now)

  // Whatever the sums should be, a chamber that burned for all its hours with nothing logged never
  // leaves its wood on the pile, except on a master's word.
  claim every chamber in 0..firing.finishes.size {
    planned = firing.plan.chambers[chamber]
    if firing.stage() is :burning
        and not firing.declared_right.has(chamber)
        and firing.time_in(chamber, now) >= 1m * planned.minutes()
        and kiln_log.burned(log, chamber) == 0 {
      result.left <= max(result.stacked + result.brought_in - result.burned - planned.bundles, 0)
    }
  }

  stacked = firing.plan.stock
  (brought_in, burned) = (kiln_log.brought_in(log), kiln_log.all_burned(log))
  taken_as_burned = uncounted.in_all(firing, log, now)
  left = max(stacked + brought_in - burned - taken_as_burned, 0)
  needed = stints.sum(stint => stint.bundles)
  Woodpile {
    stacked,
    brought_in,
    burned,
    taken_as_burned,
    left,
    needed,
    shortage: shortage(stints, left, now),
  }
}

fn shortage(stints: [Stint], left: Int, now: Moment) -> Shortage? {
  proved require left >= 0 and every stint in stints { stint.bundles >= 0 }
  spec missing = stints.sum(stint => stint.bundles) - left
  claim (result is none) == (missing <= 0)
  claim if result is some(short) {
    short.bundles == missing and runs_out(short, left, stints, now)
  }

  var pile = left
  for i, stint in stints {
    invariant 0 <= pile and pile == left - stints[..i].sum(it => it.bundles)

    if stint.bundles > pile {
      from = max(stint.starts_at, now)
      return Shortage {
        bundles: stints.sum(it => it.bundles) - left,
        chamber: stint.chamber,
        at: from + (stint.ends_at - from) * pile / stint.bundles,
      }
    }

    pile -= stint.bundles
  }

  none
}

// ## What's proved

// Every figure is the plan's, the log's or the forecast's. There's a shortage exactly when more is
// needed than is left, and it's for the difference.
pub spec fn is_right(
  wood: Woodpile,
  firing: Firing,
  log: [Entry],
  stints: [Stint],
  now: Moment,
) -> Bool {
  wood.stacked == firing.plan.stock
    and wood.brought_in == kiln_log.brought_in(log)
    and wood.burned == kiln_log.all_burned(log)
    and wood.taken_as_burned == range_list(0, firing.plan.chambers.size)
      .sum(chamber => { uncounted.taken_as_burned(firing, log, chamber, now) })
    and wood.left == max(wood.stacked + wood.brought_in - wood.burned - wood.taken_as_burned, 0)
    and wood.needed == stints.sum(stint => stint.bundles)
    and match wood.shortage {
      none => wood.needed <= wood.left
      some(short) => short.bundles == wood.needed - wood.left
        and short.bundles > 0
        and runs_out(short, wood.left, stints, now)
    }
}

// It's in the first chamber that can't be fed in full, and as far through that chamber's remaining
// time as the last of the pile goes.
spec fn runs_out(short: Shortage, left: Int, stints: [Stint], now: Moment) -> Bool {
  any i, stint in stints {
    last_bundles = left - stints[..i].sum(it => it.bundles)
    from = max(stint.starts_at, now)
    0 <= last_bundles < stint.bundles
      and short.chamber == stint.chamber
      and short.at == from + (stint.ends_at - from) * last_bundles / stint.bundles
  }
}
