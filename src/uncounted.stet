// Wood that's taken to have been burned, though nobody logged it. It's worked out afresh from
// the log and never saved, so it gives way to the real count as that comes in.
import ./firing { Firing }
import ./kiln_log
import ./kiln_log { Entry }

// The bundles that this chamber is taken to have burned, on top of those that are logged.
pub fn taken_as_burned(firing: Firing, log: [Entry], chamber: Size, now: Moment) -> Int {
  proved require chamber < firing.plan.chambers.size
  claim result >= 0
  claim result + kiln_log.burned(log, chamber)
    == if is_uncounted(firing, log, chamber, now) {
      share(firing, chamber, now)
    } else {
      kiln_log.burned(log, chamber)
    }

  // Whatever that rule should be, it never takes a chamber past its plan by counting wood twice.
  claim result == 0
    or result + kiln_log.burned(log, chamber) <= firing.plan.chambers[chamber].bundles

  if firing.stage() is not :burning or not firing.has_reached(chamber) { return 0 }
  if firing.declared_right.has(chamber) { return 0 }
  if chamber == firing.current() and not kiln_log.is_ready(log, chamber) { return 0 }
  (logged, expected) = (kiln_log.burned(log, chamber), share(firing, chamber, now))
  if 2 * logged < expected { expected - logged } else { 0 }
}

pub fn in_all(firing: Firing, log: [Entry], now: Moment) -> Int {
  List.filled_by(firing.plan.chambers.size, it => taken_as_burned(firing, log, it, now)).sum()
}

// The part of its planned wood that goes with the time that a chamber has burned.
fn share(firing: Firing, chamber: Size, now: Moment) -> Int {
  proved require chamber < firing.plan.chambers.size

  // The code and the claim above both call this, so only this claim would notice a mistake in it.
  spec whole = firing.plan.chambers[chamber]
  spec due = whole.bundles * min(firing.time_in(chamber, now) / 1m, whole.minutes())
  claim (result - 1) * whole.minutes() < due <= result * whole.minutes()

  planned = firing.plan.chambers[chamber]
  minutes = firing.time_in(chamber, now) / 1m
  min((planned.bundles * minutes).ceil_div(planned.minutes()), planned.bundles)
}

// ## What's proved

spec fn is_uncounted(firing: Firing, log: [Entry], chamber: Size, now: Moment) -> Bool {
  require chamber < firing.plan.chambers.size

  firing.stage() is :burning
    and (chamber < firing.finishes.size or kiln_log.is_ready(log, chamber))
    and not firing.declared_right.has(chamber)
    and 2 * kiln_log.burned(log, chamber) < share(firing, chamber, now)
}
