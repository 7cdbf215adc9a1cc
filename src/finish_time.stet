// When a chamber finished, if the master gives a time for it. Like the time that they type, each
// test here goes by the clock's minutes.
import calls
import time
import ../share/kiln_time
import ../share/kiln_time { clock, minute }
import ./firing { Firing }
import ./kiln_log
import ./kiln_log { Entry, Side }
import ./turns

const most_minutes_ago = 180

// This fails with the reason if the burning chamber can't have finished at that time.
pub fn of(firing: Firing, log: [Entry], given: time.TimeOfDay, now: Moment) -> Moment {
  require firing.stage() is :burning and kiln_log.is_ready(log, firing.current())
  claim succeeds == is_possible(firing, log, kiln_time.latest(given, now), now)
  claim if succeeds { minute(result) == minute(kiln_time.latest(given, now)) }

  // Whatever those rules should be, no chamber or turn ends before it has begun.
  claim if succeeds {
    firing.started_at(firing.finishes.size) is some(began)
      and began <= result
      and turns.worked(firing, now).last() is some(last_turn)
      and (last_turn.starts_at <= result or goes_on(firing))
  }

  said = kiln_time.latest(given, now)
  if minute(now) - minute(said) > most_minutes_ago {
    fail refusal("{clock(said)} isn't in the last 3 hours. It's {clock(now)} at the kiln.")
  }

  chamber = firing.current()
  start = firing.started_at(chamber) else panic("a burning chamber has started")
  if minute(said) < minute(start) {
    fail refusal("{firing.plan.chambers[chamber].name} only started at {clock(start)}.")
  }

  if not kiln_log.was_ready_at(log, chamber, said) {
    last = Side.all.filter_map(side => kiln_log.last_look(log, chamber, side)?.at).max()
      else panic("they've been reported since")
    fail refusal(
      "The cones weren't both reported bent at {clock(said)}. Their last report was at {clock(last)}."
    )
  }

  // Within its minute, it comes after the start of whatever it ends.
  at = max(said, start)
  on = turns.worked(firing, now).last() else panic("a burning kiln has a turn")
  if firing.plan.chambers.get(chamber + 1)?.keeps_on(on.crew_id) == true { return at }
  if minute(said) < minute(on.starts_at) {
    fail refusal("This ends the turn that's under way, which only began at {clock(on.starts_at)}.")
  }

  max(at, on.starts_at)
}

fn refusal(reason: Str) -> calls.CallError { calls.invalid(reason, field: "finished_at") }

// ## What's proved

pub spec fn is_possible(firing: Firing, log: [Entry], at: Moment, now: Moment) -> Bool {
  is_in_time(firing, at, now) and kiln_log.was_ready_at(log, firing.finishes.size, at)
}

// It's at most 3 hours ago, and not before the start of the chamber or of a turn that it ends.
spec fn is_in_time(firing: Firing, at: Moment, now: Moment) -> Bool {
  chamber_start = firing.started_at(firing.finishes.size) else return false
  on = turns.worked(firing, now).last() else return false
  minute(now) - minute(at) <= 3 * 60
    and minute(chamber_start) <= minute(at)
    and (minute(on.starts_at) <= minute(at) or goes_on(firing))
}

// The turn that's under way goes on into the next chamber.
spec fn goes_on(firing: Firing) -> Bool {
  firing.plan.chambers.get(firing.finishes.size + 1) is some(next)
    and firing.starts.last() is some(on)
    and next.keeps_on(on.crew_id)
}
