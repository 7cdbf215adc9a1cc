// When a chamber finished, if the master gives a time for it. Like the time that they type, each
// test here goes by the clock's minutes.
import calls
import time
import ../share/kiln_time
import ../share/kiln_time { clock, minute }
import ./firing { Firing }
import ./kiln_log
import ./kiln_log { Entry, Side }
import ./turns

const most_minutes_ago = 180

// This fails with the reason if the burning chamber can't have finished at that time.
pub fn of(firing: Firing, log: [Entry], given: time.TimeOfDay, now: Moment) -> Moment {
  require firing.stage() is :burning and kiln_log.is_ready(log, firing.current())

  said = kiln_time.latest(given, now)
  if minute(now) - minute(said) > most_minutes_ago {
    fail refusal("{clock(said)} isn't in the last 3 hours. It's {clock(now)} at the kiln.")
  }

  chamber = firing.current()
  start = firing.started_at(chamber) else panic("a burning chamber has started")
  if minute(said) < minute(start) {
    fail refusal("{firing.plan.chambers[chamber].name} only started at {clock(start)}.")
  }

  if not kiln_log.was_ready_at(log, chamber, said) {
    last = Side.all.filter_map(side => kiln_log.last_look(log, chamber, side)?.at).max()
      else panic("they've been reported since")
    fail refusal(
      "The cones weren't both reported bent at {clock(said)}. Their last report was at {clock(last)}."
    )
  }

  // Within its minute, it comes after the start of whatever it ends.
  at = max(said, start)
  on = turns.worked(firing, now).last() else panic("a burning kiln has a turn")
  if firing.plan.chambers.get(chamber + 1)?.keeps_on(on.crew_id) == true { return at }
  if minute(said) < minute(on.starts_at) {
    fail refusal("This ends the turn that's under way, which only began at {clock(on.starts_at)}.")
  }

  max(at, on.starts_at)
}

fn refusal(reason: Str) -> calls.CallError { calls.invalid(reason, field: "finished_at") }
