// When a relief is overdue, which the board shows at once, and when it has been so for long enough
// to report it to its people and the masters.
import ./firing { Firing }
import ./kiln_log
import ./kiln_log { Entry }
import ./turns
import ./turns { Relief }

const grace = 15m

// Once both cones are bent, the chamber only waits for the master's word, and not for a relief.
pub fn is_overdue(relief: Relief, firing: Firing, log: [Entry], now: Moment) -> Bool {
  relief.due_at < now and not kiln_log.is_ready(log, firing.current())
}

// This crew is to relieve the turn with this number. It stays the same as the fire moves up, so
// long as the same crews are on and next. One is saved for each person whose mail about it has
// gone.
pub data Awaited { firing_id: Text, turn: Size, crew_id: Text }

// This is none until the crew that's on has worked its shift.
pub fn awaited(firing_id: Str, firing: Firing, now: Moment) -> Awaited? {
  claim if result is some(it) {
    it.firing_id == firing_id
      and it.turn == firing.starts.size - 1
      and it.crew_id == firing.relief_id()
  }

  on = try turns.worked(firing, now).last()
  if now < on.starts_at + firing.plan.shift_length() { return none }
  Awaited { firing_id, turn: on.number, crew_id: try firing.relief_id() }
}

// When the relief was due, if it has been overdue for 15 minutes or more.
pub fn to_report(firing: Firing, log: [Entry], now: Moment) -> Moment? {
  spec are_bent = kiln_log.is_ready(log, firing.finishes.size)
  claim result == match turns.relief(firing, now) {
    some(relief) if now - relief.due_at >= 15m and not are_bent => some(relief.due_at)
    else => none
  }

  // A relief that's reported is always one that's awaited, so its mail can be noted.
  claim if result is not none {
    every id: Text { awaited(id, firing, now) is not none }
  }

  relief = try turns.relief(firing, now)
  is_past_grace = now - relief.due_at >= grace
  if is_past_grace and is_overdue(relief, firing, log, now) { relief.due_at } else { none }
}
