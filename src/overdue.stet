// When a relief is late enough to tell its people and the masters.
import ./firing { Firing }
import ./turns

const grace = 15m

// This crew is to relieve the turn with this number. It stays the same as the fire moves up, so
// long as the same crews are on and next. One is saved for each person whose mail about it has
// gone.
pub data Awaited { firing_id: Text, turn: Size, crew_id: Text }

// This is none until the crew that's on has worked its shift.
pub fn awaited(firing_id: Str, firing: Firing, now: Moment) -> Awaited? {
  on = try turns.worked(firing, now).last()
  if now < on.starts_at + firing.plan.shift_length() { return none }
  Awaited { firing_id, turn: on.number, crew_id: try firing.relief_id() }
}

// When the relief was due, if that's 15 minutes ago or more.
pub fn since(firing: Firing, now: Moment) -> Moment? {
  due_at = try turns.relief(firing, now)?.due_at
  if due_at + grace <= now { due_at } else { none }
}
