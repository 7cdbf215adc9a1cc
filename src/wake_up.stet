// When a resting stoker is called to the kiln.
import ./turns { Turn }

// How long before their turn someone wants to be called.
pub table Notice | label: Str          | lead: Duration? {
  half_hour      | "30 minutes before" | 30m
  one_hour       | "1 hour before"     | 1h
  two_hours      | "2 hours before"    | 2h
  not_at_all     | "Don't email me"    | none
}

// The turn that someone was last called for.
pub data WakeUp { firing_id: Text, first_chamber: Size, last_chamber: Size }

// `amend` notes that the master has made that turn longer or shorter, and sends no mail.
pub type Step = call(WakeUp) | amend(WakeUp) | forget | leave

// If a turn slips by more than this, they may go back to sleep, so they'll be called afresh.
const slack = 1h

// `turn` is their crew's current or next one.
pub fn next_step(last: WakeUp?, firing_id: Str, turn: Turn?, notice: Notice, now: Moment) -> Step {
  spec is_due = is_within(turn, notice, now, 0s)
  spec was_called = last is some(called)
    and turn is some(next)
    and called.firing_id == firing_id
    and if next.has_begun {
      called.first_chamber <= next.first_chamber <= called.last_chamber
    } else {
      called.first_chamber == next.first_chamber
    }

  // They're called exactly when their turn is within their notice, and they haven't been yet.
  claim (result is :call(_)) == (is_due and not was_called)

  // From then on, what's remembered reaches to the end of that turn and no further.
  claim if is_due and turn is some(next) {
    remembered(last, result) is some(called)
      and called.firing_id == firing_id
      and called.first_chamber <= next.first_chamber
      and called.last_chamber == next.last_chamber
  }

  // It's forgotten exactly when that turn is over, or over an hour further off than their notice.
  claim if not is_due {
    remembered(last, result)
      == if was_called and is_within(turn, notice, now, 1h) { last } else { none }
  }

  // Whatever the rules above should be, a crew that's resting never counts as called on the
  // strength of a mail about some other chamber.
  claim if turn is some(next) and not next.has_begun and remembered(last, result) is some(called) {
    called.firing_id == firing_id and called.first_chamber == next.first_chamber
  }

  if turn is some(next) {
    is_time = is_near(next, notice, now, 0s)
    if last is some(called) and called.covers(firing_id, next) {
      if is_time and called.last_chamber != next.last_chamber {
        return :amend(WakeUp { ..called, last_chamber: next.last_chamber })
      }

      if is_still_wanted(turn, notice, now) { return :leave }
    } else if is_time {
      return :call(WakeUp {
        firing_id,
        first_chamber: next.first_chamber,
        last_chamber: next.last_chamber,
      })
    }
  }

  if last is none { :leave } else { :forget }
}

pub fn is_still_wanted(turn: Turn?, notice: Notice, now: Moment) -> Bool {
  claim result == is_within(turn, notice, now, 1h)

  turn is some(next) and is_near(next, notice, now, slack)
}

fn is_near(turn: Turn, notice: Notice, now: Moment, extra: Duration) -> Bool {
  notice.lead is some(lead) and (turn.has_begun or turn.starts_at <= now + lead + extra)
}

// A turn's first chamber moves up as the crew finishes each, and while they stoke on it's still the
// same turn. If they're resting, the master has given the chamber below to another crew.
fn WakeUp.covers(self, firing_id: Str, turn: Turn) -> Bool {
  highest = if turn.has_begun { @last_chamber } else { @first_chamber }
  @firing_id == firing_id and @first_chamber <= turn.first_chamber <= highest
}

// ## What's proved

pub spec fn is_within(turn: Turn?, notice: Notice, now: Moment, extra: Duration) -> Bool {
  next = turn else return false
  lead = match notice {
    :half_hour => 30m
    :one_hour => 1h
    :two_hours => 2h
    :not_at_all => return false
  }

  next.has_begun or next.starts_at <= now + lead + extra
}

spec fn remembered(last: WakeUp?, step: Step) -> WakeUp? {
  match step {
    :call(turn) | :amend(turn) => turn
    :forget => none
    :leave => last
  }
}
