// When a resting stoker is called to the kiln, and when they're told that the call has changed.
import ../share/kiln_time { minute }
import ./turns { Turn }

// How long before their turn someone wants to be called.
pub table Notice | label: Str          | lead: Duration? {
  half_hour      | "30 minutes before" | 30m
  one_hour       | "1 hour before"     | 1h
  two_hours      | "2 hours before"    | 2h
  not_at_all     | "Don't email me"    | none
}

// What someone's last mail leaves them waiting for. It's settled once the turn has begun, and
// broken from when the call no longer stands until they've been told.
pub type Promise = start_at(Moment) | settled | broken

// The turn that someone was last mailed for. This is saved once the mail has gone.
pub data WakeUp {
  firing_id: Text,
  first_chamber: Size,
  last_chamber: Size,
  promise: Promise = :settled,
}

// What has become of that turn's first chamber. It's gone if it's no longer their crew's, or will
// never be fired.
pub type Fate = ahead(Turn) | begun(at: Moment) | gone

pub type Mail = needed | can_rest

// `note` is what to remember of their last mail. `mail` stays due until it has been sent.
pub data Step { note: WakeUp? = none, mail: Mail? = none }

// If a turn slips by more than this, they may go back to sleep, so they'll be called afresh.
const slack = 1h

// If a turn begins further than this from the time that they were given, they're told.
const leeway_minutes = 30

// `turn` is their crew's current or next one, in the firing that `firing_id` names.
pub fn next_step(
  last: WakeUp?,
  fate: Fate,
  firing_id: Text?,
  turn: Turn?,
  notice: Notice,
  now: Moment,
) -> Step {
  spec is_due = is_within(turn, notice, now, 0s)
  spec has_fallen = last is some(called) and no_longer_stands(called, fate, notice, now)
  spec was_called = last is some(called)
    and turn is some(next)
    and called.firing_id == firing_id
    and not has_fallen
    and not began_off_time(called, fate)
    and if next.has_begun {
      called.first_chamber <= next.first_chamber <= called.last_chamber
    } else {
      called.first_chamber == next.first_chamber
    }

  // They're called exactly when their turn is within their notice, and no mail holds good for it.
  claim (result.mail == :needed) == (is_due and not was_called)

  // They're told to rest exactly when their call no longer stands, and no fresh one is due.
  claim (result.mail == :can_rest) == (has_fallen and not is_due and notice is not :not_at_all)

  // Until it has begun, a call is remembered with the time that it gave, or as one to take back.
  claim if notice is not :not_at_all and last is some(called) {
    if has_fallen {
      result.note?.promise == :broken
    } else if called.promise is :start_at(_) and fate is :ahead(_) {
      result.note?.promise == called.promise
    }
  }

  // Once it has begun, it's forgotten exactly when it's over, or they have to be told afresh.
  claim if notice is not :not_at_all and not has_fallen and fate is not :ahead(_) {
    result.note?.promise == if was_called { some(Promise.settled) } else { none }
  }

  // What's remembered reaches to the end of their turn and no further.
  claim if is_due and was_called and turn is some(next) {
    result.note is some(called)
      and called.firing_id == firing_id
      and called.first_chamber <= next.first_chamber
      and called.last_chamber == next.last_chamber
  }

  // Whatever the rules above should be, a crew that's resting never counts as called on the
  // strength of a mail about some other chamber.
  claim if is_due and turn is some(next) and not next.has_begun and result.mail != :needed {
    last is some(called)
      and called.firing_id == firing_id
      and called.first_chamber == next.first_chamber
  }

  // Nor is anyone sent to bed while their crew is stoking, or with no call to take back.
  claim if result.mail == :can_rest { last is not none and turn?.has_begun != true }

  if notice is :not_at_all { return Step {} }
  note = if last is some(called) {
    called.reviewed(fate, firing_id, turn, notice, now)
  } else {
    none
  }

  if turn is some(next) and is_near(next, notice, now) {
    is_called = note is some(called) and called.covers(firing_id, next)
    return Step { note, mail: if is_called { none } else { :needed } }
  }

  Step { note, mail: if note?.promise == :broken { :can_rest } else { none } }
}

// This is none once there's nothing to remember.
fn WakeUp.reviewed(
  self,
  fate: Fate,
  firing_id: Text?,
  turn: Turn?,
  notice: Notice,
  now: Moment,
) -> WakeUp? {
  promise: Promise = match (@promise, fate) {
    (_, :ahead(own)) if not is_still_wanted(own, notice, now) => :broken
    (:start_at(_), :gone) | (:broken, _) => :broken
    (:start_at(_), :ahead(_)) => @promise

    // With that mail forgotten, they're called afresh for as long as the turn lasts.
    (:start_at(told), :begun(at)) if (minute(at) - minute(told)).abs() > leeway_minutes =>
      return none

    // A note that an older release saved has no time, so the forecast stands in for it.
    (:settled, :ahead(own)) => :start_at(own.starts_at)
    else => :settled
  }

  if turn is some(next) and @covers(firing_id, next) {
    return WakeUp { ..self, last_chamber: next.last_chamber, promise }
  }

  if promise is :settled { none } else { WakeUp { ..self, promise } }
}

// What's remembered of a mail that calls someone for this turn.
pub fn note_for(firing_id: Str, turn: Turn) -> WakeUp {
  WakeUp {
    firing_id,
    first_chamber: turn.first_chamber,
    last_chamber: turn.last_chamber,
    promise: if turn.has_begun { :settled } else { :start_at(turn.starts_at) },
  }
}

pub fn is_still_wanted(turn: Turn?, notice: Notice, now: Moment) -> Bool {
  claim result == is_within(turn, notice, now, 1h)

  turn is some(next) and is_near(next, notice, now, extra: slack)
}

pub fn is_near(turn: Turn, notice: Notice, now: Moment, extra: Duration = 0s) -> Bool {
  notice.lead is some(lead) and (turn.has_begun or turn.starts_at <= now + lead + extra)
}

// A turn's first chamber moves up as the crew finishes each, and while they stoke on it's still the
// same turn. If they're resting, the master has given the chamber below to another crew.
fn WakeUp.covers(self, firing_id: Text?, turn: Turn) -> Bool {
  highest = if turn.has_begun { @last_chamber } else { @first_chamber }
  @promise is not :broken
    and @firing_id == firing_id
    and @first_chamber <= turn.first_chamber <= highest
}

// ## What's proved

pub spec fn is_within(turn: Turn?, notice: Notice, now: Moment, extra: Duration) -> Bool {
  next = turn else return false
  lead = match notice {
    :half_hour => 30m
    :one_hour => 1h
    :two_hours => 2h
    :not_at_all => return false
  }

  next.has_begun or next.starts_at <= now + lead + extra
}

spec fn no_longer_stands(called: WakeUp, fate: Fate, notice: Notice, now: Moment) -> Bool {
  called.promise is :broken or match fate {
    :ahead(own) => not is_within(own, notice, now, 1h)
    :gone => called.promise is :start_at(_)
    :begun(_) => false
  }
}

// By the clock on the wall, it began more than 30 minutes from the time that the mail gave.
spec fn began_off_time(called: WakeUp, fate: Fate) -> Bool {
  (:start_at(told), :begun(at)) = (called.promise, fate) else return false
  told_ms = told.ms() - told.ms().floor_mod(60_000)
  at.ms() < told_ms - 30 * 60_000 or at.ms() >= told_ms + 31 * 60_000
}
