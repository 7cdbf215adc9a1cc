// When a resting stoker is called to the kiln, and when they're told that the call has changed.
//
// A call is due when their turn is near. Once its mail has gone, `Call.noted` makes a note of it.
// At each later look, `WakeUp.fate` finds its turn again, and `next_step` brings the note up to
// date and says whether more mail is due. The note lasts until the turn is over, or another mail
// has gone.
import server/store
import ../share/kiln_time { minute }
import ./firing { Firing }
import ./turns { Turn }

// How long before their turn someone wants to be called.
pub table Notice | label: Str          | lead: Duration? {
  half_hour      | "30 minutes before" | 30m
  one_hour       | "1 hour before"     | 1h
  two_hours      | "2 hours before"    | 2h
  not_at_all     | "Don't email me"    | none
}

// What someone's last mail leaves them waiting for.
pub type Promise =
  | start_at(Moment)        // Their turn is to begin then, and they're told if it's well off that.
  | begun(come_at: Moment)  // Its start needs no more mail. They were asked to come at this time.
  | settled                 // Only an older release saved this. See `WakeUp.with_a_time`.
  | broken                  // The call no longer stands, and they have yet to be told.

// The turn that someone was last mailed for, as it was last seen. This is saved once the mail has
// gone. A note that an older release saved has no number.
pub data WakeUp {
  firing_id: Text,
  first_chamber: Size,
  promise: Promise = :settled,
  number: Size? = none,
  place: Size = 0,
}

pub WakeUp is store.Row { removed = ["last_chamber"] }

// What has become of that turn. It may have been joined to one that starts in a lower chamber,
// which needs a call of its own.
pub type Fate = same(Turn) | joined_to(Turn) | gone

pub type Mail = needed | can_rest

// `note` is what to remember of their last mail. `mail` stays due until it has been sent.
pub data Step { note: WakeUp? = none, mail: Mail? = none }

// If a turn slips by more than this, they may go back to sleep, so they'll be called afresh.
const slack = 1h

// If a turn begins further than this from the time that they were given, they're told.
const leeway_minutes = 30

// If a turn is over within this time, they may not have reached the kiln yet.
const brief_minutes = 15

// ## The call

// The step for someone who has no call to follow up. `turn` is their crew's current or next one.
pub fn first_step(turn: Turn?, notice: Notice, now: Moment) -> Step {
  Step { mail: if turn is some(next) and is_near(next, notice, now) { :needed } else { none } }
}

fn is_near(turn: Turn, notice: Notice, now: Moment, extra: Duration = 0s) -> Bool {
  notice.lead is some(lead) and (turn.has_begun or turn.starts_at <= now + lead + extra)
}

// Whoever pressed for the handover that began a turn knows of it, and gets no mail about it.
pub fn has_pressed_for(user_id: Str, turn: Turn, firing: Firing) -> Bool {
  firing.starts.get(turn.number)?.by == user_id
}

// The turn that a mail calls someone for.
pub data Call { firing_id: Text, turn: Turn }

// A "needed now" asks them to come as it goes, which may be well after the turn began.
pub fn Call.noted(self, sent_at: Moment) -> WakeUp {
  claim is_note_of(result, self, sent_at)

  WakeUp {
    firing_id: @firing_id,
    first_chamber: @turn.first_chamber,
    promise: if @turn.has_begun { :begun(sent_at) } else { :start_at(@turn.starts_at) },
    number: @turn.number,
    place: @turn.place,
  }
}

// ## Following it up

// `turn` is their crew's current or next one, in the firing that `firing_id` names. What's proved
// of this is in `next_step_keeps_the_rules`.
pub fn next_step(
  last: WakeUp?,
  fate: Fate,
  firing_id: Text?,
  turn: Turn?,
  notice: Notice,
  now: Moment,
) -> Step {
  if notice is :not_at_all { return Step {} }

  // Whether their last mail was for `turn`.
  is_current = fate is :same(own) and turn?.number == own.number and last?.firing_id == firing_id
  note = last?.with_a_time(fate)?.reviewed(fate, is_current, notice, now)
    else return first_step(turn, notice, now)
  is_broken = note.promise is :broken
  if turn is some(next) and is_near(next, notice, now) {
    is_off_time = fate is :same(own) and note.promise.is_missed_by(own)
    is_called = is_current and not is_broken and not is_off_time
    return Step { note, mail: if is_called { none } else { :needed } }
  }

  Step { note, mail: if is_broken { :can_rest } else { none } }
}

// The note as it should be now, or none once there's nothing to follow up.
fn WakeUp.reviewed(self, fate: Fate, is_current: Bool, notice: Notice, now: Moment) -> WakeUp? {
  // Only a mail replaces a call that's broken, whatever becomes of its turn.
  if @promise is :broken { return self }

  match fate {
    :same(own) => @following(own, is_current, notice, now)
    :joined_to(own) => if is_still_wanted(own, notice, now) { self } else { @broken() }
    :gone => if @promise.is_still_awaited(now) { @broken() } else { none }
  }
}

// Their turn is first ahead, then under way, and then over.
fn WakeUp.following(self, turn: Turn, is_current: Bool, notice: Notice, now: Moment) -> WakeUp? {
  if not turn.has_begun {
    if is_still_wanted(turn, notice, now) { @moved_to(turn, @promise) } else { @broken() }
  } else if is_current {
    @moved_to(turn, @promise.once_begun(turn))
  } else {
    if @promise.is_cut_short(turn) { @broken() } else { none }
  }
}

fn WakeUp.moved_to(self, turn: Turn, promise: Promise) -> WakeUp {
  WakeUp {
    ..self,
    first_chamber: turn.first_chamber,
    promise,
    number: turn.number,
    place: turn.place,
  }
}

fn WakeUp.broken(self) -> WakeUp { WakeUp { ..self, promise: :broken } }

pub fn is_still_wanted(turn: Turn?, notice: Notice, now: Moment) -> Bool {
  claim result == is_within(turn, notice, now, 1h)

  turn is some(next) and is_near(next, notice, now, extra: slack)
}

// If the turn began on time, they come when they were told to, and the mail gave no seconds.
// Otherwise the promise stays as it is, until their "needed now" has gone.
fn Promise.once_begun(self, turn: Turn) -> Promise {
  :start_at(told) = self else return self
  if @is_missed_by(turn) { self } else { :begun(told.round_down(1m)) }
}

// The turn began well off the time that they were given, so they're owed a "needed now".
fn Promise.is_missed_by(self, turn: Turn) -> Bool {
  :start_at(told) = self else return false
  turn.has_begun and (minute(turn.starts_at) - minute(told)).abs() > leeway_minutes
}

// Whether they may still be coming for this turn, which has ended.
fn Promise.is_cut_short(self, turn: Turn) -> Bool {
  if minute(turn.ends_at) - minute(turn.starts_at) <= brief_minutes { return true }
  match self {
    :start_at(told) => minute(turn.ends_at) < minute(told) or @is_missed_by(turn)
    :begun(come_at) => turn.ends_at < come_at
    else => false
  }
}

// Whether they may still be coming for a turn that's gone. One that has begun is only gone if
// they've been moved to another crew. If their time has passed by then, they're taken to be at the
// kiln, and need no mail.
fn Promise.is_still_awaited(self, now: Moment) -> Bool {
  match self {
    :start_at(_) => true
    :begun(come_at) => now < come_at
    else => false
  }
}

// ## Finding its turn again

// `all` has the firing's turns, worked and expected, and `crew_id` is the person's crew.
pub fn WakeUp.fate(self, firing: Firing, all: [Turn], crew_id: Str) -> Fate {
  // The mail and its claims both call this, so only these claims would notice a mistake in it.
  spec is_theirs = firing.plan.chambers.get(@first_chamber) is some(planned)
    and planned.rota.size == 1
    and planned.rota[0] == crew_id

  claim if any turn in all { turn.crew_id == crew_id and is_the_turn(self, turn, firing) } {
    result is :same(own) and is_the_turn(self, own, firing)
  } else if is_theirs
      and any turn in all { turn.crew_id == crew_id and turn.includes(@first_chamber) } {
    match result {
      :same(own) => own.includes(@first_chamber)
        and (own.first_chamber == @first_chamber or firing.has_reached(@first_chamber))
      :joined_to(own) => own.first_chamber < @first_chamber <= own.last_chamber
        and not firing.has_reached(@first_chamber)
      :gone => false
    }
  } else {
    result is :gone
  }

  // Whatever those rules should be, a call never stands on the strength of another crew's turn.
  claim if result is :same(own) | :joined_to(own) { own.crew_id == crew_id and all.has(own) }

  // Nor, with one crew to each chamber, on the strength of a turn at some other chamber.
  claim if result is :same(own)
      and every planned in firing.plan.chambers { planned.rota.size <= 1 } {
    own.first_chamber == @first_chamber
      or (own.includes(@first_chamber) and firing.has_reached(@first_chamber))
  }

  if all.first_where(it => it.crew_id == crew_id and @is_for(it, firing)) is some(turn) {
    return :same(turn)
  }

  // A chamber that has just their crew is still theirs, wherever its turn now starts.
  chamber = firing.plan.chambers.get(@first_chamber) else return :gone
  if chamber.rota.size != 1 or not chamber.rota.has(crew_id) { return :gone }
  turn =
    all.last_where(it => it.crew_id == crew_id and it.includes(@first_chamber)) else return :gone
  is_same = turn.first_chamber == @first_chamber or firing.has_reached(@first_chamber)
  if is_same { :same(turn) } else { :joined_to(turn) }
}

// A turn keeps its place in its chamber while the turns below come and go. If it drifts into
// another chamber, it keeps its number. Only a relief can drift, and only through its own crew's
// rotas.
fn WakeUp.is_for(self, turn: Turn, firing: Firing) -> Bool {
  claim result == is_the_turn(self, turn, firing)

  if turn.first_chamber == @first_chamber and turn.place == @place { return true }
  (low, high) = (min(turn.first_chamber, @first_chamber), max(turn.first_chamber, @first_chamber))
  if @number != turn.number or high >= firing.plan.chambers.size { return false }
  on_the_way = firing.plan.chambers[low..high + 1]
  on_the_way.all(it => it.keeps_on(turn.crew_id)) and on_the_way.any(it => it.rota.size > 1)
}

// ## An older release's notes

// A `settled` note has no time, so its turn's start stands in for one. If that turn is gone, the
// note is dropped. Either way, `reviewed` never sees one.
fn WakeUp.with_a_time(self, fate: Fate) -> WakeUp? {
  if @promise is not :settled { return self }
  promise: Promise = match fate {
    :same(own) => if own.has_begun { :begun(own.starts_at) } else { :start_at(own.starts_at) }
    :joined_to(own) => :start_at(own.starts_at)
    :gone => return none
  }

  WakeUp { ..self, promise }
}

// ## What's proved

pub proof fn next_step_keeps_the_rules(
  last: WakeUp?,
  fate: Fate,
  firing_id: Text?,
  turn: Turn?,
  notice: Notice,
  now: Moment,
) {
  spec step = next_step(last, fate, firing_id, turn, notice, now)
  spec is_due = is_within(turn, notice, now, 0s)
  spec ended = ended_turn(last, fate, firing_id, turn)
  spec has_fallen = last is some(called)
    and (no_longer_stands(called, fate, notice, now)
      or (ended is some(own) and was_cut_short(called, own)))
  spec was_called = last is some(called)
    and turn is some(next)
    and fate is :same(own)
    and called.firing_id == firing_id
    and own.number == next.number
    and not has_fallen
    and not began_off_time(called, fate)

  // They're called exactly when their turn is within their notice, and no mail holds good for it.
  claim (step.mail == :needed) == (is_due and not was_called)

  // They're told to rest exactly when their call no longer stands, and no fresh one is due.
  claim (step.mail == :can_rest) == (has_fallen and not is_due and notice is not :not_at_all)

  // Until it has begun, a call is remembered with the time that it gave, or as one to take back.
  claim if notice is not :not_at_all and last is some(called) {
    if has_fallen {
      step.note?.promise == :broken
    } else if called.promise is :start_at(_) and is_ahead(fate) {
      step.note?.promise == called.promise
    }
  }

  // Once it has begun, it's forgotten exactly when it's over. Until then, it stays as it was if
  // they have yet to be told that it began off its time.
  claim if notice is not :not_at_all and not has_fallen and not is_ahead(fate) {
    if was_called {
      step.note?.promise is some(:begun(_))
    } else if fate is :same(_) and ended is none {
      step.note?.promise == last?.promise
    } else {
      step.note is none
    }
  }

  // A call that stands is remembered for its turn as that now is, wherever it has drifted.
  claim if not has_fallen and step.note is some(note) and fate is :same(own) {
    note.firing_id == last?.firing_id
      and (note.first_chamber, note.place) == (own.first_chamber, own.place)
      and note.number == own.number
  }

  // Whatever the rules above should be, a crew that's needed never counts as called on the strength
  // of a mail about some other turn.
  claim if is_due and turn is some(next) and step.mail != :needed {
    last?.firing_id == firing_id and fate is :same(own) and own.number == next.number
  }

  // Nor is anyone left waiting for a time whose turn has ended. Unless they're due another mail,
  // that time isn't forgotten before it comes.
  claim if time_given(last) is some(told) and notice is not :not_at_all and step.mail is none {
    if ended is some(own) {
      minute(own.ends_at) >= minute(told)
    } else {
      minute(now) >= minute(told) or time_given(step.note).map(it => minute(it)) == minute(told)
    }
  }

  // Nor is anyone sent to bed while their crew is stoking, or with no call to take back.
  claim if step.mail == :can_rest { last is not none and turn?.has_begun != true }
}

// What's remembered is the turn that the mail was for, and when it asked them to come.
spec fn is_note_of(note: WakeUp, call: Call, sent_at: Moment) -> Bool {
  note.firing_id == call.firing_id
    and (note.first_chamber, note.place) == (call.turn.first_chamber, call.turn.place)
    and note.number == call.turn.number
    and if call.turn.has_begun {
      note.promise == :begun(sent_at)
    } else {
      note.promise == :start_at(call.turn.starts_at)
    }
}

pub spec fn is_within(turn: Turn?, notice: Notice, now: Moment, extra: Duration) -> Bool {
  next = turn else return false
  lead = match notice {
    :half_hour => 30m
    :one_hour => 1h
    :two_hours => 2h
    :not_at_all => return false
  }

  next.has_begun or next.starts_at <= now + lead + extra
}

spec fn is_the_turn(called: WakeUp, turn: Turn, firing: Firing) -> Bool {
  (from, to, chambers) = (called.first_chamber, turn.first_chamber, firing.plan.chambers)
  (from == to and called.place == turn.place)
    or (called.number == turn.number
      and max(from, to) < chambers.size
      and (every i in min(from, to)..=max(from, to) { chambers[i].keeps_on(turn.crew_id) })
      and any i in min(from, to)..=max(from, to) { chambers[i].rota.size >= 2 })
}

spec fn time_given(note: WakeUp?) -> Moment? {
  match note?.promise {
    some(:start_at(at) | :begun(at)) => at
    else => none
  }
}

// The turn that they were mailed for, if it has begun and isn't the one that the crew is on.
spec fn ended_turn(last: WakeUp?, fate: Fate, firing_id: Text?, turn: Turn?) -> Turn? {
  :same(own) = fate else return none
  is_current = last?.firing_id == firing_id and turn?.number == own.number
  if own.has_begun and not is_current { own } else { none }
}

spec fn is_ahead(fate: Fate) -> Bool {
  match fate {
    :same(own) => not own.has_begun
    :joined_to(_) => true
    :gone => false
  }
}

spec fn no_longer_stands(called: WakeUp, fate: Fate, notice: Notice, now: Moment) -> Bool {
  called.promise is :broken or match fate {
    :same(own) | :joined_to(own) => not is_within(own, notice, now, 1h)
    :gone => called.promise is :start_at(_) or (called.promise is :begun(at) and now < at)
  }
}

// By the clock on the wall, it ended within 15 minutes, or before the time that their last mail
// gave, or before their "needed now" had gone.
spec fn was_cut_short(called: WakeUp, own: Turn) -> Bool {
  minute(own.ends_at) <= minute(own.starts_at) + 15
    or (called.promise is :start_at(told) and minute(own.ends_at) < minute(told))
    or (called.promise is :begun(at) and own.ends_at < at)
    or began_off_time(called, :same(own))
}

// By the clock on the wall, it began more than 30 minutes from the time that the mail gave.
spec fn began_off_time(called: WakeUp, fate: Fate) -> Bool {
  (:start_at(told), :same(own)) = (called.promise, fate) else return false
  (at_ms, told_ms) = (own.starts_at.ms(), told.ms() - told.ms().floor_mod(60_000))
  own.has_begun and (at_ms < told_ms - 30 * 60_000 or at_ms >= told_ms + 31 * 60_000)
}
