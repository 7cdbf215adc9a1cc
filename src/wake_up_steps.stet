// Applies wake_up.stet's rules to each person, to find who is due a mail or a change to their note.
import server/members { Members }
import ./access
import ./mail_outlook { Outlook, outlook_at }
import ./state { State }
import ./turns
import ./wake_up
import ./wake_up { Fate, Step, WakeUp, has_pressed_for }

pub fn steps_due(db: State, accounts: Members, now: Moment) -> List<(Text, Step)> {
  // Nobody is passed over, and nobody else is called.
  claim every user_id: Text {
    step = spec_step_for_anyone(db, accounts, user_id, now)
    step == Step { note: db.wake_ups.row(user_id) } or any due in result { due == (user_id, step) }
  }

  claim every due in result { due.1 == spec_step_for_anyone(db, accounts, due.0, now) }

  outlook = outlook_at(db, now)
  people_to_watch(db).filter_map(user_id => {
    step = step_for_anyone(db, accounts, outlook, user_id, now)
    if step == Step { note: db.wake_ups.get(user_id) } { none } else { (user_id, step) }
  })
}

// Someone who can't be mailed isn't remembered as called.
fn step_for_anyone(
  db: State,
  accounts: Members,
  outlook: Outlook?,
  user_id: Text,
  now: Moment,
) -> Step {
  member = accounts.get(user_id) else return Step {}
  if access.can_stoke(member) { step_for_stoker(db, outlook, user_id, now) } else { Step {} }
}

// This takes it that they can be mailed.
pub fn step_for_stoker(db: State, outlook: Outlook?, user_id: Str, now: Moment) -> Step {
  crew_id = db.crew_of.get(user_id) else return Step {}
  (turn, notice) = (outlook?.turn_of(crew_id), db.notice_for(user_id))

  // They've taken over themselves, so they need no call, and nor does any have to be taken back.
  if outlook is some(latest)
      and turn is some(next)
      and has_pressed_for(user_id, next, latest.firing) {
    return Step {}
  }

  last = db.wake_ups.get(user_id)
  fate = fate_of(last, db, outlook, crew_id, now)

  // They did so for the turn of their last mail, so that isn't followed up, however it ended.
  if (last, fate) is (some(called), :same(own))
      and db.firings.get(called.firing_id) is some(firing)
      and has_pressed_for(user_id, own, firing) {
    return wake_up.first_step(turn, notice, now)
  }

  wake_up.next_step(last, fate, outlook?.firing_id, turn, notice, now)
}

fn people_to_watch(db: State) -> List<Text> {
  claim every user_id: Text {
    if db.crew_of.row(user_id) is not none or db.wake_ups.row(user_id) is not none {
      result.has(user_id)
    }
  }

  db.crew_of.all().keys() + db.wake_ups.all().keys().filter(id => not db.crew_of.has(id))
}

// The mail may have been for a firing that's no longer the latest, or no longer there.
fn fate_of(last: WakeUp?, db: State, latest: Outlook?, crew_id: Str, now: Moment) -> Fate {
  // It's looked for among the turns of its own firing.
  claim if last is some(called) {
    if latest is some(outlook) and outlook.firing_id == called.firing_id {
      result == called.fate(outlook.firing, outlook.all_turns, crew_id)
    } else if db.firings.row(called.firing_id) is some(saved) {
      result == called.fate(saved, turns.worked(saved, now), crew_id)
    } else {
      result is :gone
    }
  }

  called = last else return :gone
  if latest is some(outlook) and outlook.firing_id == called.firing_id {
    return called.fate(outlook.firing, outlook.all_turns, crew_id)
  }

  firing = db.firings.get(called.firing_id) else return :gone
  called.fate(firing, turns.worked(firing, now), crew_id)
}

// ## What's proved

// This and the next say again what `step_for_anyone` and `step_for_stoker` should give.
spec fn spec_step_for_anyone(db: State, accounts: Members, user_id: Text, now: Moment) -> Step {
  (some(member), some(crew_id)) = (accounts.get(user_id), db.crew_of.row(user_id))
    else return Step {}
  if access.can_stoke(member) { spec_step_for_stoker(db, user_id, crew_id, now) } else { Step {} }
}

pub spec fn spec_step_for_stoker(db: State, user_id: Str, crew_id: Str, now: Moment) -> Step {
  if has_taken_over(db, user_id, crew_id) { return Step {} }

  (noted, outlook) = (db.wake_ups.row(user_id), outlook_at(db, now))
  (fate, turn) = (fate_of(noted, db, outlook, crew_id, now), outlook?.turn_of(crew_id))
  began_it = noted is some(called)
    and fate is :same(own)
    and db.firings.row(called.firing_id) is some(saved)
    and own.number < saved.starts.size
    and saved.starts[own.number].by == user_id

  last = if began_it { none } else { noted }
  wake_up.next_step(last, fate, outlook?.firing_id, turn, db.notice_for(user_id), now)
}

pub spec fn has_taken_over(db: State, user_id: Str, crew_id: Str) -> Bool {
  (_, saved) = db.latest_firing() else return false
  start = saved.starts.last() else return false
  saved.is_open() and start.by == user_id and start.crew_id == crew_id
}
