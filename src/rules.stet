// The tests behind `State.rules`. Each compares the State before a change with the State after it,
// in which a row is none before it's added and after it's removed.
import server/saved_state { Tx }
import ../share/kiln_time { minute }
import ./firing { Firing }
import ./kiln_log
import ./kiln_log { Entry }
import ./roles { Role }
import ./state { State }

fn is_master(tx: Tx) -> Bool { tx.role >= Role.master.rank() }

// ## People

pub fn sets_own_name(before: State, after: State, tx: Tx) -> Bool {
  is_master(tx) or after.names.all_changes(before.names, (user_id, _, _) => user_id == tx.user_id)
}

pub fn sets_own_waking(before: State, after: State, tx: Tx) -> Bool {
  after.notices.all_changes(before.notices, (user_id, _, _) => user_id == tx.user_id)
    and after.phones.all_changes(before.phones, (user_id, _, phone) => {
      user_id == tx.user_id and (phone is none or phone?.owner == user_id)
    })
}

pub fn master_arranges_crews(before: State, after: State, tx: Tx) -> Bool {
  after.crews.all_changes(before.crews, (_, _, _) => is_master(tx))
    and after.crew_of.all_changes(before.crew_of, (_, _, _) => is_master(tx))
}

pub fn keeps_named_crews(before: State, after: State) -> Bool {
  after.firings.all_new_values(before.firings, it => it.plan, plan => after.has_crews_for(plan))
    and after.crews.all_changes(before.crews, (id, _, crew) => {
      crew is not none
        or after.firings.all()
          .values()
          .all(firing => firing.plan.chambers.all(it => not it.rota.has(id)))
    })
}

pub fn keeps_crews_that_worked(before: State, after: State) -> Bool {
  after.crews.all_changes(before.crews, (id, _, crew) => {
    crew is not none
      or after.firings.all().values().all(firing => firing.starts.all(it => it.crew_id != id))
  })
}

// ## Firings

pub fn master_leads(before: State, after: State, tx: Tx) -> Bool {
  after.firings.all_changes(before.firings, (_, old_firing, new_firing) => {
    (some(earlier), some(later)) = (old_firing, new_firing) else return is_master(tx)
    is_master(tx)
      or (tx.role >= Role.stoker.rank()
        and is_handover(earlier, later, tx)
        and later.starts.last()?.crew_id == earlier.relief_id()
        and before.crew_of.get(tx.user_id) == earlier.relief_id())
  })
}

// Another crew of the rota has come on in the caller's name, and that's all.
fn is_handover(earlier: Firing, later: Firing, tx: Tx) -> Bool {
  crew_id = later.starts.last()?.crew_id else return false
  earlier.can_hand_to(crew_id) and later == earlier.handed_over(crew_id, tx.user_id, tx.now)
}

fn finish_count(firing: Firing?) -> Int { firing?.finishes.size else 0 }

// Every finish that was there stays as it was, and at most one is added.
pub fn finishes_in_order(before: State, after: State) -> Bool {
  after.firings.all_changes(before.firings, (_, old_firing, new_firing) => {
    earlier = old_firing else return finish_count(new_firing) == 0
    later = new_firing else return earlier.current() == 0
    earlier.current() <= later.current() <= earlier.current() + 1
      and later.finishes[..earlier.current()] == earlier.finishes[..]
  })
}

pub fn finishes_when_ready(before: State, after: State) -> Bool {
  after.firings.all_changes(before.firings, (id, old_firing, new_firing) => {
    chamber = finish_count(old_firing)
    finish_count(new_firing) <= chamber or kiln_log.is_ready(before.log_of(id), chamber)
  })
}

// A finish is now, unless it says that it was entered now. Then it's up to 3 hours ago, while the
// chamber burned with both cones bent, and not before the start of a turn that it ends.
pub fn finishes_at_a_possible_time(before: State, after: State, tx: Tx) -> Bool {
  after.firings.all_changes(before.firings, (id, old_firing, new_firing) => {
    (some(earlier), some(later)) = (old_firing, new_firing) else return true
    word = later.finishes.get(earlier.current()) else return true
    if word.entered_at is none { return word.at == tx.now }
    turn_goes_on = later.is_open() and later.starts.size == earlier.starts.size
    word.entered_at == tx.now
      and 0 <= minute(tx.now) - minute(word.at) <= 180
      and earlier.started_at(earlier.current()) is some(start)
      and start <= word.at
      and kiln_log.was_ready_at(before.log_of(id), earlier.current(), word.at)
      and (turn_goes_on or (earlier.starts.last() is some(on) and on.at <= word.at))
  })
}

pub fn declares_finished_counts(before: State, after: State) -> Bool {
  after.firings.all_changes(before.firings, (_, old_firing, new_firing) => {
    later = new_firing else return true
    earlier = old_firing else return later.declared_right.is_empty()
    earlier.declared_right.all(chamber => later.declared_right.has(chamber))
      and later.declared_right.all(chamber => {
        earlier.declared_right.has(chamber) or chamber < earlier.current()
      })
  })
}

pub fn keeps_history(before: State, after: State) -> Bool {
  after.firings.all_changes(before.firings, (_, old_firing, new_firing) => {
    earlier = old_firing else return true
    later = new_firing else return earlier.lit_at is none
    if not earlier.is_open() { return later == earlier }
    (earlier.lit_at is none or later.lit_at == earlier.lit_at)
      and earlier.keeps_chambers(later.plan)
      and earlier.keeps_finished_plans(later.plan)
  })
}

// Every turn's start stays as it was, and at most one is added. That's for here and now, or for
// the time of the finish that brings it.
pub fn keeps_turns(before: State, after: State, tx: Tx) -> Bool {
  after.firings.all_changes(before.firings, (_, old_firing, new_firing) => {
    later = new_firing else return true
    earlier = old_firing else return later.starts.is_empty()
    count = earlier.starts.size
    at = later.finishes.get(earlier.current())?.at else tx.now
    count <= later.starts.size <= count + 1
      and later.starts[..count] == earlier.starts[..]
      and later.starts[count..].all(it => it.at == at and it.chamber == later.current())
  })
}

// That the crew that's on is in the rota is part of a Firing's type. This says when it may change.
pub fn changes_crews_by_the_rota(before: State, after: State, tx: Tx) -> Bool {
  after.firings.all_changes(before.firings, (_, old_firing, new_firing) => {
    (some(earlier), some(later)) = (old_firing, new_firing) else return true
    start = later.starts.get(earlier.starts.size) else return true
    if start.by is not none { return is_handover(earlier, later, tx) }
    burning = later.plan.chambers.get(later.current()) else return false
    must_go = earlier.starts.last() is not some(on) or not burning.keeps_on(on.crew_id)
    must_go and start.crew_id == burning.rota.first()
  })
}

pub fn one_firing_at_a_time(before: State, after: State) -> Bool {
  after.firings.all_changes(before.firings, (id, _, _) => {
    before.firings.has(id)
      or (not before.has_open_firing() and after.firings.size() == before.firings.size() + 1)
  })
}

// ## The log

pub fn logs_in_own_name(before: State, after: State, tx: Tx) -> Bool {
  is_stoker = tx.role >= Role.stoker.rank()
  after.log.all_new_values(
    before.log,
    entry => entry.author_id,
    id => is_stoker and id == tx.user_id,
  )
}

// All that can happen to an entry is to be struck out, once.
pub fn keeps_entries(before: State, after: State, tx: Tx) -> Bool {
  after.log.all_changes(before.log, (_, old_entry, new_entry) => {
    earlier = old_entry else return new_entry?.struck_by is none
    later = new_entry else return false
    may_strike = earlier.struck_by is none and (is_master(tx) or earlier.author_id == tx.user_id)
    later == earlier or (may_strike and later == Entry { ..earlier, struck_by: tx.user_id })
  })
}

pub fn logs_behind_the_fire(before: State, after: State) -> Bool {
  after.log.all_changes(before.log, (key, old_entry, new_entry) => {
    (none, some(entry)) = (old_entry, new_entry) else return true
    firing = after.firings.get(key.0) else return false
    match entry.event {
      :check_in(report) => firing.has_reached(report.chamber)
      :delivery(_) => firing.lit_at is not none
    }
  })
}
