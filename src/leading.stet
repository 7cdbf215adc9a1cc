// The master's word: lighting the kiln, finishing its chambers, declaring their counts right, and
// ending a firing early.
import calls { Seen }
import time
import server/backend { Tx }
import ../share/kiln_time
import ../share/kiln_time { minute }
import ./access
import ./finish_time
import ./firing { Finish, Firing }
import ./kiln_log
import ./kiln_log { Entry }
import ./roles { Role }
import ./state
import ./state { State }

export mutation light(edit db: State, edit tx: Tx, firing_id: Text) {
  spec found = (old db).firings.row(firing_id)
  claim succeeds == (is_master(old tx) and found is some(was) and was.lit_at is none)
  claim if succeeds and found is some(was) {
    db.firings.row(firing_id) is some(now_saved)
      and state.saves_only(old db, db, firing_id, Firing {
        ..was,
        lit_at: (old tx).now,
        starts: now_saved.starts,
      })
  }

  saved = access.firing(db, tx.role, firing_id, :light)
  if saved.stage() is not :planned { fail calls.invalid("The kiln has already been lit.") }
  db.firings.put(firing_id, saved.lit(tx.now))
}

// This names the chamber, so that a second press, or a second master's, can't finish the next too.
// With no `finished_at`, it finishes now.
export mutation finish(
  edit db: State,
  edit tx: Tx,
  firing_id: Text,
  chamber: Int,
  finished_at: time.TimeOfDay? = none,
) {
  spec found = (old db).firings.row(firing_id)

  // The rules would all hold if this refused everything, so it claims exactly when it doesn't.
  claim succeeds
    == (is_master(old tx)
      and found is some(was)
      and was.stage() is :burning
      and chamber == was.finishes.size
      and kiln_log.is_ready((old db).log_of(firing_id), chamber)
      and (finished_at is not some(given)
        or finish_time.is_possible(
          was,
          (old db).log_of(firing_id),
          kiln_time.latest(given, (old tx).now),
          (old tx).now,
        )))

  // The word is saved for that chamber, with its time and its master, and nothing else changes but
  // who is on, which `rules.changes_crews_by_the_rota` covers.
  claim if succeeds and found is some(was) {
    db.firings.row(firing_id) is some(now_saved)
      and now_saved.finishes.last() is some(added)
      and now_saved.finishes == was.finishes + [added]
      and is_their_word(added, finished_at, old tx)
      and state.saves_only(old db, db, firing_id, Firing {
        ..was,
        finishes: now_saved.finishes,
        starts: now_saved.starts,
      })
  }

  saved = access.firing(db, tx.role, firing_id, :finish)
  log = db.log_of(firing_id)
  check_can_finish(saved, log, chamber)
  word = match finished_at {
    some(given) => Finish {
      at: finish_time.of(saved, log, given, tx.now),
      master_id: tx.user_id,
      entered_at: tx.now,
    }
    none => Finish { at: tx.now, master_id: tx.user_id }
  }

  db.firings.put(firing_id, saved.finished(word))
}

fn check_can_finish(saved: Firing, log: [Entry], chamber: Int) {
  claim succeeds
    == (saved.stage() is :burning
      and chamber == saved.current()
      and kiln_log.is_ready(log, chamber))

  if 0 <= chamber < saved.current() {
    fail calls.invalid("{saved.plan.chambers[chamber].name} has already been finished.")
  }

  check_is_burning(saved)
  if chamber != saved.current() {
    fail calls.invalid("Chambers finish in order, and the fire hasn't reached that one.")
  }

  if not kiln_log.is_ready(log, chamber) {
    fail calls.invalid("The cones on both sides have to be reported bent first.")
  }
}

pub data Count { chamber: Size, logged: Int }

// This takes the count that the master saw, so that they can't vouch for one that has since
// changed.
export mutation declare_count(edit db: State, edit tx: Tx, firing_id: Text, seen: Seen<Count>) {
  spec found = (old db).firings.row(firing_id)
  claim succeeds
    == (is_master(old tx)
      and found is some(was)
      and was.stage() is :burning
      and seen.value.chamber < was.finishes.size
      and seen.value.logged == kiln_log.burned((old db).log_of(firing_id), seen.value.chamber))

  // That chamber's count is declared right, and nothing else changes.
  claim if succeeds and found is some(was) {
    db.firings.row(firing_id) is some(now_saved)
      and (every chamber: Size {
        now_saved.declared_right.has(chamber)
          == (chamber == seen.value.chamber or was.declared_right.has(chamber))
      })
      and state.saves_only(old db, db, firing_id, Firing {
        ..was,
        declared_right: now_saved.declared_right,
      })
  }

  var saved = access.firing(db, tx.role, firing_id, :declare_count)
  check_is_burning(saved)
  chamber = seen.value.chamber
  if chamber >= saved.current() {
    fail calls.invalid("Only a finished chamber's count can be declared right.")
  }

  seen.check_unchanged(Count { chamber, logged: kiln_log.burned(db.log_of(firing_id), chamber) })
  if not saved.declared_right.has(chamber) { saved.declared_right.push(chamber) }
  db.firings.put(firing_id, saved)
}

// The chamber that the fire is in stays unfinished, and so do those above it.
export mutation stop(edit db: State, edit tx: Tx, firing_id: Text) {
  spec found = (old db).firings.row(firing_id)
  claim succeeds == (is_master(old tx) and found is some(was) and was.stage() is :burning)
  claim if succeeds and found is some(was) {
    state.saves_only(old db, db, firing_id, Firing { ..was, stopped_at: (old tx).now })
  }

  saved = access.firing(db, tx.role, firing_id, :stop)
  check_is_burning(saved)
  db.firings.put(firing_id, Firing { ..saved, stopped_at: tx.now })
}

pub fn check_is_burning(saved: Firing) {
  if saved.stage() is :planned { fail calls.invalid("The kiln hasn't been lit yet.") }
  if not saved.is_open() { fail calls.invalid("This firing is over.") }
}

spec fn is_master(tx: Tx) -> Bool { tx.role >= Role.master.rank() }

spec fn is_their_word(word: Finish, finished_at: time.TimeOfDay?, tx: Tx) -> Bool {
  given = finished_at else return word == Finish { at: tx.now, master_id: tx.user_id }
  minute(word.at) == minute(kiln_time.latest(given, tx.now))
    and word.master_id == tx.user_id
    and word.entered_at == tx.now
}
