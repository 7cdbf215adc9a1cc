// What the stokers write in the log.
import calls
import server/backend { Tx }
import ./access
import ./kiln_log { CheckIn, Entry, Event }
import ./plan { Bundles }
import ./roles { Role }
import ./state { State }

// The report names its own chamber, which may have been finished since the screen showed it. The
// wood was burned all the same, so that's accepted even once the whole firing is over.
export mutation check_in(edit db: State, edit tx: Tx, firing_id: Text, report: CheckIn) {
  claim if succeeds {
    adds_one_entry(old db, db, old tx, firing_id, :check_in(report))
  }

  // A stoker's wood, cones or note are never turned away for a chamber that's burning or finished.
  claim succeeds
    == ((old tx).role >= Role.stoker.rank()
      and (old db).firings.row(firing_id) is some(saved)
      and saved.lit_at is not none
      and report.chamber <= min(saved.finishes.size, saved.plan.chambers.size - 1)
      and (report.bundles > 0
        or report.left is not none
        or report.right is not none
        or not report.note.is_blank()))

  firing = access.firing(db, tx.role, firing_id, :stoke)
  if firing.stage() is :planned { fail calls.invalid("The kiln hasn't been lit yet.") }
  if not firing.has_reached(report.chamber) {
    fail calls.invalid("The fire hasn't reached that chamber.")
  }

  if report.bundles == 0
      and report.left is none
      and report.right is none
      and report.note.is_blank() {
    fail calls.invalid("Count some bundles, look at a cone or leave a note first.")
  }

  entry = Entry { author_id: tx.user_id, at: tx.now, event: :check_in(report) }
  db.log.insert((firing_id, tx.new_id()), entry)
}

// Wood that's there before the lighting belongs in the plan's stack.
export mutation bring_wood(edit db: State, edit tx: Tx, firing_id: Text, bundles: Bundles) {
  claim if succeeds {
    adds_one_entry(old db, db, old tx, firing_id, :delivery(bundles))
  }

  claim succeeds
    == ((old tx).role >= Role.stoker.rank()
      and (old db).firings.row(firing_id) is some(saved)
      and saved.stage() is :burning)

  if access.firing(db, tx.role, firing_id, :stoke).stage() is not :burning {
    fail calls.invalid("Wood can only be brought in while the kiln is burning.")
  }

  entry = Entry { author_id: tx.user_id, at: tx.now, event: :delivery(bundles) }
  db.log.insert((firing_id, tx.new_id()), entry)
}

export mutation strike_out(edit db: State, edit tx: Tx, firing_id: Text, entry_id: Text) {
  spec found = (old db).log.row((firing_id, entry_id))
  claim succeeds
    == (found is some(earlier)
      and (old tx).role
        >= (if earlier.author_id == (old tx).user_id { Role.stoker } else { Role.master }).rank())

  // That entry is struck out, unless it already was, and no other is touched.
  claim if succeeds and found is some(earlier) {
    db.log.row((firing_id, entry_id))
        == Entry { ..earlier, struck_by: earlier.struck_by else (old tx).user_id }
      and db.log.differs_only_at((old db).log, (firing_id, entry_id))
      and identical(db, State { ..old db, log: db.log })
  }

  key = (firing_id, entry_id)
  entry = access.entry_to_strike(db, tx.user_id, tx.role, key)
  if entry.struck_by is none { db.log.put(key, Entry { ..entry, struck_by: tx.user_id }) }
}

// The event is saved once, just as it was sent, in the caller's name. Nothing else changes.
spec fn adds_one_entry(before: State, after: State, tx: Tx, firing_id: Text, event: Event) -> Bool {
  identical(after, State { ..before, log: after.log }) and any id: Text {
    before.log.row((firing_id, id)) is none
      and after.log.row((firing_id, id)) == Entry { author_id: tx.user_id, at: tx.now, event }
      and after.log.differs_only_at(before.log, (firing_id, id))
  }
}
