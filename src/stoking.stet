// What the stokers write in the log.
import calls
import server/backend { Tx }
import ./access
import ./kiln_log { CheckIn, Entry }
import ./plan { Bundles }
import ./roles { Role }
import ./state { State }

// The report names its own chamber, which may have been finished since the screen showed it. The
// wood was burned all the same, so that's accepted even once the whole firing is over.
export mutation check_in(edit db: State, edit tx: Tx, firing_id: Text, report: CheckIn) {
  // It's saved just as it was sent, in an entry of its own.
  claim if succeeds {
    any id: Text {
      (old db).log.row((firing_id, id)) is none
        and db.log.row((firing_id, id))?.event == :check_in(report)
    }
  }

  // A stoker's wood is never turned away for a chamber that's burning or finished.
  claim if (old tx).role >= Role.stoker.rank()
      and (old db).firings.row(firing_id) is some(saved)
      and saved.lit_at is not none
      and report.chamber <= min(saved.finishes.size, saved.plan.chambers.size - 1)
      and report.bundles > 0 {
    succeeds
  }

  firing = access.firing(db, tx.role, firing_id, :stoke)
  if firing.stage() is :planned { fail calls.invalid("The kiln hasn't been lit yet.") }
  if not firing.has_reached(report.chamber) {
    fail calls.invalid("The fire hasn't reached that chamber.")
  }

  if report.bundles == 0
      and report.left is none
      and report.right is none
      and report.note.is_blank() {
    fail calls.invalid("Count some bundles, look at a cone or leave a note first.")
  }

  entry = Entry { author_id: tx.user_id, at: tx.now, event: :check_in(report) }
  db.log.insert((firing_id, tx.new_id()), entry)
}

// Wood that's there before the lighting belongs in the plan's stack.
export mutation bring_wood(edit db: State, edit tx: Tx, firing_id: Text, bundles: Bundles) {
  if access.firing(db, tx.role, firing_id, :stoke).stage() is not :burning {
    fail calls.invalid("Wood can only be brought in while the kiln is burning.")
  }

  entry = Entry { author_id: tx.user_id, at: tx.now, event: :delivery(bundles) }
  db.log.insert((firing_id, tx.new_id()), entry)
}

export mutation strike_out(edit db: State, edit tx: Tx, firing_id: Text, entry_id: Text) {
  key = (firing_id, entry_id)
  entry = access.entry_to_strike(db, tx.user_id, tx.role, key)
  if entry.struck_by is none { db.log.put(key, Entry { ..entry, struck_by: tx.user_id }) }
}
