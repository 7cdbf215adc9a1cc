// One crew handing the fire to another.
import calls
import server/backend { Tx }
import ./access
import ./access { Action }
import ./firing { Firing, TurnStart }
import ./forecast
import ./kiln_log { Entry }
import ./leading
import ./pace
import ./roles { Role }
import ./state
import ./state { State }
import ./woodpile

// `turn` is the number of the one that the screen showed, so that a second press, or one from an
// old screen, can't end another.
export mutation hand_over(edit db: State, edit tx: Tx, firing_id: Text, turn: Int, crew_id: Text) {
  spec found = (old db).firings.row(firing_id)
  claim succeeds
    == (found is some(was)
      and was.can_hand_to(crew_id)
      and turn == was.starts.size - 1
      and ((old tx).role >= Role.master.rank()
        or ((old tx).role >= Role.stoker.rank()
          and was.relief_id() == crew_id
          and (old db).crew_of.row((old tx).user_id) == crew_id)))

  // That crew comes on, and nothing else changes.
  claim if succeeds and found is some(was) {
    db.firings.row(firing_id) is some(now_saved)
      and now_saved.starts
        == was.starts + [
          TurnStart { crew_id, chamber: was.finishes.size, at: (old tx).now, by: (old tx).user_id },
        ]
      and state.saves_only(old db, db, firing_id, Firing { ..was, starts: now_saved.starts })
  }

  saved = access.firing(db, tx.role, firing_id, :stoke)
  leading.check_is_burning(saved)
  if turn != saved.starts.size - 1 {
    fail calls.invalid("That turn has already ended. The board shows who is on now.")
  }

  if not access.may_hand_to(db, tx.user_id, tx.role, saved, crew_id) {
    fail calls.forbidden(Action.hand_over.refusal)
  }

  if not saved.can_hand_to(crew_id) {
    fail calls.invalid("The fire can only go to another crew in this chamber's rota.")
  }

  db.firings.put(firing_id, saved.handed_over(crew_id, tx.user_id, tx.now))
}

// ## What's proved

// The forecast and the woodpile that are right for a firing are right whoever is on.
pub proof fn moves_no_time_or_wood(before: Firing, after: Firing, log: [Entry], now: Moment) {
  require after.plan == before.plan and after.finishes == before.finishes
  require (after.lit_at, after.stopped_at) == (before.lit_at, before.stopped_at)
  require after.declared_right == before.declared_right

  spec expected = forecast.of(before, log, now)
  claim forecast.is_right(expected, after, log, now)
  claim woodpile.is_right(
    woodpile.of(before, log, expected.stints, now),
    after,
    log,
    expected.stints,
    now,
  )

  prove pace.time_pace(after, now) == pace.time_pace(before, now) by {
    unfold pace.time_pace(before, now)
  }

  prove pace.wood_pace(after, log, now) == pace.wood_pace(before, log, now) by {
    unfold pace.wood_pace(after, log, now)
    unfold pace.wood_pace(before, log, now)
  }
}
