// The latest firing's turns and wood, worked out once for everyone's mail.
import ./firing { Firing }
import ./forecast
import ./kiln_log { Entry }
import ./state { State }
import ./turns
import ./turns { Turn }
import ./woodpile
import ./woodpile { Woodpile }

// `turns` has those that are left, and `all_turns` has the ones that have ended before them.
pub data Outlook {
  firing_id: Text,
  firing: Firing,
  turns: List<Turn>,
  all_turns: List<Turn>,
  wood: Woodpile,
}

pub fn outlook_at(db: State, now: Moment) -> Outlook? {
  // The mail goes by the same forecast, turns and woodpile as the board.
  claim match db.latest_firing() {
    some((id, saved)) =>
      result is some(outlook) and is_right(outlook, id, saved, db.log_of(id), now)
    none => result is none
  }

  claim if result is some(outlook) { has_one_saved_start(outlook.turns, outlook.firing) }

  (firing_id, firing) = try db.latest_firing()
  log = db.log_of(firing_id)
  stints = forecast.of(firing, log, now).stints
  left = turns.of(firing, stints, now)
  prove every i in 0..left.size { left[i].number == left[0].number + i } by {
    turns.are_numbered(left, firing, stints, now, i)
  }

  var ended = turns.worked(firing, now)
  if firing.stage() is :burning { _ = ended.pop() }
  Outlook {
    firing_id,
    firing,
    turns: left,
    all_turns: ended + left,
    wood: woodpile.of(firing, log, stints, now),
  }
}

pub fn Outlook.turn_of(self, crew_id: Str) -> Turn? {
  // It's the earliest that the crew has left.
  claim (result is none) == every turn in @turns { turn.crew_id != crew_id }
  claim if result is some(found) {
    found.crew_id == crew_id and any i, turn in @turns {
      turn == found and every j in 0..i { @turns[j].crew_id != crew_id }
    }
  }

  @turns.first_where(it => it.crew_id == crew_id)
}

// ## What's proved

spec fn is_right(
  outlook: Outlook,
  firing_id: Str,
  saved: Firing,
  log: [Entry],
  now: Moment,
) -> Bool {
  stints = forecast.of(saved, log, now).stints
  outlook.firing_id == firing_id
    and outlook.firing == saved
    and turns.are_right(outlook.turns, saved, stints, now)
    and outlook.all_turns
      == turns.worked(saved, now)[
        ..saved.starts.size - if saved.stage() is :burning { 1 } else { 0 }
      ] + outlook.turns
    and woodpile.is_right(outlook.wood, saved, log, stints, now)
}

// Of the turns that are left, just the one that's under way has a saved start, which is the last.
// So nobody counts as having pressed for any other.
spec fn has_one_saved_start(left: [Turn], firing: Firing) -> Bool {
  on = firing.starts.last() else return true
  first = left.first() else return not firing.is_open()
  firing.is_open()
    and (first.number, first.crew_id) == (firing.starts.size - 1, on.crew_id)
    and every i in 1..left.size { left[i].number >= firing.starts.size }
}
