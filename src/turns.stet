// When each crew is needed.
import ./firing { Firing }
import ./forecast
import ./forecast { Stint }

// A crew's time at the kiln, which runs on if it has several chambers in a row. `crew_id` is none
// for chambers that the master hasn't given to anyone.
pub data Turn {
  crew_id: Text?,
  first_chamber: Size,
  last_chamber: Size,
  starts_at: Moment,
  ends_at: Moment,
  has_begun: Bool,
} where first_chamber <= last_chamber

// The turns that have begun. One that's under way has been worked until now. If the clock was put
// back during a turn, it ends as it starts, so that no two overlap.
pub fn worked(firing: Firing, now: Moment) -> List<Turn> {
  var turns = List<Turn>()
  for number, start in firing.starts {
    starts_at = turns.last()?.ends_at else start.at
    next = firing.starts.get(number + 1)
    turns.push(Turn {
      crew_id: start.crew_id,
      first_chamber: start.chamber,
      last_chamber: max(next?.chamber else firing.current(), start.chamber),
      starts_at,
      ends_at: max(next?.at else firing.over_at() else now, starts_at),
      has_begun: true,
    })
  }

  turns
}

pub fn of(firing: Firing, stints: [Stint]) -> List<Turn> {
  proved require forecast.climbs_from(firing.current(), stints)
  proved require stints.is_empty() or firing.current() + stints.size <= firing.plan.chambers.size
  claim are_right(result, firing, stints)

  // No chamber is left without a turn, or given two.
  claim every stint in stints {
    any i, turn in result {
      turn.includes(stint.chamber)
        and every j, other in result { j == i or not other.includes(stint.chamber) }
    }
  }

  var turns = List<Turn>()
  for done, stint in stints {
    invariant are_right(turns, firing, stints[..done])

    crew_id = firing.plan.chambers[stint.chamber].rota.first()
    if not turns.is_empty() and turns[turns.size - 1].crew_id == crew_id {
      edit turn = turns[turns.size - 1]
      turn.last_chamber = stint.chamber
      turn.ends_at = stint.ends_at
    } else {
      turns.push(Turn {
        crew_id,
        first_chamber: stint.chamber,
        last_chamber: stint.chamber,
        starts_at: stint.starts_at,
        ends_at: stint.ends_at,
        has_begun: firing.has_reached(stint.chamber),
      })
    }
  }

  turns
}

// ## What's proved

pub spec fn Turn.includes(self, chamber: Int) -> Bool { @first_chamber <= chamber <= @last_chamber }

// The turns take the forecast's chambers in order, from the first to the last, and a new turn
// begins just where the crew changes.
pub spec fn are_right(turns: [Turn], firing: Firing, stints: [Stint]) -> Bool {
  if turns.is_empty() { return stints.is_empty() }
  turns[0].first_chamber == firing.current()
    and turns[turns.size - 1].last_chamber == firing.current() + stints.size - 1
    and (every i in 1..turns.size {
      turns[i].first_chamber == turns[i - 1].last_chamber + 1
        and turns[i].crew_id != turns[i - 1].crew_id
    })
    and every turn in turns { follows_its_chambers(turn, firing, stints) }
}

// A turn starts with its first chamber and ends with its last, and they're all its crew's.
spec fn follows_its_chambers(turn: Turn, firing: Firing, stints: [Stint]) -> Bool {
  (first, last) = (turn.first_chamber - firing.current(), turn.last_chamber - firing.current())
  0 <= first <= last < stints.size
    and turn.last_chamber < firing.plan.chambers.size
    and turn.starts_at == stints[first].starts_at
    and turn.ends_at == stints[last].ends_at
    and turn.has_begun == firing.has_reached(turn.first_chamber)
    and every chamber in turn.first_chamber..=turn.last_chamber {
      firing.plan.chambers[chamber].rota.first() == turn.crew_id
    }
}
