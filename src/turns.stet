// When each crew is needed.
import ./firing { Firing }
import ./forecast { Stint }

// A crew's time at the kiln, which runs on if it has several chambers in a row. `crew_id` is none
// for chambers that the master hasn't given to anyone.
pub data Turn {
  crew_id: Text?,
  first_chamber: Size,
  last_chamber: Size,
  starts_at: Moment,
  ends_at: Moment,
  has_begun: Bool,
}

pub fn of(firing: Firing, stints: [Stint]) -> List<Turn> {
  // A turn starts when one of its crew's chambers is expected to.
  claim every turn in result {
    any stint in stints {
      turn.starts_at == stint.starts_at
        and turn.crew_id == firing.plan.chambers[stint.chamber].crew_id
        and turn.has_begun == firing.has_reached(stint.chamber)
    }
  }

  var turns = List<Turn>()
  for stint in stints {
    crew_id = firing.plan.chambers[stint.chamber].crew_id
    if not turns.is_empty() and turns[turns.size - 1].crew_id == crew_id {
      edit turn = turns[turns.size - 1]
      turn.last_chamber = stint.chamber
      turn.ends_at = stint.ends_at
    } else {
      turns.push(Turn {
        crew_id,
        first_chamber: stint.chamber,
        last_chamber: stint.chamber,
        starts_at: stint.starts_at,
        ends_at: stint.ends_at,
        has_begun: firing.has_reached(stint.chamber),
      })
    }
  }

  turns
}
