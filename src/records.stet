// Every firing that has been lit, to look back on when planning the next.
import server/backend { Now, User }
import ../share/kiln_time { minute }
import ./access
import ./board
import ./board { Board }
import ./firing { Firing, Stage }
import ./kiln_log
import ./log_lines
import ./log_lines { Line }
import ./roles { Role }
import ./state { CrewName, State }
import ./turns
import ./turns { Turn }

pub data Summary {
  key id: Text,
  name: Text,
  lit_at: Moment,
  stage: Stage,
  minutes: Int,
  burned: Int,
}

export query list(user: User, db: State, now: Now) -> List<Summary> {
  access.firings(db, user.role).filter_map(((id, saved)) => Summary {
    id,
    name: saved.plan.name,
    lit_at: try saved.lit_at,
    stage: saved.stage(),
    minutes: saved.time_in_all(now) / 1m,
    burned: kiln_log.all_burned(access.entries(db, user.role, id)),
  })
}

// The last turn of a firing that's burning has no end yet.
pub data WorkedTurn { key number: Size, crew: Text?, starts_at: Moment, ends_at: Moment? }
pub data CrewTotal { key id: Text, name: Text, minutes: Int }
pub data Record { board: Board, turns: List<WorkedTurn>, totals: List<CrewTotal>, log: List<Line> }

export query one(user: User, db: State, now: Now, id: Text) -> Record {
  claim if succeeds {
    user.role >= Role.stoker.rank()
      and db.firings.row(id) is some(saved)
      and board.is_right(result.board, db, user, id, saved, now)
      and lists(result.turns, turns.worked(saved, now), db, saved)
  }

  saved = access.firing(db, user.role, id, :look)
  worked = turns.worked(saved, now)
  Record {
    board: board.describe(db, user, id, saved, now),
    turns: List.filled_by(worked.size, number => WorkedTurn {
      number,
      crew: db.crew_name(worked[number].crew_id),
      starts_at: worked[number].starts_at,
      ends_at: if saved.is_open() and number + 1 == worked.size {
        none
      } else {
        worked[number].ends_at
      },
    }),
    totals: totals(access.crews(db, user.role), worked),
    log: log_lines.newest(db, user, id),
  }
}

// These are in the clock's minutes, so that they agree with the starts and ends that are shown.
fn totals(crews: [(Text, CrewName)], worked: [Turn]) -> List<CrewTotal> {
  crews.filter(((id, _)) => worked.any(it => it.crew_id == id)).map(((id, name)) => CrewTotal {
    id,
    name,
    minutes: worked.sum(it => if it.crew_id == id {
      minute(it.ends_at) - minute(it.starts_at)
    } else {
      0
    }),
  })
}

// ## What's proved

spec fn lists(shown: [WorkedTurn], worked: [Turn], db: State, saved: Firing) -> Bool {
  shown.size == worked.size and every i, turn in worked {
    is_under_way = i == worked.size - 1 and saved.stage() is :burning
    shown[i].crew == (if turn.crew_id is some(id) { db.crews.row(id) } else { none })
      and shown[i].starts_at == turn.starts_at
      and shown[i].ends_at == if is_under_way { none } else { some(turn.ends_at) }
  }
}
