// Every firing that has been lit, to look back on when planning the next.
import server/backend { Now, User }
import ./access
import ./board
import ./board { Board }
import ./firing { Stage }
import ./kiln_log
import ./log_lines
import ./log_lines { Line }
import ./roles { Role }
import ./state { State }

pub data Summary {
  key id: Text,
  name: Text,
  lit_at: Moment,
  stage: Stage,
  minutes: Int,
  burned: Int,
}

export query list(user: User, db: State, now: Now) -> List<Summary> {
  access.firings(db, user.role).filter_map(((id, saved)) => Summary {
    id,
    name: saved.plan.name,
    lit_at: try saved.lit_at,
    stage: saved.stage(),
    minutes: saved.time_in_all(now) / 1m,
    burned: kiln_log.all_burned(access.entries(db, user.role, id)),
  })
}

pub data Record { board: Board, log: List<Line> }

export query one(user: User, db: State, now: Now, id: Text) -> Record {
  claim if succeeds {
    user.role >= Role.stoker.rank()
      and db.firings.row(id) is some(saved)
      and board.is_right(result.board, db, user, id, saved, now)
  }

  saved = access.firing(db, user.role, id, :look)
  Record { board: board.describe(db, user, id, saved, now), log: log_lines.newest(db, user, id) }
}
