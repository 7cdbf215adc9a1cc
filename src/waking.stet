// How each person wants to be woken for their turn.
import calls { Edit }
import server/backend { Tx, User }
import ./state { State }
import ./wake_up { Notice }

pub data Waking { notice: Notice }

export query mine(user: User, db: State) -> Waking { saved_for(db, user) }

export mutation update(user: User, edit db: State, edit tx: Tx, change: Edit<Waking>) -> Waking {
  waking = change.over(saved_for(db, user))
  db.notices.put(tx.user_id, waking.notice)
  waking
}

fn saved_for(db: State, user: User) -> Waking { Waking { notice: db.notice_for(user.id) } }
