// How each person wants to be woken for their turn.
import calls { Edit }
import server/backend { Tx, User }
import server/private_rows { Private }
import ./access
import ./state { Phone, State }
import ./wake_up { Notice }

pub data Waking { notice: Notice, phone: Phone? }

export query mine(user: User, db: State) -> Waking { saved_for(db, user) }

export mutation update(user: User, edit db: State, edit tx: Tx, change: Edit<Waking>) -> Waking {
  waking = change.over(saved_for(db, user))
  db.notices.put(tx.user_id, waking.notice)
  match waking.phone {
    some(number) => db.phones.put(tx.user_id, Private(tx.user_id, number))
    none => db.phones.remove(tx.user_id)
  }

  waking
}

fn saved_for(db: State, user: User) -> Waking {
  Waking { notice: db.notice_for(user.id), phone: access.phone_of(db, user, user.id) }
}
