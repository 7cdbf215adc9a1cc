// The crews that take turns at the kiln. They last from one firing to the next.
import server/backend { Staff, Tx, User }
import ./access
import ./state { CrewName, State }

pub data Crew { key id: Text, name: CrewName }

export query list(user: User, db: State) -> List<Crew> {
  access.crews(db, user).map(((id, name)) => Crew { id, name })
}

export mutation add(_: Staff, edit db: State, edit tx: Tx, name: CrewName) {
  db.crews.insert(tx.new_id(), name)
}
