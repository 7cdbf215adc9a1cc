// The crews that take turns at the kiln. They last from one firing to the next.
import server/backend { Tx, User }
import ./access
import ./state { CrewName, State }

pub data Crew { key id: Text, name: CrewName }

export query list(user: User, db: State) -> List<Crew> {
  access.crews(db, user.role).map(((id, name)) => Crew { id, name })
}

export mutation add(edit db: State, edit tx: Tx, name: CrewName) {
  access.permit(tx.role, :arrange_crews)
  db.crews.insert(tx.new_id(), name)
}
