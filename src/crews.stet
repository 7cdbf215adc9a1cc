// The crews that take turns at the kiln. They last from one firing to the next.
import calls { Edit }
import unicode
import server/backend { Tx, User }
import ./access
import ./account
import ./state { CrewName, State, database }

pub data Stoker { key id: Text, name: Text, phone: Text? }
pub data Crew { key id: Text, name: CrewName, stokers: List<Stoker> }
pub data Roster { crews: List<Crew>, without_crew: List<Stoker>, may_arrange: Bool }

// Roles are kept with the accounts and not in the State, so this reads both for itself.
export query roster(user: User) -> Roster {
  db = database.state()
  names = access.crews(db, user.role)
  stokers = database.members()
    .list().items
    .filter(member => access.can_stoke(member))
    .map(member => Stoker {
      id: member.id,
      name: account.name_of(db, member.id),
      phone: access.phone_of(db, user, member.id),
    })
    .sorted_by(stoker => unicode.name_key(stoker.name))

  Roster {
    crews: names.map(((id, name)) => {
      Crew { id, name, stokers: stokers.filter(stoker => db.crew_of.get(stoker.id) == id) }
    }),
    without_crew: stokers.filter(stoker => not db.crew_of.has(stoker.id)),
    may_arrange: access.may(user.role, :arrange_crews),
  }
}

export mutation add(edit db: State, edit tx: Tx, name: CrewName) -> Text {
  access.permit(tx.role, :arrange_crews)
  id = tx.new_id()
  check_name_is_free(db, id, name)
  db.crews.insert(id, name)
  id
}

export mutation rename(edit db: State, edit tx: Tx, id: Text, name: Edit<CrewName>) -> CrewName {
  new_name = name.over(access.crew(db, tx.role, id, :arrange_crews))
  check_name_is_free(db, id, new_name)
  db.crews.put(id, new_name)
  new_name
}

fn check_name_is_free(db: State, id: Str, name: Str) {
  for row in db.crews.all() {
    if row.key() != id and unicode.name_key(row.value()) == unicode.name_key(name) {
      fail calls.invalid("There's already a crew with that name.")
    }
  }
}

// Its stokers are left without a crew.
export mutation remove(edit db: State, edit tx: Tx, id: Text) {
  _ = access.crew(db, tx.role, id, :arrange_crews)
  if db.firings.all().values().first_where(it => it.plan.gives_work_to(id)) is some(firing) {
    fail calls.invalid("This crew has a chamber in “{firing.plan.name}”, so it can't be removed.")
  }

  if db.firings.all().values().first_where(it => it.was_worked_by(id)) is some(firing) {
    fail calls.invalid("This crew worked a turn in “{firing.plan.name}”, so it can't be removed.")
  }

  for stoker_id in db.crew_of.all_with_key(it => it.crew, id).keys() {
    db.crew_of.remove(stoker_id)
  }

  db.crews.remove(id)
}

// With no crew, this takes the stoker out of the one that they're in.
export mutation assign(edit db: State, edit tx: Tx, stoker_id: Text, crew_id: Text?) {
  access.permit(tx.role, :arrange_crews)
  id = crew_id else return db.crew_of.remove(stoker_id)
  _ = access.crew(db, tx.role, id, :arrange_crews)
  if not (tx.members.get(stoker_id) is some(member) and access.can_stoke(member)) {
    fail calls.invalid("Only someone who has been let in can join a crew.")
  }

  db.crew_of.put(stoker_id, id)
}
