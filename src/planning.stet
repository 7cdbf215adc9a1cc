// Planning a firing, and changing the plan.
import calls { Edit }
import server/backend { Now, Tx, User }
import ../share/kiln_time
import ./access
import ./firing { Firing }
import ./plan { Plan }
import ./state { State }

pub data CrewChoice { key id: Text, name: Text }

// If no firing is open, `firing_id` is none, and `plan` is a suggestion for the next.
pub data PlanSheet { firing_id: Text?, plan: Plan, crews: List<CrewChoice> }

export query sheet(user: User, db: State, now: Now) -> PlanSheet {
  access.permit(user.role, :plan)
  crews = access.crews(db, user.role).map(((id, name)) => CrewChoice { id, name })
  tomorrow = kiln_time.day(now + 24h)
  match access.latest_firing(db, user.role) {
    some((id, open)) => PlanSheet { firing_id: id, plan: open.plan, crews }
    none => PlanSheet { firing_id: none, plan: plan.typical(tomorrow), crews }
  }
}

export mutation create(edit db: State, edit tx: Tx, new_plan: Plan) -> Text {
  access.permit(tx.role, :plan)
  if db.firings.size() > 0 {
    fail calls.invalid("Another firing is already planned. The kiln takes one at a time.")
  }

  check_day(new_plan, tx.now)
  check_chambers(db, new_plan)
  id = tx.new_id()
  db.firings.insert(id, Firing { plan: new_plan })
  id
}

export mutation update(edit db: State, edit tx: Tx, id: Text, change: Edit<Plan>) -> Plan {
  saved = access.firing(db, tx.role, id, :plan)
  new_plan = change.over(saved.plan)
  if new_plan.day != saved.plan.day { check_day(new_plan, tx.now) }
  check_chambers(db, new_plan)
  db.firings.put(id, Firing { ..saved, plan: new_plan })
  new_plan
}

export mutation discard(edit db: State, edit tx: Tx, id: Text) {
  _ = access.firing(db, tx.role, id, :plan)
  db.firings.remove(id)
}

fn check_day(new_plan: Plan, now: Moment) {
  if new_plan.day < kiln_time.day(now) {
    fail calls.invalid("That day has already passed.", field: "day")
  }
}

fn check_chambers(db: State, new_plan: Plan) {
  if Set.of(new_plan.chambers.map(chamber => chamber.id)).size < new_plan.chambers.size {
    fail calls.invalid("The plan lists a chamber twice.")
  }

  if not db.has_crews_for(new_plan) {
    fail calls.invalid("One of those crews has been removed. Choose another.")
  }
}
