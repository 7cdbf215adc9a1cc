// Planning a firing, and changing the plan.
import calls { Edit, Seen }
import server/backend { Now, Tx, User }
import ../share/kiln_time
import ./access
import ./firing { Firing }
import ./plan { Plan }
import ./state
import ./state { State }

pub data CrewChoice { key id: Text, name: Text }

// If no firing is open, `firing_id` is none, and `plan` is a suggestion for the next.
pub data PlanSheet {
  firing_id: Text? = none,
  plan: Plan,
  crews: List<CrewChoice>,
  is_lit: Bool = false,
  finished_count: Int = 0,
}

export query sheet(user: User, db: State, now: Now) -> PlanSheet {
  access.permit(user.role, :plan)
  crews = access.crews(db, user.role).map(((id, name)) => CrewChoice { id, name })
  tomorrow = kiln_time.day(now + 24h)
  (id, latest) = access.latest_firing(db, user.role)
    else return PlanSheet { plan: plan.typical(tomorrow), crews }
  if not latest.is_open() {
    return PlanSheet { plan: Plan { ..latest.plan, name: "Next firing", day: tomorrow }, crews }
  }

  PlanSheet {
    firing_id: id,
    plan: latest.plan,
    crews,
    is_lit: latest.stage() is :burning,
    finished_count: latest.current(),
  }
}

export mutation create(edit db: State, edit tx: Tx, new_plan: Plan) -> Text {
  claim if succeeds {
    state.saves_only(old db, db, result, Firing { plan: new_plan })
  }

  access.permit(tx.role, :plan)
  if db.has_open_firing() {
    fail calls.invalid(
      "Another firing is already planned or burning. The kiln takes one at a time."
    )
  }

  check_day(new_plan, tx.now)
  check_chambers(db, new_plan)
  id = tx.new_id()
  db.firings.insert(id, Firing { plan: new_plan })
  id
}

export mutation update(edit db: State, edit tx: Tx, id: Text, change: Edit<Plan>) -> Plan {
  claim if succeeds {
    (old db).firings.row(id) is some(was)
      and db.firings.row(id) is some(now_saved)
      and state.saves_only(old db, db, id, Firing { ..was, plan: result, starts: now_saved.starts })
  }

  saved = access.firing(db, tx.role, id, :plan)
  if not saved.is_open() {
    fail calls.invalid("This firing is over, so its plan can't change.")
  }

  new_plan = change.over(saved.plan)
  if saved.stage() is :burning { check_is_ahead_of_the_fire(saved, new_plan) }
  if new_plan.day != saved.plan.day { check_day(new_plan, tx.now) }
  check_chambers(db, new_plan)
  db.firings.put(id, saved.replanned(new_plan, tx.now))
  new_plan
}

export mutation discard(edit db: State, edit tx: Tx, id: Text, seen: Seen<Plan>) {
  saved = access.firing(db, tx.role, id, :plan)
  if saved.stage() is not :planned {
    fail calls.invalid("The kiln has been lit, so this firing stays in the records.")
  }

  seen.check_unchanged(saved.plan)
  db.firings.remove(id)
}

fn check_is_ahead_of_the_fire(saved: Firing, new_plan: Plan) {
  if new_plan.start() != saved.plan.start() {
    fail calls.invalid("The kiln has been lit, so the time to light it can't change.")
  }

  if not saved.keeps_chambers(new_plan) {
    fail calls.invalid("The kiln has been lit, so chambers can't be added, removed or moved.")
  }

  if not saved.keeps_finished_plans(new_plan) {
    fail calls.invalid("The plan for a finished chamber can't change.")
  }
}

fn check_day(new_plan: Plan, now: Moment) {
  if new_plan.day < kiln_time.day(now) {
    fail calls.invalid("That day has already passed.", field: "day")
  }
}

fn check_chambers(db: State, new_plan: Plan) {
  if Set.of(new_plan.chambers.map(chamber => chamber.id)).size < new_plan.chambers.size {
    fail calls.invalid("The plan lists a chamber twice.")
  }

  if not db.has_crews_for(new_plan) {
    fail calls.invalid("One of those crews has been removed. Choose another.")
  }
}
