// The people and the firing that most scenes begin with.
import calls { Edit }
import time
import server/scenarios { TestClient, move_clock }
import ../../share/kiln_time
import ../account { signed_in }
import ../board { Board }
import ../crews
import ../kiln_log { Burned, CheckIn }
import ../leading
import ../people { id_of, invited }
import ../plan { Hours, Plan }
import ../planning
import ../relieving
import ../stoking
import ../wake_up { Notice }
import ../waking { Waking }
import ./samples { spring_plan }

// Ann is in Pine, which has the firebox and the top chamber. Bo is in Cedar, which has the middle.
pub data Village {
  master: TestClient,
  ann: TestClient,
  bo: TestClient,
  pine: Text,
  cedar: Text,
  firing_id: Text,
}

// It's 18:00 at the kiln, and `spring_plan` is on the board.
pub fn planned() -> Village {
  (master, (ann, ann_id), (bo, bo_id)) = (signed_in("master"), invited("ann"), invited("bo"))
  (pine, cedar) = (master.send(Server.crews.add("Pine")), master.send(Server.crews.add("Cedar")))
  master.send(Server.crews.assign(ann_id, pine))
  master.send(Server.crews.assign(bo_id, cedar))
  firing_id = master.send(Server.planning.create(spring_plan(pine, cedar)))
  Village { master, ann, bo, pine, cedar, firing_id }
}

// The same, with Di in Cedar and Cy in Oak. The firebox has Pine and Cedar, the middle chamber has
// Oak and Cedar, and the top has Pine, in shifts of 4 hours.
pub data Shifts { village: Village, cy: TestClient, di: TestClient, oak: Text }

pub fn burning_in_shifts() -> Shifts {
  (village, (cy, cy_id), (di, di_id)) = (planned(), invited("cy"), invited("di"))
  oak = village.master.send(Server.crews.add("Oak"))
  village.master.send(Server.crews.assign(cy_id, oak))
  village.master.send(Server.crews.assign(di_id, village.cedar))
  village.replan((edit changed) => {
    changed.chambers[0].rota = [village.pine, village.cedar]
    changed.chambers[1].rota = [oak, village.cedar]
  })

  village.skip_to(0s)
  village.light()
  Shifts { village, cy, di, oak }
}

// The kiln has been lit at 19:00, as planned.
pub fn burning() -> Village {
  village = planned()
  village.skip_to(0s)
  village.light()
  village
}

// Sets the clock to this long after 19:00. The scene's own steps add less than a second to that.
pub fn Village.skip_to(self, after_start: Duration) {
  move_clock(spring_plan().start() + after_start - @board().now)
}

pub fn Village.board(self) -> Board {
  @master.send(Server.board.latest()) else panic("a firing has been planned")
}

pub fn Village.burned(self) -> List<Int> { @board().chambers.map(it => it.burned) }

pub fn Village.check_in(self, stoker: TestClient, report: CheckIn) {
  stoker.send(Server.stoking.check_in(@firing_id, report))
}

pub fn Village.light(self) { @master.send(Server.leading.light(@firing_id)) }

// Ends the firing early.
pub fn Village.stop(self) { @master.send(Server.leading.stop(@firing_id)) }

pub fn Village.finish(self, chamber: Int) {
  @master.send(Server.leading.finish(@firing_id, chamber))
}

// `given` is on the kiln's clock, as in "05:00".
pub fn Village.finish_at(self, chamber: Int, given: Str) {
  @master.send(Server.leading.finish(@firing_id, chamber, time_of(given)))
}

pub fn time_of(clock: Str) -> time.TimeOfDay {
  time.TimeOfDay.parse(clock) else panic("it's a time")
}

// Reports the chamber's wood, and both its cones bent. That's Ann's job, unless `by` is given.
pub fn Village.report_ready(self, chamber: Size, bundles: Burned = 0, by: TestClient? = none) {
  @check_in(by else @ann, CheckIn { chamber, bundles, left: :bent, right: :bent })
}

pub fn Village.fire_chamber(self, chamber: Size, bundles: Burned = 0) {
  @report_ready(chamber, bundles: bundles)
  @finish(chamber)
}

// This is a press from a screen that's up to date.
pub fn Village.hand_over(self, by: TestClient, crew_id: Text) {
  by.send(Server.relieving.hand_over(@firing_id, @board().turns[0].turn.number, crew_id))
}

// Each turn that's left, as in "Pine until 23:00".
pub fn Village.turn_ends(self) -> List<Text> {
  @board().turns.map(it => "{it.crew else "Nobody"} until {kiln_time.clock(it.turn.ends_at)}")
}

pub fn saved_plan(master: TestClient) -> Plan { master.send(Server.planning.sheet()).plan }

pub fn Village.replan(self, change: fn(edit Plan)) {
  seen = saved_plan(@master)
  var changed = copy seen
  change(edit changed)
  _ = @master.send(Server.planning.update(@firing_id, Edit.of(seen, changed)))
}

pub fn Village.give_firebox(self, hours: Hours) {
  @replan((edit changed) => changed.chambers[0].hours = hours)
}

pub fn choose_notice(who: TestClient, notice: Notice) {
  seen = who.send(Server.waking.mine())
  _ = who.send(Server.waking.update(Edit.of(seen, Waking { ..seen, notice })))
}

// The ways in which Bo can stop being someone who is called.
pub type Break = disabled | made_newcomer | out_of_the_crew | asked_for_no_mail

pub fn Village.set_break(self, kind: Break, is_on: Bool) {
  id = id_of(@master, "bo")
  match kind {
    :disabled => _ = @master.send(Server.people.set_disabled(id, is_on))
    :made_newcomer =>
      _ = @master.send(Server.people.set_role(id, if is_on { :newcomer } else { :stoker }))
    :out_of_the_crew => @master.send(Server.crews.assign(id, if is_on { none } else { @cedar }))
    :asked_for_no_mail => choose_notice(@bo, if is_on { :not_at_all } else { :one_hour })
  }
}
