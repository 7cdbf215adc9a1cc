// These tests break each rule in `State.rules` on purpose. The mutations never do, so nothing else
// would notice if a rule were weakened or removed.
import ./firing { Finish, TurnStart }
import ./kiln_log
import ./kiln_log { CheckIn }
import ./plan
import ./test_helpers/samples { entry, fired, spring_plan }

const word = Finish { at: Moment.epoch(), master_id: "master" }

// A firing whose first `count` chambers are finished.
fn after_finishing(count: Size) -> Firing {
  fired(spring_plan(), Moment.epoch(), List.filled(count, word.at))
}

// The firebox is finished, and Ann has reported the middle chamber's left side bent.
fn midway(right: kiln_log.Cone = :bent) -> State {
  var state = State {}
  state.crews.insert("pine", "Pine")
  state.firings.insert("1", after_finishing(1))
  state.log.insert(("1", "a"), entry(CheckIn { chamber: 1, bundles: 5, left: :bent, right }))
  state
}

// Returns the name of the rule that this edit breaks, or "". Everyone is a stoker but "master" and
// "newcomer".
fn broken(user_id: Str, before: State, make_edit: fn(edit State)) -> Text {
  role = Role.from_name(user_id) else :stoker
  var after = copy before, tx = saved_state.fake_tx(user_id, Moment.epoch(), role.rank())
  make_edit(edit after)
  saved_state.run_rules(before, after, edit tx)
  if tx.broken_rule is some(error) { "{error.text()}" } else { "" }
}

fn broken_by_saving(user_id: Str, before: State, firing: Firing) -> Text {
  broken(user_id, before, state => state.firings.put("1", firing))
}

fn broken_by_logging(user_id: Str, id: Str, written: Entry) -> Text {
  broken(user_id, midway(), state => state.log.put(("1", id), written))
}

test "only a master can set someone else's name" {
  expect broken(each("ann", "master"), State {}, state => state.names.put("ann", "Ann")) == ""
  expect broken("bo", State {}, state => state.names.put("ann", "Ann")).contains("else's name")
}

test "only you choose how you're woken" {
  expect broken("ann", State {}, state => state.notices.put("ann", :not_at_all)) == ""
  by = each("bo", "master")
  expect broken(by, State {}, state => state.notices.put("ann", :not_at_all)).contains("woken")

  anns = Private<Phone>("ann", "090-1111")
  expect broken("ann", State {}, state => state.phones.put("ann", anns)) == ""
  expect broken(by, State {}, state => state.phones.put(each("ann", "bo"), anns)).contains("woken")
}

test "only a master arranges the crews" {
  expect broken("ann", midway(), state => state.crews.remove("pine")).contains("crews")
  expect broken("ann", midway(), state => state.crew_of.put("ann", "pine")).contains("crews")
  expect broken("master", midway(), state => state.crews.remove("pine")) == ""
}

test "a crew that a plan names is there, and stays" {
  var state = midway()
  named = after_finishing(1).replanned(spring_plan(cedar: "pine"), word.at)
  expect broken_by_saving("master", state, named) == ""
  unknown = after_finishing(1).replanned(spring_plan(cedar: "gone"), word.at)
  expect broken_by_saving("master", state, unknown).contains("a plan names")

  state.firings.put("1", Firing { ..named, stopped_at: each(none, some(Moment.epoch())) })
  expect broken("master", state, after => after.crews.remove("pine")).contains("a plan names")
  expect broken("master", state, after => after.crews.put("pine", "Plum")) == ""
}

test "only a master plans a firing or finishes a chamber" {
  expect broken_by_saving("ann", State {}, Firing { plan: spring_plan() }).contains("only a master")
  expect broken_by_saving("ann", midway(), after_finishing(2)).contains("only a master")
  expect broken_by_saving("master", State {}, Firing { plan: spring_plan() }) == ""
  expect broken_by_saving("master", midway(), after_finishing(2)) == ""
}

test "chambers finish one at a time, and stay finished" {
  expect broken_by_saving("master", midway(), after_finishing(each(0, 3))).contains("in order")
  expect broken_by_saving("master", State {}, after_finishing(1)).contains("in order")
  rewritten = Firing { ..after_finishing(1), finishes: [Finish { ..word, master_id: "bo" }] }
  expect broken_by_saving("master", midway(), rewritten).contains("in order")
}

test "a chamber only finishes once both sides are reported bent" {
  before = midway(right: each(:standing, :leaning))
  expect broken_by_saving("master", before, after_finishing(2)).contains("both sides")
}

// Oak has been on in the middle chamber since 4 hours before the epoch, and the cones have been
// bent as long. Cedar took over this long before it. The top chamber has Pine.
fn after_a_handover(ago: Duration) -> (State, Firing) {
  var (state, firing) = with_rota(["oak", "cedar"])
  firing.plan.chambers[2].rota = ["pine"]
  firing =
    fired(firing.plan, word.at - 9h, [word.at - 4h]).handed_over("cedar", "bo", word.at - ago)
  state.firings.put("1", firing)
  _ = state.log.update(("1", "a"), report => { report.at = word.at - 4h })
  (state, firing)
}

fn given(ago: Duration) -> Finish { Finish { ..word, at: word.at - ago, entered_at: word.at } }

type WrongFinish =
  | over_3_hours_ago
  | in_the_future
  | given_with_no_entry
  | entered_in_the_past
  | before_the_cones_bent
  | before_the_chamber_started
  | before_the_turn_began

test "a finish is now, or at a time in the last 3 hours when it was possible" {
  var (before, firing) = after_a_handover(3h + 30m)
  expect broken_by_saving("master", before, firing.finished(given(each(0s, 3h)))) == ""

  var wrong = given(1h)
  match each(WrongFinish.all) {
    :over_3_hours_ago => wrong = given(3h + 1s)
    :in_the_future => wrong = given(-1m)
    :given_with_no_entry => wrong.entered_at = none
    :entered_in_the_past => wrong.entered_at = wrong.at
    :before_the_cones_bent =>
      _ = before.log.update(("1", "a"), report => { report.at = word.at - 59m })
    :before_the_chamber_started => firing.finishes[0].at = word.at - 59m
    :before_the_turn_began => firing = after_a_handover(59m).1
  }

  before.firings.put("1", firing)
  expect broken_by_saving("master", before, firing.finished(wrong)).contains("was possible")
}

test "a crew that a finish brings on is on from the time of that finish" {
  (before, firing) = after_a_handover(2h)
  var changed = firing.finished(given(1h))
  changed.starts[3].at = word.at
  expect broken_by_saving("master", before, changed).contains("as the last one ends")
}

test "only a master declares a count right, for a finished chamber of a burning kiln, and it stays so" {
  var before = midway()
  declared = Firing { ..after_finishing(1), declared_right: [0] }
  expect broken_by_saving("master", before, declared) == ""
  expect broken_by_saving("ann", before, declared).contains("only a master")
  early = Firing { ..declared, declared_right: [0, each(1, 2)] }
  expect broken_by_saving("master", before, early).contains("declared right")
  unlit = Firing { plan: spring_plan(), declared_right: [0] }
  expect broken_by_saving("master", State {}, unlit).contains("declared right")

  before.firings.put("1", declared)
  expect broken_by_saving("master", before, after_finishing(1)).contains("stays so")

  stopped = Firing { ..after_finishing(1), stopped_at: Moment.epoch() }
  before.firings.put("1", stopped)
  expect broken_by_saving("master", before, Firing { ..stopped, declared_right: [0] })
    .contains("replanned")
}

type Rewrite = finished_chambers_wood | chambers_swapped | chamber_removed | lit_later

test "what has been fired isn't replanned or deleted" {
  var firing = after_finishing(1)
  firing.plan.chambers[1].bundles = 70
  expect broken_by_saving("master", midway(), firing) == ""

  match each(Rewrite.all) {
    :finished_chambers_wood => firing.plan.chambers[0].bundles = 70
    :chambers_swapped => firing.plan.chambers.swap(1, 2)
    :chamber_removed => firing.plan.chambers.truncate(2)
    :lit_later => firing = fired(spring_plan(), Moment.epoch() + 1h, [word.at])
  }

  expect broken_by_saving("master", midway(), firing).contains("replanned")

  var just_lit = State {}
  just_lit.firings.insert("1", after_finishing(0))
  expect broken("master", just_lit, state => state.firings.remove("1")).contains("deleted")
}

test "a firing that's over isn't relit or replanned" {
  var before = midway()
  stopped = Firing { ..after_finishing(1), stopped_at: Moment.epoch() }
  before.firings.put("1", stopped)
  expect broken_by_saving("master", before, after_finishing(1)).contains("replanned")
  restocked = Firing { ..stopped, plan: Plan { ..stopped.plan, stock: 1 } }
  expect broken_by_saving("master", before, restocked).contains("replanned")
}

// Pine had the firebox, and has stayed on in the middle chamber, which has this rota.
fn with_rota(rota: plan.Rota) -> (State, Firing) {
  var state = midway(), planned = spring_plan("pine")
  for id in ["cedar", "oak"] { state.crews.insert(id, "Crew {id}") }
  planned.chambers[1].rota = rota
  firing = fired(planned, word.at, [word.at])
  state.firings.put("1", firing)
  (state, firing)
}

fn coming_on(crew_id: Text) -> TurnStart { TurnStart { crew_id, chamber: 1, at: word.at } }

test "a crew that has worked a turn stays" {
  var (before, firing) = with_rota(["cedar"])
  before.firings.put("1", firing.replanned(spring_plan("pine"), word.at))
  expect broken("master", before, state => state.crews.remove("cedar")).contains("worked a turn")
  expect broken("master", before, state => state.crews.remove("oak")) == ""
}

type WrongStart =
  | old_turns_time
  | old_turns_crew
  | new_turn_later
  | new_turn_in_a_lower_chamber
  | old_turn_removed
  | two_new_turns

test "a turn begins here and now, one at a time, and is never rewritten" {
  (before, firing) = with_rota(["cedar"])
  changed = firing.replanned(spring_plan("pine", "oak"), word.at)
  expect broken_by_saving("master", before, changed) == ""

  var starts = copy changed.starts
  match each(WrongStart.all) {
    :old_turns_time => starts[1].at += 1s
    :old_turns_crew => starts[1].crew_id = "pine"
    :new_turn_later => starts[2].at += 1s
    :new_turn_in_a_lower_chamber => starts[2].chamber = 0
    :old_turn_removed => _ = starts.remove(1)
    :two_new_turns => starts.push(coming_on("oak"))
  }

  expect broken_by_saving("master", before, Firing { ..changed, starts }).contains("rewritten")
}

test "a crew only goes if it isn't in the rota, and then the first comes on" {
  (before, firing) = with_rota(["cedar", "pine"])
  starts = firing.starts + [coming_on("cedar")]
  expect broken_by_saving("master", before, Firing { ..firing, starts }).contains("rota says")

  var changed = copy firing.plan
  changed.chambers[1].rota = ["oak", "cedar"]
  expect broken_by_saving("master", before, Firing { ..firing, plan: changed, starts })
    .contains("rota says")
}

test "a stoker only changes a firing by taking over as its relief" {
  var (before, firing) = with_rota(["pine", "cedar", "oak"])
  for (user_id, crew_id) in [("bo", "cedar"), ("newcomer", "cedar"), ("cy", "oak")] {
    before.crew_of.put(user_id, crew_id)
  }

  (by, to) = (each("master", "bo", "cy", "ann", "newcomer"), each("cedar", "oak"))
  rule = broken_by_saving(by, before, firing.handed_over(to, by, word.at))
  expect if by == "master" or (by, to) == ("bo", "cedar") {
    rule == ""
  } else {
    rule.contains("only a master")
  }
}

type WrongHandover = in_anothers_name | to_the_same_crew | with_a_change_of_plan

test "a handover is in the presser's name, to another crew, and changes nothing else" {
  var (before, firing) = with_rota(["pine", "cedar"])
  before.crew_of.put("bo", "cedar")
  by = each("master", "bo")
  var changed = firing.handed_over("cedar", by, word.at)
  match each(WrongHandover.all) {
    :in_anothers_name => changed.starts[1].by = "di"
    :to_the_same_crew => changed.starts[1].crew_id = "pine"
    :with_a_change_of_plan => changed.plan.stock = 1
  }

  expect broken_by_saving(by, before, changed)
    .contains(if by == "bo" { "only a master" } else { "by a handover" })
}

test "a firing is only added once the others are over" {
  var before = midway()
  next = Firing { plan: spring_plan() }
  expect broken("master", before, state => state.firings.put("2", next)).contains("others are over")
  before.firings.put("1", after_finishing(3))
  expect broken("master", before, state => state.firings.put("2", next)) == ""
  both = broken("master", before, state => {
    for id in ["2", "3"] { state.firings.put(id, next) }
  })

  expect both.contains("others are over")
}

test "only a stoker writes in the log, and only in their own name" {
  anns = entry(CheckIn { chamber: 1, bundles: 1 })
  expect broken_by_logging("ann", "b", anns) == ""
  expect broken_by_logging(each("bo", "master"), "b", anns).contains("own name")
  newcomers = Entry { ..anns, author_id: "newcomer" }
  expect broken_by_logging("newcomer", "b", newcomers).contains("only a stoker")
}

test "an entry is only ever struck out, by its author or a master" {
  saved = midway().log_of("1").first() else panic("there's one")
  by = each("ann", "master")
  expect broken_by_logging(by, "a", Entry { ..saved, struck_by: by }) == ""
  expect broken_by_logging("bo", "a", Entry { ..saved, struck_by: "bo" }).contains("struck out")
  expect broken_by_logging(by, "a", entry(CheckIn { chamber: 0, bundles: 5 }))
    .contains("struck out")
  expect broken(by, midway(), state => state.log.remove(("1", "a"))).contains("struck out")
}

test "an entry that's struck out stays so, and none begins that way" {
  var before = midway()
  saved = before.log_of("1").first() else panic("there's one")
  struck = Entry { ..saved, struck_by: "ann" }
  expect broken_by_logging("ann", "b", struck).contains("struck out")
  expect broken_by_logging("master", "a", struck).contains("struck out")

  before.log.put(("1", "a"), struck)
  changed = each(saved, Entry { ..saved, struck_by: "master" })
  expect broken("master", before, state => state.log.put(("1", "a"), changed))
    .contains("struck out")
}

test "nothing is logged for a firing that isn't lit, or isn't there" {
  var before = State {}
  before.firings.insert("1", Firing { plan: spring_plan() })
  check_in = entry(CheckIn { chamber: 0 })
  (id, written) = (each("1", "2"), each(check_in, Entry { ..check_in, event: :delivery(5) }))
  expect broken("ann", before, state => state.log.put((id, "a"), written)).contains("reached")
}

test "a check-in is for a chamber that the fire has reached" {
  expect broken_by_logging("ann", "b", entry(CheckIn { chamber: each(0, 1) })) == ""
  expect broken_by_logging("ann", "b", entry(CheckIn { chamber: each(2, 3) })).contains("reached")
}
