// Runs generated firings with rotas, on the server and on a plain model of NOTES.md's rules,
// which steps through the firing a minute at a time. The mail is checked for what would do harm.
import server/scenarios { TestClient, checkpoint, move_clock, wait }
import ../share/kiln_time { clock, minute }
import ../share/wording
import ./board { Board }
import ./kiln_log { CheckIn }
import ./main { play, restart }
import ./plan { Hours, Shift }
import ./records
import ./relieving
import ./test_helpers/mailbox { subjects_so_far }
import ./test_helpers/village { Shifts, burning_in_shifts }

type Crew = pine | cedar | oak
type Position = Size where it <= 2
type Halves = Int where 2 <= it <= 8  // of an hour

type Action =
  | pass(minutes: u8)
  | pass_a_little(Halves)
  | set_rota(Position, Crew?, Crew?, Crew?)
  | set_shift(Halves)
  | set_length(Position, Halves)
  | cones(are_bent: Bool)
  | finish
  | finish_late(minutes_ago: u8)
  | press(by: Crew?, to: Crew, is_stale: Bool)  // Someone with no crew is the master.
  | relief_presses
  | restart

type Actions = List<Action> where it.size <= 20

// A crew, and the minute at which it comes on.
type Start = (Crew?, Int)

data Model {
  rotas: List<List<Crew>> = [[:pine, :cedar], [:oak, :cedar], [:pine]],
  shift: Int = 60,
  burning: Size = 0,
  started: Int,                   // the minute in which that chamber did
  cones: List<(Int, Bool)> = [],  // the minute of each report on it, and whether both were bent
  worked: List<Start>,
  bo_pressed_for: Int? = none,  // a position in `worked`
}

fn relief(rota: [Crew], on: Crew?) -> Crew? {
  twice_round = rota + rota
  twice_round[(try rota.find(try on)) + 1..].first_where(it => it != on)
}

fn bring_on(edit starts: List<Start>, rota: [Crew], at: Int) {
  is_in = rota.any(it => it == starts.last()?.0) or (rota.is_empty() and starts.last()?.0 is none)
  if not is_in { starts.push((rota.first(), at)) }
}

fn Model.on(self) -> Start { @worked[@worked.size - 1] }

fn Model.were_bent(self, at: Int) -> Bool { @cones.last_where(it => it.0 <= at)?.1 == true }

fn Model.may_finish(self, at: Int, now: Int) -> Bool {
  var starts = copy @worked
  if @burning < 2 {
    bring_on(edit starts, @rotas[@burning + 1], at)
  } else {
    starts.push((none, at))
  }

  is_in_order = starts.map(it => it.1) == starts.map(it => it.1).sorted()
  now - at <= 180 and at >= @started and @were_bent(at) and @were_bent(now) and is_in_order
}

fn Model.finish(edit self, at: Int) {
  @burning += 1
  @started = at
  @cones = []
  if @burning < 3 { bring_on(edit @worked, @rotas[@burning], at) }
}

// The chambers' times are the board's, since shifts don't change those.
fn Model.expected(self, board: Board) -> List<Start> {
  var starts: List<Start> = [@on()]
  for row in board.chambers[@burning..] {
    (some(from), some(to)) = (row.starts_at, row.ends_at) else panic("it's forecast")
    bring_on(edit starts, @rotas[row.position], minute(from))
    if row.position == @burning and @were_bent(minute(board.now)) { continue }
    for at in minute(from)..minute(to) {
      (on, since) = starts[starts.size - 1]
      if at >= since + @shift and relief(@rotas[row.position], on) is some(next) {
        starts.push((next, max(at, minute(board.now))))
      }
    }
  }

  starts
}

fn id_of(shifts: Shifts, crew: Crew) -> Text {
  [shifts.village.pine, shifts.village.cedar, shifts.oak][Int(crew)]
}

fn member_of(shifts: Shifts, crew: Crew?) -> TestClient {
  [shifts.village.ann, shifts.village.bo, shifts.cy][Int(crew else return shifts.village.master)]
}

fn take_action(shifts: Shifts, edit model: Model, action: Action) {
  (village, now) = (copy shifts.village, minute(shifts.village.board().now))
  match action {
    :pass(minutes) => move_clock(1m * Int(minutes))
    :pass_a_little(minutes) => move_clock(5m * minutes)
    :set_rota(position, first, second, third) => {
      var rota = List<Crew>()
      for crew in [first, second, third].filter_map(it => it) {
        if not rota.has(crew) { rota.push(crew) }
      }

      chamber = max(position, model.burning)
      village.replan((edit plan) => plan.chambers[chamber].rota = rota.map(it => id_of(shifts, it)))
      model.rotas[chamber] = rota
    }
    :set_shift(halves) => {
      village.replan((edit plan) => plan.shift = Shift.units(5 * halves))
      model.shift = 30 * halves
    }
    :set_length(position, halves) => village.replan((edit plan) => {
      plan.chambers[max(position, model.burning)].hours = Hours.units(5 * halves)
    })
    :cones(are_bent) => {
      village.check_in(village.ann, CheckIn {
        chamber: model.burning,
        left: :bent,
        right: if are_bent { :bent } else { :leaning },
      })

      model.cones.push((now, are_bent))
    }
    :finish => {
      village.fire_chamber(model.burning)
      model.finish(now)
    }
    :finish_late(minutes_ago) => {
      at = now - minutes_ago
      may = model.may_finish(at, now)
      expect (village.finish_at(model.burning, clock(Moment.from_seconds(60 * at))) succeeds) == may
      if may { model.finish(at) }
    }
    :press(by, to, is_stale) => {
      (rota, on) = (copy model.rotas[model.burning], model.on().0)
      may = if by is none { rota.has(to) and to != on } else { by == to and relief(rota, on) == to }
      turn = model.worked.size - (if is_stale { 2 } else { 1 })
      press = Server.relieving.hand_over(village.firing_id, turn, id_of(shifts, to))
      expect (member_of(shifts, by).send(press) succeeds) == (may and not is_stale)
      if may and not is_stale {
        if by == :cedar { model.bo_pressed_for = model.worked.size }
        model.worked.push((to, now))
      }
    }
    :relief_presses => if relief(model.rotas[model.burning], model.on().0) is some(next) {
      take_action(shifts, edit model, :press(next, next, false))
    }
    :restart => restart()
  }

  if model.burning < 3 { bring_on(edit model.worked, model.rotas[model.burning], now) }
}

// What Bo, who is in Cedar, would make of his last mail. While he's stoking, `told` is the minute
// that it gave, or none if he pressed for the turn.
type Belief = resting | called(at: Int) | stoking(told: Int?)

// Whether the turn that was under way in `was` has ended so soon that he has to be told.
fn is_cut_short(belief: Belief, was: Model, model: Model) -> Bool {
  :stoking(some(told)) = belief else return false
  end = model.worked.get(was.worked.size)?.1 else model.started
  end - was.on().1 <= 15 or end < told
}

fn check_calls(edit belief: Belief, subjects: [Text], was: Model, model: Model, board: Board) {
  (now, own) = (minute(board.now), board.turns.first_where(it => it.crew == "Cedar")?.turn)
  has_come_on = model.worked.size > was.worked.size and model.on().0 == :cedar
  if has_come_on {
    is_expected = belief is :called(at) and (at - model.on().1).abs() <= 30
    if model.bo_pressed_for == model.worked.size - 1 {
      expect subjects.is_empty()
      belief = :stoking(none)
    } else if is_expected and subjects.is_empty() and belief is :called(at) {
      belief = :stoking(at)
    } else {
      expect subjects == ["Cedar is needed now"]
      belief = :stoking(now)
    }
  } else if own?.has_begun == true {
    expect subjects.is_empty()
  } else if subjects == ["Cedar can rest"] {
    expect belief is :called(_) or is_cut_short(belief, was, model)
    belief = :resting
  } else if own is some(next) and not subjects.is_empty() {
    expect subjects == ["Cedar is needed {wording.when(next.starts_at, board.now)}"]
    expect minute(next.starts_at) <= now + 60
    belief = :called(minute(next.starts_at))
  } else {
    expect subjects.is_empty() and not is_cut_short(belief, was, model)
    if belief is :stoking(_) { belief = :resting }
  }

  // He doesn't sleep through a turn that's near, or stay up for one that isn't.
  wait_for = own.map(it => minute(it.starts_at) - now) else 999
  expect if belief is :resting { wait_for >= 60 } else { wait_for <= 120 }
}

fn run(actions: [Action]) {
  shifts = burning_in_shifts()
  village = shifts.village
  village.replan((edit plan) => {
    plan.shift = 1.0
    for edit chamber in plan.chambers { chamber.hours = 2.5 }
  })

  lit = minute(village.board().now)
  var model = Model { started: lit, worked: [(:pine, lit)] }
  var belief = Belief.resting, reported: (Int, Crew?)? = none
  for action in [Action.pass(0)] + actions {
    // Each action comes early in a minute, so that the server sees the same board as this does.
    (was, since) = (copy model, checkpoint())
    move_clock(62s - 1ms * (village.board().now.ms() % 60_000))
    take_action(shifts, edit model, action)
    wait(35s)

    record = village.master.send(Server.records.one(village.firing_id))
    (board, now) = (copy record.board, minute(record.board.now))
    expect record.turns.map(it => (crew_named(it.crew), minute(it.starts_at))) == model.worked
    expect board.turns.map(it => (crew_named(it.crew), minute(it.turn.starts_at)))
      == if model.burning < 3 { model.expected(board) } else { [] }

    to_bo = subjects_so_far(since, "bo")
    check_calls(edit belief, to_bo.filter(it => not it.contains("taken over")), was, model, board)
    if model.burning > 0 {
      expect board.chambers[model.burning - 1].ends_at.map(it => minute(it)) == model.started
    }

    if model.burning == 3 { return }

    (next, shift_end) =
      (relief(model.rotas[model.burning], model.on().0), model.on().1 + model.shift)
    expect board.chambers[model.burning].starts_at.map(it => minute(it)) == model.started
    if reported != (model.worked.size, next) or now < shift_end { reported = none }
    is_late = now >= max(shift_end, model.started) + 15 and not model.were_bent(now)
    is_news = next is not none and reported is none and is_late
    expect since.outgoing_calls("MAIL master@").size == if is_news { 1 } else { 0 }
    expect to_bo.has("Cedar hasn't taken over") == (is_news and next == :cedar)
    if is_news { reported = (model.worked.size, next) }
  }
}

fn crew_named(name: Text?) -> Crew? { Crew.from_name((try name).lower_ascii()) }

test "the turns, the record and the mail follow the rotas, however a firing goes" (actions: Actions)
    with scenarios {
  set_time_limit(5m)
  play(() => run(actions))
}

test "the turns and the mail follow the rotas through late reliefs and changed rotas"
    with scenarios {
  one_chamber: List<Action> = [
    :pass(80),
    :restart,
    :relief_presses,
    :press(none, :oak, false),
    :pass(50),
    :set_rota(0, :oak, :cedar, :pine),
    :cones(true),
    :press(:cedar, :cedar, true),
    :pass(40),
    :set_rota(0, none, none, none),
    :set_rota(0, :pine, :cedar, none),
    :finish,
  ]
  play(() => run(one_chamber + one_chamber + one_chamber))
}

test "the turns and the mail follow the rotas while the cones bend and are taken back"
    with scenarios {
  play(() => run([
    :pass(50),
    :cones(true),
    :pass(40),
    :cones(false),
    :cones(true),
    :cones(false),
    :cones(true),
    :relief_presses,
    :pass(90),
    :finish,
  ]))
}

test "the turns and the mail follow the rotas when the master gives each finish's time" (
  minutes_ago: [u8; 3],
) with scenarios {
  set_time_limit(5m)
  actions = minutes_ago.flat_map(ago => {
    one_chamber: List<Action> = [
      :pass(20),
      :cones(true),
      :pass(20),
      :relief_presses,
      :pass(100),
      :finish_late(ago),
      :finish_late(110),
      :finish_late(90),
    ]
    one_chamber
  })

  play(() => run(actions))
}
