// Runs generated actions on the server and on a plain list, and compares them after each one. The
// claims stop at a single call. This covers a run of them, and that an entry or a firing sorts
// after the earlier ones, even across a restart or a clock that's put back.
import calls { Seen }
import server/scenarios { TestClient, move_clock }
import ../share/kiln_time
import ./board
import ./kiln_log { Burned, CheckIn, Cone }
import ./leading { Count }
import ./main { play, restart }
import ./plan { Bundles, Plan }
import ./planning
import ./records
import ./stoking
import ./test_helpers/samples { spring_plan }
import ./test_helpers/village { Village, burning }

type Person = master | ann | bo
type Position = Size where it <= 3  // The kiln's top chamber is 2.

type Action =
  | check_in(Person, Position, Burned, Cone?, Cone?)
  | both_bent
  | bring_wood(Person, Bundles)
  | strike_out(Person, u8)
  | finish(Person, Position)
  | finish_burning
  | declare_count(Person, Position)
  | burn_on(minutes: u8)
  | next_firing
  | restart
  | put_clock_back

type Actions = List<Action> where it.size <= 24

// A delivery has no chamber.
data Written {
  by: Person,
  chamber: Int? = none,
  bundles: Int = 0,
  left: Cone? = none,
  right: Cone? = none,
  is_struck: Bool = false,
}

data Model {
  finished: Size = 0,
  log: List<Written> = [],
  minutes: List<Int> = [0, 0, 0, 0],  // that have passed with the fire in each chamber, or over
  declared: List<Int> = [],
}

fn Model.counted(self) -> List<Written> { @log.filter(it => not it.is_struck) }

fn Model.wood(self, chamber: Int?) -> Int {
  @counted().filter(it => it.chamber == chamber).sum(it => it.bundles)
}

fn Model.cones(self) -> (Cone?, Cone?) {
  here = @counted().filter(it => it.chamber == @finished)
  (here.filter_map(it => it.left).last(), here.filter_map(it => it.right).last())
}

// `spring_plan` has a bundle for every 6 minutes.
fn Model.taken_as_burned(self, chamber: Int) -> Int {
  share = min(max(@minutes[chamber], 0).ceil_div(6), [100, 60, 40][chamber])
  is_done = chamber < @finished or (chamber == @finished and @cones() == (some(:bent), some(:bent)))
  is_uncounted = is_done and 2 * @wood(chamber) < share and not @declared.has(chamber)
  if is_uncounted and @finished < 3 { share - @wood(chamber) } else { 0 }
}

fn client(village: Village, person: Person) -> TestClient {
  match person {
    :master => village.master
    :ann => village.ann
    :bo => village.bo
  }
}

fn take_action(edit village: Village, edit model: Model, action: Action) {
  id = copy village.firing_id
  match action {
    :check_in(by, chamber, bundles, left, right) => {
      is_allowed =
        chamber <= min(model.finished, 2) and (bundles > 0 or left is not none or right is not none)
      report = CheckIn { chamber, bundles, left, right }
      expect (village.check_in(client(village, by), report) succeeds) == is_allowed
      if is_allowed {
        model.log.push(Written { by, chamber, bundles, left, right })
      }
    }
    :both_bent => take_action(
      edit village,
      edit model,
      :check_in(:ann, min(model.finished, 2), 30, :bent, :bent),
    )
    :bring_wood(by, bundles) => {
      is_allowed = model.finished < 3
      expect (client(village, by).send(Server.stoking.bring_wood(id, bundles)) succeeds)
        == is_allowed
      if is_allowed { model.log.push(Written { by, bundles }) }
    }
    :strike_out(by, choice) => if not model.log.is_empty() {
      at = Int(choice) % model.log.size
      entry_id = village.master.send(Server.records.one(id)).log.reversed()[at].id
      is_allowed = by is :master or by == model.log[at].by
      expect (client(village, by).send(Server.stoking.strike_out(id, entry_id)) succeeds)
        == is_allowed
      if is_allowed { model.log[at].is_struck = true }
    }
    :finish(by, chamber) => {
      is_allowed =
        by is :master and chamber == model.finished and model.cones() == (some(:bent), some(:bent))
      expect (client(village, by).send(Server.leading.finish(id, chamber)) succeeds) == is_allowed
      if is_allowed { model.finished += 1 }
    }
    :finish_burning =>
      take_action(edit village, edit model, :finish(:master, Position(model.finished)))
    :declare_count(by, chamber) => {
      is_allowed = by is :master and chamber < model.finished < 3
      seen = Seen.of(Count { chamber, logged: model.wood(chamber) })
      expect (client(village, by).send(Server.leading.declare_count(id, seen)) succeeds)
        == is_allowed
      if is_allowed { model.declared.push(chamber) }
    }
    :burn_on(minutes) => pass_time(edit model, 3 * Int(minutes))
    :next_firing => {
      if model.finished < 3 { village.stop() }
      next = Plan { ..spring_plan(), day: kiln_time.day(village.board().now + 24h) }
      village.firing_id = village.master.send(Server.planning.create(next))
      village.light()
      model = Model {}
    }
    :restart => restart()
    :put_clock_back => pass_time(edit model, -10)
  }
}

fn pass_time(edit model: Model, minutes: Int) {
  move_clock(1m * minutes)
  model.minutes[model.finished] += minutes
}

fn run(actions: [Action]) {
  var village = burning(), model = Model {}
  for action in actions {
    take_action(edit village, edit model, action)
    board = village.bo.send(Server.board.latest()) else panic("a firing has been planned")
    burned = [model.wood(0), model.wood(1), model.wood(2)]
    expect board.firing_id == village.firing_id and board.chambers.map(it => it.burned) == burned
    taken = List.filled_by(3, chamber => model.taken_as_burned(chamber))
    expect board.chambers.map(it => it.taken_as_burned) == taken
    expect board.wood.left == max(220 + model.wood(none) - burned.sum() - taken.sum(), 0)
    expect board.chambers.count(it => it.heat is :finished) == model.finished
    expect (board.fire?.left?.cone, board.fire?.right?.cone) == model.cones()

    lines = village.bo.send(Server.records.one(village.firing_id)).log.reversed()
    expect lines.map(it => (it.bundles, it.left, it.right, it.struck_by is not none))
      == model.log.map(it => (it.bundles, it.left, it.right, it.is_struck))
  }
}

test "the server agrees with a plain list of entries" (actions: Actions) with scenarios {
  set_time_limit(5m)
  play(() => run(actions))
}

test "the last look at a cone and the last firing count, though the clock was put back"
    with scenarios {
  play(() => run([
    :both_bent,
    :put_clock_back,
    :restart,
    :check_in(:bo, 0, 2, :standing, none),
    :finish_burning,
    :strike_out(:bo, 1),
    :finish_burning,
    :put_clock_back,
    :restart,
    :next_firing,
    :both_bent,
  ]))
}

test "the server agrees with a plain list to the top of the hill, and after" with scenarios {
  one_chamber: List<Action> = [:bring_wood(:bo, 9), :both_bent, :finish(:ann, 0), :finish_burning]
  late: List<Action> = [:check_in(:bo, 1, 4, none, none), :strike_out(:master, 0), :finish_burning]
  play(() => run(one_chamber + one_chamber + one_chamber + one_chamber + late))
}

test "the server agrees with a plain list on wood that nobody logged" with scenarios {
  one_chamber: List<Action> = [:burn_on(150), :both_bent, :put_clock_back, :finish_burning]
  late: List<Action> = [
    :strike_out(:ann, 1),
    :check_in(:bo, 0, 4, none, none),
    :declare_count(:ann, 0),
    :declare_count(:master, 2),
    :declare_count(:master, 0),
    :restart,
  ]
  play(() => run(one_chamber + one_chamber + late + one_chamber + late))
}
