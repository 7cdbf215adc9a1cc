// One firing of the kiln, as it's saved. A chamber goes by its position in the plan, from 0 at the
// bottom of the hill.
import server/store
import ../share/kiln_time { minute }
import ./plan { Chamber, Plan }

// Everything goes by `at`. If the master gave that time, `entered_at` is when they did so.
pub data Finish { at: Moment, master_id: Text, entered_at: Moment? = none }

// When it was entered, if the clock showed a later minute by then.
pub fn Finish.entered_late(self) -> Moment? {
  entered = try @entered_at
  if minute(entered) > minute(@at) { entered } else { none }
}

// A time that was given has no seconds, so the start's are dropped too. Otherwise 19:00 to 05:00
// would always come to 9 h 59 min.
fn Finish.time_since(self, start: Moment) -> Duration {
  max(@at - (if @entered_at is none { start } else { start.round_down(1m) }), 0s)
}

// A crew coming on, which ends the turn before. `crew_id` is none for a stretch with no crew. `by`
// is whoever pressed for a handover, and is none if the rota alone brought the crew on.
pub data TurnStart { crew_id: Text?, chamber: Size, at: Moment, by: Text? = none }

// `finishes` has the master's word on each chamber so far, so there's no way to write down a
// finished chamber above an unfinished one. In the same way, `starts` can't hold a gap.
pub data Firing {
  plan: Plan,
  lit_at: Moment? = none,
  finishes: List<Finish> = [],
  stopped_at: Moment? = none,       // when the master ended it early
  declared_right: List<Size> = [],  // the chambers whose count a master has vouched for
  starts: List<TurnStart> = [],
}
  where finishes.size <= plan.chambers.size
    and (lit_at is not none or (finishes.is_empty() and stopped_at is none))
    and starts.first()?.at == lit_at
    and follows_the_rota(starts, plan, finishes.size)

// The crew that's on came on at or below the fire, and is in the rota of the chamber that has it.
fn follows_the_rota(starts: [TurnStart], plan: Plan, current: Size) -> Bool {
  on = starts.last() else return true
  on.chamber <= current and plan.chambers.get(current)?.keeps_on(on.crew_id) != false
}

pub Firing is store.Row {
  version = 2

  fn upgrade(take old: FiringV1) -> Firing { with_turns(old) }
}

// This is how a firing was saved before its turns were.
data FiringV1 {
  plan: Plan,
  lit_at: Moment? = none,
  finishes: List<Finish> = [],
  stopped_at: Moment? = none,
  declared_right: List<Size> = [],
}
  where finishes.size <= plan.chambers.size
    and (lit_at is not none or (finishes.is_empty() and stopped_at is none))

pub FiringV1 is store.Row

// Its turns come from its chambers' crews.
fn with_turns(take older: FiringV1) -> Firing {
  FiringV1 { plan, lit_at, finishes, stopped_at, declared_right } = take older
  lit = lit_at else return Firing { plan, declared_right }
  var starts = with_crew_on([], plan, 0, lit)
  for below, word in finishes {
    // An upgrade mustn't panic, so this shows that the result fits its type.
    invariant starts.first()?.at == lit and follows_the_rota(starts, plan, below)

    starts = with_crew_on(starts, plan, below + 1, word.at)
  }

  Firing { plan, lit_at, finishes, stopped_at, declared_right, starts }
}

// If the crew that's on isn't in this chamber's rota, the first that is comes on at once.
fn with_crew_on(
  take starts: List<TurnStart>,
  plan: Plan,
  chamber: Size,
  at: Moment,
) -> List<TurnStart> {
  burning = plan.chambers.get(chamber) else return starts
  if starts.last() is some(on) and burning.keeps_on(on.crew_id) { return starts }
  starts + [TurnStart { crew_id: burning.rota.first(), chamber, at }]
}

pub fn Firing.lit(self, at: Moment) -> Firing {
  require @lit_at is none

  Firing { ..self, lit_at: at, starts: with_crew_on([], @plan, 0, at) }
}

pub fn Firing.finished(self, word: Finish) -> Firing {
  require @stage() is :burning

  starts = with_crew_on(@starts, @plan, @current() + 1, word.at)
  Firing { ..self, finishes: @finishes + [word], starts }
}

pub fn Firing.replanned(self, new_plan: Plan, at: Moment) -> Firing {
  require @current() <= new_plan.chambers.size

  if @lit_at is none { return Firing { ..self, plan: new_plan } }
  Firing { ..self, plan: new_plan, starts: with_crew_on(@starts, new_plan, @current(), at) }
}

pub fn Firing.handed_over(self, crew_id: Text, by: Text, at: Moment) -> Firing {
  require @can_hand_to(crew_id)

  Firing { ..self, starts: @starts + [TurnStart { crew_id, chamber: @current(), at, by }] }
}

pub fn Firing.burning_chamber(self) -> read Chamber? {
  if @stage() is :burning { @plan.chambers.get(@current()) } else { none }
}

// The rules and the code share this and the next, so each has a claim of its own.
pub fn Firing.can_hand_to(self, crew_id: Str) -> Bool {
  claim result
    == (@stage() is :burning
      and @plan.chambers[@finishes.size].rota.has(crew_id)
      and @starts[@starts.size - 1].crew_id != crew_id)

  @burning_chamber()?.rota.has(crew_id) == true and @starts.last()?.crew_id != crew_id
}

pub fn Firing.relief_id(self) -> Text? {
  claim result
    == if @stage() is :burning {
      @plan.chambers[@finishes.size].relief_for(@starts[@starts.size - 1].crew_id)
    } else {
      none
    }

  @burning_chamber()?.relief_for(@starts.last()?.crew_id)
}

pub fn Firing.was_worked_by(self, crew_id: Str) -> Bool { @starts.any(it => it.crew_id == crew_id) }

pub type Stage = planned | burning | finished | stopped

pub fn Firing.stage(self) -> Stage {
  claim (result is :planned) == (@lit_at is none)
  claim (result is :burning)
    == (@lit_at is not none and @stopped_at is none and @finishes.size < @plan.chambers.size)

  if @lit_at is none { return :planned }
  if @finishes.size == @plan.chambers.size { return :finished }
  if @stopped_at is none { :burning } else { :stopped }
}

// The rules and the code share this and the tests below, so each has a claim of its own.
pub fn Firing.is_open(self) -> Bool {
  claim result == (@stopped_at is none and @finishes.size < @plan.chambers.size)

  @stage() is :planned | :burning
}

// The lowest chamber that isn't finished, or one past the top if they all are.
pub fn Firing.current(self) -> Size { @finishes.size }

pub fn Firing.has_reached(self, chamber: Int) -> Bool {
  claim result
    == (@lit_at is not none and 0 <= chamber <= min(@finishes.size, @plan.chambers.size - 1))

  @lit_at is not none and 0 <= chamber <= @current() and chamber < @plan.chambers.size
}

pub fn Firing.reached_count(self) -> Size {
  claim every chamber: Size { (chamber < result) == @has_reached(chamber) }

  if @lit_at is none { 0 } else { min(@current() + 1, @plan.chambers.size) }
}

// A chamber starts as the one below it finishes.
pub fn Firing.started_at(self, chamber: Size) -> Moment? {
  if chamber == 0 { @lit_at } else { @finishes.get(chamber - 1)?.at }
}

pub fn Firing.ended_at(self, chamber: Size) -> Moment? {
  if chamber == @current() { @stopped_at } else { @finishes.get(chamber)?.at }
}

pub fn Firing.time_in(self, chamber: Size, now: Moment) -> Duration {
  // The pace and its claim both rest on this. A chamber's time runs from the word on the one below
  // it, or the lighting, to the word on itself, the end of the firing or now. Up to a time that
  // the master gave, it's counted from the start of its first minute.
  claim if @lit_at is some(lit) and chamber <= @finishes.size {
    from = if chamber == 0 { lit } else { @finishes[chamber - 1].at }
    to = if chamber < @finishes.size { @finishes[chamber].at } else { @stopped_at else now }
    is_given = chamber < @finishes.size and @finishes[chamber].entered_at is not none
    result == max(to - (if is_given { from.round_down(1m) } else { from }), 0s)
  } else {
    result == 0s
  }

  start = @started_at(chamber) else return 0s
  if @finishes.get(chamber) is some(word) { return word.time_since(start) }
  max((@ended_at(chamber) else now) - start, 0s)
}

pub fn Firing.time_in_all(self, now: Moment) -> Duration {
  start = @lit_at else return 0s
  if @stage() is :finished and @finishes.last() is some(word) { return word.time_since(start) }
  max((@over_at() else now) - start, 0s)
}

pub fn Firing.over_at(self) -> Moment? {
  if @stage() is :finished { @finishes.last()?.at } else { @stopped_at }
}

// The log goes by position, so once there's a fire the chambers have to stay where they are.
pub fn Firing.keeps_chambers(self, new_plan: Plan) -> Bool {
  claim if result and @lit_at is not none {
    new_plan.chambers.size == @plan.chambers.size
      and every i, chamber in @plan.chambers { new_plan.chambers[i].id == chamber.id }
  }

  @lit_at is none or new_plan.chambers.map(it => it.id) == @plan.chambers.map(it => it.id)
}

pub fn Firing.keeps_finished_plans(self, new_plan: Plan) -> Bool {
  claim if result {
    every i in 0..@finishes.size { new_plan.chambers[i] == @plan.chambers[i] }
  }

  @current() <= new_plan.chambers.size
    and new_plan.chambers[..@current()] == @plan.chambers[..@current()]
}
