// What the board shows of a firing: the chambers, the crews' turns and the wood.
import time
import server/backend { Now, User }
import ../share/kiln_time { minute }
import ./access
import ./account
import ./firing { Finish, Firing, Stage }
import ./forecast
import ./forecast { Stint }
import ./kiln_log
import ./kiln_log { Cone, Entry, Side }
import ./log_lines
import ./log_lines { Line }
import ./overdue
import ./roles { Role }
import ./state { State }
import ./turns
import ./turns { Turn }
import ./uncounted
import ./woodpile
import ./woodpile { Woodpile }

pub type Heat = cold | burning | finished | unfinished

// The times are those that happened, or else those that are expected.
pub data ChamberRow {
  key position: Size,
  name: Text,
  rota: List<Text>,  // the crews' names
  heat: Heat,
  starts_at: Moment?,
  ends_at: Moment?,
  planned_time: time.Seconds,
  time_taken: time.Seconds,
  planned_bundles: Int,
  burned: Int,
  taken_as_burned: Int,  // on top of `burned`, which is only what was logged
  finished_by: Text?,
  entered_at: Moment?,  // when its finish was entered, if that was in a later minute
}

pub data Look { cone: Cone, by: Text, at: Moment }

// The chamber that's being stoked, with the latest look at each of its cones.
pub data Fire { chamber: Size, left: Look?, right: Look?, is_ready: Bool }

pub data CrewTurn { turn: Turn, crew: Text?, relieves: Text?, is_mine: Bool }

// A crew that the reader may hand the fire to.
pub data Taker { key id: Text, name: Text, is_my_relief: Bool }

// Who is to relieve the turn with this number, which is under way.
pub data Handover {
  turn: Size,
  relief: Text,
  due_at: Moment,
  is_overdue: Bool,
  takers: List<Taker>,
}

// `now` is the server's, so that a phone whose clock is wrong still counts down correctly.
pub data Board {
  firing_id: Text,
  name: Text,
  stage: Stage,
  now: Moment,
  start: Moment,
  chambers: List<ChamberRow>,
  fire: Fire?,
  turns: List<CrewTurn>,
  handover: Handover?,
  wood: Woodpile,
  time_pace: Int,
  wood_pace: Int,
  recent: List<Line>,
  my_crew: Text?,
  may_lead: Bool,
}

// This is none until the first firing is planned.
export query latest(user: User, db: State, now: Now) -> Board? {
  claim succeeds == (user.role >= Role.stoker.rank())
  claim if succeeds {
    match db.latest_firing() {
      some((id, saved)) => result is some(board) and is_right(board, db, user, id, saved, now)
      none => result is none
    }
  }

  (id, saved) = try access.latest_firing(db, user.role)
  describe(db, user, id, saved, now)
}

pub fn describe(db: State, user: User, firing_id: Str, saved: Firing, now: Moment) -> Board {
  claim succeeds == (user.role >= Role.stoker.rank() and db.firings.row(firing_id) is not none)
  claim if succeeds { is_right(result, db, user, firing_id, saved, now) }

  // A resting crew is never given a start that has passed.
  claim if succeeds {
    every shown in result.turns { shown.turn.starts_at >= now or shown.turn.has_begun }
  }

  log = access.entries(db, user.role, firing_id)
  expected = forecast.of(saved, log, now)
  ahead = turns.of(saved, expected.stints, now)
  proof turns.mislead_nobody(ahead, saved, expected.stints, now)
  my_crew_id = db.crew_of.get(user.id)
  Board {
    firing_id,
    name: saved.plan.name,
    stage: saved.stage(),
    now,
    start: saved.lit_at else saved.plan.start(),
    chambers: List.filled_by(saved.plan.chambers.size, position => {
      stint = expected.stints.first_where(it => it.chamber == position)
      chamber_row(db, saved, log, position, stint, now)
    }),
    fire: if saved.stage() is :burning { fire(db, log, saved.current()) } else { none },
    turns: ahead.map(turn => CrewTurn {
      turn,
      crew: db.crew_name(turn.crew_id),
      relieves: db.crew_name(turn.relieves),
      is_mine: my_crew_id is not none and turn.crew_id == my_crew_id,
    }),
    handover: handover(db, user, saved, log, now),
    wood: woodpile.of(saved, log, expected.stints, now),
    time_pace: expected.paces.time,
    wood_pace: expected.paces.wood,
    recent: log_lines.newest(db, user, firing_id, count: 5),
    my_crew: db.crew_name(my_crew_id),
    may_lead: access.may(user.role, :finish),
  }
}

fn handover(db: State, user: User, saved: Firing, log: [Entry], now: Moment) -> Handover? {
  (relief, burning) = (try turns.relief(saved, now), try saved.burning_chamber())
  Handover {
    turn: saved.starts.size - 1,
    relief: try db.crew_name(relief.crew_id),
    due_at: relief.due_at,
    is_overdue: overdue.is_overdue(relief, saved, log, now),
    takers: burning.rota
      .filter(id => saved.can_hand_to(id) and access.may_hand_to(db, user.id, user.role, saved, id))
      .filter_map(id => Taker {
        id,
        name: try db.crew_name(id),
        is_my_relief: id == relief.crew_id and db.crew_of.get(user.id) == id,
      }),
  }
}

fn chamber_row(
  db: State,
  saved: Firing,
  log: [Entry],
  position: Size,
  stint: Stint?,
  now: Moment,
) -> ChamberRow {
  planned = saved.plan.chambers[position]
  ChamberRow {
    position,
    name: planned.name,
    rota: planned.rota.filter_map(id => db.crew_name(id)),
    heat: heat(saved, position),
    starts_at: if stint is some(ahead) { ahead.starts_at } else { saved.started_at(position) },
    ends_at: if stint is some(ahead) { ahead.ends_at } else { saved.ended_at(position) },
    planned_time: 1m * planned.minutes(),
    time_taken: saved.time_in(position, now),
    planned_bundles: planned.bundles,
    burned: kiln_log.burned(log, position),
    taken_as_burned: uncounted.taken_as_burned(saved, log, position, now),
    finished_by: saved.finishes.get(position).map(word => account.name_of(db, word.master_id)),
    entered_at: saved.finishes.get(position)?.entered_late(),
  }
}

fn heat(saved: Firing, position: Size) -> Heat {
  if position < saved.current() { return :finished }
  if not saved.has_reached(position) { return :cold }
  if saved.is_open() { :burning } else { :unfinished }
}

fn fire(db: State, log: [Entry], chamber: Size) -> Fire {
  Fire {
    chamber,
    left: look(db, log, chamber, :left),
    right: look(db, log, chamber, :right),
    is_ready: kiln_log.is_ready(log, chamber),
  }
}

fn look(db: State, log: [Entry], chamber: Size, side: Side) -> Look? {
  entry = try kiln_log.last_look(log, chamber, side)
  Look {
    cone: try entry.cone(chamber, side),
    by: account.name_of(db, entry.author_id),
    at: entry.at,
  }
}

// ## What's proved

// The board has this firing's own log behind it, and the forecast, turns and woodpile for `now`.
pub spec fn is_right(
  board: Board,
  db: State,
  user: User,
  firing_id: Str,
  saved: Firing,
  now: Moment,
) -> Bool {
  log = db.log_of(firing_id)
  expected = forecast.of(saved, log, now)
  board.firing_id == firing_id
    and board.now == now
    and board.stage == saved.stage()
    and (board.time_pace, board.wood_pace) == (expected.paces.time, expected.paces.wood)
    and woodpile.is_right(board.wood, saved, log, expected.stints, now)
    and turns.are_right(board.turns.map(it => it.turn), saved, expected.stints, now)
    and (every shown in board.turns { names_its_crew(shown, db, user) })
    and board.chambers.size == saved.plan.chambers.size
    and (every position, row in board.chambers {
      row.position == position and shows_its_chamber(row, saved, log, expected.stints, now)
    })
    and match board.fire {
      some(shown) => saved.stage() is :burning
        and shown.chamber == saved.finishes.size
        and shown.is_ready == kiln_log.is_ready(log, shown.chamber)
      none => saved.stage() is not :burning
    }
}

spec fn names_its_crew(shown: CrewTurn, db: State, user: User) -> Bool {
  id = shown.turn.crew_id else return shown.crew is none and not shown.is_mine
  shown.crew == db.crews.row(id) and shown.is_mine == (db.crew_of.row(user.id) == id)
}

// The check-in form goes by a row's heat and position, to choose the chamber that it sends.
spec fn shows_its_chamber(
  row: ChamberRow,
  saved: Firing,
  log: [Entry],
  stints: [Stint],
  now: Moment,
) -> Bool {
  planned = saved.plan.chambers.get(row.position) else return false
  row.name == planned.name
    and row.burned == kiln_log.burned(log, row.position)
    and row.taken_as_burned == uncounted.taken_as_burned(saved, log, row.position, now)
    and (row.heat is :finished) == (row.position < saved.finishes.size)
    and (row.heat is :burning)
      == (row.position == saved.finishes.size and saved.stage() is :burning)
    and (row.heat is :cold) == (not saved.has_reached(row.position))
    and (saved.finishes.get(row.position) is not some(word) or shows_its_finish(row, word))
    and every stint in stints {
      if stint.chamber == row.position {
        row.starts_at == stint.starts_at and row.ends_at == stint.ends_at
      }
    }
}

// It's the saved time, which the pace and the next chamber's start go by too.
spec fn shows_its_finish(row: ChamberRow, word: Finish) -> Bool {
  row.ends_at == word.at
    and row.entered_at == match word.entered_at {
      some(entered) if minute(entered) > minute(word.at) => some(entered)
      else => none
    }
}
