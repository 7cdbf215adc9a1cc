// What the board shows of a firing: the chambers, the crews' turns and the wood.
import time
import server/backend { Now, User }
import ./access
import ./account
import ./firing { Firing, Stage }
import ./forecast
import ./forecast { Stint }
import ./kiln_log
import ./kiln_log { Cone, Entry, Side }
import ./log_lines
import ./log_lines { Line }
import ./state { State }
import ./turns
import ./turns { Turn }
import ./woodpile
import ./woodpile { Woodpile }

pub type Heat = cold | burning | finished | unfinished

// The times are those that happened, or else those that are expected.
pub data ChamberRow {
  key position: Size,
  name: Text,
  crew: Text?,
  heat: Heat,
  starts_at: Moment?,
  ends_at: Moment?,
  planned_time: time.Seconds,
  time_taken: time.Seconds,
  planned_bundles: Int,
  burned: Int,
  finished_by: Text?,
}

pub data Look { cone: Cone, by: Text, at: Moment }

// The chamber that's being stoked, with the latest look at each of its cones.
pub data Fire { chamber: Size, left: Look?, right: Look?, is_ready: Bool }

pub data CrewTurn { turn: Turn, crew: Text?, is_mine: Bool }

// `now` is the server's, so that a phone whose clock is wrong still counts down correctly.
pub data Board {
  firing_id: Text,
  name: Text,
  stage: Stage,
  now: Moment,
  start: Moment,
  chambers: List<ChamberRow>,
  fire: Fire?,
  turns: List<CrewTurn>,
  wood: Woodpile,
  time_pace: Int,
  wood_pace: Int,
  recent: List<Line>,
  my_crew: Text?,
  may_lead: Bool,
}

// This is none until the first firing is planned.
export query latest(user: User, db: State, now: Now) -> Board? {
  (id, saved) = try access.latest_firing(db, user.role)
  describe(db, user, id, saved, now)
}

pub fn describe(db: State, user: User, firing_id: Str, saved: Firing, now: Moment) -> Board {
  log = access.entries(db, user.role, firing_id)
  expected = forecast.of(saved, log, now)
  my_crew_id = db.crew_of.get(user.id)
  Board {
    firing_id,
    name: saved.plan.name,
    stage: saved.stage(),
    now,
    start: saved.lit_at else saved.plan.start(),
    chambers: List.filled_by(saved.plan.chambers.size, position => {
      stint = expected.stints.first_where(it => it.chamber == position)
      chamber_row(db, saved, log, position, stint, now)
    }),
    fire: if saved.stage() is :burning { fire(db, log, saved.current()) } else { none },
    turns: turns.of(saved, expected.stints).map(turn => CrewTurn {
      turn,
      crew: db.crew_name(turn.crew_id),
      is_mine: my_crew_id is not none and turn.crew_id == my_crew_id,
    }),
    wood: woodpile.of(saved, log, expected.stints, now),
    time_pace: expected.paces.time,
    wood_pace: expected.paces.wood,
    recent: log_lines.newest(db, user, firing_id, count: 5),
    my_crew: db.crew_name(my_crew_id),
    may_lead: access.may(user.role, :finish),
  }
}

fn chamber_row(
  db: State,
  saved: Firing,
  log: [Entry],
  position: Size,
  stint: Stint?,
  now: Moment,
) -> ChamberRow {
  planned = saved.plan.chambers[position]
  ChamberRow {
    position,
    name: planned.name,
    crew: db.crew_name(planned.crew_id),
    heat: heat(saved, position),
    starts_at: if stint is some(ahead) { ahead.starts_at } else { saved.started_at(position) },
    ends_at: if stint is some(ahead) { ahead.ends_at } else { saved.ended_at(position) },
    planned_time: 1m * planned.minutes(),
    time_taken: saved.time_in(position, now),
    planned_bundles: planned.bundles,
    burned: kiln_log.burned(log, position),
    finished_by: saved.finishes.get(position).map(word => account.name_of(db, word.master_id)),
  }
}

fn heat(saved: Firing, position: Size) -> Heat {
  if position < saved.current() { return :finished }
  if not saved.has_reached(position) { return :cold }
  if saved.is_open() { :burning } else { :unfinished }
}

fn fire(db: State, log: [Entry], chamber: Size) -> Fire {
  Fire {
    chamber,
    left: look(db, log, chamber, :left),
    right: look(db, log, chamber, :right),
    is_ready: kiln_log.is_ready(log, chamber),
  }
}

fn look(db: State, log: [Entry], chamber: Size, side: Side) -> Look? {
  entry = try kiln_log.last_look(log, chamber, side)
  Look {
    cone: try entry.cone(chamber, side),
    by: account.name_of(db, entry.author_id),
    at: entry.at,
  }
}
