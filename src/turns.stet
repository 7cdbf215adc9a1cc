// When each crew is needed.
import ../share/kiln_time { minute }
import ./firing { Firing }
import ./forecast
import ./forecast { Stint }
import ./plan { Plan }

// A crew's time at the kiln, from when it comes on until the next does. `crew_id` is none for a
// stretch of chambers whose rotas are empty.
pub data Turn {
  number: Size,     // among the firing's turns, from 0
  place: Size = 0,  // among those that start in its first chamber
  crew_id: Text?,
  relieves: Text? = none,  // the crew that hands over to it, unless the rota alone brings it on
  first_chamber: Size,
  last_chamber: Size,
  starts_at: Moment,
  ends_at: Moment,
  has_begun: Bool,
} where first_chamber <= last_chamber

pub fn Turn.includes(self, chamber: Int) -> Bool { @first_chamber <= chamber <= @last_chamber }

pub data Relief { crew_id: Text, due_at: Moment }

// Who is to relieve the crew that's on, whether or not that's expected before the chamber ends.
pub fn relief(firing: Firing, now: Moment) -> Relief? {
  claim result?.crew_id == firing.relief_id()
  claim if result is some(next) {
    worked(firing, now).last() is some(on)
      and firing.started_at(firing.finishes.size) is some(chamber_start)
      and next.due_at == relief_due(on, firing, chamber_start)
  }

  if firing.stage() is not :burning { return none }
  chamber_start = try firing.started_at(firing.current())
  relief_in(firing.plan, firing.current(), chamber_start, try worked(firing, now).last())
}

// Who is to relieve this turn in this chamber, which starts at `chamber_start`.
fn relief_in(plan: Plan, chamber: Size, chamber_start: Moment, on: Turn) -> Relief? {
  Relief {
    crew_id: try plan.chambers[chamber].relief_for(on.crew_id),
    due_at: max(on.starts_at + plan.shift_length(), chamber_start),
  }
}

// The turns that have begun. One that's under way has been worked until now. If the clock was put
// back during a turn, it ends as it starts, so that no two overlap.
pub fn worked(firing: Firing, now: Moment) -> List<Turn> {
  claim result.size == firing.starts.size
  claim every number in 0..result.size { is_as_saved(result, number, firing, now) }

  // Whatever was saved, they run from the lighting with no gap or overlap.
  claim result.first()?.starts_at == firing.lit_at
  claim every i, turn in result {
    turn.starts_at <= turn.ends_at and (i == 0 or turn.starts_at == result[i - 1].ends_at)
  }

  var turns = List<Turn>()
  for number, start in firing.starts {
    starts_at = turns.last()?.ends_at else start.at
    next = firing.starts.get(number + 1)
    turns.push(Turn {
      number,
      place: if turns.last() is some(before) and before.first_chamber == start.chamber {
        before.place + 1
      } else {
        0
      },
      crew_id: start.crew_id,
      relieves: if start.by is none { none } else { turns.last()?.crew_id },
      first_chamber: start.chamber,
      last_chamber: max(next?.chamber else firing.current(), start.chamber),
      starts_at,
      ends_at: max(next?.at else firing.over_at() else now, starts_at),
      has_begun: true,
    })
  }

  turns
}

// The turn that's under way, if the kiln is burning, and then those that are expected.
pub fn of(firing: Firing, stints: [Stint], now: Moment) -> List<Turn> {
  proved require forecast.climbs_from(firing.current(), stints)
  proved require stints.is_empty() or firing.current() + stints.size <= firing.plan.chambers.size
  claim are_right(result, firing, stints, now)

  first = stints.first() else return []
  var turns = List<Turn>()
  var on = worked(firing, now).last() else opening(0, firing.plan, first)
  for done, stint in stints {
    invariant lead_up_to(turns, on, firing, stints, now)
    invariant if done == 0 {
      turns.is_empty()
        and on.first_chamber <= first.chamber
        and firing.plan.chambers[first.chamber].keeps_on(on.crew_id)
    } else {
      on.last_chamber == stints[done - 1].chamber
        and is_on_by_the_rota(on, firing, stints)
        and runs_to_the_end(on, firing, stints)
    }

    if firing.plan.chambers[stint.chamber].keeps_on(on.crew_id) {
      on = Turn { ..on, last_chamber: stint.chamber, ends_at: stint.ends_at }
    } else {
      turns.push(on)
      on = opening(on.number + 1, firing.plan, stint)
    }

    while not stint.is_ready
        and relief_in(firing.plan, stint.chamber, stint.starts_at, on) is some(next)
        and minute(next.due_at) < minute(stint.ends_at) {
      invariant lead_up_to(turns, on, firing, stints, now) and is_on_by_the_rota(on, firing, stints)
      invariant on.last_chamber == stint.chamber and on.ends_at == stint.ends_at

      starts_at = max(next.due_at, now)
      turns.push(Turn { ..on, ends_at: starts_at })
      on = Turn {
        number: on.number + 1,
        place: if on.first_chamber == stint.chamber { on.place + 1 } else { 0 },
        crew_id: next.crew_id,
        relieves: on.crew_id,
        first_chamber: stint.chamber,
        last_chamber: stint.chamber,
        starts_at,
        ends_at: stint.ends_at,
        has_begun: false,
      }
    }
  }

  turns + [on]
}

// The turn of a rota's first crew, if it comes on as its chamber starts.
fn opening(number: Size, plan: Plan, stint: Stint) -> Turn {
  Turn {
    number,
    crew_id: plan.chambers[stint.chamber].rota.first(),
    first_chamber: stint.chamber,
    last_chamber: stint.chamber,
    starts_at: stint.starts_at,
    ends_at: stint.ends_at,
    has_begun: false,
  }
}

// ## What's proved

// Whatever those rules should be, no chamber is left out, and nobody is expected in a chamber whose
// rota they aren't in, or at a time that has passed.
pub proof fn mislead_nobody(turns: [Turn], firing: Firing, stints: [Stint], now: Moment) {
  require are_right(turns, firing, stints, now) and forecast.climbs_from(firing.current(), stints)
  require every stint in stints { stint.starts_at >= now or firing.has_reached(stint.chamber) }

  claim every turn in turns { turn.has_begun or turn.starts_at >= now }

  // Nor is a relief expected in a chamber that only waits for the master's word.
  claim every stint in stints {
    if stint.is_ready {
      every turn in turns {
        turn.has_begun or turn.relieves is none or turn.first_chamber != stint.chamber
      }
    }
  }

  claim every stint in stints {
    (any turn in turns { turn.includes(stint.chamber) }) and every turn in turns {
      if turn.includes(stint.chamber) { firing.plan.chambers[stint.chamber].keeps_on(turn.crew_id) }
    }
  }

  prove every stint in stints {
    any turn in turns { turn.includes(stint.chamber) }
  } by {
    reach(turns, firing, stints, now, turns.size - 1, stint.chamber)
  }
}

proof fn reach(turns: [Turn], firing: Firing, stints: [Stint], now: Moment, i: Size, chamber: Int) {
  require are_right(turns, firing, stints, now) and forecast.climbs_from(firing.current(), stints)
  require i < turns.size and firing.current() <= chamber <= turns[i].last_chamber

  claim any turn in turns { turn.includes(chamber) }

  if i > 0 and chamber < turns[i].first_chamber {
    reach(turns, firing, stints, now, i - 1, chamber)
  }
}

// Their numbers count up from the first's.
pub proof fn are_numbered(turns: [Turn], firing: Firing, stints: [Stint], now: Moment, i: Size) {
  require are_right(turns, firing, stints, now) and forecast.climbs_from(firing.current(), stints)
  require i < turns.size

  claim turns[i].number == turns[0].number + i

  if i > 0 { are_numbered(turns, firing, stints, now, i - 1) }
}

// With one crew to each chamber there are no reliefs, whatever the shift. A turn starts with its
// first chamber, ends with its last, and runs on until the crew changes.
pub proof fn go_by_chambers_alone(turns: [Turn], firing: Firing, stints: [Stint], now: Moment) {
  require are_right(turns, firing, stints, now) and forecast.climbs_from(firing.current(), stints)
  require every chamber in firing.plan.chambers { chamber.rota.size <= 1 }

  claim every turn in turns {
    turn.ends_at == stints[turn.last_chamber - firing.current()].ends_at
      and (turn.has_begun
        or turn.starts_at == stints[turn.first_chamber - firing.current()].starts_at)
  }

  claim every i in 1..turns.size {
    turns[i].first_chamber == turns[i - 1].last_chamber + 1
      and turns[i].crew_id != turns[i - 1].crew_id
  }
}

// A turn has its saved start's crew, and lasts until the next start, the end of the firing or now.
pub spec fn is_as_saved(turns: [Turn], number: Size, firing: Firing, now: Moment) -> Bool {
  (some(turn), some(start)) = (turns.get(number), firing.starts.get(number)) else return false
  end = if number + 1 < firing.starts.size {
    firing.starts[number + 1].at
  } else if firing.finishes.size == firing.plan.chambers.size {
    firing.finishes[firing.finishes.size - 1].at
  } else {
    firing.stopped_at else now
  }

  (turn.number, turn.crew_id, turn.first_chamber) == (number, start.crew_id, start.chamber)
    and turn.has_begun
    and turn.starts_at == (if number == 0 { start.at } else { turns[number - 1].ends_at })
    and turn.ends_at == max(end, turn.starts_at)
}

// The turns run from the one that's under way to the end of the forecast, each by the rota.
pub spec fn are_right(turns: [Turn], firing: Firing, stints: [Stint], now: Moment) -> Bool {
  last = turns.last() else return stints.is_empty()
  if firing.current() + stints.size > firing.plan.chambers.size { return false }
  lead_up_to(turns[..turns.size - 1], last, firing, stints, now)
    and last.last_chamber == firing.current() + stints.size - 1
    and is_on_by_the_rota(last, firing, stints)
    and runs_to_the_end(last, firing, stints)
}

spec fn lead_up_to(
  turns: [Turn],
  last: Turn,
  firing: Firing,
  stints: [Stint],
  now: Moment,
) -> Bool {
  stint = stints.first() else return false
  is_first(turns.first() else last, firing, stint, now)
    and (every turn in turns { is_on_by_the_rota(turn, firing, stints) })
    and (every i in 1..turns.size { follows(turns[i], turns[i - 1], firing, stints, now) })
    and (turns.last() is not some(before) or follows(last, before, firing, stints, now))
}

// It's the turn that's under way. Until the lighting, it's that of the first rota's first crew.
spec fn is_first(turn: Turn, firing: Firing, stint: Stint, now: Moment) -> Bool {
  match worked(firing, now).last() {
    some(on) => turn.first_chamber == on.first_chamber
      and on == Turn { ..turn, last_chamber: on.last_chamber, ends_at: on.ends_at }
    none => turn.number == 0 and opens(turn, firing, stint)
  }
}

spec fn opens(turn: Turn, firing: Firing, stint: Stint) -> Bool {
  turn.crew_id == firing.plan.chambers.get(stint.chamber)?.rota.first()
    and turn.relieves is none
    and turn.first_chamber == stint.chamber
    and turn.starts_at == stint.starts_at
    and not turn.has_begun
}

// The crew is in the rota of each chamber that's left of its turn, and no relief is expected before
// the last of them.
spec fn is_on_by_the_rota(turn: Turn, firing: Firing, stints: [Stint]) -> Bool {
  firing.current() <= turn.last_chamber < firing.current() + stints.size and every stint in stints {
    if turn.includes(stint.chamber) {
      firing.plan.chambers[stint.chamber].keeps_on(turn.crew_id)
        and (stint.chamber == turn.last_chamber or not is_relieved(turn, firing, stint))
    }
  }
}

// A turn starts as the one before it ends. It's that one's relief, if that's expected, or else the
// first crew of a rota which that one isn't in.
spec fn follows(turn: Turn, before: Turn, firing: Firing, stints: [Stint], now: Moment) -> Bool {
  stint = stints.get(turn.first_chamber - firing.current()) else return false
  chamber = firing.plan.chambers[stint.chamber]
  turn.number == before.number + 1
    and turn.place
      == (if turn.first_chamber == before.first_chamber { before.place + 1 } else { 0 })
    and turn.starts_at == before.ends_at
    and not turn.has_begun
    and if turn.relieves is none {
      turn.first_chamber == before.last_chamber + 1
        and runs_to_the_end(before, firing, stints)
        and not chamber.keeps_on(before.crew_id)
        and opens(turn, firing, stint)
    } else {
      turn.first_chamber == before.last_chamber
        and is_relieved(before, firing, stint)
        and turn.relieves == before.crew_id
        and turn.crew_id == chamber.relief_for(before.crew_id)
        and turn.starts_at == max(relief_due(before, firing, stint.starts_at), now)
    }
}

spec fn runs_to_the_end(turn: Turn, firing: Firing, stints: [Stint]) -> Bool {
  stint = stints.get(turn.last_chamber - firing.current()) else return false
  turn.ends_at == stint.ends_at and not is_relieved(turn, firing, stint)
}

// By the clock on the wall, a relief is due before the chamber's expected end, and the chamber
// isn't just waiting for the master's word.
spec fn is_relieved(turn: Turn, firing: Firing, stint: Stint) -> Bool {
  end_ms = stint.ends_at.ms() - stint.ends_at.ms().floor_mod(60_000)
  firing.plan.chambers[stint.chamber].rota.size > 1
    and not stint.is_ready
    and relief_due(turn, firing, stint.starts_at).ms() < end_ms
}

// The shift is in tenths of an hour, and no pace stretches it.
spec fn relief_due(turn: Turn, firing: Firing, chamber_start: Moment) -> Moment {
  max(turn.starts_at + 360s * firing.plan.shift.units, chamber_start)
}
