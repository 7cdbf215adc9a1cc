// Runs generated firings, and checks after each action that Bo has had just the right mail. The
// claims stop at one look at the forecast, and this covers a run of them, with restarts.
import server/scenarios { checkpoint, move_clock, set_peer, wait }
import ../share/wording
import ./kiln_log { CheckIn }
import ./main { play, restart }
import ./plan { Hours }
import ./turns { Turn }
import ./test_helpers/mailbox { called_for_eleven, subjects_so_far }
import ./test_helpers/village { Village, burning }

type Position = Size where it <= 2
type Length = Int where 1 <= it <= 8  // in half hours

type Action =
  | pass(minutes: u8)
  | give(Position, is_to_cedar: Bool)
  | set_length(Position, Length)
  | cones(are_bent: Bool)
  | finish
  | stop
  | restart

type Actions = List<Action> where it.size <= 16

// What Bo would make of his last mail. While he's stoking, `told` is the time that it gave.
type Belief = resting | called(chamber: Size, at: Moment) | stoking(since: Moment, told: Moment)

fn take_action(village: Village, action: Action) {
  current = village.board().fire?.chamber else return
  match action {
    :pass(minutes) => move_clock(1m * Int(minutes))
    :give(chamber, is_to_cedar) => village.replan((edit changed) => {
      changed.chambers[max(chamber, current)].rota = [
        if is_to_cedar { village.cedar } else { village.pine },
      ]
    })
    :set_length(chamber, length) => village.replan((edit changed) => {
      changed.chambers[max(chamber, current)].hours = Hours.units(5 * length)
    })
    :cones(are_bent) => village.check_in(village.ann, CheckIn {
      chamber: current,
      left: :bent,
      right: if are_bent { :bent } else { :leaning },
    })
    :finish => village.fire_chamber(current)
    :stop => village.stop()
    :restart => restart()
  }
}

fn run(actions: [Action]) {
  village = burning()
  village.replan((edit changed) => {
    for edit chamber in changed.chambers { chamber.hours = 1.0 }
  })

  var belief = Belief.resting
  for action in [Action.pass(0)] + actions {
    // Each action comes early in a minute, so that the server sees the same board as this does.
    move_clock(70s - 1ms * (village.board().now.ms() % 60_000))
    since = checkpoint()
    take_action(village, action)
    wait(35s)
    board = village.board()
    subjects = subjects_so_far(since, "bo")
    own = board.turns.map(it => it.turn).filter(it => it.crew_id == village.cedar)
    expect subjects == expected_mail(edit belief, own, board.now)
  }
}

// These are NOTES.md's rules for the mail, at an hour's notice. `own` has Cedar's turns that are
// left.
fn expected_mail(edit belief: Belief, own: [Turn], now: Moment) -> List<Text> {
  was = replace(edit belief, :resting)
  if own.first() is some(next) and next.has_begun {
    expected_at: Moment? = match was {
      :called(chamber, at)
        if chamber == next.first_chamber and (minute(next.starts_at) - minute(at)).abs() <= 30 => at
      :stoking(_, told) => told
      else => none
    }

    belief = :stoking(next.starts_at, expected_at else now)
    return if expected_at is none { ["Cedar is needed now"] } else { [] }
  }

  called_turn = match was {
    :called(chamber, _) => own.first_where(it => it.first_chamber <= chamber <= it.last_chamber)
    else => none
  }

  is_called_for_next = was is :called(chamber, _) and own.first()?.first_chamber == chamber
  if own.first() is some(next) and next.starts_at <= now + 1h and not is_called_for_next {
    belief = :called(next.first_chamber, next.starts_at)
    return ["Cedar is needed {wording.when(next.starts_at, now)}"]
  }

  if was is :stoking(since, told)
      and (minute(now) - minute(since) <= 15 or minute(now) < minute(told)) {
    return ["Cedar can rest"]
  }

  if was is not :called(_, _) { return [] }
  if called_turn is some(turn) and turn.starts_at <= now + 2h {
    belief = was
    return []
  }

  ["Cedar can rest"]
}

fn minute(at: Moment) -> Int { at.ms() / 60_000 }

test "a stoker gets just the mail that the rules give, however a firing goes" (actions: Actions)
    with scenarios {
  set_time_limit(5m)
  play(() => run(actions))
}

type Minutes = Int where 0 <= it <= 100
type Ending = handed_back | taken_off_the_rota | firing_ended

// Bo has been mailed for 23:00, and `delay` counts from 22:10.
test "however a turn begins and ends, a stoker is told to rest just if it was cut short" (
  delay: Minutes,
  length: Minutes,
  ending: Ending,
  is_relay_down: Bool,
  did_bo_press: Bool,
) with scenarios {
  set_time_limit(5m)
  play(() => {
    (village, since) = called_for_eleven()
    if is_relay_down { set_peer("smtp", :down, optional: true) }
    village.skip_to(3h + 10m + 1m * delay + 1s)
    village.hand_over(if did_bo_press { village.bo } else { village.master }, village.cedar)
    if length > 0 { wait(45s) }
    village.skip_to(3h + 10m + 1m * (delay + length) + 2s)
    match ending {
      :handed_back => village.hand_over(village.master, village.pine)
      :taken_off_the_rota =>
        village.replan((edit changed) => changed.chambers[0].rota = [village.pine])
      :firing_ended => village.stop()
    }

    set_peer("smtp", :ok)
    wait(5m)
    is_on_time = (delay - 50).abs() <= 30
    is_cut_short = length <= 15 or if is_on_time { delay + length < 50 } else { is_relay_down }
    subjects = subjects_so_far(since, "bo")
    is_told = is_cut_short and not did_bo_press
    expect subjects.count(it => it == "Cedar can rest") == if is_told { 1 } else { 0 }
    expect not is_told or subjects.last() == "Cedar can rest"
  })
}
