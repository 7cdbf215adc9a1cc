// The words of a call, and of the mail that takes one back.
import ../share/wording
import ./firing { Firing }
import ./mail_outlook { outlook_at }
import ./state { State }
import ./turns { Turn }
import ./wake_up
import ./wake_up { Call }
import ./wake_up_steps
import ./woodpile { Woodpile }

// `call` is what to remember once it has gone, and is none if it says to rest.
pub data Letter { subject: Text, text: Text, call: Call? }

pub fn letter_for(db: State, user_id: Str, now: Moment) -> Letter? {
  // A call that has fallen is taken back, unless a fresh one is due.
  claim if db.crew_of.row(user_id) is some(crew_id)
      and db.crews.row(crew_id) is some(crew)
      and db.notice_for(user_id) is not :not_at_all {
    next = outlook_at(db, now)?.turn_of(crew_id)
    if wake_up_steps.spec_step_for_stoker(db, user_id, crew_id, now).mail == :can_rest {
      result is some(letter) and says_to_rest(letter, crew, next, now)
    } else {
      result == call_letter(db, user_id, now)
    }
  } else {
    result is none
  }

  // The call may have fallen since the watch last looked.
  (outlook, crew_id) = (outlook_at(db, now), try db.crew_of.get(user_id))
  if wake_up_steps.step_for_stoker(db, outlook, user_id, now).mail != :can_rest {
    return call_letter(db, user_id, now)
  }

  crew = try db.crew_name(crew_id)
  ahead = match outlook?.turn_of(crew_id) {
    some(next) => "{crew}'s next turn should start {wording.when(next.starts_at, now)}."
    none => "{crew} has no more turns in this firing."
  }

  Letter {
    subject: "{crew} can rest",
    text: "{ahead}\nThe last call no longer stands.",
    call: none,
  }
}

// This is none if they're no longer needed soon, or have taken over themselves.
fn call_letter(db: State, user_id: Str, now: Moment) -> Letter? {
  claim if outlook_at(db, now) is some(outlook)
      and db.crew_of.row(user_id) is some(crew_id)
      and db.crews.row(crew_id) is some(crew)
      and outlook.turn_of(crew_id) is some(turn)
      and wake_up.is_within(turn, db.notice_for(user_id), now, 1h)
      and not wake_up_steps.has_taken_over(db, user_id, crew_id) {
    result is some(letter)
      and says_so(letter, crew, turn, outlook.wood, now)
      and letter.call == Call { firing_id: outlook.firing_id, turn }
  } else {
    result is none
  }

  (outlook, crew_id) = (try outlook_at(db, now), try db.crew_of.get(user_id))
  turn = try outlook.turn_of(crew_id)
  if not wake_up.is_still_wanted(turn, db.notice_for(user_id), now) { return none }
  if wake_up.has_pressed_for(user_id, turn, outlook.firing) { return none }

  crew = try db.crew_name(crew_id)
  wood = match outlook.wood.shortage {
    some(short) => "The wood is expected to be {wording.bundles(short.bundles)} short."
    none => "The wood should last."
  }

  start = if turn.has_begun { "now" } else { wording.when(turn.starts_at, now) }
  Letter {
    subject: "{crew} is needed {start}",
    text: "{why_needed(db, outlook.firing, turn, now)}\n{wood}",
    call: Call { firing_id: outlook.firing_id, turn },
  }
}

fn why_needed(db: State, firing: Firing, turn: Turn, now: Moment) -> Text {
  (chamber, start) =
    (firing.plan.chambers[turn.first_chamber].name, wording.when(turn.starts_at, now))
  if db.crew_name(turn.relieves) is some(relieved) {
    verb = if turn.has_begun { "relieved" } else { "should relieve" }
    return "Your crew {verb} {relieved} in {chamber} {start}."
  }

  if turn.has_begun and firing.started_at(firing.current()) is some(at) {
    return "{firing.plan.chambers[firing.current()].name} started {wording.when(at, now)}."
  }

  "{chamber} should start {start}."
}

// ## What's proved

// It begins with the crew's next start, or word that it has none. The call is then forgotten.
spec fn says_to_rest(letter: Letter, crew: Str, next: Turn?, now: Moment) -> Bool {
  letter.subject == "{crew} can rest" and letter.call is none and match next {
    some(turn) => letter.text.starts_with(
      "{crew}'s next turn should start {wording.when(turn.starts_at, now)}."
    )
    none => letter.text.starts_with("{crew} has no more turns in this firing.")
  }
}

// The subject has the crew's start, and the last line says whether the wood will last.
spec fn says_so(letter: Letter, crew: Str, turn: Turn, wood: Woodpile, now: Moment) -> Bool {
  has_start = if turn.has_begun {
    letter.subject == "{crew} is needed now"
  } else {
    letter.subject == "{crew} is needed {wording.when(turn.starts_at, now)}"
  }

  has_start and match wood.shortage {
    some(short) =>
      letter.text.ends_with("\nThe wood is expected to be {wording.bundles(short.bundles)} short.")
    none => letter.text.ends_with("\nThe wood should last.")
  }
}
