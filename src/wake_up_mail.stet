// Watches the forecast, and emails each resting stoker when their turn is near, or their call has
// changed. This acts for nobody, so it reads the tables itself.
import tasks
import server/backend
import server/jobs
import server/mail
import server/members { Member, Members }
import server/rules
import server/saved_state { Tx }
import ../share/wording
import ./access
import ./firing { Firing }
import ./forecast
import ./kiln_log { Entry }
import ./mail_relay
import ./state { State, database }
import ./turns
import ./turns { Turn }
import ./wake_up
import ./wake_up { Call, Fate, Step, WakeUp }
import ./woodpile
import ./woodpile { Woodpile }

// A job holds only a user's id, so a mail that's delayed still has the latest forecast.
data WakeUpMails {}

WakeUpMails is jobs.Queue { name = "wake-ups" }

pub fn run_in_background(edit router: backend.Router) {
  router.background(() => watch())
  router.background(
    () => WakeUpMails {}.run(database, :one_peer, job => send(job.value), note_as_sent)
  )
}

// It looks before it writes, so that a cold kiln saves nothing.
fn watch() {
  while tasks.sleep(30s) is :woke {
    if not steps_due(database.state(), database.members(), Clock.now()).is_empty() {
      database.change(rules.no_caller(), (db, tx) => take_steps(edit db, edit tx))
    }
  }
}

fn take_steps(edit db: State, edit tx: Tx) {
  for (user_id, step) in steps_due(db, tx.members, tx.now) {
    save_note(edit db, user_id, step.note)

    // A job that's waiting will say how things stand by then. It's never removed, since its mail
    // may be on its way, and would then go unnoted.
    if step.mail is not none and WakeUpMails {}.count_for(tx, user_id) == 0 {
      WakeUpMails {}.add(edit tx, user_id, user_id)
    }
  }
}

fn save_note(edit db: State, user_id: Text, note: WakeUp?) {
  match note {
    some(called) => db.wake_ups.put(user_id, called)
    none => db.wake_ups.remove(user_id)
  }
}

fn steps_due(db: State, accounts: Members, now: Moment) -> List<(Text, Step)> {
  // Nobody is passed over, and nobody else is called.
  claim every user_id: Text {
    step = step_for(db, accounts, user_id, now)
    step == Step { note: db.wake_ups.row(user_id) } or any due in result { due == (user_id, step) }
  }

  claim every due in result { due.1 == step_for(db, accounts, due.0, now) }

  outlook = outlook_at(db, now)
  people_to_watch(db).filter_map(user_id => {
    step = step_of(db, accounts, outlook, user_id, now)
    if step == Step { note: db.wake_ups.get(user_id) } { none } else { (user_id, step) }
  })
}

// Someone who can't be mailed isn't remembered as called.
fn step_of(db: State, accounts: Members, outlook: Outlook?, user_id: Text, now: Moment) -> Step {
  member = accounts.get(user_id) else return Step {}
  if access.can_stoke(member) { stokers_step(db, outlook, user_id, now) } else { Step {} }
}

// Nor is whoever pressed for a turn, whether that's under way or already over.
fn stokers_step(db: State, outlook: Outlook?, user_id: Str, now: Moment) -> Step {
  crew_id = db.crew_of.get(user_id) else return Step {}
  if outlook?.was_pressed_by(user_id, crew_id) == true { return Step {} }

  var last = db.wake_ups.get(user_id)
  (fate, turn) = (fate_of(last, db, outlook, crew_id, now), outlook?.turn_of(crew_id))
  if who_pressed(db, last, fate) == user_id { last = none }
  wake_up.next_step(last, fate, outlook?.firing_id, turn, db.notice_for(user_id), now)
}

// Who pressed for the handover that began the turn of this mail, if one did.
fn who_pressed(db: State, last: WakeUp?, fate: Fate) -> Text? {
  (some(called), :same(own)) = (last, fate) else return none
  db.firings.get(called.firing_id)?.starts.get(own.number)?.by
}

fn people_to_watch(db: State) -> List<Text> {
  claim every user_id: Text {
    if db.crew_of.row(user_id) is not none or db.wake_ups.row(user_id) is not none {
      result.has(user_id)
    }
  }

  db.crew_of.all().keys() + db.wake_ups.all().keys().filter(id => not db.crew_of.has(id))
}

// The mail may have been for a firing that's no longer the latest, or no longer there.
fn fate_of(last: WakeUp?, db: State, latest: Outlook?, crew_id: Str, now: Moment) -> Fate {
  // It's looked for among the turns of its own firing.
  claim if last is some(called) {
    if latest is some(outlook) and outlook.firing_id == called.firing_id {
      result == called.fate(outlook.firing, outlook.all_turns, crew_id)
    } else if db.firings.row(called.firing_id) is some(saved) {
      result == called.fate(saved, turns.worked(saved, now), crew_id)
    } else {
      result is :gone
    }
  }

  called = last else return :gone
  if latest is some(outlook) and outlook.firing_id == called.firing_id {
    return called.fate(outlook.firing, outlook.all_turns, crew_id)
  }

  firing = db.firings.get(called.firing_id) else return :gone
  called.fate(firing, turns.worked(firing, now), crew_id)
}

// `turns` has those that are left, and `all_turns` has the ones that have ended before them.
data Outlook {
  firing_id: Text,
  firing: Firing,
  turns: List<Turn>,
  all_turns: List<Turn>,
  wood: Woodpile,
}

fn outlook_at(db: State, now: Moment) -> Outlook? {
  // The mail goes by the same forecast, turns and woodpile as the board.
  claim match db.latest_firing() {
    some((id, saved)) =>
      result is some(outlook) and is_right(outlook, id, saved, db.log_of(id), now)
    none => result is none
  }

  (firing_id, firing) = try db.latest_firing()
  log = db.log_of(firing_id)
  stints = forecast.of(firing, log, now).stints
  left = turns.of(firing, stints, now)
  var ended = turns.worked(firing, now)
  if firing.stage() is :burning { _ = ended.pop() }
  Outlook {
    firing_id,
    firing,
    turns: left,
    all_turns: ended + left,
    wood: woodpile.of(firing, log, stints, now),
  }
}

// They pressed for the handover that brought this crew on, so they know that it's needed.
fn Outlook.was_pressed_by(self, user_id: Str, crew_id: Str) -> Bool {
  @firing.stage() is :burning
    and @firing.starts.last() is some(on)
    and on.by == user_id
    and on.crew_id == crew_id
}

fn Outlook.turn_of(self, crew_id: Str) -> Turn? {
  // It's the earliest that the crew has left.
  claim (result is none) == every turn in @turns { turn.crew_id != crew_id }
  claim if result is some(found) {
    found.crew_id == crew_id and any i, turn in @turns {
      turn == found and every j in 0..i { @turns[j].crew_id != crew_id }
    }
  }

  @turns.first_where(it => it.crew_id == crew_id)
}

// `call` is what to remember once it has gone, and is none if it says to rest.
data Letter { subject: Text, text: Text, call: Call? }

fn letter_for(db: State, user_id: Str, now: Moment) -> Letter? {
  // A call that has fallen is taken back, unless a fresh one is due.
  claim if db.crew_of.row(user_id) is some(crew_id)
      and db.crews.row(crew_id) is some(crew)
      and db.notice_for(user_id) is not :not_at_all {
    next = outlook_at(db, now)?.turn_of(crew_id)
    if step_in_crew(db, user_id, crew_id, now).mail == :can_rest {
      result is some(letter) and says_to_rest(letter, crew, next, now)
    } else {
      result == call_letter(db, user_id, now)
    }
  } else {
    result is none
  }

  // The call may have fallen since the watch last looked.
  (outlook, crew_id) = (outlook_at(db, now), try db.crew_of.get(user_id))
  if stokers_step(db, outlook, user_id, now).mail != :can_rest {
    return call_letter(db, user_id, now)
  }

  crew = try db.crew_name(crew_id)
  ahead = match outlook?.turn_of(crew_id) {
    some(next) => "{crew}'s next turn should start {wording.when(next.starts_at, now)}."
    none => "{crew} has no more turns in this firing."
  }

  Letter {
    subject: "{crew} can rest",
    text: "{ahead}\nThe last call no longer stands.",
    call: none,
  }
}

// This is none if they're no longer needed soon, or have taken over themselves.
fn call_letter(db: State, user_id: Str, now: Moment) -> Letter? {
  claim if outlook_at(db, now) is some(outlook)
      and db.crew_of.row(user_id) is some(crew_id)
      and db.crews.row(crew_id) is some(crew)
      and outlook.turn_of(crew_id) is some(turn)
      and wake_up.is_within(turn, db.notice_for(user_id), now, 1h)
      and not has_taken_over(db, user_id, crew_id) {
    result is some(letter)
      and says_so(letter, crew, turn, outlook.wood, now)
      and letter.call == Call { firing_id: outlook.firing_id, turn }
  } else {
    result is none
  }

  (outlook, crew_id) = (try outlook_at(db, now), try db.crew_of.get(user_id))
  turn = try outlook.turn_of(crew_id)
  if not wake_up.is_still_wanted(turn, db.notice_for(user_id), now) { return none }
  if outlook.was_pressed_by(user_id, crew_id) { return none }

  crew = try db.crew_name(crew_id)
  wood = match outlook.wood.shortage {
    some(short) => "The wood is expected to be {wording.bundles(short.bundles)} short."
    none => "The wood should last."
  }

  start = if turn.has_begun { "now" } else { wording.when(turn.starts_at, now) }
  Letter {
    subject: "{crew} is needed {start}",
    text: "{why_needed(db, outlook.firing, turn, now)}\n{wood}",
    call: Call { firing_id: outlook.firing_id, turn },
  }
}

fn why_needed(db: State, firing: Firing, turn: Turn, now: Moment) -> Text {
  (chamber, start) =
    (firing.plan.chambers[turn.first_chamber].name, wording.when(turn.starts_at, now))
  if db.crew_name(turn.relieves) is some(relieved) {
    verb = if turn.has_begun { "relieved" } else { "should relieve" }
    return "Your crew {verb} {relieved} in {chamber} {start}."
  }

  if turn.has_begun and firing.started_at(firing.current()) is some(at) {
    return "{firing.plan.chambers[firing.current()].name} started {wording.when(at, now)}."
  }

  "{chamber} should start {start}."
}

// Returns the letter that was sent, if there was one to send.
fn send(user_id: Str) -> Letter? {
  // What's mailed is their letter, and it only goes to someone who may see the board.
  claim before mail.try_send(_, message) {
    last letter_for(_, user_id, _) returned some(letter)
      and message.subject == letter.subject
      and message.text.starts_with(letter.text)
  }

  claim before mail.try_send(_, _) { access.can_stoke returned true }

  member = try database.members().get(user_id)
  if not access.can_stoke(member) { return none }
  letter = try letter_for(database.state(), user_id, Clock.now())
  mail_relay.deliver(member, letter.subject, letter.text)
  letter
}

fn note_as_sent(edit db: State, edit tx: Tx, user_id: Text, sent: Letter?) {
  if sent is some(letter) { save_note(edit db, user_id, letter.call?.noted(tx.now)) }
}

// ## What's proved

spec fn is_right(
  outlook: Outlook,
  firing_id: Str,
  saved: Firing,
  log: [Entry],
  now: Moment,
) -> Bool {
  stints = forecast.of(saved, log, now).stints
  outlook.firing_id == firing_id
    and outlook.firing == saved
    and turns.are_right(outlook.turns, saved, stints, now)
    and outlook.all_turns
      == turns.worked(saved, now)[
        ..saved.starts.size - if saved.stage() is :burning { 1 } else { 0 }
      ] + outlook.turns
    and woodpile.is_right(outlook.wood, saved, log, stints, now)
}

spec fn step_for(db: State, accounts: Members, user_id: Text, now: Moment) -> Step {
  (some(member), some(crew_id)) = (accounts.get(user_id), db.crew_of.row(user_id))
    else return Step {}
  if access.can_stoke(member) { step_in_crew(db, user_id, crew_id, now) } else { Step {} }
}

spec fn step_in_crew(db: State, user_id: Str, crew_id: Str, now: Moment) -> Step {
  if has_taken_over(db, user_id, crew_id) { return Step {} }

  (noted, outlook) = (db.wake_ups.row(user_id), outlook_at(db, now))
  (fate, turn) = (fate_of(noted, db, outlook, crew_id, now), outlook?.turn_of(crew_id))
  began_it = noted is some(called)
    and fate is :same(own)
    and db.firings.row(called.firing_id) is some(saved)
    and own.number < saved.starts.size
    and saved.starts[own.number].by == user_id

  last = if began_it { none } else { noted }
  wake_up.next_step(last, fate, outlook?.firing_id, turn, db.notice_for(user_id), now)
}

spec fn has_taken_over(db: State, user_id: Str, crew_id: Str) -> Bool {
  (_, saved) = db.latest_firing() else return false
  start = saved.starts.last() else return false
  saved.is_open() and start.by == user_id and start.crew_id == crew_id
}

// It begins with the crew's next start, or word that it has none. The call is then forgotten.
spec fn says_to_rest(letter: Letter, crew: Str, next: Turn?, now: Moment) -> Bool {
  letter.subject == "{crew} can rest" and letter.call is none and match next {
    some(turn) => letter.text.starts_with(
      "{crew}'s next turn should start {wording.when(turn.starts_at, now)}."
    )
    none => letter.text.starts_with("{crew} has no more turns in this firing.")
  }
}

// The subject has the crew's start, and the last line says whether the wood will last.
spec fn says_so(letter: Letter, crew: Str, turn: Turn, wood: Woodpile, now: Moment) -> Bool {
  has_start = if turn.has_begun {
    letter.subject == "{crew} is needed now"
  } else {
    letter.subject == "{crew} is needed {wording.when(turn.starts_at, now)}"
  }

  has_start and match wood.shortage {
    some(short) =>
      letter.text.ends_with("\nThe wood is expected to be {wording.bundles(short.bundles)} short.")
    none => letter.text.ends_with("\nThe wood should last.")
  }
}
