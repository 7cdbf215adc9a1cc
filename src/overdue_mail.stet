// Emails a relief that's 15 minutes overdue, and the masters. This acts for nobody, so it reads the
// tables itself.
import tasks
import server/backend
import server/jobs
import server/members { Member, Members }
import server/rules
import server/saved_state { Tx }
import ../share/wording
import ./access
import ./mail_relay
import ./overdue
import ./overdue { Awaited }
import ./roles { Role }
import ./state { State, database }

// A job holds only a user's id, so a mail that's held up until the relief has come isn't sent.
data OverdueMails {}

OverdueMails is jobs.Queue { name = "overdue-reliefs" }

pub fn run_in_background(edit router: backend.Router) {
  router.background(() => watch())
  router.background(
    () => OverdueMails {}.run(database, :one_peer, job => send(job.value), note_as_sent)
  )
}

// It looks before it writes, so that nothing is saved while the crews are on time.
fn watch() {
  while tasks.sleep(30s) is :woke {
    (db, now) = (database.state(), Clock.now())
    if not stale_notes(db, now).is_empty() or not to_tell(db, database.members(), now).is_empty() {
      database.change(rules.no_caller(), (state, tx) => take_steps(edit state, edit tx))
    }
  }
}

fn take_steps(edit db: State, edit tx: Tx) {
  for user_id in stale_notes(db, tx.now) { db.told_overdue.remove(user_id) }
  for user_id in to_tell(db, tx.members, tx.now) {
    if OverdueMails {}.count_for(tx, user_id) == 0 {
      OverdueMails {}.add(edit tx, user_id, user_id)
    }
  }
}

// Once a relief has come or been put off, it's forgotten who was told of it.
fn stale_notes(db: State, now: Moment) -> List<Text> {
  awaited = db.latest_firing().map(((id, firing)) => overdue.awaited(id, firing, now)) else none
  db.told_overdue.all().to_list().filter(row => row.1 != awaited).map(row => row.0)
}

fn to_tell(db: State, accounts: Members, now: Moment) -> List<Text> {
  // Nobody is passed over, and nobody else is told.
  claim every user_id: Text {
    result.has(user_id)
      == (alarm_at(db, now) is some(alarm) and any member in accounts.list().items {
        member.id == user_id and should_hear(db, member, alarm.about)
      })
  }

  alarm = alarm_at(db, now) else return []
  accounts.list().items.filter(member => is_to_be_told(db, member, alarm.about)).map(it => it.id)
}

fn is_to_be_told(db: State, member: Member, about: Awaited) -> Bool {
  claim result == should_hear(db, member, about)

  is_concerned = access.may(member.role, :hand_over) or db.crew_of.get(member.id) == about.crew_id
  is_concerned
    and access.can_stoke(member)
    and db.notice_for(member.id) is not :not_at_all
    and db.told_overdue.get(member.id) != about
}

data Alarm { about: Awaited, subject: Text, text: Text }

fn alarm_at(db: State, now: Moment) -> Alarm? {
  // It's raised exactly while the latest firing's relief is to be reported, and names that crew.
  claim if db.latest_firing() is some((id, saved))
      and overdue.to_report(saved, db.log_of(id), now) is not none
      and db.crew_name(saved.relief_id()) is some(crew)
      and db.crew_name(saved.starts.last()?.crew_id) is not none {
    result is some(alarm)
      and alarm.about == overdue.awaited(id, saved, now)
      and alarm.subject == "{crew} hasn't taken over"
  } else {
    result is none
  }

  (id, firing) = try db.latest_firing()
  about = try overdue.awaited(id, firing, now)
  due_at = try overdue.to_report(firing, db.log_of(id), now)
  (crew, on) = (try db.crew_name(about.crew_id), try db.crew_name(firing.starts.last()?.crew_id))
  chamber = try firing.burning_chamber()
  Alarm {
    about,
    subject: "{crew} hasn't taken over",
    text: "{crew} was due to relieve {on} in {chamber.name} {wording.when(due_at, now)}.",
  }
}

// Returns what the mail was about, if there was one to send.
fn send(user_id: Str) -> Awaited? {
  claim before mail_relay.deliver(to, subject, _) {
    last alarm_at(_, _) returned some(alarm)
      and subject == alarm.subject
      and last is_to_be_told(_, to, alarm.about) returned true
  }

  (member, db) = (try database.members().get(user_id), database.state())
  alarm = try alarm_at(db, Clock.now())
  if not is_to_be_told(db, member, alarm.about) { return none }
  mail_relay.deliver(member, alarm.subject, alarm.text)
  alarm.about
}

fn note_as_sent(edit db: State, edit _tx: Tx, user_id: Text, sent: Awaited?) {
  if sent is some(about) { db.told_overdue.put(user_id, about) }
}

// ## What's proved

spec fn should_hear(db: State, member: Member, about: Awaited) -> Bool {
  not member.disabled
    and (member.role >= Role.master.rank()
      or (member.role >= Role.stoker.rank() and db.crew_of.row(member.id) == about.crew_id))
    and db.notices.row(member.id) != :not_at_all
    and db.told_overdue.row(member.id) != about
}
