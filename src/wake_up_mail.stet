// Watches the forecast, and emails each resting stoker when their turn is near. This acts for
// nobody, so it reads the tables itself.
import error
import smtp
import tasks
import server/backend
import server/jobs
import server/mail
import server/rules
import server/saved_state { Tx }
import ../share/wording
import ./access
import ./firing { Firing }
import ./forecast
import ./mail_settings
import ./state { State, database }
import ./turns
import ./turns { Turn }
import ./wake_up
import ./wake_up { Step }
import ./woodpile
import ./woodpile { Woodpile }

// A job holds only a user's id, so a mail that's delayed still has the latest forecast.
data WakeUpMails {}

WakeUpMails is jobs.Queue { name = "wake-ups" }

pub fn run_in_background(edit router: backend.Router) {
  router.background(() => watch())
  router.background(() => WakeUpMails {}.run_calls(database, :one_peer, job => send(job.value)))
}

// It looks before it writes, so that a cold kiln saves nothing.
fn watch() {
  while tasks.sleep(30s) is :woke {
    if not steps_due(database.state(), Clock.now()).is_empty() {
      database.change(rules.no_caller(), (db, tx) => take_steps(edit db, edit tx))
    }
  }
}

fn take_steps(edit db: State, edit tx: Tx) {
  for (user_id, step) in steps_due(db, tx.now) {
    match step {
      :call(turn) => {
        db.wake_ups.put(user_id, turn)
        WakeUpMails {}.add(edit tx, user_id, user_id)
      }
      :amend(turn) => db.wake_ups.put(user_id, turn)
      :forget => db.wake_ups.remove(user_id)
      :leave => {}
    }
  }
}

fn steps_due(db: State, now: Moment) -> List<(Text, Step)> {
  outlook = outlook_at(db, now) else return []
  db.crew_of.all().to_list().filter_map(((user_id, crew_id)) => {
    (last, notice) = (db.wake_ups.get(user_id), db.notice_for(user_id))
    step = wake_up.next_step(last, outlook.firing_id, outlook.turn_of(crew_id), notice, now)
    if step is :leave { none } else { (user_id, step) }
  })
}

data Outlook { firing_id: Text, firing: Firing, turns: List<Turn>, wood: Woodpile }

fn outlook_at(db: State, now: Moment) -> Outlook? {
  (firing_id, firing) = try db.latest_firing()
  log = db.log_of(firing_id)
  stints = forecast.of(firing, log, now).stints
  Outlook {
    firing_id,
    firing,
    turns: turns.of(firing, stints),
    wood: woodpile.of(firing, log, stints, now),
  }
}

fn Outlook.turn_of(self, crew_id: Str) -> Turn? { @turns.first_where(it => it.crew_id == crew_id) }

data Letter { subject: Text, text: Text }

// This is none if they're no longer needed soon.
fn letter_for(db: State, user_id: Str, now: Moment) -> Letter? {
  (outlook, crew_id) = (try outlook_at(db, now), try db.crew_of.get(user_id))
  turn = try outlook.turn_of(crew_id)
  if not wake_up.is_still_wanted(turn, db.notice_for(user_id), now) { return none }

  crew = try db.crew_name(crew_id)
  chamber = outlook.firing.plan.chambers[turn.first_chamber].name
  start = wording.when(turn.starts_at, now)
  wood = match outlook.wood.shortage {
    some(short) => "The wood is expected to be {wording.bundles(short.bundles)} short."
    none => "The wood should last."
  }

  if turn.has_begun {
    Letter { subject: "{crew} is needed now", text: "{chamber} started {start}.\n{wood}" }
  } else {
    Letter { subject: "{crew} is needed {start}", text: "{chamber} should start {start}.\n{wood}" }
  }
}

fn send(user_id: Str) {
  member = database.members().get(user_id) else return
  if not access.can_stoke(member) { return }
  letter = letter_for(database.state(), user_id, Clock.now()) else return
  address = smtp.Address.parse_international(member.name)
    else fail jobs.give_up(error.other("a member's address can't be mailed"))
  mailer = mail_settings.mailer()
  message = smtp.Mail {
    sender: smtp.Mailbox { name: "", address: mailer.sender },
    to: [smtp.Mailbox { name: "", address }],
    subject: letter.subject,
    text: "{letter.text}\n\nTimes may move. The board has the latest:\n{mail_settings.site_url()}\n",
  }

  with mail.Transport = mailer.relay { jobs.require_sent(mail.try_send("", message)) }
}
