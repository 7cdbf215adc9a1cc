// Watches the forecast, and emails each resting stoker when their turn is near, or their call has
// changed. This acts for nobody, so it and the modules that it calls read the tables themselves.
import tasks
import server/backend
import server/jobs
import server/mail
import server/rules
import server/saved_state { Tx }
import ./access
import ./mail_relay
import ./state { State, database }
import ./wake_up { WakeUp }
import ./wake_up_letters { Letter, letter_for }
import ./wake_up_steps { steps_due }

// A job holds only a user's id, so a mail that's delayed still has the latest forecast.
data WakeUpMails {}

WakeUpMails is jobs.Queue { name = "wake-ups" }

pub fn run_in_background(edit router: backend.Router) {
  router.background(() => watch())
  router.background(
    () => WakeUpMails {}.run(database, :one_peer, job => send(job.value), note_as_sent)
  )
}

// It looks before it writes, so that a cold kiln saves nothing.
fn watch() {
  while tasks.sleep(30s) is :woke {
    if not steps_due(database.state(), database.members(), Clock.now()).is_empty() {
      database.change(rules.no_caller(), (db, tx) => take_steps(edit db, edit tx))
    }
  }
}

fn take_steps(edit db: State, edit tx: Tx) {
  for (user_id, step) in steps_due(db, tx.members, tx.now) {
    save_note(edit db, user_id, step.note)

    // A job that's waiting will say how things stand by then. It's never removed, since its mail
    // may be on its way, and would then go unnoted.
    if step.mail is not none and WakeUpMails {}.count_for(tx, user_id) == 0 {
      WakeUpMails {}.add(edit tx, user_id, user_id)
    }
  }
}

fn save_note(edit db: State, user_id: Text, note: WakeUp?) {
  match note {
    some(called) => db.wake_ups.put(user_id, called)
    none => db.wake_ups.remove(user_id)
  }
}

// Returns the letter that was sent, if there was one to send.
fn send(user_id: Str) -> Letter? {
  // What's mailed is their letter, and it only goes to someone who may see the board.
  claim before mail.try_send(_, message) {
    last letter_for(_, user_id, _) returned some(letter)
      and message.subject == letter.subject
      and message.text.starts_with(letter.text)
  }

  claim before mail.try_send(_, _) { access.can_stoke returned true }

  member = try database.members().get(user_id)
  if not access.can_stoke(member) { return none }
  letter = try letter_for(database.state(), user_id, Clock.now())
  mail_relay.deliver(member, letter.subject, letter.text)
  letter
}

fn note_as_sent(edit db: State, edit tx: Tx, user_id: Text, sent: Letter?) {
  if sent is some(letter) { save_note(edit db, user_id, letter.call?.noted(tx.now)) }
}
