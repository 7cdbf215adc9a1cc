// Hands mail to the relay.
import error
import smtp
import server/jobs
import server/mail
import server/members { Member }
import ./mail_settings
import ./mail_settings { Mailer }

// Makes one attempt to send a plain mail.
pub fn try_send(mailer: Mailer, to: smtp.Address, subject: Str, text: Str) -> error.Verdict<Text> {
  message = smtp.Mail {
    sender: smtp.Mailbox { name: "", address: mailer.sender },
    to: [smtp.Mailbox { name: "", address: to }],
    subject,
    text,
  }

  with mail.Transport = mailer.relay { mail.try_send("", message) }
}

// Sends news of the firing, with a link to the board. This fails if it should be tried again.
pub fn deliver(member: Member, subject: Str, text: Str) {
  address = smtp.Address.parse_international(member.name)
    else return undeliverable(error.other("a member's address can't be mailed"))
  mailer = mail_settings.mailer()
  with_link = "{text}\n\nTimes may move. The board has the latest:\n{mail_settings.site_url()}\n"
  verdict = try_send(mailer, address, subject, with_link)
  if verdict is :give_up(reason, _) { return undeliverable(reason) }
  jobs.require_sent(verdict)
}

// This counts as sent, or else it would stay due, and be refused again every 30 seconds.
fn undeliverable(reason: error.Error) { Log.line("gave up on a wake-up mail: {reason}") }
