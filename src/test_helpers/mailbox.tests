// Reads the mail that a scene's people get.
import server/scenarios { Checkpoint, checkpoint, last_as_reply, wait }
import ./village { Village, burning, burning_in_shifts }

// The subjects of the mail that they've had, once the server has had time to send what's due.
pub fn subjects(since: Checkpoint, name: Str) -> List<Text> {
  wait(45s)
  subjects_so_far(since, name)
}

pub fn subjects_so_far(since: Checkpoint, name: Str) -> List<Text> {
  since.outgoing_calls("MAIL {name}@example.com").map(it => it.header("subject"))
}

// The lines of their latest mail.
pub fn lines_of(since: Checkpoint, name: Str) -> List<Text> {
  last_as_reply(since.outgoing_calls("MAIL {name}@")).body.lines().map(it => Text(it))
}

pub fn first_line(since: Checkpoint, name: Str) -> Text { lines_of(since, name)[0] }

// Bo has been mailed at 04:00 for 05:00. The checkpoint is from after that.
pub fn called_for_five() -> (Village, Checkpoint) {
  (village, since) = (burning(), checkpoint())
  village.skip_to(9h)
  expect subjects(since, "bo") == ["Cedar is needed today at 05:00"]
  (village, checkpoint())
}

// Bo and Di have been mailed at 22:00 for 23:00, and it's now 22:10. The checkpoint is from then.
pub fn called_for_eleven() -> (Village, Checkpoint) {
  (village, since) = (burning_in_shifts().village, checkpoint())
  village.skip_to(3h)
  expect subjects(since, "bo") == ["Cedar is needed today at 23:00"]
  village.skip_to(3h + 10m)
  (village, checkpoint())
}
