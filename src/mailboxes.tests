// What the relay has taken since a checkpoint. The oldest comes first.
import server/scenarios { Checkpoint, OutgoingCall, last_as_reply, wait }

pub fn all_mail(since: Checkpoint) -> List<OutgoingCall> { since.outgoing_calls("MAIL") }

pub fn mail_to(name: Str, since: Checkpoint) -> List<OutgoingCall> {
  since.outgoing_calls("MAIL {name}@example.com")
}

// The text of the newest.
pub fn last_mail(name: Str, since: Checkpoint) -> Text { last_as_reply(mail_to(name, since)).body }

// How many mails each of Mia, Ann, Bo and Cy has had, once there's been time to send them.
pub fn mail_counts(since: Checkpoint) -> List<Int> {
  wait(30s)
  ["mia", "ann", "bo", "cy"].map(name => mail_to(name, since).size)
}
