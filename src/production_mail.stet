// What all the mail about a production shares. It only goes to someone who has an account, since
// anyone may start a production, and could otherwise send mail to any address from here.
import error
import smtp
import time
import server/jobs
import server/mail
import server/rate
import ../share/addresses { caution_about }
import ./access
import ./access { Viewer }
import ./mail_settings
import ./mail_settings { Mailer }
import ./state { database, State }

pub data Letter { subject: Text, text: Text }

// How mail is sent, and where its links lead.
pub type Outbox { mailer: Mailer, pub readonly site_url: Href }

// Runs a queue's `send_all`, which sends until the server stops. If the settings are wrong, the
// mail waits, and account_mail.stet logs why.
pub fn keep_sending(send_all: fn(Outbox)) {
  (mailer, site_url) = (mail_settings.mailer(), mail_settings.site_url()) catch _ { return }
  send_all(Outbox { mailer, site_url })
}

// What one person can have mailed to another. The rest isn't sent, since the other's screens
// still show what's waiting for them.
pub const usual_allowance = rate.Rate { name: "answer_requests", n: 50, per: 24h, burst: 50 }

// Sends any mail but a warning. `compose` gives none if it's no longer wanted. The sender is the
// manager, unless one is given. If this fails, it's called again later.
pub fn Outbox.send(
  self,
  user_id: Str,
  production_id: Str,
  sender_id: Str? = none,
  compose: fn(State, Viewer) -> Letter?,
) {
  member = database.members().get(user_id) else return
  if member.disabled { return }
  db = database.state()
  viewer = access.find_viewer(db, user_id, production_id) else return
  letter = compose(db, viewer) else return
  address = smtp.Address.parse(member.name) else return
  pair = "{sender_id else viewer.production.manager_id} {user_id}"
  jobs.require_sent(@offer(viewer, address, letter, usual_allowance, pair) else return)
}

// Offers the relay a letter about the viewer's production. The manager's address goes first, ahead
// of anything that they typed. This is none if the allowance for this pair of people is used up.
pub fn Outbox.offer(
  self,
  viewer: Viewer,
  address: smtp.Address,
  letter: Letter,
  allowance: rate.Rate,
  pair: Str,
) -> error.Verdict<Text>? {
  manager = viewer.manager_address(database.members())
  heading = "This production's manager signs in as {manager}{caution_about(manager)}"
  message = smtp.Mail {
    sender: smtp.Mailbox { name: "", address: @mailer.sender },
    to: [smtp.Mailbox { name: "", address }],
    subject: letter.subject,
    text: "{heading}\n\n{letter.text}",
  }

  receipt = try rate.try_charge(allowance, pair, 1)
  verdict = with mail.Transport = @mailer.relay { mail.try_send("", message) }

  // Otherwise the tries during an outage would use it up.
  if verdict is :done(_) { rate.commit(take receipt) } else { rate.refund(allowance, take receipt) }
  verdict
}

// ## Words that several kinds of mail use

// The server doesn't know the reader's time zone.
pub fn in_words(moment: Moment) -> Text {
  clock = time.time_of_day(moment)
  "{time.date(moment)} at {clock.hour.zero_pad(2)}:{clock.minute.zero_pad(2)} UTC"
}

// A request for consent and a warning differ only in what they say that silence would do.
pub fn consent_letter(viewer: Viewer, site_url: Href, if_silent: Str) -> Letter {
  link: Href = "{site_url}/productions/{viewer.production_id()}/partners"
  text = """
    A change to the terms of {viewer.production.terms.title} needs your consent.

    See what would change, and accept it or refuse it, at {link}

    {if_silent}

    """

  Letter { subject: "A change of terms needs your consent", text }
}
