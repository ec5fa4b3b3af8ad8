// The mail that asks a representative for their answer, to an addition or to a change of terms. It
// only goes to someone who has an account, since anyone may start a production, and could otherwise
// send mail to any address from here.
import email { Email }
import error
import json { Json }
import smtp
import time
import server/backend { Tx }
import server/jobs
import server/mail
import server/rate
import ../share/addresses { caution_about }
import ./access
import ./access { Viewer }
import ./change { Change }
import ./mail_settings { Mailer }
import ./payment_mail
import ./quotas { Quota }
import ./state { database, State }
import ./terms { Partner, Terms }

// These have only ids, so that each try can see whether the mail is still wanted and allowed.
data Request {
  user_id: Text,
  production_id: Text,
  addition_id: Text,
  ballot: Int,
  is_brought_forward: Bool = false,
}

Request is Json { is_saved = true }

data ConsentRequest { user_id: Text, production_id: Text, change_id: Text }
ConsentRequest is Json { is_saved = true }

data Requests {}

Requests is jobs.Queue {
  name = "answer_requests"
  Value = Request
}

data ConsentRequests {}

ConsentRequests is jobs.Queue {
  name = "consent_requests"
  Value = ConsentRequest
}

// Enough to put every addition of a full production to 12 representatives.
const max_waiting = Quota.additions.most * 12

pub fn is_full(tx: Tx, sender_id: Str) -> Bool {
  requests = Requests {}.count_for(tx, sender_id) + ConsentRequests {}.count_for(tx, sender_id)
  requests + payment_mail.count_waiting(tx, sender_id) >= max_waiting
}

// Call this in the manager's change that puts an addition to the partners, or brings its deadline
// forward. The jobs are theirs, so that however many productions they have, they only hold up their
// own mail.
pub fn queue(
  db: State,
  edit tx: Tx,
  production_id: Str,
  terms: Terms,
  addition_id: Str,
  ballot: Int,
  is_brought_forward: Bool = false,
) {
  claim tx.user_id == old tx.user_id and tx.now == old tx.now  // for the rules' proofs

  manager_id = copy tx.user_id
  for partner in terms.partners {
    address = partner.representative else continue
    user_id = db.user_with(address) else continue
    if user_id == manager_id { continue }
    if is_full(tx, manager_id) { return }
    request = Request { user_id, production_id, addition_id, ballot, is_brought_forward }
    Requests {}.add(edit tx, manager_id, request)
  }
}

// Call this in the manager's change that asks these companies' representatives for their consent,
// unless their silence would pass it. warnings.stet mails those.
pub fn queue_consent(db: State, edit tx: Tx, production_id: Str, asked: [Partner], change_id: Str) {
  manager_id = copy tx.user_id
  for partner in asked {
    address = partner.representative else continue
    user_id = db.user_with(address) else continue
    if is_full(tx, manager_id) { return }
    ConsentRequests {}.add(edit tx, manager_id, ConsentRequest {
      user_id,
      production_id,
      change_id,
    })
  }
}

// These send until the server stops. account_mail.stet logs what's wrong with the settings.
pub fn send_requests() {
  (mailer, site_url) = (mail_settings.mailer(), mail_settings.site_url()) catch _ { return }
  Requests {}.run_calls(database, :one_peer, job => {
    send(mailer, job.value.user_id, job.value.production_id, (db, viewer) => {
      compose_request(db, viewer, site_url, job.value)
    })
  })
}

pub fn send_consent_requests() {
  (mailer, site_url) = (mail_settings.mailer(), mail_settings.site_url()) catch _ { return }
  ConsentRequests {}.run_calls(database, :one_peer, job => {
    send(mailer, job.value.user_id, job.value.production_id, (db, viewer) => {
      compose_consent_request(db, viewer, site_url, job.value)
    })
  })
}

// What one person can have mailed to another. The rest isn't sent, since the other's screens
// still show what's waiting for them.
pub const usual_allowance = rate.Rate { name: "answer_requests", n: 50, per: 24h, burst: 50 }

// `compose` gives the subject and the text, or none if this person's answer is no longer needed.
// The sender is the manager, unless one is given. If this fails, it's called again later.
pub fn send(
  mailer: Mailer,
  user_id: Str,
  production_id: Str,
  sender_id: Str? = none,
  compose: fn(State, Viewer) -> (Text, Text)?,
) {
  member = database.members().get(user_id) else return
  if member.disabled { return }
  db = database.state()
  viewer = access.find_viewer(db, user_id, production_id) else return
  letter = compose(db, viewer) else return
  address = smtp.Address.parse(member.name) else return
  pair = "{sender_id else viewer.production.manager_id} {user_id}"
  jobs.require_sent(offer(mailer, viewer, address, letter, usual_allowance, pair) else return)
}

// Offers the relay a subject and a text about the viewer's production. The manager's address goes
// first, ahead of anything that they typed. This is none if the allowance for this pair of people
// is used up.
pub fn offer(
  mailer: Mailer,
  viewer: Viewer,
  address: smtp.Address,
  letter: (Text, Text),
  allowance: rate.Rate,
  pair: Str,
) -> error.Verdict<Text>? {
  ((subject, text), manager) = (letter, viewer.manager_address(database.members()))
  message = smtp.Mail {
    sender: smtp.Mailbox { name: "", address: mailer.sender },
    to: [smtp.Mailbox { name: "", address }],
    subject,
    text: "This production's manager signs in as {manager}{caution_about(manager)}\n\n{text}",
  }

  receipt = try rate.try_charge(allowance, pair, 1)
  verdict = with mail.Transport = mailer.relay { mail.try_send("", message) }

  // Otherwise the tries during an outage would use it up.
  if verdict is :done(_) { rate.commit(take receipt) } else { rate.refund(allowance, take receipt) }
  verdict
}

fn compose_request(db: State, viewer: Viewer, site_url: Href, request: Request) -> (Text, Text)? {
  addition = viewer.addition(db, request.addition_id) catch _ {
    panic("an addition is never removed")
  }

  if addition.ballot != request.ballot or not viewer.owes_answer(addition) { return none }

  (terms, proposal) = (viewer.production.terms, addition.proposal)
  link: Href = "{site_url}/productions/{request.production_id}/additions/{request.addition_id}"
  news = if request.is_brought_forward {
    "The deadline was brought forward, and is now {in_words(proposal.deadline)}. This addition"
  } else if addition.ballot == 1 {
    "A new addition"
  } else {
    "The earlier answers were cleared. This addition"
  }

  text = """
    {news} to {terms.title} needs your company's answer.

    {proposal.title}: {terms.currency.code} {proposal.price}

    Back it or decline it at {link}

    If you don't answer, your company pays nothing for it.

    """

  ("An addition needs your answer", text)
}

fn compose_consent_request(
  db: State,
  viewer: Viewer,
  site_url: Href,
  request: ConsentRequest,
) -> (Text, Text)? {
  change = try viewer.waiting_change(db)
  if change.id != request.change_id or not viewer.owes_consent(db, change) { return none }
  consent_letter(viewer, site_url, change, try viewer.company?.representative, Clock.now())
}

// The subject and the text, for sending to this address now.
pub fn consent_letter(
  viewer: Viewer,
  site_url: Href,
  change: Change,
  address: Email,
  now: Moment,
) -> (Text, Text) {
  terms = viewer.production.terms
  link: Href = "{site_url}/productions/{viewer.production_id()}/partners"
  if_silent = if change.only_reseats(terms) and change.silence_ends(address, now) is some(moment) {
    "If you don't answer, you can be replaced as your company's representative from {in_words(moment)}."
  } else {
    "If you don't answer, the terms stay as they are."
  }

  text = """
    A change to the terms of {terms.title} needs your consent.

    See what would change, and accept it or refuse it, at {link}

    {if_silent}

    """

  ("A change of terms needs your consent", text)
}

// The server doesn't know the reader's time zone.
pub fn in_words(moment: Moment) -> Text {
  clock = time.time_of_day(moment)
  "{time.date(moment)} at {clock.hour.zero_pad(2)}:{clock.minute.zero_pad(2)} UTC"
}
