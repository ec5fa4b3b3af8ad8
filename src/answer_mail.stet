// The mail that asks a representative for their answer. It only goes to someone who has an account,
// since anyone may start a production, and could otherwise send mail to any address from here.
import json { Json }
import smtp
import server/backend { Tx }
import server/jobs
import server/mail
import server/rate
import ./access
import ./access { Viewer }
import ./mail_settings { Mailer }
import ./quotas { Quota }
import ./state { database, State }
import ./terms { Terms }

// This has only ids, so that each try can see whether the mail is still wanted and allowed.
data Request { user_id: Text, production_id: Text, addition_id: Text, ballot: Int }
Request is Json { is_saved = true }

data Requests {}

Requests is jobs.Queue {
  name = "answer_requests"
  Value = Request
}

// Enough to put every addition of a full production to 12 representatives.
const max_waiting = Quota.additions.most * 12

// Call this in the manager's change that puts an addition to the partners. The jobs are theirs, so
// that however many productions they have, they only hold up their own mail.
pub fn queue(
  db: State,
  edit tx: Tx,
  production_id: Str,
  terms: Terms,
  addition_id: Str,
  ballot: Int,
) {
  manager_id = copy tx.user_id
  for partner in terms.partners {
    address = partner.representative else continue
    user_id = db.user_with(address) else continue
    if user_id == manager_id { continue }
    if Requests {}.count_for(tx, manager_id) >= max_waiting { return }
    Requests {}.add(edit tx, manager_id, Request { user_id, production_id, addition_id, ballot })
  }
}

// Sends them until the server stops. account_mail.stet logs what's wrong with the settings.
pub fn send_all() {
  (mailer, site_url) = (mail_settings.mailer(), mail_settings.site_url()) catch _ { return }
  Requests {}.run_calls(database, :one_peer, job => send(mailer, site_url, job.value))
}

// What one manager can have mailed to one person. The rest isn't sent, since that person's screens
// still show what's waiting for them.
const allowance = rate.Rate { name: "answer_requests", n: 50, per: 24h, burst: 50 }

// If this fails, it's called again later.
fn send(mailer: Mailer, site_url: Href, request: Request) {
  member = database.members().get(request.user_id) else return
  if member.disabled { return }
  db = database.state()
  viewer = access.find_viewer(db, request.user_id, request.production_id) else return
  (subject, text) = compose(db, viewer, site_url, request) else return
  address = smtp.Address.parse(member.name) else return
  message = smtp.Mail {
    sender: smtp.Mailbox { name: "", address: mailer.sender },
    to: [smtp.Mailbox { name: "", address }],
    subject,
    text,
  }

  pair = "{viewer.production.manager_id} {request.user_id}"
  receipt = rate.try_charge(allowance, pair, 1) else return
  verdict = with mail.Transport = mailer.relay { mail.try_send("", message) }

  // Otherwise the tries during an outage would use it up.
  if verdict is :done(_) { rate.commit(take receipt) } else { rate.refund(allowance, take receipt) }
  jobs.require_sent(verdict)
}

// Gives the subject and the text, or none if this person's answer is no longer needed.
fn compose(db: State, viewer: Viewer, site_url: Href, request: Request) -> (Text, Text)? {
  addition = viewer.addition(db, request.addition_id) catch _ {
    panic("an addition is never removed")
  }

  if addition.ballot != request.ballot or not viewer.owes_answer(addition) { return none }

  (terms, proposal) = (viewer.production.terms, addition.proposal)
  link: Href = "{site_url}/productions/{request.production_id}/additions/{request.addition_id}"
  news = if addition.ballot == 1 {
    "A new addition"
  } else {
    "The earlier answers were cleared. This addition"
  }

  text = """
    {news} to {terms.title} needs your company's answer.

    {proposal.title}: {terms.currency.code} {proposal.price}

    Back it or decline it at {link}

    If you don't answer, your company pays nothing for it.

    """

  ("An addition needs your answer", text)
}
