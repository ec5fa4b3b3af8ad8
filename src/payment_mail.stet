// The mail about an entry that waits, and about a call for payment. It's sent by answer_mail.stet,
// and shares the limits there.
import json { Json }
import server/backend { Tx }
import server/jobs
import ../share/money { Currency }
import ./access { Viewer }
import ./answer_mail { in_words }
import ./balances
import ./commitments
import ./mail_settings
import ./state { database, State }

pub type Topic = entry(id: Text) | call(id: Text)
pub Topic is Json { is_saved = true }

// This has only ids, so that each try can see whether the mail is still wanted and allowed.
data Notice { sender_id: Text, user_id: Text, production_id: Text, topic: Topic }
Notice is Json { is_saved = true }

data Notices {}

Notices is jobs.Queue {
  name = "payment_notices"
  Value = Notice
}

pub fn count_waiting(tx: Tx, sender_id: Str) -> Int { Notices {}.count_for(tx, sender_id) }

// Call this in the change that makes the entry or the call. The job is its maker's, so that a
// representative can't use up the manager's limits, or another company's.
pub fn queue(edit tx: Tx, user_id: Str, production_id: Str, take topic: Topic) {
  sender_id = copy tx.user_id
  if answer_mail.is_full(tx, sender_id) { return }
  Notices {}.add(edit tx, sender_id, Notice { sender_id, user_id, production_id, topic })
}

// This sends until the server stops.
pub fn send_notices() {
  (mailer, site_url) = (mail_settings.mailer(), mail_settings.site_url()) catch _ { return }
  Notices {}.run_calls(database, :one_peer, job => {
    Notice { sender_id, user_id, production_id, topic } = job.value
    link: Href = "{site_url}/productions/{production_id}/payments"
    answer_mail.send(mailer, user_id, production_id, sender_id: sender_id, (db, viewer) => {
      match topic {
        :entry(id) => compose_entry(db, viewer, link, id)
        :call(id) => compose_call(db, viewer, link, id, Clock.now())
      }
    })
  })
}

fn compose_entry(db: State, viewer: Viewer, link: Href, id: Str) -> (Text, Text)? {
  transfer = (try viewer.entries_to_confirm(db).first_where(it => it.0 == id)).1.transfer
  direction = if transfer.kind is :payment { "from" } else { "to" }
  text = """
    A {transfer.kind.name} {direction} {transfer.company.name} for {viewer.production.terms.title} is waiting for you to confirm it.

    {transfer.currency.code} {transfer.amount}, dated {transfer.date}

    If you've received it, confirm it at {link}

    It doesn't count until you do.

    """

  ("A {transfer.kind.name} needs your confirmation", text)
}

fn compose_call(db: State, viewer: Viewer, link: Href, id: Str, now: Moment) -> (Text, Text)? {
  (call, company) = (try viewer.call(db), try viewer.company)
  if call.id != id { return none }
  accounts = balances.work_out(db, viewer, commitments.seen_by(db, viewer), now)
  own = try accounts.first_where(it => it.partner_id == company.id and it.left_to_pay > 0)
  terms = viewer.production.terms
  text = """
    The companies in {terms.title} are asked to have paid {call.percent}% of their commitments by {in_words(call.due)}.

    That leaves {company.name} {sum_in_words(own.left_to_pay, terms.currency)} to pay.

    See its balance, and enter your payment, at {link}

    """

  ("A call for payment", text)
}

// A commitment can be more than an Amount holds.
fn sum_in_words(cents: Int, currency: Currency) -> Text {
  "{currency.code} {(cents / 100).with_commas()}.{(cents % 100).zero_pad(2)}"
}
