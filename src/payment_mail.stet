// The mail about an entry that waits, and about a call for payment.
import server/backend { Tx }
import server/jobs { Queue }
import ../share/money { Currency }
import ./access { Viewer }
import ./balances
import ./commitments
import ./mail_queues { Notice, Notices, Topic }
import ./production_mail { Letter, Outbox, in_words }
import ./state { database, State }

// Call this in the change that makes the entry or the call. The job is its maker's, so that a
// representative can't use up the manager's limits, or another company's.
pub fn queue(edit tx: Tx, user_id: Str, production_id: Str, take topic: Topic) {
  sender_id = copy tx.user_id
  if mail_queues.is_full(tx, sender_id) { return }
  Notices {}.add(edit tx, sender_id, Notice { sender_id, user_id, production_id, topic })
}

pub fn send_all(outbox: Outbox) {
  Notices {}.run_calls(database, :one_peer, job => {
    Notice { sender_id, user_id, production_id, topic } = job.value
    link: Href = "{outbox.site_url}/productions/{production_id}/payments"
    outbox.send(user_id, production_id, sender_id: sender_id, (db, viewer) => {
      match topic {
        :entry(id) => compose_entry(db, viewer, link, id)
        :call(id) => compose_call(db, viewer, link, id, Clock.now())
      }
    })
  })
}

fn compose_entry(db: State, viewer: Viewer, link: Href, id: Str) -> Letter? {
  transfer = (try viewer.entries_to_confirm(db).first_where(it => it.0 == id)).1.transfer
  direction = if transfer.kind is :payment { "from" } else { "to" }
  text = """
    A {transfer.kind.name} {direction} {transfer.company.name} for {viewer.production.terms.title} is waiting for you to confirm it.

    {transfer.currency.code} {transfer.amount}, dated {transfer.date}

    If you've received it, confirm it at {link}

    It doesn't count until you do.

    """

  Letter { subject: "A {transfer.kind.name} needs your confirmation", text }
}

fn compose_call(db: State, viewer: Viewer, link: Href, id: Str, now: Moment) -> Letter? {
  (call, company) = (try viewer.call(db), try viewer.company)
  if call.id != id { return none }
  balance_rows = balances.work_out(db, viewer, commitments.seen_by(db, viewer), now)
  own = try balance_rows.first_where(it => it.partner_id == company.id and it.left_to_pay > 0)
  terms = viewer.production.terms
  text = """
    The companies in {terms.title} are asked to have paid {call.percent}% of their commitments by {in_words(call.due)}.

    That leaves {company.name} {sum_in_words(own.left_to_pay, terms.currency)} to pay.

    See its balance, and enter your payment, at {link}

    """

  Letter { subject: "A call for payment", text }
}

// A commitment can be more than an Amount holds.
fn sum_in_words(cents: Int, currency: Currency) -> Text {
  "{currency.code} {(cents / 100).with_commas()}.{(cents % 100).zero_pad(2)}"
}
