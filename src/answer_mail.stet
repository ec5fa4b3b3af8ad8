// The mail that asks a representative for their answer to an addition.
import server/backend { Tx }
import server/jobs { Queue }
import ./access { Viewer }
import ./mail_queues { Request, Requests }
import ./production_mail { Letter, Outbox, in_words }
import ./state { database, State }
import ./terms { Terms }

// Call this in the manager's change that puts an addition to the partners, or brings its deadline
// forward. The jobs are theirs, so that however many productions they have, they only hold up their
// own mail.
pub fn queue(
  db: State,
  edit tx: Tx,
  production_id: Str,
  terms: Terms,
  addition_id: Str,
  ballot: Int,
  is_brought_forward: Bool = false,
) {
  claim tx.user_id == old tx.user_id and tx.now == old tx.now  // for the rules' proofs

  manager_id = copy tx.user_id
  for partner in terms.partners {
    address = partner.representative else continue
    user_id = db.user_with(address) else continue
    if user_id == manager_id { continue }
    if mail_queues.is_full(tx, manager_id) { return }
    request = Request { user_id, production_id, addition_id, ballot, is_brought_forward }
    Requests {}.add(edit tx, manager_id, request)
  }
}

pub fn send_all(outbox: Outbox) {
  Requests {}.run_calls(database, :one_peer, job => {
    outbox.send(job.value.user_id, job.value.production_id, (db, viewer) => {
      compose(db, viewer, outbox.site_url, job.value)
    })
  })
}

fn compose(db: State, viewer: Viewer, site_url: Href, request: Request) -> Letter? {
  addition = viewer.addition(db, request.addition_id) catch _ {
    panic("an addition is never removed")
  }

  if addition.ballot != request.ballot or not viewer.owes_answer(addition) { return none }

  (terms, proposal) = (viewer.production.terms, addition.proposal)
  link: Href = "{site_url}/productions/{request.production_id}/additions/{request.addition_id}"
  news = if request.is_brought_forward {
    "The deadline was brought forward, and is now {in_words(proposal.deadline)}. This addition"
  } else if addition.ballot == 1 {
    "A new addition"
  } else {
    "The earlier answers were cleared. This addition"
  }

  text = """
    {news} to {terms.title} needs your company's answer.

    {proposal.title}: {terms.currency.code} {proposal.price}

    Back it or decline it at {link}

    If you don't answer, your company pays nothing for it.

    """

  Letter { subject: "An addition needs your answer", text }
}
