// Making a call for payment, canceling it and reading it. balances.stet has what it leaves to pay.
import calls { Seen }
import server/backend { Tx, User }
import ../share/deadlines { is_fair_notice }
import ./access
import ./access { Viewer }
import ./call { Call, Demand }
import ./commitments
import ./commitments { Commitment }
import ./payment_mail
import ./state { State }
import ./terms { Percent }

pub data ShownCall { id: Text, percent: Percent, due: Moment }

export query current(user: User, db: State, production_id: Text) -> ShownCall? {
  saved = try access.viewer(db, user, production_id).call(db)
  ShownCall { id: saved.id, percent: saved.percent, due: saved.due }
}

// This replaces any earlier call.
export mutation make(
  edit db: State,
  edit tx: Tx,
  production_id: Text,
  percent: Percent,
  due: Moment,
) {
  manager = access.manager(db, tx, production_id)
  if not is_fair_notice(due, tx.now) {
    fail calls.invalid(
      "The companies need at least 72 hours to pay. Choose a later time.",
      field: "due",
    )
  }

  partners = manager.production.terms.partners
  totals = commitments.seen_by(db, manager)
  demands =
    List.filled_by(partners.size, i => Demand(partners[i].company(), totals[i].total, percent))
  call = Call { id: tx.new_id(), percent, due, demands }
  for user_id in those_to_pay(db, manager, totals, call) {
    payment_mail.queue(edit tx, user_id, production_id, :call(call.id))
  }

  db.save_call(edit tx, production_id, call)
}

// The user ids of the representatives whom this call leaves something to pay.
fn those_to_pay(db: State, manager: Viewer, totals: [Commitment], call: Call) -> List<Text> {
  var user_ids = List<Text>()
  for i, partner in manager.production.terms.partners {
    user_id = db.user_with(partner.representative else continue) else continue
    company = partner.company()
    if call.left_to_pay(company, totals[i].total, manager.paid_by(db, company)) > 0 {
      user_ids.push(user_id)
    }
  }

  user_ids
}

export mutation cancel(edit db: State, edit tx: Tx, production_id: Text, seen: Seen<Text>) {
  saved = access.manager(db, tx, production_id).call(db)
    else fail calls.invalid("That call has already been canceled.")
  seen.check_unchanged(
    saved.id,
    message: "Another call has replaced the one that you saw, so nothing was saved. Check it, and decide again.",
  )
  db.cancel_call(edit tx, production_id)
}
