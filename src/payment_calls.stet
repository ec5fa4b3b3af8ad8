// Making a call for payment, canceling it and reading it. balances.stet has what it leaves to pay.
import calls { Seen }
import server/backend { Tx, User }
import ../share/deadlines { is_fair_notice }
import ./access
import ./call { Call, Demand }
import ./commitments
import ./state { State }
import ./terms { Percent }

pub data ShownCall { id: Text, percent: Percent, due: Moment }

export query current(user: User, db: State, production_id: Text) -> ShownCall? {
  saved = try access.viewer(db, user, production_id).call(db)
  ShownCall { id: saved.id, percent: saved.percent, due: saved.due }
}

// This replaces any earlier call.
export mutation make(
  edit db: State,
  edit tx: Tx,
  production_id: Text,
  percent: Percent,
  due: Moment,
) {
  manager = access.manager(db, tx, production_id)
  if not is_fair_notice(due, tx.now) {
    fail calls.invalid(
      "The companies need at least 72 hours to pay. Choose a later time.",
      field: "due",
    )
  }

  partners = manager.production.terms.partners
  totals = commitments.seen_by(db, manager)
  demands =
    List.filled_by(partners.size, i => Demand(partners[i].company(), totals[i].total, percent))
  db.save_call(edit tx, production_id, Call { id: tx.new_id(), percent, due, demands })
}

export mutation cancel(edit db: State, edit tx: Tx, production_id: Text, seen: Seen<Text>) {
  saved = access.manager(db, tx, production_id).call(db)
    else fail calls.invalid("That call has already been canceled.")
  seen.check_unchanged(
    saved.id,
    message: "Another call has replaced the one that you saw, so nothing was saved. Check it, and decide again.",
  )
  db.cancel_call(edit tx, production_id)
}
