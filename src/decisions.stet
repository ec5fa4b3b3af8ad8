// The manager's decision on an addition. Each mutation takes the addition as they saw it, and
// refuses if an answer has come in or anything else has changed since.
import calls { Seen }
import server/backend { Now, Tx, User }
import ../share/money { Amount }
import ./access
import ./access { Viewer }
import ./addition { Addition }
import ./answer_mail
import ./event
import ./shown { ShownAddition }
import ./state { State }

// Why an open addition can't be approved yet, or none if it can.
export query obstacle(user: User, db: State, now: Now, production_id: Text, id: Text) -> Text? {
  access.viewer(db, user, production_id).addition(db, id).obstacle(now).map(reason => Text(reason))
}

export mutation approve(
  edit db: State,
  edit tx: Tx,
  production_id: Text,
  seen: Seen<ShownAddition>,
) {
  var addition = as_seen(db, access.manager(db, tx, production_id), seen)
  addition.approve(tx.now)
  db.save_addition(edit tx, production_id, seen.value.id, addition, event.approval_of(addition))
}

export mutation withdraw(
  edit db: State,
  edit tx: Tx,
  production_id: Text,
  seen: Seen<ShownAddition>,
) {
  var addition = as_seen(db, access.manager(db, tx, production_id), seen)
  addition.check_open()
  addition.status = :withdrawn
  db.save_addition(edit tx, production_id, seen.value.id, addition, :withdrew)
}

export mutation reopen(
  edit db: State,
  edit tx: Tx,
  production_id: Text,
  seen: Seen<ShownAddition>,
) {
  manager = access.manager(db, tx, production_id)
  var addition = as_seen(db, manager, seen)
  if addition.status is :open { fail calls.invalid("This addition is already open.") }
  addition.ask_again(manager.production.terms)
  addition.allow_time_to_answer(tx.now)
  terms = manager.production.terms
  answer_mail.queue(db, edit tx, production_id, terms, seen.value.id, addition.ballot)
  db.save_addition(edit tx, production_id, seen.value.id, addition, :reopened)
}

// The price removes the final cost.
export mutation set_final_cost(
  edit db: State,
  edit tx: Tx,
  production_id: Text,
  seen: Seen<ShownAddition>,
  amount: Amount,
) {
  var addition = as_seen(db, access.manager(db, tx, production_id), seen)
  was = addition.cost()
  addition.set_cost(amount)
  if amount == was { return }
  db.save_addition(edit tx, production_id, seen.value.id, addition, event.costing_of(addition, was))
}

fn as_seen(db: State, manager: Viewer, seen: Seen<ShownAddition>) -> Addition {
  addition = manager.addition(db, seen.value.id)
  seen.check_unchanged(ShownAddition(db, seen.value.id, addition))
  addition
}
