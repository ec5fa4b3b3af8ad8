// Proposing additions, and reading them.
import calls
import server/backend { Tx, User }
import ./access
import ./addition { Addition, Proposal }
import ./shown { ShownAddition }
import ./state { State }

// The oldest comes first.
export query list(user: User, db: State, production_id: Text) -> List<ShownAddition> {
  viewer = access.viewer(db, user, production_id)
  viewer.additions(db).map(((id, addition)) => ShownAddition(db, id, addition))
}

export query one(user: User, db: State, production_id: Text, id: Text) -> ShownAddition {
  ShownAddition(db, id, access.viewer(db, user, production_id).addition(db, id))
}

// Returns the new addition's id.
export mutation propose(
  edit db: State,
  edit tx: Tx,
  production_id: Text,
  proposal: Proposal,
) -> Text {
  manager = access.manager(db, tx, production_id)
  check_deadline(proposal.deadline, tx.now)
  id = tx.new_id()
  db.put_addition(production_id, id, Addition(proposal, manager.production.terms))
  id
}

fn check_deadline(deadline: Moment, now: Moment) {
  if deadline <= now {
    fail calls.invalid("That time has already passed. Choose a later one.", field: "deadline")
  }
}
