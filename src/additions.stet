// Proposing additions, editing them and reading them.
import calls { Edit }
import server/backend { Tx, User }
import ../share/deadlines { is_fair_notice }
import ./access
import ./addition { Addition, Proposal }
import ./answer_mail
import ./event { Revision }
import ./quotas { Quota }
import ./shown { ShownAddition }
import ./state { State }

// The oldest comes first.
export query list(user: User, db: State, production_id: Text) -> List<ShownAddition> {
  viewer = access.viewer(db, user, production_id)
  viewer.additions(db).map(((id, addition)) => ShownAddition(db, id, addition))
}

export query one(user: User, db: State, production_id: Text, id: Text) -> ShownAddition {
  ShownAddition(db, id, access.viewer(db, user, production_id).addition(db, id))
}

// Returns the new addition's id.
export mutation propose(
  edit db: State,
  edit tx: Tx,
  production_id: Text,
  proposal: Proposal,
) -> Text {
  manager = access.manager(db, tx, production_id)
  Quota.additions.check_room(db.additions.count_under(production_id))
  check_deadline(proposal.deadline, tx.now, needs_notice: true)
  id = tx.new_id()
  addition = Addition(proposal, manager.production.terms)
  answer_mail.queue(db, edit tx, production_id, manager.production.terms, id, addition.ballot)
  db.save_addition(edit tx, production_id, id, addition, :proposed(proposal.price))
  id
}

export mutation revise(
  edit db: State,
  edit tx: Tx,
  production_id: Text,
  id: Text,
  change: Edit<Proposal>,
) -> Proposal {
  manager = access.manager(db, tx, production_id)
  var addition = manager.addition(db, id)
  addition.check_open()
  proposal = change.over(addition.proposal)
  if proposal == addition.proposal { return proposal }

  is_new_question = not proposal.asks_the_same_as(addition.proposal)
  is_sooner = proposal.deadline < addition.proposal.deadline
  check_deadline(proposal.deadline, tx.now, needs_notice: is_new_question or is_sooner)
  if is_new_question { addition.ask_again(manager.production.terms) }
  if is_new_question or is_sooner {
    answer_mail.queue(
      db,
      edit tx,
      production_id,
      manager.production.terms,
      id,
      addition.ballot,
      is_brought_forward: not is_new_question,
    )
  }

  revision = Revision { was: addition.proposal, now: proposal }
  addition.proposal = proposal
  db.save_addition(edit tx, production_id, id, addition, :revised(revision))
  proposal
}

fn check_deadline(deadline: Moment, now: Moment, needs_notice: Bool) {
  if deadline <= now {
    fail calls.invalid("That time has already passed. Choose a later one.", field: "deadline")
  }

  if needs_notice and not is_fair_notice(deadline, now) {
    fail calls.invalid(
      "The companies need at least 72 hours to answer. Choose a later deadline.",
      field: "deadline",
    )
  }
}
