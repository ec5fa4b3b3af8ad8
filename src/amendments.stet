// Changing a production's terms after it has started.
import calls { Edit }
import server/backend { Tx }
import ./access
import ./addition { Addition }
import ./answer_mail
import ./event { Amendment, Subject }
import ./fair
import ./state { Production, State }
import ./terms { Terms }

export mutation save(edit db: State, edit tx: Tx, id: Text, change: Edit<Terms>) -> Terms {
  manager = access.manager(db, tx, id)
  was = copy manager.production.terms
  terms = change.over(was)
  if terms == was { return terms }

  additions = manager.additions(db)
  if terms.currency != was.currency and not additions.is_empty() {
    fail calls.invalid("The currency can't change once an addition has been proposed.")
  }

  check_performers_stay(manager.production, terms)
  asked = put_to_partners(additions, terms, tx.now)
  cleared = had_answers(asked, additions)
  db.save_asked_again(id, asked)

  // Each addition now fits the new partners, so the state is valid once they're saved.
  prove every addition_id: Text {
    if db.addition_at((id, addition_id)) is some(addition) {
      fair.fits_partners(addition, terms.partners)
    }
  }

  prove if (old db).is_valid() { db.would_fit(id, terms) }
  for (addition_id, it) in asked {
    answer_mail.queue(db, edit tx, id, terms, addition_id, it.ballot)
  }

  production = Production { ..manager.production, terms }
  db.save_production(edit tx, id, production, :amended(Amendment { was, now: terms, cleared }))
  terms
}

// Gives the additions that have to be put to these partners afresh. The others fit them already.
fn put_to_partners(
  additions: [(Text, Addition)],
  terms: Terms,
  now: Moment,
) -> List<(Text, Addition)> {
  claim if succeeds {
    every pair in result {
      pair.1.is_unanswered()
        and fair.fits_partners(pair.1, terms.partners)
        and any earlier in additions { earlier.0 == pair.0 and earlier.1.status is :open }
    }
  }

  claim if succeeds {
    every earlier in additions {
      fair.fits_partners(earlier.1, terms.partners) or any pair in result { pair.0 == earlier.0 }
    }
  }

  for (_, addition) in additions { check_payers_stay(addition, terms) }
  outdated = additions.filter(((_, it)) => it.status is :open and not it.was_put_to(terms))
  outdated.map(((id, it)) => (id, asked_again(it, terms, now)))
}

fn asked_again(take addition: Addition, terms: Terms, now: Moment) -> Addition {
  claim result.is_unanswered() and fair.fits_partners(result, terms.partners)

  var asked = addition
  asked.ask_again(terms)
  asked.allow_time_to_answer(now)
  asked
}

// The history leaves out the rest, or each change of the terms would save every open title again.
fn had_answers(asked: [(Text, Addition)], earlier: [(Text, Addition)]) -> List<Subject> {
  var answered = Set<Text>()
  for (id, addition) in earlier {
    if not addition.is_unanswered() { answered.add(id) }
  }

  asked
    .filter(((id, _)) => answered.has(id))
    .map(((id, it)) => Subject { id, title: it.proposal.title })
}

// A new name is refused too, since it would hand one company's bill to another.
fn check_payers_stay(addition: Addition, terms: Terms) {
  claim if succeeds and addition.status is :approved(_) {
    fair.fits_partners(addition, terms.partners)
  }

  :approved(division) = addition.status else return
  if division.shares.size != addition.stakes.size { panic("every stake has a share") }
  for i, stake in addition.stakes {
    if division.shares[i] > 0 and not terms.partners.any(partner => stake.belongs_to(partner)) {
      fail calls.invalid(
        "{stake.company} pays for “{addition.proposal.title}”, so it can't be removed or renamed unless you reopen that."
      )
    }
  }
}

fn check_performers_stay(production: Production, terms: Terms) {
  for partner in production.terms.partners {
    has_turn = production.turns.any(turn => turn.partner_id == partner.id)
    if has_turn and not terms.partners.any(it => it.id == partner.id) {
      fail calls.invalid("{partner.name} has a turn. Remove that before you remove the company.")
    }
  }
}
