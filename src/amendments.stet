// The manager's side of changing a production's terms. consents.stet has the representatives'.
import calls { Edit, Seen }
import server/backend { Tx }
import ./access
import ./access { Viewer }
import ./addition { Addition }
import ./answer_mail
import ./change { Change }
import ./consent_mail
import ./consents
import ./event { Amendment, AskedChange, Subject }
import ./fair
import ./fair_payments
import ./fair_terms
import ./state { Production, State }
import ./terms { Terms }
import ./warnings

// Returns the terms that are in force afterward, which are the old ones if the change has to wait.
export mutation save(edit db: State, edit tx: Tx, id: Text, change: Edit<Terms>) -> Terms {
  manager = access.manager(db, tx, id)
  was = copy manager.production.terms
  terms = change.over(was)
  if terms == was { return terms }

  is_immediate = needs_nobody(db, manager, terms)
  if db.changes.has(id) { db.end_change(edit tx, id, :replaced_change) }
  if is_immediate {
    adopt(edit db, edit tx, manager, terms, [])
    return terms
  }

  waiting = ask_for(db, edit tx, manager, terms)
  db.save_change(edit tx, id, waiting, :asked_for_change(AskedChange { was, now: terms }))
  was
}

export mutation put_into_effect(edit db: State, edit tx: Tx, id: Text, seen: Seen<Text>) {
  manager = access.manager(db, tx, id)
  change = consents.as_seen(db, manager, seen)
  silent = check_consent(db, manager, change, tx.now)
  db.changes.remove(id)
  adopt(edit db, edit tx, manager, change.terms, silent)
}

export mutation cancel(edit db: State, edit tx: Tx, id: Text, seen: Seen<Text>) {
  _ = consents.as_seen(db, access.manager(db, tx, id), seen)
  db.end_change(edit tx, id, :canceled_change)
}

// Gives the change that has to wait, and mails those who have a say in it.
fn ask_for(db: State, edit tx: Tx, manager: Viewer, terms: Terms) -> Change {
  claim tx.user_id == old tx.user_id and tx.now == old tx.now  // for the rules' proofs
  claim if succeeds { result.asked_at == tx.now and result.accepted_by.is_empty() }

  // Nobody who could be warned is left to have their 30 days run from the asking.
  claim if succeeds and fair_terms.is_under_way(db, manager.production_id()) {
    fair_terms.lists_those_to_warn(db, manager.production.terms, none, result)
  }

  check_possible(db, manager, manager.additions(db), terms)
  (id, asked) = (manager.production_id(), manager.asked_about(db, terms))
  first_asked = asked.filter_map(partner => partner.representative)
  waiting = Change { id: tx.new_id(), terms, asked_at: tx.now, accepted_by: [], first_asked }
  if waiting.only_reseats(manager.production.terms) {
    warnings.queue(edit tx, id, waiting.id, first_asked)
  } else {
    consent_mail.queue(db, edit tx, id, asked, waiting.id)
  }

  waiting
}

// Refuses a change that lacks consent, and gives the companies whose silence has passed it.
fn check_consent(db: State, manager: Viewer, change: Change, now: Moment) -> List<Text> {
  proved require identical(db.change_at(manager.production_id()), some(change))
  claim if succeeds {
    db.may_adopt(manager.production_id(), manager.production.terms, change.terms, now)
  }

  asked = manager.asked_about(db, change.terms)
  if change.obstacle(db, manager.production.terms, asked, now) is some(reason) {
    fail calls.invalid(reason)
  }

  change.unanswered(asked).map(partner => Text(partner.name))
}

fn needs_nobody(db: State, manager: Viewer, terms: Terms) -> Bool {
  claim every time: Moment {
    if result {
      db.may_adopt(manager.production_id(), manager.production.terms, terms, time)
    }
  }

  manager.asked_about(db, terms).is_empty()
}

fn adopt(edit db: State, edit tx: Tx, manager: Viewer, terms: Terms, take silent: List<Text>) {
  id = manager.production_id()
  (asked, cleared) = refit(edit db, manager, terms, tx.now)
  for (addition_id, it) in asked {
    answer_mail.queue(db, edit tx, id, terms, addition_id, it.ballot)
  }

  amendment = Amendment { was: manager.production.terms, now: terms, cleared, silent }
  db.save_production(edit tx, id, Production { ..manager.production, terms }, :amended(amendment))
}

// Saves the additions that have to be put to these partners afresh. It gives those, and then the
// ones among them that had answers.
fn refit(
  edit db: State,
  manager: Viewer,
  terms: Terms,
  now: Moment,
) -> (List<(Text, Addition)>, List<Subject>) {
  claim if succeeds {
    db.has_only_asked_again(old db, manager.production_id(), now)
  }

  // Each addition then fits the new partners, so the state is valid once they're saved.
  claim if succeeds and (old db).is_valid() { db.would_fit(manager.production_id(), terms) }
  claim if succeeds { keep_their_performers(manager.production, terms) }

  (id, additions) = (manager.production_id(), manager.additions(db))
  check_possible(db, manager, additions, terms)
  asked = put_to_partners(additions, terms, now)
  db.save_asked_again(id, asked, now)
  prove every addition_id: Text {
    if db.addition_at((id, addition_id)) is some(addition) {
      fair.fits_partners(addition, terms.partners)
    }
  }

  cleared = had_answers(asked, additions)
  (asked, cleared)
}

// Refuses terms that nobody's consent would allow.
fn check_possible(db: State, manager: Viewer, additions: [(Text, Addition)], terms: Terms) {
  claim if succeeds { keep_their_payers(additions, terms) }
  claim if succeeds { keep_their_performers(manager.production, terms) }

  production = manager.production
  if terms.currency != production.terms.currency and not additions.is_empty() {
    fail calls.invalid("The currency can't change once an addition has been proposed.")
  }

  check_entries_allow(db, manager, terms)
  check_performers_stay(production, terms)
  for (_, addition) in additions { check_payers_stay(addition, terms) }
}

spec fn keep_their_payers(additions: [(Text, Addition)], terms: Terms) -> Bool {
  every pair in additions {
    if pair.1.status is :approved(_) { fair.fits_partners(pair.1, terms.partners) }
  }
}

// Gives the additions that have to be put to these partners afresh. The others fit them already.
fn put_to_partners(
  additions: [(Text, Addition)],
  terms: Terms,
  now: Moment,
) -> List<(Text, Addition)> {
  proved require keep_their_payers(additions, terms)
  claim every pair in result {
    pair.1.is_unanswered()
      and now + 72h <= pair.1.proposal.deadline
      and fair.fits_partners(pair.1, terms.partners)
      and any earlier in additions { earlier.0 == pair.0 and earlier.1.status is :open }
  }

  claim every earlier in additions {
    fair.fits_partners(earlier.1, terms.partners) or any pair in result { pair.0 == earlier.0 }
  }

  outdated = additions.filter(((_, it)) => it.status is :open and not it.was_put_to(terms))
  outdated.map(((id, it)) => (id, asked_again(it, terms, now)))
}

fn asked_again(take addition: Addition, terms: Terms, now: Moment) -> Addition {
  claim result.is_unanswered() and fair.fits_partners(result, terms.partners)
  claim now + 72h <= result.proposal.deadline

  var asked = addition
  asked.ask_again(terms)
  asked.allow_time_to_answer(now)
  asked
}

// The history leaves out the rest, or each change of the terms would save every open title again.
fn had_answers(asked: [(Text, Addition)], earlier: [(Text, Addition)]) -> List<Subject> {
  var answered = Set<Text>()
  for (id, addition) in earlier {
    if not addition.is_unanswered() { answered.add(id) }
  }

  asked
    .filter(((id, _)) => answered.has(id))
    .map(((id, it)) => Subject { id, title: it.proposal.title })
}

fn check_payers_stay(addition: Addition, terms: Terms) {
  claim if succeeds and addition.status is :approved(_) {
    fair.fits_partners(addition, terms.partners)
  }

  :approved(division) = addition.status else return
  if division.shares.size != addition.stakes.size { panic("every stake has a share") }
  for i, stake in addition.stakes {
    if division.shares[i] > 0 and not terms.partners.any(partner => stake.belongs_to(partner)) {
      fail calls.invalid(
        "{stake.company} pays for “{addition.proposal.title}”, so it can't be removed or renamed unless you reopen that."
      )
    }
  }
}

fn check_entries_allow(db: State, manager: Viewer, terms: Terms) {
  // A company that leaves, or gets a new name, has paid nothing on balance.
  claim if succeeds {
    every partner in manager.production.terms.partners {
      fair_payments.is_partner(terms, partner.company())
        or db.has_paid(manager.production_id(), partner.company(), 0)
    }
  }

  was = manager.production.terms
  if terms.currency != was.currency and manager.has_entries(db) {
    fail calls.invalid(
      "The currency can't change while a payment or a refund counts, or is waiting."
    )
  }

  for partner in was.partners {
    company = partner.company()
    if terms.partner_for(company) is not none { continue }
    if manager.waiting_for(db, company) > 0 {
      fail calls.invalid("{company.name} has an entry waiting, so it can't be removed or renamed.")
    }

    if manager.paid_by(db, company) != 0 {
      fail calls.invalid(
        "{company.name} has paid something, so it can't be removed or renamed until that's refunded."
      )
    }
  }
}

fn check_performers_stay(production: Production, terms: Terms) {
  claim if succeeds { keep_their_performers(production, terms) }

  for partner in production.terms.partners {
    has_turn = production.turns.any(turn => turn.partner_id == partner.id)
    if has_turn and terms.partner_for(partner.company()) is none {
      fail calls.invalid(
        "{partner.name} has a turn, so it can't be removed, renamed or typed over unless you remove that."
      )
    }
  }
}

spec fn keep_their_performers(production: Production, terms: Terms) -> Bool {
  opaque

  fair_terms.keeps_turns(production, Production { ..production, terms })
}
