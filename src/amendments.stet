// The manager's side of changing a production's terms: asking for consent, and putting a change
// into effect. consents.stet has the representatives' side, possible_terms.stet refuses what no
// consent would allow, and refitting.stet puts the additions to the new partners.
import calls { Edit, Seen }
import server/backend { Tx }
import ./access
import ./access { Viewer }
import ./answer_mail
import ./change { Change }
import ./consent_mail
import ./consents
import ./event { Amendment, AskedChange }
import ./fair_terms
import ./possible_terms { check_possible }
import ./refitting { refit }
import ./state { Production, State }
import ./terms { Terms }
import ./warnings

// Returns the terms that are in force afterward, which are the old ones if the new ones have to
// wait. `change` is the form's edit, as in `additions.revise`, and requests carry it under that
// name. In this file, a Change that waits for consent is always `waiting`.
export mutation save(edit db: State, edit tx: Tx, id: Text, change: Edit<Terms>) -> Terms {
  manager = access.manager(db, tx, id)
  was = copy manager.production.terms
  terms = change.over(was)
  if terms == was { return terms }

  is_immediate = needs_nobody(db, manager, terms)
  if db.changes.has(id) { db.end_change(edit tx, id, :replaced_change) }
  if is_immediate {
    adopt(edit db, edit tx, manager, terms, [])
    return terms
  }

  waiting = ask_for(db, edit tx, manager, terms)
  db.save_change(edit tx, id, waiting, :asked_for_change(AskedChange { was, now: terms }))
  was
}

export mutation put_into_effect(edit db: State, edit tx: Tx, id: Text, seen: Seen<Text>) {
  manager = access.manager(db, tx, id)
  waiting = consents.as_seen(db, manager, seen)
  silent = check_consent(db, manager, waiting, tx.now)
  db.changes.remove(id)
  adopt(edit db, edit tx, manager, waiting.terms, silent)
}

export mutation cancel(edit db: State, edit tx: Tx, id: Text, seen: Seen<Text>) {
  _ = consents.as_seen(db, access.manager(db, tx, id), seen)
  db.end_change(edit tx, id, :canceled_change)
}

// Gives the change that has to wait, and mails those who have a say in it.
fn ask_for(db: State, edit tx: Tx, manager: Viewer, terms: Terms) -> Change {
  claim tx.user_id == old tx.user_id and tx.now == old tx.now  // for the rules' proofs
  claim if succeeds { result.asked_at == tx.now and result.accepted_by.is_empty() }

  // Nobody who could be warned is left to have their 30 days run from the asking.
  claim if succeeds and fair_terms.is_under_way(db, manager.production_id()) {
    fair_terms.lists_those_to_warn(db, manager.production.terms, none, result)
  }

  check_possible(db, manager, manager.additions(db), terms)
  (id, asked) = (manager.production_id(), manager.asked_about(db, terms))
  first_asked = asked.filter_map(partner => partner.representative)
  waiting = Change { id: tx.new_id(), terms, asked_at: tx.now, accepted_by: [], first_asked }
  if waiting.only_reseats(manager.production.terms) {
    warnings.queue(edit tx, id, waiting.id, first_asked)
  } else {
    consent_mail.queue(db, edit tx, id, asked, waiting.id)
  }

  waiting
}

// Refuses a change that lacks consent, and gives the companies whose silence has passed it.
fn check_consent(db: State, manager: Viewer, waiting: Change, now: Moment) -> List<Text> {
  proved require identical(db.change_at(manager.production_id()), some(waiting))
  claim if succeeds {
    db.may_adopt(manager.production_id(), manager.production.terms, waiting.terms, now)
  }

  asked = manager.asked_about(db, waiting.terms)
  if waiting.obstacle(db, manager.production.terms, asked, now) is some(reason) {
    fail calls.invalid(reason)
  }

  waiting.unanswered(asked).map(partner => Text(partner.name))
}

fn needs_nobody(db: State, manager: Viewer, terms: Terms) -> Bool {
  claim every time: Moment {
    if result {
      db.may_adopt(manager.production_id(), manager.production.terms, terms, time)
    }
  }

  manager.asked_about(db, terms).is_empty()
}

fn adopt(edit db: State, edit tx: Tx, manager: Viewer, terms: Terms, take silent: List<Text>) {
  id = manager.production_id()
  (asked, cleared) = refit(edit db, manager, terms, tx.now)
  for (addition_id, it) in asked {
    answer_mail.queue(db, edit tx, id, terms, addition_id, it.ballot)
  }

  amendment = Amendment { was: manager.production.terms, now: terms, cleared, silent }
  db.save_production(edit tx, id, Production { ..manager.production, terms }, :amended(amendment))
}
