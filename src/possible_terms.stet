// Refusing terms that nobody's consent would allow. The currency can be fixed, and three things
// keep a company from leaving, which it does if the new terms lack its id and name (terms.stet).
import calls
import ./access { Viewer }
import ./addition { Addition }
import ./fair_additions
import ./fair_payments
import ./fair_terms
import ./state { Production, State }
import ./terms { Terms }

// The manager is told of the first obstacle, in this order.
pub fn check_possible(db: State, manager: Viewer, additions: [(Text, Addition)], terms: Terms) {
  claim if succeeds { keep_their_payers(additions, terms) }
  claim if succeeds { keep_their_performers(manager.production, terms) }

  check_currency(db, manager, additions, terms)
  check_leavers_are_settled(db, manager, terms)
  check_performers_stay(manager.production, terms)
  for (_, addition) in additions { check_payers_stay(addition, terms) }
}

fn check_currency(db: State, manager: Viewer, additions: [(Text, Addition)], terms: Terms) {
  if terms.currency == manager.production.terms.currency { return }
  if not additions.is_empty() {
    fail calls.invalid("The currency can't change once an addition has been proposed.")
  }

  if manager.has_entries(db) {
    fail calls.invalid(
      "The currency can't change while a payment or a refund counts, or is waiting."
    )
  }
}

fn check_leavers_are_settled(db: State, manager: Viewer, terms: Terms) {
  // A company that leaves has paid nothing on balance.
  claim if succeeds {
    every partner in manager.production.terms.partners {
      fair_payments.is_partner(terms, partner.company())
        or db.has_paid(manager.production_id(), partner.company(), 0)
    }
  }

  for partner in manager.production.terms.partners {
    if terms.has_company(partner.id, partner.name) { continue }
    if manager.waiting_for(db, partner.company()) > 0 {
      fail calls.invalid("{partner.name} has an entry waiting, so it can't be removed or renamed.")
    }

    if manager.paid_by(db, partner.company()) != 0 {
      fail calls.invalid(
        "{partner.name} has paid something, so it can't be removed or renamed until that's refunded."
      )
    }
  }
}

fn check_performers_stay(production: Production, terms: Terms) {
  claim if succeeds { keep_their_performers(production, terms) }

  for partner in production.terms.partners {
    has_turn = production.turns.any(turn => turn.partner_id == partner.id)
    if has_turn and not terms.has_company(partner.id, partner.name) {
      fail calls.invalid(
        "{partner.name} has a turn, so it can't be removed, renamed or typed over unless you remove that."
      )
    }
  }
}

fn check_payers_stay(addition: Addition, terms: Terms) {
  claim if succeeds and addition.status is :approved(_) {
    fair_additions.fits_partners(addition, terms.partners)
  }

  :approved(division) = addition.status else return
  if division.shares.size != addition.stakes.size { panic("every stake has a share") }
  for i, stake in addition.stakes {
    if division.shares[i] > 0 and not terms.has_company(stake.partner_id, stake.company) {
      fail calls.invalid(
        "{stake.company} pays for “{addition.proposal.title}”, so it can't be removed or renamed unless you reopen that."
      )
    }
  }
}

// ## What the claims mean

pub spec fn keep_their_payers(additions: [(Text, Addition)], terms: Terms) -> Bool {
  every pair in additions {
    if pair.1.status is :approved(_) { fair_additions.fits_partners(pair.1, terms.partners) }
  }
}

pub spec fn keep_their_performers(production: Production, terms: Terms) -> Bool {
  opaque

  fair_terms.keeps_turns(production, Production { ..production, terms })
}
