// What makes a change to a production's terms fair, for rules.stet. As in fair_additions.stet, none
// of these calls the code that makes the change. `waiting` is the change that was waiting for
// consent.
import email { Email }
import ./change { Change }
import ./state { Production, State }
import ./terms { Terms }

// The terms need consent once an addition has been proposed, or an entry counts.
pub fn is_under_way(db: State, production_id: Str) -> Bool {
  db.additions.count_under(production_id) > 0 or db.counted_entries.count_under(production_id) > 0
}

// Each representative keeps their place, or agreed to these terms, or has had 30 days to refuse.
pub fn keeps_places(db: State, was: Terms, now: Terms, waiting: Change?, time: Moment) -> Bool {
  was.partners.all(partner => {
    address = partner.representative else return true
    not db.has_account(address)
      or represents(now, address, partner.id)
      or has_accepted(address, now, waiting)
      or passes_by_silence(db, address, was, now, waiting, time)
  })
}

// All that a base share depends on is as it was, or every representative agreed to these terms.
pub fn keeps_shares(db: State, was: Terms, now: Terms, waiting: Change?) -> Bool {
  has_same_shares(was, now) or was.partners.all(partner => {
    address = partner.representative else return true
    not db.has_account(address) or has_accepted(address, now, waiting)
  })
}

pub fn has_accepted(address: Email, terms: Terms, waiting: Change?) -> Bool {
  waiting is some(change) and change.terms == terms and change.accepted_by.has(address)
}

pub fn passes_by_silence(
  db: State,
  address: Email,
  was: Terms,
  now: Terms,
  waiting: Change?,
  time: Moment,
) -> Bool {
  waiting is some(change)
    and change.terms == now
    and has_had_30_days(db, change, address, time)
    and was.title == now.title
    and has_same_shares(was, now)
}

// They run from this person's warning, or from the asking if the change doesn't list them.
fn has_had_30_days(db: State, change: Change, address: Email, time: Moment) -> Bool {
  if change.first_asked.has(address) {
    db.warned_at(change.id, address) is some(sent) and sent + 24h * 30 <= time
  } else {
    change.asked_at + 24h * 30 <= time
  }
}

// The order counts, since it decides who gets an odd cent.
pub fn has_same_shares(was: Terms, now: Terms) -> Bool {
  was.budget == now.budget
    and was.currency == now.currency
    and was.partners.size == now.partners.size
    and every i, partner in was.partners {
      now.partners[i].id == partner.id
        and now.partners[i].name == partner.name
        and now.partners[i].percent == partner.percent
    }
}

// Each turn that stays belongs to a company of the same name as before.
pub fn keeps_turns(was: Production?, now: Production?) -> Bool {
  (some(earlier), some(later)) = (was, now) else return true
  earlier.terms == later.terms or later.turns.all(turn => {
    not earlier.turns.has(turn) or keeps_name(earlier.terms, later.terms, turn.partner_id)
  })
}

pub fn keeps_name(was: Terms, now: Terms, partner_id: Int) -> Bool {
  was.partners.all(partner => {
    partner.id != partner_id
      or now.partners.any(it => it.id == partner_id and it.name == partner.name)
  })
}

// ## The change that's waiting

// The manager asks for a change, which nobody has accepted yet. After that, all that can be added
// is the user's own acceptance.
pub fn respects_acceptances(
  was: Change?,
  now: Change?,
  is_manager: Bool,
  address: Email?,
  time: Moment,
) -> Bool {
  later = now else return true
  if is_manager and later.asked_at == time and later.accepted_by.is_empty() { return true }
  earlier = was else return false
  earlier.id == later.id
    and earlier.terms == later.terms
    and earlier.asked_at == later.asked_at
    and later.accepted_by.all(it => earlier.accepted_by.has(it) or it == address)
}

// A new change lists everyone with an account whom it would replace, and that list then stays.
pub fn lists_those_to_warn(db: State, terms: Terms?, was: Change?, now: Change?) -> Bool {
  later = now else return true
  if was is some(earlier) and earlier.id == later.id {
    return earlier.first_asked == later.first_asked
  }

  terms is some(in_force) and in_force.partners.all(partner => {
    address = partner.representative else return true
    not db.has_account(address)
      or represents(later.terms, address, partner.id)
      or later.first_asked.has(address)
  })
}

pub fn represents(terms: Terms, address: Email?, partner_id: Int) -> Bool {
  address is not none
    and terms.partners.any(
      partner => partner.id == partner_id and partner.representative == address
    )
}
