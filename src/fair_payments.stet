// What makes a change to the entries fair, for rules.stet. As in fair_additions.stet, none of these
// calls the code that makes the change. `db` is the state before it.
import ./entry { CountedEntry, Entry, Transfer }
import ./state { Production, State }
import ./terms { Company, Terms }

// An entry starts to count on its receiver's word. It's one that they make, or one that was
// waiting.
pub fn counts_on_receivers_word(
  db: State,
  production: Production?,
  waiting: Entry?,
  now: CountedEntry?,
  user_id: Str,
) -> Bool {
  (some(saved), some(counted)) = (production, now) else return false
  transfer = counted.entry.transfer
  counted.confirmed_by == user_id
    and (counted.entry.made_by == user_id or waiting == counted.entry)
    and is_receiver(db, saved, transfer, user_id)
}

pub fn is_receiver(db: State, production: Production, transfer: Transfer, user_id: Str) -> Bool {
  match transfer.kind {
    :payment => production.manager_id == user_id and is_partner(production.terms, transfer.company)
    :refund => speaks_for(db, production, transfer.company, user_id)
  }
}

pub fn is_for(counted: CountedEntry?, partner_id: Int, name: Str) -> Bool {
  company = counted?.entry.transfer.company else return false
  company.id == partner_id and company.name == name
}

// One of its two sides makes a waiting entry, in their own name, or ends it. Nobody edits it.
pub fn respects_waiting(
  db: State,
  production: Production?,
  was: Entry?,
  now: Entry?,
  user_id: Str,
) -> Bool {
  saved = production else return false
  match (was, now) {
    (none, some(entry)) =>
      entry.made_by == user_id and is_a_side(db, saved, entry.transfer.company, user_id)
    (some(entry), none) => is_a_side(db, saved, entry.transfer.company, user_id)
    else => was == now
  }
}

// This goes by the totals alone, whichever entries moved them.
pub fn moves_paid_fairly(
  db: State,
  production: Production?,
  company: Company,
  was: Int,
  now: Int,
  user_id: Str,
) -> Bool {
  saved = production else return false
  (now <= was or saved.manager_id == user_id)
    and (now >= was or speaks_for(db, saved, company, user_id))
}

// What an entry adds to what its company has paid.
pub fn worth(counted: CountedEntry) -> Int {
  transfer = counted.entry.transfer
  if transfer.kind is :refund { -transfer.amount.cents } else { transfer.amount.cents }
}

// ## Helpers

pub fn is_partner(terms: Terms, company: Company) -> Bool {
  terms.partners.any(partner => partner.id == company.id and partner.name == company.name)
}

// The user is the company's representative, or is the manager and it has none with an account.
fn speaks_for(db: State, production: Production, company: Company, user_id: Str) -> Bool {
  production.terms.partners.any(partner => {
    if partner.id != company.id or partner.name != company.name { return false }
    if partner.representative is some(address) and db.has_account(address) {
      db.address_of(user_id) == address
    } else {
      production.manager_id == user_id
    }
  })
}

pub fn is_a_side(db: State, production: Production, company: Company, user_id: Str) -> Bool {
  production.manager_id == user_id
    or (db.address_of(user_id) is some(address) and production.terms.partners.any(partner => {
      partner.id == company.id
        and partner.name == company.name
        and partner.representative == address
    }))
}
