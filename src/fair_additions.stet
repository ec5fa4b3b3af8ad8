// What makes a change to an addition fair, for rules.stet. Each of these compares a row as it `was`
// with the row as it is `now`. None calls the code that makes the change, so that one slip can't be
// in both. The exceptions are `divide` and `split`, which are proved against fair_division.stet.
import email { Email }
import ../share/money { Cents }
import ./addition { Addition, Stake }
import ./division { Offer, Weight, divide, split }
import ./fair_terms
import ./state { Production }
import ./terms { Partner }

pub fn changes_only_answers(was: Addition?, now: Addition?) -> Bool {
  (some(earlier), some(later)) = (was, now) else return false
  earlier.proposal == later.proposal
    and earlier.status == later.status
    and earlier.ballot == later.ballot
    and earlier.final_cost == later.final_cost
    and earlier.cost_changes == later.cost_changes
    and earlier.stakes.size == later.stakes.size
}

// Either the manager has asked everyone afresh, or all that's new is the user's own answer.
pub fn respects_answers(
  was: Addition?,
  now: Addition?,
  production: Production?,
  user_id: Str,
  address: Email?,
) -> Bool {
  (some(later), some(Production { manager_id, terms, .. })) = (now, production) else return false
  if manager_id == user_id and has_no_answers(later) { return true }
  earlier = was else return false
  earlier.stakes.size == later.stakes.size and every i in 0..later.stakes.size {
    earlier.stakes[i] == later.stakes[i]
      or (later.stakes[i] == Stake { ..earlier.stakes[i], answer: later.stakes[i].answer }
        and later.stakes[i].answer?.user_id == user_id
        and fair_terms.represents(terms, address, later.stakes[i].partner_id))
  }
}

// The manager chooses the representatives. If a new one could take back a decline, so could they.
pub fn keeps_declines(was: Addition?, now: Addition?, user_id: Str) -> Bool {
  (some(earlier), some(later)) = (was, now) else return true
  has_no_answers(later) or every i, stake in earlier.stakes {
    stake.answer?.reply.choice is not some(:decline)
      or stake.answer?.user_id == user_id
      or later.stakes.get(i) == stake
  }
}

pub fn clears_old_answers(was: Addition?, now: Addition?) -> Bool {
  (some(earlier), some(later)) = (was, now) else return true
  has_no_answers(later)
    or (earlier.proposal.price == later.proposal.price
      and earlier.proposal.title == later.proposal.title
      and earlier.proposal.details == later.proposal.details)
}

// The companies have 72 hours from now, or else they're asked nothing new and lose no time. With
// `waits_for_answers`, none is passed over less than 72 hours after it was asked.
pub fn gives_notice(was: Addition?, now: Addition?, time: Moment) -> Bool {
  later = now else return true
  time + 72h <= later.proposal.deadline
    or (was is some(earlier)
      and earlier.proposal.deadline <= later.proposal.deadline
      and asks_nothing_new(earlier, later))
}

// Nobody can answer an addition that isn't open, so reopening one asks afresh.
fn asks_nothing_new(earlier: Addition, later: Addition) -> Bool {
  (earlier.status is :open or earlier.status == later.status)
    and earlier.proposal.price == later.proposal.price
    and earlier.proposal.title == later.proposal.title
    and earlier.proposal.details == later.proposal.details
    and earlier.stakes.size == later.stakes.size
    and every i, stake in earlier.stakes {
      stake.partner_id == later.stakes[i].partner_id
        and stake.company == later.stakes[i].company
        and stake.percent == later.stakes[i].percent
        and (stake.answer is none or later.stakes[i].answer is not none)
    }
}

// ## Approvals

// What each company pays for this addition, or none if it isn't an approved one.
fn charges(addition: Addition?) -> List<Cents>? {
  if addition?.status is some(:approved(division)) { division.shares } else { none }
}

pub fn only_backers_pay(now: Addition?) -> Bool {
  (some(later), some(shares)) = (now, charges(now)) else return true
  shares.size == later.stakes.size and every i in 0..shares.size {
    shares[i] == 0
      or (later.stakes[i].answer?.reply.choice is some(:back(limit)) and shares[i] <= limit.cents)
  }
}

pub fn is_paid_in_full(now: Addition?) -> Bool {
  (some(later), some(shares)) = (now, charges(now)) else return true
  shares.sum() == later.proposal.price.cents
}

pub fn follows_percentages(now: Addition?) -> Bool {
  claim if now?.status is not some(:approved(_)) or is_divided(now) { result }

  some(Addition { proposal, stakes, status: :approved(agreed), .. }) = now else return true
  agreed == divide(proposal.price.cents, offers_in(stakes))
}

// The same for proofs, which can then pass it along without going through the division.
pub spec fn is_divided(now: Addition?) -> Bool {
  opaque

  some(Addition { proposal, stakes, status: :approved(agreed), .. }) = now else return true
  identical(agreed, divide(proposal.price.cents, offers_in(stakes)))
}

// Each company's own percentage, with its own limit if it's a backer.
pub fn offers_in(stakes: [Stake]) -> List<Offer> {
  stakes.map(stake => Offer {
    weight: stake.percent.units,
    limit: match stake.answer?.reply.choice {
      some(:back(limit)) => limit.cents
      some(:decline) | none => none
    },
  })
}

pub fn waits_for_answers(now: Addition?, time: Moment) -> Bool {
  (some(later), some(_)) = (now, charges(now)) else return true
  later.proposal.deadline <= time or later.stakes.all(stake => stake.answer is not none)
}

pub fn keeps_approval(was: Addition?, now: Addition?) -> Bool {
  if charges(was) is none or changes_only_cost(was, now) { return true }
  now is some(later) and later.status is :open and has_no_answers(later)
}

// A withdrawn addition isn't put to new partners or percentages, so its stakes may be out of date.
pub fn keeps_withdrawal(was: Addition?, now: Addition?) -> Bool {
  if was?.status is not some(:withdrawn) or was == now { return true }
  now is some(later) and later.status is :open and has_no_answers(later)
}

// ## Final costs

// It was approved already, and is the same but for its final cost.
pub fn changes_only_cost(was: Addition?, now: Addition?) -> Bool {
  (some(earlier), some(later)) = (was, now) else return false
  earlier.status is :approved(_)
    and earlier.status == later.status
    and earlier.proposal == later.proposal
    and earlier.stakes == later.stakes
    and earlier.ballot == later.ballot
}

// With `only_backers_pay`, this keeps a final cost's shares within the limits too.
pub fn final_cost_fits(now: Addition?) -> Bool {
  claim if now?.final_cost is none or has_fair_cost(now) { result }

  some(Addition { final_cost: some(cost), .. }) = now else return true
  approved = charges(now) else return false
  cost.shares.sum() == cost.amount.cents
    and cost.shares.size == approved.size
    and every i in 0..approved.size { cost.shares[i] <= approved[i] }
}

pub fn final_cost_follows_percentages(now: Addition?) -> Bool {
  claim if now?.final_cost is none or has_fair_cost(now) { result }

  some(Addition { stakes, final_cost: some(cost), .. }) = now else return true
  weights = payers_weights(stakes, charges(now) else return false)
  weights.sum() > 0 and cost.shares == split(cost.amount.cents, weights)
}

// Those two for proofs, which can then pass them along without going through the division.
pub spec fn has_fair_cost(now: Addition?) -> Bool {
  opaque

  some(Addition { stakes, status, final_cost: some(cost), .. }) = now else return true
  :approved(agreed) = status else return false
  weights = payers_weights(stakes, agreed.shares)
  weights.sum() > 0
    and identical(cost.shares, split(cost.amount.cents, weights))
    and cost.shares.sum() == cost.amount.cents
    and cost.shares.size == agreed.shares.size
    and every i, share in cost.shares { share <= agreed.shares[i] }
}

// Each company's percentage at the approval if it was charged then, and otherwise zero.
pub fn payers_weights(stakes: [Stake], approved: [Cents]) -> List<Weight> {
  List.filled_by(stakes.size, i => match approved.get(i) {
    some(0) | none => 0
    some(_) => stakes[i].percent.units
  })
}

// ## Terms

// An open addition is put to today's partners, and whoever pays for an approved one is still among
// them. Otherwise a share would be missing from the companies' totals.
pub fn fits_terms(addition: Addition?, production: Production?) -> Bool {
  (some(saved), some(Production { terms, .. })) = (addition, production) else return false
  fits_partners(saved, terms.partners)
}

pub fn fits_partners(addition: Addition, partners: [Partner]) -> Bool {
  claim never panics

  stakes = addition.stakes
  match addition.status {
    :open => stakes.size == partners.size and every i, partner in partners {
      stakes[i].partner_id == partner.id
        and stakes[i].company == partner.name
        and stakes[i].percent == partner.percent
    }
    :approved(division) => stakes.size == division.shares.size and every i in 0..stakes.size {
      division.shares[i] == 0
        or partners.any(it => it.id == stakes[i].partner_id and it.name == stakes[i].company)
    }
    :withdrawn => true
  }
}

// ## Helpers

fn has_no_answers(addition: Addition) -> Bool { addition.stakes.all(stake => stake.answer is none) }
