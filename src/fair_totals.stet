// What it means for the companies' totals to be right, for the claims in commitments.stet and
// consents.stet. This calls none of the code that adds them up, so that one slip can't be in both.
part fair_totals_proofs

import ../share/money { Cents }
import ./addition { Addition, Stake }
import ./commitments { Commitment }
import ./consents { BaseShare }
import ./fair_additions
import ./fair_division { has_fair_odd_cents, is_split }
import ./terms { Terms }

pub spec fn are_fair(totals: [Commitment], terms: Terms, additions: [Addition]) -> Bool {
  opaque

  are_own_shares(totals, terms, additions)
    and cover_the_cost(totals, terms, additions)
    and are_within_limits(totals, additions)
}

// Each partner's total is its percentage of the base budget, plus its own shares of the approved
// additions.
pub spec fn are_own_shares(totals: [Commitment], terms: Terms, additions: [Addition]) -> Bool {
  (bases, weights) = (totals.map(it => it.base), terms.partners.map(it => it.percent.units))
  totals.size == terms.partners.size
    and is_split(bases, terms.budget.cents, weights)
    and has_fair_odd_cents(bases, terms.budget.cents, weights)
    and every i, partner in terms.partners {
      totals[i].partner_id == partner.id
        and totals[i].company == partner.name
        and totals[i].approved == additions.sum(addition => charge(addition, partner.id))
        and totals[i].total == totals[i].base + totals[i].approved
    }
}

// No cent is lost, and none is charged twice.
spec fn cover_the_cost(totals: [Commitment], terms: Terms, additions: [Addition]) -> Bool {
  totals.sum(it => it.total) == terms.budget.cents + additions.sum(it => approved_cost(it))
}

// On top of the base budget, no company owes more than it offered for the approved additions.
spec fn are_within_limits(totals: [Commitment], additions: [Addition]) -> Bool {
  every it in totals {
    it.base <= it.total <= it.base + additions.sum(addition => offer(addition, it.partner_id))
  }
}

// What the totals depend on. valid.stet says that it's true of every saved addition.
pub spec fn is_sound(addition: Addition, terms: Terms) -> Bool {
  is_paid_by_backers(addition) and fair_additions.fits_partners(addition, terms.partners)
}

// If it's approved, it's paid in full, by backers who are within their limits. So is any final
// cost.
pub spec fn is_paid_by_backers(addition: Addition) -> Bool {
  opaque

  :approved(division) = addition.status else return true
  division.shares.size == addition.stakes.size
    and division.shares.sum() == addition.proposal.price.cents
    and every i, stake in addition.stakes { division.shares[i] <= limit_of(stake) }
    and if addition.final_cost is some(cost) {
      cost.shares.size == division.shares.size
        and cost.shares.sum() == cost.amount.cents
        and every i, share in cost.shares { share <= division.shares[i] }
    }
}

// The table for a change of terms has one row for each company's name, with that company's own base
// share under the old terms and under the new.
pub spec fn are_base_shares(rows: [BaseShare], was: Terms, now: Terms) -> Bool {
  opaque

  rows.all_distinct(row => row.company)
    and every row in rows { row.before is not none or row.after is not none }
    and is_column(rows.map(row => (row.company, row.before)), was)
    and is_column(rows.map(row => (row.company, row.after)), now)
}

// Each partner's name has its base share, as its total would, and no other name has one.
spec fn is_column(cells: [(Text, Cents?)], terms: Terms) -> Bool {
  any totals: List<Commitment> {
    are_own_shares(totals, terms, [])
      and every it in totals { cells.has((it.company, some(it.base))) }
      and every cell in cells {
        cell.1 is none or any it in totals { it.company == cell.0 }
      }
  }
}

// ## Helpers

// What an addition adds to a company's total, which is nothing unless it's approved.
pub spec fn charge(addition: Addition, partner_id: Int) -> Int {
  range_list(0, addition.stakes.size).sum(i => charge_at(addition, i, partner_id))
}

pub spec fn charge_at(addition: Addition, position: Int, partner_id: Int) -> Int {
  is_own = addition.stakes.get(position)?.partner_id == partner_id
  if is_own { shares_in_force(addition).get(position) else 0 } else { 0 }
}

// A final cost's shares take the place of the approved ones.
spec fn shares_in_force(addition: Addition) -> [Cents] {
  :approved(division) = addition.status else return []
  if addition.final_cost is some(cost) { cost.shares } else { division.shares }
}

// The most that a company said it would pay for an approved addition.
spec fn offer(addition: Addition, partner_id: Int) -> Int {
  if addition.status is not :approved(_) { return 0 }
  addition.stakes.sum(stake => if stake.partner_id == partner_id { limit_of(stake) } else { 0 })
}

spec fn limit_of(stake: Stake) -> Int {
  if stake.answer?.reply.choice is some(:back(limit)) { limit.cents } else { 0 }
}

// An approved addition's final cost, or its price if it has none.
spec fn approved_cost(addition: Addition) -> Int {
  if addition.status is not :approved(_) { return 0 }
  if addition.final_cost is some(cost) { cost.amount.cents } else { addition.proposal.price.cents }
}
