// What each company has committed to pay.
import fields
import server/backend { User }
import ../share/money { Cents }
import ./access
import ./access { Viewer }
import ./addition { Addition }
import ./division
import ./fair_totals
import ./fair_totals { are_fair, are_own_shares, charge, is_sound }
import ./state { State }
import ./terms { Partner, Terms }

// The amounts are in cents. `forecast` is what the open additions would add if they were approved
// as they stand, and isn't part of the total.
pub data Commitment {
  key partner_id: Int,
  company: Text,
  weight: Int,
  base: Cents,
  approved: Int,
  total: Int,
  forecast: Int,
}

pub Commitment is fields.Fields

export query list(user: User, db: State, production_id: Text) -> List<Commitment> {
  claim if succeeds and db.is_valid() and db.is_paid_for() {
    db.production_at(production_id) is some(production) and any saved: List<(Text, Addition)> {
      db.has_just(production_id, saved)
        and are_fair(result, production.terms, saved.map(it => it.1))
    }
  }

  viewer = access.viewer(db, user, production_id)
  saved = viewer.additions(db)
  additions = saved.map(it => it.1)
  prove if db.is_valid() and db.is_paid_for() {
    every addition in additions { is_sound(addition, viewer.production.terms) }
  }

  add_up(viewer.production.terms, additions)
}

// The same, for code that already has a viewer.
pub fn seen_by(db: State, viewer: Viewer) -> List<Commitment> {
  add_up(viewer.production.terms, viewer.additions(db).map(it => it.1))
}

pub fn add_up(terms: Terms, additions: [Addition]) -> List<Commitment> {
  // The shares of the base budget add up to exactly the budget.
  claim result.sum(commitment => commitment.base) == terms.budget.cents
  claim are_own_shares(result, terms, additions)
  claim if every addition in additions { is_sound(addition, terms) } {
    are_fair(result, terms, additions)
  }

  bases = division.split(terms.budget.cents, terms.partners.map(partner => partner.percent.units))
  commitments =
    List.filled_by(terms.partners.size, i => Commitment(terms.partners[i], bases[i], additions))
  prove identical(commitments.map(it => it.base), bases)
  prove are_own_shares(commitments, terms, additions)
  proof fair_totals.own_shares_are_fair(commitments, terms, additions)
  commitments
}

fn Commitment.new(partner: Partner, base: Cents, additions: [Addition]) -> Commitment {
  claim result.partner_id == partner.id and result.company == partner.name and result.base == base
  claim result.approved == additions.sum(addition => charge(addition, partner.id))
  claim result.total == base + result.approved

  approved = additions.filter(it => it.status is :approved(_)).sum(it => it.share_of(partner.id))
  Commitment {
    partner_id: partner.id,
    company: partner.name,
    weight: partner.percent.units,
    base,
    approved,
    total: base + approved,
    forecast: additions.filter(it => it.status is :open).sum(it => it.share_of(partner.id)),
  }
}
