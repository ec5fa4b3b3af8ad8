// What each company has paid, and what it still owes.
import fields
import server/backend { User }
import ./access
import ./access { Viewer }
import ./commitments
import ./commitments { Commitment }
import ./state { State }
import ./terms { Company }

// The amounts are in cents. `balance` is below zero for a company that's in credit.
pub data Balance { key partner_id: Int, company: Text, commitment: Int, paid: Int, balance: Int }

pub Balance is fields.Fields

export query list(user: User, db: State, production_id: Text) -> List<Balance> {
  viewer = access.viewer(db, user, production_id)
  work_out(db, viewer, commitments.list(user, db, production_id))
}

// `totals` has each partner's commitment, in order.
pub fn work_out(db: State, viewer: Viewer, totals: [Commitment]) -> List<Balance> {
  partners = viewer.production.terms.partners
  List.filled_by(partners.size, i => {
    company = partners[i].company()
    Balance(company, totals[i].total, viewer.paid_by(db, company))
  })
}

fn Balance.new(company: Company, commitment: Int, paid: Int) -> Balance {
  Balance {
    partner_id: company.id,
    company: company.name,
    commitment,
    paid,
    balance: commitment - paid,
  }
}
