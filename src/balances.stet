// What each company has paid, and what it still owes.
import fields
import server/backend { Now, User }
import ./access
import ./access { Viewer }
import ./call { Call }
import ./commitments
import ./commitments { Commitment }
import ./state { State }
import ./terms { Company }

// The amounts are in cents. `balance` is below zero for a company that's in credit, and
// `left_to_pay` is what the call, if there is one, still asks of it.
pub data Balance {
  key partner_id: Int,
  company: Text,
  commitment: Int,
  paid: Int,
  balance: Int,
  left_to_pay: Int,
  is_overdue: Bool,
}

pub Balance is fields.Fields

export query list(user: User, db: State, now: Now, production_id: Text) -> List<Balance> {
  viewer = access.viewer(db, user, production_id)
  work_out(db, viewer, commitments.list(user, db, production_id), now)
}

// `totals` has each partner's commitment, in order.
pub fn work_out(db: State, viewer: Viewer, totals: [Commitment], now: Moment) -> List<Balance> {
  (partners, call) = (viewer.production.terms.partners, viewer.call(db))
  List.filled_by(partners.size, i => {
    company = partners[i].company()
    Balance(company, totals[i].total, viewer.paid_by(db, company), call, now)
  })
}

fn Balance.new(company: Company, commitment: Int, paid: Int, call: Call?, now: Moment) -> Balance {
  left_to_pay = if call is some(it) { it.left_to_pay(company, commitment, paid) } else { 0 }
  Balance {
    partner_id: company.id,
    company: company.name,
    commitment,
    paid,
    balance: commitment - paid,
    left_to_pay,
    is_overdue: left_to_pay > 0 and call is some(it) and it.due <= now,
  }
}
