// What each company has paid, and what it still owes.
import fields
import server/backend { Now, User }
import ./access
import ./access { Viewer }
import ./addition { Addition }
import ./call { Call }
import ./commitments
import ./commitments { Commitment }
import ./fair_totals { are_fair }
import ./state { State }
import ./terms { Company, Terms }

// The amounts are in cents. `balance` is below zero for a company that's in credit, and
// `left_to_pay` is what the call, if there is one, still asks of it.
pub data Balance {
  key partner_id: Int,
  company: Text,
  commitment: Int,
  paid: Int,
  balance: Int,
  left_to_pay: Int,
  is_overdue: Bool,
}

pub Balance is fields.Fields

export query list(user: User, db: State, now: Now, production_id: Text) -> List<Balance> {
  claim if succeeds and db.is_valid() and db.is_paid_for() {
    db.production_at(production_id) is some(production) and any totals: List<Commitment> {
      are_right(result, db, production_id, production.terms, totals)
        and any saved: List<(Text, Addition)> {
          db.has_just(production_id, saved)
            and are_fair(totals, production.terms, saved.map(it => it.1))
        }
    }
  }

  viewer = access.viewer(db, user, production_id)
  work_out(db, viewer, commitments.list(user, db, production_id), now)
}

// `totals` has each partner's commitment, in order.
pub fn work_out(db: State, viewer: Viewer, totals: [Commitment], now: Moment) -> List<Balance> {
  claim are_right(result, db, viewer.production_id(), viewer.production.terms, totals)

  (partners, call) = (viewer.production.terms.partners, viewer.call(db))
  List.filled_by(partners.size, i => {
    company = partners[i].company()
    Balance(company, totals[i].total, viewer.paid_by(db, company), call, now)
  })
}

fn Balance.new(company: Company, commitment: Int, paid: Int, call: Call?, now: Moment) -> Balance {
  left_to_pay = if call is some(it) { it.left_to_pay(company, commitment, paid) } else { 0 }
  Balance {
    partner_id: company.id,
    company: company.name,
    commitment,
    paid,
    balance: commitment - paid,
    left_to_pay,
    is_overdue: left_to_pay > 0 and call is some(it) and it.due <= now,
  }
}

// Each partner's balance is exactly its commitment less what it has paid, and a call asks it for no
// more than that.
spec fn are_right(
  balances: [Balance],
  db: State,
  production_id: Text,
  terms: Terms,
  totals: [Commitment],
) -> Bool {
  opaque

  balances.size == terms.partners.size and every i, partner in terms.partners {
    balances[i].partner_id == partner.id
      and balances[i].company == partner.name
      and balances[i].commitment == totals.get(i)?.total
      and db.has_paid(
        production_id,
        Company { id: partner.id, name: partner.name },
        balances[i].paid,
      )
      and balances[i].balance == balances[i].commitment - balances[i].paid
      and 0 <= balances[i].left_to_pay <= max(balances[i].balance, 0)
  }
}
