// Every line that the companies pay for, for their finance offices.
import fields
import server/backend { Now, User }
import ./access
import ./balances
import ./commitments
import ./state { State }

pub type LineKind = base | addition | total | paid | balance

// `shares` is in cents, in the order of the ledger's companies. An addition's line has its id.
pub data Line { key id: Text, kind: LineKind, title: Text, cents: Int, shares: List<Int> }

pub Line is fields.Fields

pub data Ledger { companies: List<Text>, lines: List<Line> }

// The base budget comes first, then the approved additions, the total, what was paid and the
// balance.
export query read(user: User, db: State, now: Now, production_id: Text) -> Ledger {
  viewer = access.viewer(db, user, production_id)
  (terms, additions) = (viewer.production.terms, viewer.additions(db))
  totals = commitments.add_up(terms, additions.map(((_, addition)) => addition))

  var lines: List<Line> = [Line("base", :base, "Base budget", totals.map(it => it.base))]
  for (id, addition) in additions {
    if addition.status is not :approved(_) { continue }
    shares: List<Int> = terms.partners.map(partner => addition.share_of(partner.id))
    lines.push(Line(id, :addition, addition.proposal.title, shares))
  }

  lines.push(Line("total", :total, "Total commitment", totals.map(it => it.total)))
  balance_rows = balances.work_out(db, viewer, totals, now)
  lines.push(Line("paid", :paid, "Paid", balance_rows.map(it => it.paid)))
  lines.push(Line("balance", :balance, "Balance", balance_rows.map(it => it.balance)))
  Ledger { companies: totals.map(it => it.company), lines }
}

fn Line.new(id: Str, kind: LineKind, title: Str, take shares: List<Int>) -> Line {
  Line { id, kind, title, cents: shares.sum(), shares }
}
