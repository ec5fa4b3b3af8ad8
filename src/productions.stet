// Starting a production, and listing the ones that someone takes part in.
import server/backend { Tx, User }
import server/private_rows { Private }
import ../share/money { Currency }
import ./access
import ./state { Production, State }
import ./terms { Terms }

pub data Summary {
  key id: Text,
  title: Text,
  currency: Currency,
  companies: List<Text>,
  is_manager: Bool,
  own_company: Text?,
}

export query list(user: User, db: State) -> List<Summary> {
  access.viewers(db, user).map(viewer => Summary {
    id: viewer.production_id(),
    title: viewer.production.terms.title,
    currency: viewer.production.terms.currency,
    companies: viewer.production.terms.partners.map(partner => Text(partner.name)),
    is_manager: viewer.is_manager(),
    own_company: viewer.company?.name,
  })
}

// Whoever starts a production is its manager. This returns its id.
export mutation start(edit db: State, edit tx: Tx, terms: Terms) -> Text {
  id = tx.new_id()
  db.productions.insert(id, Private(id, Production { manager_id: tx.user_id, terms }))
  id
}
