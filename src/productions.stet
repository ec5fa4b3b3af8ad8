// Starting a production, and listing the ones that someone takes part in.
import server/backend { Request, Tx, User }
import server/members { Members }
import ../share/money { Currency }
import ./access
import ./access { Viewer }
import ./account
import ./commitments
import ./quotas { Quota }
import ./state { database, Production, State }
import ./terms { Partner, Terms }

// The totals are in cents. `unanswered` counts the additions that are waiting for this user, and
// `unconfirmed` the entries.
pub data Summary {
  key id: Text,
  title: Text,
  currency: Currency,
  companies: List<Text>,
  manager_address: Text,
  is_manager: Bool,
  own_company: Text?,
  own_total: Int?,
  total: Int,
  open: Int,
  unanswered: Int,
  unconfirmed: Int,
  awaits_consent: Bool,
}

// `next` is what to pass as `before` for the following page, if there is one.
pub data SummaryPage { summaries: List<Summary>, next: Text? }

// Anyone can name someone in a production, so there may be any number of them.
const page_size = 24

// The newest comes first. A query that takes the state can't read the accounts, so this and `one`
// take the request.
export query list(user: User, request: Request, before: Text?) -> SummaryPage {
  accounts = database.members()
  database.read(request, db => SummaryPage(user, db, accounts, before))
}

fn SummaryPage.new(user: User, db: State, accounts: Members, before: Text?) -> SummaryPage {
  viewers = access.viewers(db, user, before, page_size + 1)
  SummaryPage {
    summaries: viewers[..min(viewers.size, page_size)].map(viewer => Summary(db, accounts, viewer)),
    next: if viewers.size > page_size { viewers[page_size - 1].production_id() } else { none },
  }
}

fn Summary.new(db: State, accounts: Members, viewer: Viewer) -> Summary {
  terms = viewer.production.terms
  additions = viewer.additions(db).map(((_, addition)) => addition)
  totals = commitments.add_up(terms, additions)
  open = additions.filter(addition => addition.status is :open)
  Summary {
    id: viewer.production_id(),
    title: terms.title,
    currency: terms.currency,
    companies: terms.partners.map(partner => Text(partner.name)),
    manager_address: viewer.manager_address(accounts),
    is_manager: viewer.is_manager(),
    own_company: viewer.company?.name,
    own_total: totals.first_where(it => it.partner_id == viewer.company?.id)?.total,
    total: totals.sum(it => it.total),
    open: open.size,
    unanswered: open.count(addition => viewer.owes_answer(addition)),
    unconfirmed: viewer.entries_to_confirm(db).size,
    awaits_consent: viewer.waiting_change(db) is some(change) and viewer.owes_consent(db, change),
  }
}

pub data ShownProduction {
  terms: Terms,
  manager: Text,
  manager_address: Text,
  is_manager: Bool,
  own_company: Partner?,
}

export query one(user: User, request: Request, id: Text) -> ShownProduction {
  accounts = database.members()
  database.read(request, db => read_one(user, db, accounts, id))
}

pub fn read_one(user: User, db: State, accounts: Members, id: Text) -> ShownProduction {
  viewer = access.viewer(db, user, id)
  ShownProduction {
    terms: viewer.production.terms,
    manager: account.name_of(db, viewer.production.manager_id),
    manager_address: viewer.manager_address(accounts),
    is_manager: viewer.is_manager(),
    own_company: viewer.company,
  }
}

// Whoever starts a production is its manager. This returns its id.
export mutation start(edit db: State, edit tx: Tx, terms: Terms) -> Text {
  Quota.productions.check_room(db.productions.count_by(it => it.manager, tx.user_id))
  id = tx.new_id()
  if db.productions.has(id) { panic("a new id is never in use") }
  db.save_production(edit tx, id, Production { manager_id: tx.user_id, terms }, :started)
  id
}
