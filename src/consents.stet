// The change of terms that's waiting, and a representative's answer to it.
import calls { Seen }
import fields
import server/backend { Now, Tx, User }
import ../share/money { Cents }
import ./access
import ./access { Viewer }
import ./change { Change }
import ./commitments
import ./commitments { Commitment }
import ./fair_terms
import ./fair_totals { are_base_shares }
import ./state { State }
import ./terms { Partner, Terms }

// A company's share of the base budget. It's none before it joins, and after it leaves.
pub data BaseShare { key company: Text, before: Cents?, after: Cents? }
pub BaseShare is fields.Fields

pub data Consent { key partner_id: Int, company: Text, has_accepted: Bool }

// `consents` has each company whose representative has a say. `obstacle` is why it can't be put
// into effect yet, and `passes_at` is when silence would pass it, if that's known.
pub data ShownChange {
  id: Text,
  was: Terms,
  now: Terms,
  asked_at: Moment,
  shares: List<BaseShare>,
  consents: List<Consent>,
  passes_at: Moment?,
  obstacle: Text?,
}

export query waiting(user: User, db: State, now: Now, production_id: Text) -> ShownChange? {
  claim if succeeds and result is some(shown) {
    db.production_at(production_id) is some(production)
      and db.change_at(production_id) is some(saved)
      and are_base_shares(shown.shares, production.terms, saved.terms)
  }

  viewer = access.viewer(db, user, production_id)
  change = try viewer.waiting_change(db)
  (was, asked) = (viewer.production.terms, viewer.asked_about(db, change.terms))
  ShownChange {
    id: change.id,
    was,
    now: change.terms,
    asked_at: change.asked_at,
    shares: base_shares(was, change.terms),
    consents: asked.map(partner => Consent {
      partner_id: partner.id,
      company: partner.name,
      has_accepted: change.is_accepted_for(partner),
    }),
    passes_at: change.passes_at(db, was, asked),
    obstacle: change.obstacle(db, was, asked, now),
  }
}

// Today's partners come first, and then those that would join. This goes by name (terms.stet).
fn base_shares(was: Terms, now: Terms) -> List<BaseShare> {
  claim are_base_shares(result, was, now)

  (before, after) = (commitments.add_up(was, []), commitments.add_up(now, []))
  prove before.all_distinct(it => it.company)
  prove after.all_distinct(it => it.company)
  joining = after.filter(it => base_of(before, it.company) is none)
  rows = (before + joining).map(it => BaseShare {
    company: it.company,
    before: base_of(before, it.company),
    after: base_of(after, it.company),
  })

  prove rows.all_distinct(row => row.company)
  prove every it in before {
    rows.map(row => (row.company, row.before)).has((it.company, some(it.base)))
  }

  prove every it in after {
    rows.map(row => (row.company, row.after)).has((it.company, some(it.base)))
  }

  rows
}

fn base_of(totals: [Commitment], company: Str) -> Cents? {
  totals.first_where(it => it.company == company)?.base
}

export mutation accept(edit db: State, edit tx: Tx, production_id: Text, seen: Seen<Text>) {
  viewer = access.representative(db, tx, production_id)
  var change = as_seen(db, viewer, seen)
  company = asked_company(db, viewer, change)
  if change.is_accepted_for(company) { return }
  spec was = change
  change.accepted_by.push(db.address_of(tx.user_id) else panic("a representative has an address"))
  prove every is_manager: Bool {
    fair_terms.respects_acceptances(was, change, is_manager, db.address_of(tx.user_id), tx.now)
  }

  db.save_change(edit tx, production_id, change, :accepted_change(company.name))
}

// Someone who has accepted can still refuse, until the change is put into effect.
export mutation refuse(edit db: State, edit tx: Tx, production_id: Text, seen: Seen<Text>) {
  viewer = access.representative(db, tx, production_id)
  company = asked_company(db, viewer, as_seen(db, viewer, seen))
  db.end_change(edit tx, production_id, :refused_change(company.name))
}

// The waiting change, if it's the one that the viewer was shown. Its id is enough to tell, since
// only its acceptances ever change, and one person's shouldn't hold up another's.
pub fn as_seen(db: State, viewer: Viewer, seen: Seen<Text>) -> Change {
  change = viewer.waiting_change(db) else fail calls.invalid("That change is no longer waiting.")
  seen.check_unchanged(
    change.id,
    message: "Another change has replaced the one that you saw, so nothing was saved. Check it, and decide again.",
  )
  change
}

fn asked_company(db: State, viewer: Viewer, change: Change) -> Partner {
  claim if succeeds { viewer.company == result }

  viewer.asked_for(db, change) else fail calls.forbidden("This change doesn't need your consent.")
}
