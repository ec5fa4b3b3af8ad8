// Making entries, confirming and canceling those that wait, and listing them.
import calls
import fields
import time
import server/backend { Tx, User }
import ../share/money { Cents }
import ./access
import ./access { Viewer }
import ./account
import ./entry { CountedEntry, Entry, Kind, Transfer }
import ./payment_mail
import ./quotas { Quota }
import ./state { State }
import ./terms { Terms }

// This doesn't name the receiver, or anyone could learn the name on an account by giving its
// address for a company.
pub data WaitingRow {
  key id: Text,
  transfer: Transfer,
  made_by: Text,
  awaits_manager: Bool,
  may_confirm: Bool,
  may_cancel: Bool,
}

// The newest comes first.
export query waiting(user: User, db: State, production_id: Text) -> List<WaitingRow> {
  viewer = access.viewer(db, user, production_id)
  viewer.waiting_entries(db).reversed().map(((id, it)) => WaitingRow {
    id,
    transfer: it.transfer,
    made_by: account.name_of(db, it.made_by),
    awaits_manager: viewer.receiver_of(db, it.transfer) == viewer.production.manager_id,
    may_confirm: viewer.receives(db, it.transfer),
    may_cancel: viewer.deals_with(it.transfer.company),
  })
}

pub data CountedRow {
  key id: Text,
  date: time.Date,
  partner_id: Int,
  company: Text,
  kind: Kind,
  cents: Cents,
  note: Text,
  made_by: Text,
  confirmed_by: Text,
}

pub CountedRow is fields.Fields

// `next` is what to pass as `before` for the following page, if there is one.
pub data CountedPage { rows: List<CountedRow>, next: Text? }

// The entries of companies that have left are kept, so there may be any number.
const page_size = 50

// The newest comes first.
export query counted(user: User, db: State, production_id: Text, before: Text?) -> CountedPage {
  found = access.viewer(db, user, production_id).counted_entries(db, before else "", page_size)
  CountedPage { rows: found.items.map(((id, it)) => CountedRow(db, id, it)), next: found.next }
}

fn CountedRow.new(db: State, id: Str, saved: CountedEntry) -> CountedRow {
  transfer = saved.entry.transfer
  CountedRow {
    id,
    date: transfer.date,
    partner_id: transfer.company.id,
    company: transfer.company.name,
    kind: transfer.kind,
    cents: transfer.amount.cents,
    note: transfer.note,
    made_by: account.name_of(db, saved.entry.made_by),
    confirmed_by: account.name_of(db, saved.confirmed_by),
  }
}

// Returns the new entry's id.
export mutation enter(
  edit db: State,
  edit tx: Tx,
  production_id: Text,
  transfer: Transfer,
) -> Text {
  viewer = access.participant(db, tx, production_id)
  check_fits(transfer, viewer.production.terms, tx.now)
  if not viewer.deals_with(transfer.company) {
    fail calls.forbidden("A representative can only make an entry for their own company.")
  }

  check_covered(db, viewer, transfer)
  (id, entry) = (tx.new_id(), Entry { transfer, made_by: tx.user_id })
  if db.waiting_entries.has((production_id, id)) { panic("a new id is never in use") }
  if viewer.receives(db, transfer) {
    Quota.counted.check_room(viewer.counted_for(db, transfer.company))
    db.count_entry(edit tx, production_id, id, entry, :entered(transfer, true))
  } else {
    Quota.waiting.check_room(viewer.waiting_for(db, transfer.company))
    payment_mail.queue(edit tx, viewer.receiver_of(db, transfer), production_id, :entry(id))
    db.save_waiting_entry(edit tx, production_id, id, entry, :entered(transfer, false))
  }

  id
}

// An entry never changes, so its id says all that the viewer was shown.
export mutation confirm(edit db: State, edit tx: Tx, production_id: Text, id: Text) {
  viewer = access.participant(db, tx, production_id)
  entry = viewer.waiting_entry(db, id)
  if not viewer.receives(db, entry.transfer) {
    fail calls.forbidden("Only whoever receives the money can confirm an entry.")
  }

  check_covered(db, viewer, entry.transfer)
  Quota.counted.check_room(viewer.counted_for(db, entry.transfer.company))
  db.count_entry(edit tx, production_id, id, entry, :confirmed_entry(entry.transfer))
}

export mutation cancel(edit db: State, edit tx: Tx, production_id: Text, id: Text) {
  viewer = access.participant(db, tx, production_id)
  entry = viewer.waiting_entry(db, id)
  if not viewer.deals_with(entry.transfer.company) {
    fail calls.forbidden("Only the manager or that company's representative can cancel an entry.")
  }

  db.cancel_entry(edit tx, production_id, id, :canceled_entry(entry.transfer))
}

fn check_fits(transfer: Transfer, terms: Terms, now: Moment) {
  if not terms.has_company(transfer.company.id, transfer.company.name) {
    fail calls.invalid("{transfer.company.name} is no longer a partner.")
  }

  if transfer.currency != terms.currency {
    fail calls.invalid(
      "The currency is now {terms.currency.code}. Check the amount, and try again."
    )
  }

  // It may already be tomorrow where they are.
  if transfer.date > time.date(now + 24h) {
    fail calls.invalid("The date can't be later than tomorrow.", field: "date")
  }
}

fn check_covered(db: State, viewer: Viewer, transfer: Transfer) {
  if viewer.paid_by(db, transfer.company) + transfer.signed_cents() < 0 {
    fail calls.invalid("A refund can't be more than {transfer.company.name} has paid.")
  }
}
