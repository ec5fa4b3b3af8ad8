// Who may see and do what. Queries and mutations get their rows from these functions, and don't
// test the user themselves.
import calls
import email { Email }
import server/backend { Tx, User }
import server/members { Members }
import server/private_rows { Private, Reader }
import server/store
import ./addition { Addition, Reply, Stake }
import ./call { Call }
import ./change { Change }
import ./entry { CountedEntry, Entry, Transfer }
import ./event { Event }
import ./fair_additions
import ./fair_payments
import ./fair_terms
import ./state { Production, State }
import ./terms { Company, Partner, Terms }

// Someone who takes part in a production. Only this module can make one, and nothing else can read
// the production's rows.
pub check Viewer {
  reader: Reader,
  pub readonly user_id: Text,
  pub readonly production: Production,
  pub readonly company: Partner?,  // The one that they represent.
}

pub fn find_viewer(db: State, user_id: Str, production_id: Str) -> Viewer? {
  // Only a production's manager and its representatives are let in.
  claim if result is some(viewer) {
    viewer.reader.owner == production_id
      and viewer.user_id == user_id
      and viewer.has_saved_production(db)
      and viewer.has_own_company(db)
      and (viewer.production.manager_id == user_id
        or (db.address_of(user_id) is some(address)
          and viewer.production.terms.partners.any(partner => partner.representative == address)))
  }

  reader = private_rows.read_as(production_id)
  stored = try db.productions.get(production_id)
  production = copy try stored.read(reader)
  company = production.terms.represented_by(db.address_of(user_id))
  if production.manager_id != user_id and company is none { return none }
  Viewer { reader, user_id, production, company }
}

spec fn Viewer.has_saved_production(self, db: State) -> Bool {
  identical(db.productions.row(@reader.owner), some(Private(@reader.owner, @production)))
}

spec fn Viewer.has_own_company(self, db: State) -> Bool {
  opaque

  own = @company else return true
  db.address_of(@user_id) is some(address)
    and own.representative == address
    and @production.terms.partners.has(own)
}

pub fn viewer(db: State, user: User, production_id: Str) -> Viewer {
  find_viewer(db, user.id, production_id) else fail no_production()
}

pub fn manager(db: State, tx: Tx, production_id: Str) -> Viewer {
  claim if succeeds {
    result.reader.owner == production_id
      and result.has_saved_production(db)
      and result.production.manager_id == tx.user_id
  }

  claim if succeeds and db.is_valid() { db.would_fit(production_id, result.production.terms) }

  found = find_viewer(db, tx.user_id, production_id) else fail no_production()
  if not found.is_manager() {
    fail calls.forbidden("Only the production manager can do that.")
  }

  found
}

pub fn representative(db: State, tx: Tx, production_id: Str) -> Viewer {
  claim if succeeds {
    result.reader.owner == production_id
      and result.has_saved_production(db)
      and result.company is some(company)
      and fair_terms.represents(result.production.terms, db.address_of(tx.user_id), company.id)
  }

  found = find_viewer(db, tx.user_id, production_id) else fail no_production()
  if found.company is none {
    fail calls.forbidden("Only a company's representative can answer for it.")
  }

  found
}

// For a mutation that both the manager and the representatives may call.
pub fn participant(db: State, tx: Tx, production_id: Str) -> Viewer {
  claim if succeeds {
    result.reader.owner == production_id
      and result.user_id == tx.user_id
      and result.has_saved_production(db)
      and result.has_own_company(db)
  }

  find_viewer(db, tx.user_id, production_id) else fail no_production()
}

// A stranger gets the same answer whether or not the production exists.
fn no_production() -> calls.CallError {
  calls.not_found("There's no such production, or you aren't part of it.")
}

// The newest productions that someone takes part in, of those whose ids are below `before`.
pub fn viewers(db: State, user: User, before: Text?, count: Size) -> List<Viewer> {
  managed = db.productions.all_with_key(it => it.manager, user.id)
  var ids = managed.before(before).reversed().limit(count).keys()
  if db.address_of(user.id) is some(address) {
    represented = db.productions.all_with_key(it => it.representative, "{address}")
    for id in represented.before(before).reversed().limit(count).keys() {
      if not ids.has(id) { ids.push(id) }
    }
  }

  ids = ids.sorted().reversed()
  ids.truncate(count)
  ids.filter_map(id => find_viewer(db, user.id, id))
}

pub fn Viewer.production_id(self) -> Text { @reader.owner }

pub fn Viewer.is_manager(self) -> Bool { @production.manager_id == @user_id }

// This isn't from `addresses`, which leaves out any that can't be named as a representative.
pub fn Viewer.manager_address(self, accounts: Members) -> Text {
  accounts.get(@production.manager_id)?.name else panic("a manager's account is never removed")
}

fn Viewer.open<T: Copy>(self, stored: Private<T>) -> T {
  stored.read(@reader) else panic("a row is kept under its owner")
}

// ## Changes of terms

pub fn Viewer.waiting_change(self, db: State) -> Change? {
  claim identical(result, db.change_at(@reader.owner))

  @open(try db.changes.get(@production_id()))
}

// Until then, the manager changes the terms alone.
pub fn Viewer.is_under_way(self, db: State) -> Bool {
  db.additions.count_under(@production_id()) > 0
    or db.counted_entries.count_under(@production_id()) > 0
}

// The companies whose representatives have a say in changing to these terms. It's worked out afresh
// each time, since an address may get an account while a change waits.
pub fn Viewer.asked_about(self, db: State, terms: Terms) -> List<Partner> {
  // Someone who isn't asked has no account, or keeps both their place and their company's share.
  claim if fair_terms.is_under_way(db, @reader.owner) {
    every partner in @production.terms.partners {
      if partner.representative is some(address) and db.has_account(address) {
        result.has(partner)
          or (fair_terms.has_same_shares(@production.terms, terms)
            and fair_terms.represents(terms, address, partner.id))
      }
    }
  }

  if not @is_under_way(db) { return [] }
  needs_everyone = not terms.costs_the_same_as(@production.terms)
  @production.terms.partners.filter(partner => {
    address = partner.representative else return false
    db.has_account(address) and (needs_everyone or terms.represented_by(address)?.id != partner.id)
  })
}

// The viewer's company, if they have a say in this change.
pub fn Viewer.asked_for(self, db: State, change: Change) -> Partner? {
  company = try @company
  if @asked_about(db, change.terms).has(company) { company } else { none }
}

pub fn Viewer.owes_consent(self, db: State, change: Change) -> Bool {
  @asked_for(db, change) is some(company) and not change.is_accepted_for(company)
}

// ## Additions

pub fn Viewer.addition(self, db: State, id: Str) -> Addition {
  @open(
    db.additions.get((@production_id(), id)) else fail calls.not_found("There's no such addition.")
  )
}

// Each comes with its id, and the oldest is first.
pub fn Viewer.additions(self, db: State) -> List<(Text, Addition)> {
  claim db.has_just(@reader.owner, result)

  rows = db.additions.all().under(@production_id()).to_list()
  rows.map(((key, stored)) => (key.1, @open(stored)))
}

// Where the viewer's company is among an addition's stakes.
pub fn Viewer.position_in(self, addition: Addition) -> Int? {
  claim if result is some(i) {
    0 <= i < addition.stakes.size and addition.stakes[i].partner_id == @company?.id
  }

  company = try @company
  addition.stakes.find_where(stake => stake.belongs_to(company))
}

pub fn Viewer.owes_answer(self, addition: Addition) -> Bool {
  addition.status is :open
    and @position_in(addition) is some(i)
    and addition.stakes[i].answer is none
}

// The manager chooses the representatives, so a new one can't take back the company's decline.
pub fn Viewer.may_replace(self, stake: Stake) -> Bool {
  not stake.has_declined() or stake.answer?.user_id == @user_id
}

// A reply has a limit in it, so it's only shown to the person who gave it. If it went by company, a
// manager could read any limit by naming themselves as that company's representative.
pub fn Viewer.own_reply(self, stake: Stake) -> Reply? {
  claim (result is not none) == (stake.answer?.user_id == @user_id)

  answer = try stake.answer
  if answer.user_id == @user_id { answer.reply } else { none }
}

// ## Payments

// Whether the viewer is on either side of this company's entries, and so may make and cancel them.
pub fn Viewer.deals_with(self, company: Company) -> Bool { @is_manager() or @represents(company) }

fn Viewer.represents(self, company: Company) -> Bool {
  @company is some(own) and own.is_company(company.id, company.name)
}

// Whether it's the viewer's word that makes this count.
pub fn Viewer.receives(self, db: State, transfer: Transfer) -> Bool {
  claim if result and @has_own_company(db) {
    fair_payments.is_receiver(db, @production, transfer, @user_id)
  }

  if @representative_receiving(db, transfer) is none {
    @is_manager()
  } else {
    @represents(transfer.company)
  }
}

// That person's user id.
pub fn Viewer.receiver_of(self, db: State, transfer: Transfer) -> Text {
  address = @representative_receiving(db, transfer) else return @production.manager_id
  db.user_with(address) else panic("that address has an account")
}

// This is none if the manager receives it, or stands in. It's worked out afresh each time, since a
// company may get another representative while a refund waits.
fn Viewer.representative_receiving(self, db: State, transfer: Transfer) -> Email? {
  partner = @production.terms.partner_for(transfer.company)
    else panic("a company can't leave while it has an entry waiting")
  if transfer.kind is :payment { return none }
  address = try partner.representative
  if db.has_account(address) { address } else { none }
}

pub fn Viewer.has_entries(self, db: State) -> Bool {
  db.waiting_entries.count_under(@production_id()) > 0
    or db.counted_entries.count_under(@production_id()) > 0
}

pub fn Viewer.waiting_entry(self, db: State, id: Str) -> Entry {
  if db.counted_entries.count_by(it => it.id, (@production_id(), id)) > 0 {
    fail calls.invalid("That entry already counts.")
  }

  @open(
    db.waiting_entries.get((@production_id(), id))
      else fail calls.invalid("That entry is no longer waiting.")
  )
}

// Each comes with its id, and the oldest is first.
pub fn Viewer.waiting_entries(self, db: State) -> List<(Text, Entry)> {
  rows = db.waiting_entries.all().under(@production_id()).to_list()
  rows.map(((key, stored)) => (key.1, @open(stored)))
}

pub fn Viewer.entries_to_confirm(self, db: State) -> List<(Text, Entry)> {
  @waiting_entries(db).filter(((_, it)) => @receives(db, it.transfer))
}

// How many of this company's entries are waiting.
pub fn Viewer.waiting_for(self, db: State, company: Company) -> Int {
  @waiting_entries(db).count(((_, it)) => it.transfer.company == company)
}

// Each comes with its id, and the newest is first.
pub fn Viewer.counted_entries(
  self,
  db: State,
  cursor: Str,
  size: Int,
) -> store.Page<(Text, CountedEntry)> {
  newest_first = db.counted_entries.all_by(it => it.id).under(@production_id()).reversed()
  newest_first.page(cursor, size, (key, stored) => some((key.3, @open(stored))))
}

// How many of this company's entries count.
pub fn Viewer.counted_for(self, db: State, company: Company) -> Int {
  db.counted_entries.count_under((@production_id(), company.id, company.name))
}

// In cents. It's added up afresh each time, so that there's no saved total to fall out of step.
pub fn Viewer.paid_by(self, db: State, company: Company) -> Int {
  claim db.has_paid(@reader.owner, company, result)

  own = @counted_of(db, company)
  cents = own.sum(pair => pair.1.entry.transfer.signed_cents())
  prove cents == own.sum(pair => fair_payments.worth(pair.1))
  cents
}

fn Viewer.counted_of(self, db: State, company: Company) -> List<(Text, CountedEntry)> {
  claim db.has_just_counted(@reader.owner, company, result)

  rows = db.counted_entries.all().under((@production_id(), company.id, company.name)).to_list()
  prove rows.all_distinct(row => row.0)
  prove every row in rows {
    row.0.0 == @reader.owner and row.0.1 == company.id and row.0.2 == company.name
  }

  rows.map(((key, stored)) => (key.3, @open(stored)))
}

pub fn Viewer.call(self, db: State) -> Call? { @open(try db.calls.get(@production_id())) }

// ## History
// Each event comes with its id, and the newest is first.

pub fn Viewer.events(self, db: State, cursor: Str, size: Int) -> store.Page<(Text, Event)> {
  newest_first = db.history.all().under(@production_id()).reversed()
  newest_first.page(cursor, size, (key, stored) => some((key.1, @open(stored))))
}

pub fn Viewer.events_about(
  self,
  db: State,
  addition_id: Str,
  cursor: Str,
  size: Int,
) -> store.Page<(Text, Event)> {
  _ = @addition(db, addition_id)  // This refuses another production's id.
  newest_first = db.history.all_with_key(it => it.addition, addition_id).reversed()
  newest_first.page(cursor, size, (key, stored) => some((key.1, @open(stored))))
}
