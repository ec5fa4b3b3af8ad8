// What the server saves. Rows are held in memory, and each change is synced to a log on disk before
// the reply is sent.
part rules
part valid

import email { Email }
import server/members
import server/private_rows { Private }
import server/saved_state { Tx }
import server/store
import ./addition { Addition }
import ./call { Call }
import ./change { Change }
import ./entry { CountedEntry, Entry }
import ./event { Deed, Event, Subject }
import ./fair_additions
import ./fair_payments
import ./fair_terms
import ./fair_totals { is_paid_by_backers }
import ./roles { Role }
import ./terms { Company, Terms }
import ./turn
import ./turn { Turn }

pub type UserName = Text
  where not it.is_blank() and it.char_count() <= 100, "Enter a name of up to 100 characters."

pub data Production { manager_id: Text, terms: Terms, turns: List<Turn> = [] }

// A Private row's owner is the id of its production. access.stet says who may look inside one.
pub type State {
  pub names: store.Table<Text, UserName> = store.Table(),  // by user id
  // By user id. A partner's representative is whoever has its address.
  addresses: store.Table<Text, Email, store.InMemory, AddressIndexes> = store.Table(),
  pub productions: store.Table<Text, Private<Production>, store.InMemory, ProductionIndexes> =
    store.Table(),
  // By production, which has at most one change of its terms waiting.
  pub changes: store.Table<Text, Private<Change>> = store.Table(),
  // When each warning was sent, by the id of its change and the address that it went to.
  warnings: store.Table<(Text, Text), Moment> = store.Table(),
  // By production and id.
  pub additions: store.Table<(Text, Text), Private<Addition>> = store.Table(),
  // By production and id. An entry keeps its id when it comes to count.
  pub waiting_entries: store.Table<(Text, Text), Private<Entry>> = store.Table(),
  pub counted_entries: store.Table<CountedKey, Private<CountedEntry>, store.InMemory, EntryIndexes> =
    store.Table(),
  // By production, which has at most one call for payment.
  pub calls: store.Table<Text, Private<Call>> = store.Table(),
  // By production and id, which sorts by time.
  pub history: store.Table<(Text, Text), Private<Event>, store.InMemory, EventIndexes> =
    store.Table(),
}

pub data AddressIndexes { address: store.Index<Text> }

pub AddressIndexes is store.Indexes<Text, Email> {
  fn add_keys(edit self, _user_id: Text, address: Email) { @address.add("{address}") }
}

pub data ProductionIndexes { manager: store.Index<Text>, representative: store.Index<Text> }

pub ProductionIndexes is store.Indexes<Text, Private<Production>> {
  fn add_keys(edit self, _id: Text, stored: Private<Production>) {
    production = stored.read_for_index(@manager)
    @manager.add(production.manager_id)
    for partner in production.terms.partners {
      if partner.representative is some(address) { @representative.add("{address}") }
    }
  }
}

// The production, the company's id and name, and the entry's id. So one company's rows are
// together.
pub type CountedKey = (Text, Int, Text, Text)

// By production and id, which sorts by time.
pub data EntryIndexes { id: store.Index<(Text, Text)> }

pub EntryIndexes is store.Indexes<CountedKey, Private<CountedEntry>> {
  fn add_keys(edit self, key: CountedKey, _stored: Private<CountedEntry>) {
    @id.add((key.0, key.3))
  }
}

pub data EventIndexes { addition: store.Index<Text> }

pub EventIndexes is store.Indexes<(Text, Text), Private<Event>> {
  fn add_keys(edit self, _key: (Text, Text), stored: Private<Event>) {
    event = stored.read_for_index(@addition)
    if event.subject is some(subject) { @addition.add(subject.id) }
    if event.deed is :amended(amendment) {
      for subject in amendment.cleared { @addition.add(subject.id) }
    }
  }
}

pub State is store.Tables

pub const database = saved_state.Database<State>.new()

// Users sign in with an email address that they've shown is theirs. Their session is in a cookie.
pub const store_options: saved_state.Options = saved_state.Options {
  members: members.Options {
    token_transport: :cookie,
    names: :confirmed_emails,
    // So that an admin who leaves can be removed by another. Any admin can then demote or disable
    // the rest.
    top_role: Role.admin.rank(),
  },
}

// ## Productions
// Each save adds its deed to the history.

pub fn State.save_production(
  edit self,
  edit tx: Tx,
  id: Str,
  take production: Production,
  take deed: Deed,
) {
  spec saved = production
  @productions.put(id, Private(id, production))
  @record(edit tx, id, deed, none)
  proof stays_valid(old self, self, id, saved)
  proof reads_back(id, saved)
}

pub fn State.save_change(edit self, edit tx: Tx, id: Str, take change: Change, take deed: Deed) {
  proof reads_back(id, change)
  @changes.put(id, Private(id, change))
  @record(edit tx, id, deed, none)
}

// Ends the production's waiting change, and leaves its terms as they are.
pub fn State.end_change(edit self, edit tx: Tx, id: Str, take deed: Deed) {
  @changes.remove(id)
  @record(edit tx, id, deed, none)
}

pub fn State.record_warning(edit self, tx: Tx, change_id: Str, address: Email) {
  @warnings.put((change_id, "{address}"), tx.now)
}

pub fn State.warned_at(self, change_id: Str, address: Email) -> Moment? {
  @warnings.get((change_id, "{address}"))
}

pub fn State.save_addition(
  edit self,
  edit tx: Tx,
  production_id: Str,
  id: Str,
  take addition: Addition,
  take deed: Deed,
) {
  @record(edit tx, production_id, deed, Subject { id, title: addition.proposal.title })
  @additions.put((production_id, id), Private(production_id, addition))
}

// Saves additions that have been put to the partners afresh. It's for an amendment, which has its
// own event in the history.
pub fn State.save_asked_again(
  edit self,
  production_id: Str,
  asked: [(Text, Addition)],
  now: Moment,
) {
  require every pair in asked {
    pair.1.is_unanswered() and now + 72h <= pair.1.proposal.deadline
  }

  claim @has_only_asked_again(old self, production_id, now)
  claim @has_replaced(old self, production_id, asked)

  for done, (id, addition) in asked {
    invariant @has_replaced(old self, production_id, asked[..done])

    @additions.put((production_id, id), Private(production_id, addition))
  }
}

// All that's new is that some of this production's additions have no answers, and time for them.
pub spec fn State.has_only_asked_again(
  self,
  before: State,
  production_id: Str,
  now: Moment,
) -> Bool {
  identical(self, State { ..before, additions: @additions }) and every key: (Text, Text) {
    identical(@additions.row(key), before.additions.row(key))
      or (key.0 == production_id
        and @addition_at(key) is some(saved)
        and saved.is_unanswered()
        and now + 72h <= saved.proposal.deadline)
  }
}

// Each of these additions is saved under its id, and the other rows are as they were.
pub spec fn State.has_replaced(
  self,
  before: State,
  production_id: Str,
  saved: [(Text, Addition)],
) -> Bool {
  every key: (Text, Text) {
    if key.0 == production_id and any pair in saved { pair.0 == key.1 } {
      any pair in saved {
        identical(@additions.row(key), some(Private(production_id, pair.1)))
      }
    } else {
      identical(@additions.row(key), before.additions.row(key))
    }
  }
}

pub fn State.save_waiting_entry(
  edit self,
  edit tx: Tx,
  production_id: Str,
  id: Str,
  take entry: Entry,
  take deed: Deed,
) {
  @waiting_entries.insert((production_id, id), Private(production_id, entry))
  @record(edit tx, production_id, deed, none)
}

// Makes an entry count, on this user's word, whether or not it was waiting.
pub fn State.count_entry(
  edit self,
  edit tx: Tx,
  production_id: Str,
  id: Str,
  take entry: Entry,
  take deed: Deed,
) {
  key: CountedKey = (production_id, entry.transfer.company.id, entry.transfer.company.name, id)
  counted = CountedEntry { entry, confirmed_by: tx.user_id }
  @waiting_entries.remove((production_id, id))
  @counted_entries.insert(key, Private(production_id, counted))
  @record(edit tx, production_id, deed, none)
}

pub fn State.cancel_entry(edit self, edit tx: Tx, production_id: Str, id: Str, take deed: Deed) {
  @waiting_entries.remove((production_id, id))
  @record(edit tx, production_id, deed, none)
}

pub fn State.save_call(edit self, edit tx: Tx, production_id: Str, take call: Call) {
  @record(edit tx, production_id, :called(call.percent, call.due), none)
  @calls.put(production_id, Private(production_id, call))
}

pub fn State.cancel_call(edit self, edit tx: Tx, production_id: Str) {
  @calls.remove(production_id)
  @record(edit tx, production_id, :canceled_call, none)
}

fn State.record(
  edit self,
  edit tx: Tx,
  production_id: Str,
  take deed: Deed,
  take subject: Subject?,
) {
  event = Event { at: tx.now, user_id: tx.user_id, deed, subject }
  @history.insert((production_id, tx.new_id()), Private(production_id, event))
}

// ## People

// An account whose address isn't plain ASCII works as usual, but can't be named as a
// representative.
pub fn State.add_person(edit self, id: Str, name: UserName, sign_in_address: Str) {
  @names.put(id, name)
  if Email.read(sign_in_address) is some(address) { @addresses.put(id, address) }
}

pub fn State.remove_person(edit self, id: Str) {
  @names.remove(id)
  @addresses.remove(id)
}

pub fn State.address_of(self, user_id: Str) -> Email? { @addresses.get(user_id) }

pub fn State.has_account(self, address: Email) -> Bool {
  @addresses.count_by(it => it.address, "{address}") > 0
}

pub fn State.user_with(self, address: Email) -> Text? {
  @addresses.all_with_key(it => it.address, "{address}").keys().first()
}
