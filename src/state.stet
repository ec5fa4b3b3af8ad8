// What the server saves, and the rules that it follows. Rows are held in memory, and each change is
// synced to a log on disk before the reply is sent.
import email { Email }
import server/members
import server/private_rows { Private }
import server/saved_state
import server/store
import ./addition { Addition }
import ./roles { Role }
import ./rules
import ./terms { Terms }

pub type UserName = Text
  where not it.is_blank() and it.char_count() <= 100, "Enter a name of up to 100 characters."

pub data Production { manager_id: Text, terms: Terms }

// A Private row's owner is the id of its production. access.stet says who may look inside one.
pub type State {
  pub names: store.Table<Text, UserName> = store.Table(),  // by user id
  // By user id. A partner's representative is whoever has its address.
  addresses: store.Table<Text, Email, store.InMemory, AddressIndexes> = store.Table(),
  pub productions: store.Table<Text, Private<Production>, store.InMemory, ProductionIndexes> =
    store.Table(),
  // By production and id.
  pub additions: store.Table<(Text, Text), Private<Addition>> = store.Table(),
}

pub data AddressIndexes { address: store.Index<Text> }

pub AddressIndexes is store.Indexes<Text, Email> {
  fn add_keys(edit self, _user_id: Text, address: Email) { @address.add("{address}") }
}

pub data ProductionIndexes { manager: store.Index<Text>, representative: store.Index<Text> }

pub ProductionIndexes is store.Indexes<Text, Private<Production>> {
  fn add_keys(edit self, _id: Text, stored: Private<Production>) {
    production = stored.read_for_index(@manager)
    @manager.add(production.manager_id)
    for partner in production.terms.partners {
      if partner.representative is some(address) { @representative.add("{address}") }
    }
  }
}

pub State is store.Tables

pub const database = saved_state.Database<State>.new()

// Users sign in with an email address that they've shown is theirs. Their session is in a cookie.
pub const store_options: saved_state.Options = saved_state.Options {
  members: members.Options {
    token_transport: :cookie,
    names: :confirmed_emails,
    // So that an admin who leaves can be removed by another. Any admin can then demote or disable
    // the rest, so say that in your README.
    top_role: Role.admin.rank(),
  },
}

pub State is saved_state.Stored {
  keeps_members = true
  keeps_jobs = true
  staff_role = Role.staff.rank()  // The lowest rank for an export that takes `Staff`.

  // This runs after every change, whichever mutation, job or sign-up made it. If a rule is broken,
  // nothing is saved. `stet prove` shows that no mutation breaks one that says `keeps_rule`.
  fn rules(before: State, after: State, edit tx: saved_state.Tx) {
    State { names, addresses, productions, additions } = after

    only_own_name = names.all_changes(before.names, (member_id, _, _) => member_id == tx.user_id)
    tx.guard_rule(
      "only staff can set someone else's name",
      only_own_name or tx.role >= Role.staff.rank(),
    )

    is_own_address = addresses.all_changes(before.addresses, (member_id, _, address) => {
      address == Email.read(tx.members.get(member_id)?.name else "")
    })

    tx.guard_rule("someone's address is the one that they sign in with", is_own_address)

    only_manager = productions.all_changes(before.productions, (_, was, now) => {
      is_managed_by(was, tx.user_id) and is_managed_by(now, tx.user_id)
    })

    tx.guard_rule("only its manager can change a production", only_manager)

    manager_decides = additions.all_changes(before.additions, (key, was, now) => {
      opened(productions.get(key.0))?.manager_id == tx.user_id
        or rules.changes_only_answers(opened(was), opened(now))
    })

    tx.guard_rule("only the manager can propose, edit or decide on an addition", manager_decides)

    own_answers = additions.all_changes(before.additions, (key, was, now) => {
      production = opened(productions.get(key.0))
      rules.respects_answers(
        opened(was),
        opened(now),
        production,
        tx.user_id,
        addresses.get(tx.user_id),
      )
    })

    tx.guard_rule("only a company's representative can answer for it", own_answers)

    clears_answers = additions.all_changes(before.additions, (_, was, now) => {
      rules.new_question_has_no_answers(opened(was), opened(now))
    })

    tx.guard_rule("changing the price or the wording clears every answer", clears_answers)

    backers_pay =
      additions.all_changes(before.additions, (_, _, now) => rules.only_backers_pay(opened(now)))
    tx.guard_rule("a company only pays for what it backed, and within its limit", backers_pay)

    paid_in_full =
      additions.all_changes(before.additions, (_, _, now) => rules.is_paid_in_full(opened(now)))
    tx.guard_rule("an approved addition is paid for in full", paid_in_full)

    has_waited = additions.all_changes(
      before.additions,
      (_, _, now) => rules.waits_for_answers(opened(now), tx.now),
    )
    tx.guard_rule("an approval waits for every answer, or for the deadline", has_waited)

    approval_stands = additions.all_changes(before.additions, (_, was, now) => {
      rules.keeps_approval(opened(was), opened(now))
    })

    tx.guard_rule("an approved addition can only be reopened", approval_stands)
  }
}

// Only the rules may call this, as a claim in main.stet shows.
fn opened<T: Copy>(stored: Private<T>?) -> T? {
  row = try stored
  row.read(private_rows.read_as(row.owner))
}

fn is_managed_by(stored: Private<Production>?, user_id: Str) -> Bool {
  production = opened(stored) else return true
  production.manager_id == user_id
}

pub fn State.put_addition(edit self, production_id: Str, id: Str, take addition: Addition) {
  @additions.put((production_id, id), Private(production_id, addition))
}

// ## People

// An account whose address isn't plain ASCII works as usual, but can't be named as a
// representative.
pub fn State.add_person(edit self, id: Str, name: UserName, sign_in_address: Str) {
  @names.put(id, name)
  if Email.read(sign_in_address) is some(address) { @addresses.put(id, address) }
}

pub fn State.remove_person(edit self, id: Str) {
  @names.remove(id)
  @addresses.remove(id)
}

pub fn State.address_of(self, user_id: Str) -> Email? { @addresses.get(user_id) }

pub fn State.user_with(self, address: Email) -> Text? {
  @addresses.all_with_key(it => it.address, "{address}").keys().first()
}
