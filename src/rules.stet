// The rules that every change has to follow, whichever mutation, job or sign-up made it. If one is
// broken, nothing is saved. Each subject has a function below, and `rules` lists them.
//
// A `guard_rule` is checked as each change is saved. A `keeps_rule` is too, and `stet prove` also
// shows that no mutation breaks it. The `proved require` after it asks for that proof. That line
// never runs, so it can't make the call itself, and is given the answer in a `kept_` variable.
//
// The order matters to the prover. Several mutations' proofs are near the limit of its search, and
// adding or moving a rule can lose a later one's. So run `stet prove` after either, and if a new
// rule costs an old proof, try it last. The order also decides which broken rule is the one that's
// logged, which state.tests goes by.
part of state

pub State is saved_state.Stored {
  keeps_members = true
  keeps_jobs = true
  staff_role = Role.staff.rank()  // The lowest rank for an export that takes `Staff`.

  fn rules(before: State, after: State, edit tx: Tx) {
    // A new table won't compile until it's listed here. Give it a rule.
    State {
      names: _,
      addresses: _,
      productions: _,
      changes: _,
      warnings: _,
      additions: _,
      waiting_entries: _,
      counted_entries: _,
      calls: _,
      history: _,
    } = after

    manager_rules(before, after, edit tx)
    answer_rules(before, after, edit tx)
    approval_rules(before, after, edit tx)
    final_cost_rules(before, after, edit tx)
    history_rules(before, after, edit tx)
    entry_rules(before, after, edit tx)
    call_rules(before, after, edit tx)
    paid_rules(before, after, edit tx)
    consent_rules(before, after, edit tx)
    partner_rules(before, after, edit tx)
    currency_rules(before, after, edit tx)
    turn_rules(before, after, edit tx)
    account_rules(before, after, edit tx)

    // Among other things, this shows that no mutation drops a company that pays for an approved
    // addition.
    if not tx.skips_proof {
      proved require if before.is_valid() { after.is_valid() }
      proved require if before.is_paid_for() { after.is_paid_for() }
    }
  }

  // A new release runs this on the rows that it starts with, and gives it an empty `before`. Other
  // changes needn't walk the table, since they're proved to keep it valid.
  fn invariants(before: State, after: State, edit checks: saved_state.Checks) {
    starts_valid = before.additions.size() > 0 or after.has_valid_rows()
    checks.guard_rule("the saved additions are valid", starts_valid)
  }
}

// ## The manager

fn manager_rules(before: State, after: State, edit tx: Tx) {
  only_manager = after.productions.all_changes(before.productions, (_, was, now) => {
    is_managed_by(was, tx.user_id) and is_managed_by(now, tx.user_id)
  })

  kept_manager = tx.keeps_rule("only its manager can change a production", only_manager)
  proved require kept_manager

  manager_decides = each_addition(before, after, (was, now, production) => {
    production?.manager_id == tx.user_id or fair_additions.changes_only_answers(was, now)
  })

  kept_decisions =
    tx.keeps_rule("only the manager can propose, edit or decide on an addition", manager_decides)
  proved require kept_decisions
}

// ## Additions

fn answer_rules(before: State, after: State, edit tx: Tx) {
  own_answers = each_addition(before, after, (was, now, production) => {
    fair_additions.respects_answers(was, now, production, tx.user_id, after.address_of(tx.user_id))
  })

  kept_answers = tx.keeps_rule("only a company's representative can answer for it", own_answers)
  proved require kept_answers

  are_cleared =
    each_addition(before, after, (was, now, _) => fair_additions.clears_old_answers(was, now))
  kept_cleared = tx.keeps_rule("changing the price or the wording clears every answer", are_cleared)
  proved require kept_cleared

  declines_stand = each_addition(
    before,
    after,
    (was, now, _) => fair_additions.keeps_declines(was, now, tx.user_id),
  )
  kept_declines = tx.keeps_rule("only its giver can take back a decline", declines_stand)
  proved require kept_declines

  has_notice =
    each_addition(before, after, (was, now, _) => fair_additions.gives_notice(was, now, tx.now))
  kept_notice = tx.keeps_rule("a company has at least 72 hours to answer", has_notice)
  proved require kept_notice
}

fn approval_rules(before: State, after: State, edit tx: Tx) {
  backers_pay = each_decision(before, after, now => fair_additions.only_backers_pay(now))
  kept_limits =
    tx.keeps_rule("a company only pays for what it backed, and within its limit", backers_pay)
  proved require kept_limits

  is_paid = each_decision(before, after, now => fair_additions.is_paid_in_full(now))
  kept_paid = tx.keeps_rule("an approved addition is paid for in full", is_paid)
  proved require kept_paid

  has_waited = each_decision(before, after, now => fair_additions.waits_for_answers(now, tx.now))
  kept_wait = tx.keeps_rule("an approval waits for every answer, or for the deadline", has_waited)
  proved require kept_wait

  stands = each_addition(before, after, (was, now, _) => fair_additions.keeps_approval(was, now))
  kept_approvals = tx.keeps_rule(
    "an approved addition can only be reopened, or have its final cost changed",
    stands,
  )
  proved require kept_approvals

  stays_out =
    each_addition(before, after, (was, now, _) => fair_additions.keeps_withdrawal(was, now))
  kept_withdrawals = tx.keeps_rule("a withdrawn addition can only be reopened", stays_out)
  proved require kept_withdrawals

  is_divided = each_decision(before, after, now => fair_additions.follows_percentages(now))
  kept_division =
    tx.keeps_rule("an approved addition is divided by its backers' percentages", is_divided)
  proved require kept_division
}

fn final_cost_rules(before: State, after: State, edit tx: Tx) {
  costs_fit = each_addition(before, after, (_, now, _) => fair_additions.final_cost_fits(now))
  kept_costs =
    tx.keeps_rule("a final cost is paid for in full, and raises no approved share", costs_fit)
  proved require kept_costs

  are_costs_divided =
    each_addition(before, after, (_, now, _) => fair_additions.final_cost_follows_percentages(now))
  kept_cost_division = tx.keeps_rule(
    "a final cost is divided by the percentages of those who were charged",
    are_costs_divided,
  )
  proved require kept_cost_division
}

// ## The history

fn history_rules(before: State, after: State, edit tx: Tx) {
  is_recorded = records_terms(before, after)
    and records_additions(before, after)
    and records_payments(before, after)
  kept_record = tx.keeps_rule("every change is in the history", is_recorded)
  proved require kept_record

  only_grows = after.history.all_changes(before.history, (_, was, now) => {
    was is none and opened(now)?.user_id == tx.user_id
  })

  kept_history =
    tx.keeps_rule("nobody can edit the history, or add to it in another's name", only_grows)
  proved require kept_history
}

fn records_terms(before: State, after: State) -> Bool {
  after.productions.all_changes(before.productions, (id, _, _) => has_new_event(before, after, id))
    and after.changes.all_changes(before.changes, (id, _, _) => has_new_event(before, after, id))
}

fn records_additions(before: State, after: State) -> Bool {
  after.additions.all_changes(before.additions, (key, _, _) => has_new_event(before, after, key.0))
}

fn records_payments(before: State, after: State) -> Bool {
  after.waiting_entries.all_changes(
    before.waiting_entries,
    (key, _, _) => has_new_event(before, after, key.0),
  )
    and after.counted_entries.all_changes(
      before.counted_entries,
      (key, _, _) => has_new_event(before, after, key.0),
    )
    and after.calls.all_changes(before.calls, (id, _, _) => has_new_event(before, after, id))
}

fn has_new_event(before: State, after: State, production_id: Str) -> Bool {
  after.history.count_under(production_id) > before.history.count_under(production_id)
}

// ## Payments

fn entry_rules(before: State, after: State, edit tx: Tx) {
  entries_stand = after.counted_entries.all_old_rows(before.counted_entries, _ => false)
  kept_entries = tx.keeps_rule("an entry that counts is never changed or removed", entries_stand)
  proved require kept_entries

  is_received = after.counted_entries.all_changes(before.counted_entries, (key, _, now) => {
    production = opened(before.productions.get(key.0))
    waiting = opened(before.waiting_entries.get((key.0, key.3)))
    fair_payments.counts_on_receivers_word(before, production, waiting, opened(now), tx.user_id)
      and fair_payments.is_for(opened(now), key.1, key.2)
      and not after.waiting_entries.has((key.0, key.3))
  })

  kept_receipts = tx.keeps_rule("an entry only counts on its receiver's word", is_received)
  proved require kept_receipts

  own_entries = after.waiting_entries.all_changes(before.waiting_entries, (key, was, now) => {
    production = opened(before.productions.get(key.0))
    fair_payments.respects_waiting(before, production, opened(was), opened(now), tx.user_id)
  })

  kept_waiting = tx.keeps_rule("only its two sides can make or end a waiting entry", own_entries)
  proved require kept_waiting
}

fn call_rules(before: State, after: State, edit tx: Tx) {
  manager_calls = after.calls.all_changes(before.calls, (id, _, now) => {
    opened(after.productions.get(id))?.manager_id == tx.user_id
      and (if opened(now) is some(call) { tx.now + 72h <= call.due } else { true })
  })

  kept_calls =
    tx.keeps_rule("only the manager makes or cancels a call, and it gives 72 hours", manager_calls)
  proved require kept_calls
}

// These go by what a company has paid in all, where `entry_rules` go by each entry.
fn paid_rules(before: State, after: State, edit tx: Tx) {
  is_on_their_word = after.counted_entries.all_changes(before.counted_entries, (key, was, now) => {
    company = (opened(now) else opened(was) else return true).entry.transfer.company
    (earlier, later) = (paid(before, key.0, company), paid(after, key.0, company))
    production = opened(before.productions.get(key.0))
    fair_payments.moves_paid_fairly(before, production, company, earlier, later, tx.user_id)
      and later >= 0
  })

  tx.guard_rule(
    "what's paid only rises by the manager, only falls by the company, and is never below zero",
    is_on_their_word,
  )
}

// ## Terms

fn consent_rules(before: State, after: State, edit tx: Tx) {
  own_acceptances = after.changes.all_changes(before.changes, (id, was, now) => {
    is_manager = opened(after.productions.get(id))?.manager_id == tx.user_id
    address = after.address_of(tx.user_id)
    fair_terms.respects_acceptances(opened(was), opened(now), is_manager, address, tx.now)
  })

  kept_acceptances = tx.keeps_rule(
    "only the manager asks for a change, and each person accepts it for themselves",
    own_acceptances,
  )
  proved require kept_acceptances

  // No request can say that a warning has gone, and nothing can make one seem older than it is.
  are_timely = after.warnings.all_changes(before.warnings, (_, _, sent) => {
    tx.user_id == "" and sent == tx.now
  })

  kept_warnings = tx.keeps_rule("only the server records a warning, and at the time", are_timely)
  proved require kept_warnings

  // The proofs of the rest are on `needs_nobody`, `ask_for` and `check_consent` in amendments.stet,
  // and so don't cover every mutation.
  places_stand = each_amendment(before, after, (was, now, waiting) => {
    fair_terms.keeps_places(before, was, now, waiting, tx.now)
  })

  tx.guard_rule(
    "a representative only loses their place by consent, or by 30 days' silence",
    places_stand,
  )

  // Otherwise their 30 days would run from the asking.
  are_listed = after.changes.all_changes(before.changes, (id, was, now) => {
    terms = opened(before.productions.get(id))?.terms
    fair_terms.lists_those_to_warn(before, terms, opened(was), opened(now))
  })

  tx.guard_rule("a change waits for a warning to everyone whom it would replace", are_listed)

  shares_stand = each_amendment(before, after, (was, now, waiting) => {
    fair_terms.keeps_shares(before, was, now, waiting)
  })

  tx.guard_rule(
    "the base shares only change if every representative accepted that very change",
    shares_stand,
  )

  // Otherwise it would undo them, with acceptances that were given to something else.
  is_ended = after.productions.all_changes(before.productions, (id, was, now) => {
    opened(was)?.terms == opened(now)?.terms or was is none or not after.changes.has(id)
  })

  tx.guard_rule("new terms end the change that was waiting", is_ended)
}

fn partner_rules(before: State, after: State, edit tx: Tx) {
  additions_fit =
    each_addition(before, after, (_, now, production) => fair_additions.fits_terms(now, production))
  terms_fit = after.productions.all_changes(before.productions, (id, _, now) => {
    after.additions.all()
      .under(id)
      .values()
      .all(row => fair_additions.fits_terms(opened(row), opened(now)))
  })

  tx.guard_rule("every share belongs to one of today's partners", additions_fit and terms_fit)

  leavers_are_settled = after.productions.all_changes(before.productions, (id, was, now) => {
    (some(earlier), some(later)) = (opened(was), opened(now)) else return true
    earlier.terms.partners.all(partner => {
      company = Company { id: partner.id, name: partner.name }
      fair_payments.is_partner(later.terms, company) or is_settled(after, id, company)
    })
  })

  tx.guard_rule("a company only leaves with nothing paid and no entry waiting", leavers_are_settled)
}

fn currency_rules(before: State, after: State, edit tx: Tx) {
  keeps_currency = after.productions.all_changes(before.productions, (id, was, now) => {
    opened(was)?.terms.currency == opened(now)?.terms.currency
      or not (fair_terms.is_under_way(before, id) or before.waiting_entries.count_under(id) > 0)
  })

  tx.guard_rule("the currency is fixed while there's an addition or an entry", keeps_currency)
}

fn turn_rules(before: State, after: State, edit tx: Tx) {
  turns_stay = after.productions.all_changes(before.productions, (_, was, now) => {
    fair_terms.keeps_turns(opened(was), opened(now))
  })

  kept_turns = tx.keeps_rule("a turn never passes to another company", turns_stay)
  proved require kept_turns

  turns_fit = after.productions.all_changes(before.productions, (_, _, now) => {
    Production { terms, turns, .. } = opened(now) else return true
    turn.follow_one_another(turns)
      and turns.all(it => terms.partners.any(partner => partner.id == it.partner_id))
  })

  tx.guard_rule("each turn is a partner's, and no two share a day", turns_fit)
}

// ## Accounts

fn account_rules(before: State, after: State, edit tx: Tx) {
  only_own_name = after.names.all_changes(before.names, (id, _, _) => id == tx.user_id)
  is_staff = tx.role >= Role.staff.rank()
  tx.guard_rule("only staff can set someone else's name", only_own_name or is_staff)

  is_own_address = after.addresses.all_changes(before.addresses, (id, _, address) => {
    address == Email.read(tx.members.get(id)?.name else "")
  })

  tx.guard_rule("someone's address is the one that they sign in with", is_own_address)
}

// ## Helpers

// Tests each addition that has changed, given what it was, what it is now, and its production.
fn each_addition(
  before: State,
  after: State,
  rule: fn(Addition?, Addition?, Production?) -> Bool,
) -> Bool {
  after.additions.all_changes(before.additions, (key, was, now) => {
    rule(opened(was), opened(now), opened(after.productions.get(key.0)))
  })
}

// Tests each addition that has changed in more than its final cost. An approval is judged once, as
// it's made.
fn each_decision(before: State, after: State, rule: fn(Addition?) -> Bool) -> Bool {
  each_addition(
    before,
    after,
    (was, now, _) => fair_additions.changes_only_cost(was, now) or rule(now),
  )
}

// Tests each change of terms that comes once a production is under way, given what they were,
// what they are now, and the change that was waiting.
fn each_amendment(before: State, after: State, rule: fn(Terms, Terms, Change?) -> Bool) -> Bool {
  after.productions.all_changes(before.productions, (id, was, now) => {
    earlier = opened(was) else return true
    later = opened(now) else return false
    earlier.terms == later.terms
      or not fair_terms.is_under_way(before, id)
      or rule(earlier.terms, later.terms, opened(before.changes.get(id)))
  })
}

fn paid(db: State, production_id: Str, company: Company) -> Int {
  own = db.counted_entries.all().under((production_id, company.id, company.name))
  own.values().filter_map(row => opened(row)).sum(fair_payments.worth)
}

fn is_settled(db: State, production_id: Str, company: Company) -> Bool {
  waiting = db.waiting_entries.all().under(production_id).values()
  paid(db, production_id, company) == 0
    and waiting.all(row => opened(row)?.transfer.company != company)
}

// Only the rules may call this, as a claim in main.stet shows.
fn opened<T: Copy>(stored: Private<T>?) -> T? {
  claim identical(result, contents(stored))

  row = try stored
  row.read(private_rows.read_as(row.owner))
}

fn is_managed_by(stored: Private<Production>?, user_id: Str) -> Bool {
  production = opened(stored) else return true
  production.manager_id == user_id
}
