// Proves what the queries keep to themselves. Nothing calls this code, but `stet prove` proves that
// each of its public functions returns true. `fails nothing` makes them compare refusals too.
import server/backend { Now, User }
import server/members { Members }
import ../share/money { Amount }
import ./addition { Addition, Answer, FinalCost, Reply }
import ./additions
import ./answers
import ./balances
import ./commitments
import ./consents
import ./decisions
import ./fair_additions
import ./history
import ./ledger
import ./payment_calls
import ./payments
import ./productions
import ./shown { ShownAddition }
import ./state { State }
import ./turns

// Every query that takes a production's id. Add a case for each new one.
pub type Query =
  | production
  | waiting_change
  | additions
  | addition(id: Text)
  | ballot(id: Text)
  | obstacle(id: Text)
  | commitments
  | ledger
  | history(before: Text?)
  | addition_history(id: Text, before: Text?)
  | turns
  | balances
  | payment_call
  | waiting_entries
  | counted_entries(before: Text?)

fn ask(query: Query, user: User, db: State, accounts: Members, now: Now, production_id: Text) {
  match query {
    :production => _ = productions.read_one(user, db, accounts, production_id)
    :waiting_change => _ = consents.waiting(user, db, now, production_id)
    :additions => _ = additions.list(user, db, production_id)
    :addition(id) => _ = additions.one(user, db, production_id, id)
    :ballot(id) => _ = answers.ballot(user, db, production_id, id)
    :obstacle(id) => _ = decisions.obstacle(user, db, now, production_id, id)
    :commitments => _ = commitments.list(user, db, production_id)
    :ledger => _ = ledger.read(user, db, now, production_id)
    :history(before) => _ = history.page(user, db, production_id, before)
    :addition_history(id, before) => _ = history.of_addition(user, db, production_id, id, before)
    :turns => _ = turns.list(user, db, production_id)
    :balances => _ = balances.list(user, db, now, production_id)
    :payment_call => _ = payment_calls.current(user, db, production_id)
    :waiting_entries => _ = payments.waiting(user, db, production_id)
    :counted_entries(before) => _ = payments.counted(user, db, production_id, before)
  }
}

// This doesn't call access.stet, or a mistake there would change the rule along with the code.
spec fn takes_part(db: State, user_id: Text, production_id: Text) -> Bool {
  production = db.production_at(production_id) else return false
  production.manager_id == user_id
    or (db.address_of(user_id) is some(address)
      and production.terms.partners.any(partner => partner.representative == address))
}

// A stranger is refused, and in the same words as if there were no such production.
pub fn stranger_learns_nothing(
  query: Query,
  user: User,
  edit db: State,
  accounts: Members,
  now: Now,
  production_id: Text,
) -> ProofOnly<Bool> fails nothing {
  claim result

  spec is_stranger = not takes_part(db, user.id, production_id)
  refusal = outcome(() => ask(query, user, db, accounts, now, production_id))
  db.productions.remove(production_id)
  if_missing = outcome(() => ask(query, user, db, accounts, now, production_id))
  proof_only(not is_stranger or (refusal is :refused(_) and identical(refusal, if_missing)))
}

// What the partners are shown of an addition depends on a limit only through the division.
pub fn limit_is_not_shown(
  db: State,
  id: Text,
  saved: Addition,
  position: Size,
  other_limit: Amount,
) -> ProofOnly<Bool> fails nothing {
  claim result

  answer = saved.stakes.get(position)?.answer else return proof_only(true)
  if answer.reply.choice is :decline { return proof_only(true) }
  var changed = copy saved
  changed.stakes[position].answer = Answer {
    ..answer,
    reply: Reply { ..answer.reply, choice: :back(other_limit) },
  }

  (before, after) = (ShownAddition(db, id, saved), ShownAddition(db, id, changed))
  proof_only(not identical(changed.division(), saved.division()) or before == after)
}

// Whether a final cost is refused, in what words, and how it's divided don't depend on any answer,
// and so on any limit, once the addition is approved.
pub fn final_cost_ignores_limits(
  saved: Addition,
  position: Size,
  other_answer: Answer,
  amount: Amount,
) -> ProofOnly<Bool> fails nothing {
  claim result

  if position >= saved.stakes.size { return proof_only(true) }
  var changed = copy saved
  changed.stakes[position].answer = other_answer
  prove if saved.status is :approved(agreed) {
    identical(
      fair_additions.payers_weights(saved.stakes, agreed.shares),
      fair_additions.payers_weights(changed.stakes, agreed.shares),
    )
  }

  before = outcome(() => final_cost_at(saved, amount))
  after = outcome(() => final_cost_at(changed, amount))
  proof_only(identical(before, after))
}

fn final_cost_at(take saved: Addition, amount: Amount) -> FinalCost? {
  var addition = saved
  addition.set_cost(amount)
  addition.final_cost
}

type Outcome<T, E> = replied(T) | refused(E)

fn outcome<T, E>(f: fn() -> T fails E) -> Outcome<T, E> {
  :replied(f() catch failure { return :refused(failure) })
}
