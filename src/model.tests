// Runs the server beside a plain model of NOTES.md. The rules only say what can't be saved, so this
// shows that each fair request succeeds, and saves what was asked for. The model borrows `divide`
// and `split`, which have proofs and a model of their own.
import calls
import server/scenarios { kill, set_peer, start, wait }
import ../share/money { Amount, Cents }
import ./account { joined, signed_in }
import ./addition { Choice, Proposal }
import ./balances
import ./commitments
import ./division { Offer, Weight, divide, split }
import ./entry { Kind }
import ./ledger
import ./main { play }
import ./payment_calls
import ./payments
import ./productions
import ./samples {
  Cast, address, answering, city, dollars, partner, proposal, question, start_swan_lake, swan_lake,
  transfer_of, with_representative,
}
import ./shown { Stage }
import ./terms { Company, Percent, Terms }
import ./answers

type Person = ann | bo | cy | di
type Which = tutus | snow
type Partnership = first | new_budget | reordered | without_city | retitled | di_for_city
type Limit = declines | low | middling | high
type Price = small | large

// Some of these are the prices, and some are just under or over one.
table Invoice | cents: Cents {
  a_cent      | 1
  under_small | 100_00
  small       | 100_01
  between     | 777_77
  round       | 1000_00
  large       | 1000_01
  over_large  | 1200_00
}

// No sum of these comes within an hour of a limit, so the time that requests take doesn't matter.
table Notice | hours: Int {
  short      | 10
  fair       | 80
}

table Span   | hours: Int {
  two_days   | 50
  eight_days | 192
  a_month    | 744
}

type Action =
  | answer(Which, Person, Limit)
  | all_answer(Which, [Limit; 4])
  | reprice(Which, Price)
  | approve(Which)
  | set_cost(Which, Invoice)
  | withdraw(Which)
  | reopen(Which)
  | move_deadline(Which, Notice)
  | amend(Partnership)  // It's asked for, accepted by all, and put into effect.
  | ask(Partnership)
  | ask_in_outage(Partnership)  // The relay is back eight days later.
  | accept(Person)
  | refuse(Person)
  | cancel
  | put_into_effect
  | let_pass(Span)
  | restart
  | money(Step)

type Actions = List<Action> where it.size <= 12

table Firm | id: Int | title: Str {
  boreal   | 2       | "Ballet Boreal"
  city     | 3       | "City Dance"
  theater  | 4       | "Dance Theater"
}

table Sum | cents: Cents {
  token   | 1
  part    | 150_00
  most    | 39_999_99
}

table Part | percent: Percent {
  a_third  | 33.33
  whole    | 100
}

// None is the manager. An entry is picked by its age among those that wait.
type Actor = Person?
type Age = oldest | newest

type Step =
  | enter(Actor, Firm, Kind, Sum)
  | confirm(Actor, Age)
  | cancel(Actor, Age)
  | call(Part, Notice)
  | cancel_call

type Steps = List<Step> where it.size <= 8

table limit_in_cents(limit: Limit) -> Cents? {
  :declines => none
  :low      => 20_00
  :middling => 333_34
  :high     => 1000_01
}

table price_in_cents(price: Price) -> Cents {
  :small => 100_01
  :large => 1000_01
}

fn terms_of(partnership: Partnership) -> Terms {
  match partnership {
    :first => swan_lake()
    :new_budget => Terms { ..swan_lake(), budget: Amount { cents: 999_99 } }
    :retitled => Terms { ..swan_lake(), title: "Le Lac des cygnes" }
    :di_for_city => with_representative(swan_lake(), city, "di")
    :reordered => Terms {
      ..swan_lake(),
      partners: [
        partner(3, "City Dance", 33.33, "cy"),
        partner(1, "Aurora Ballet", 33.34, "ann"),
        partner(2, "Ballet Boreal", 33.33, "bo"),
      ],
    }
    :without_city => Terms {
      ..swan_lake(),
      partners: [
        partner(4, "Dance Theater", 40, "di"),
        partner(1, "Aurora Ballet", 25, "ann"),
        partner(2, "Ballet Boreal", 35, "bo"),
      ],
    }
  }
}

// ## The model

// What a company was charged at an approval, and its percentage then.
data Payer { id: Int, weight: Weight, cents: Int }

// `answers`, `decliners` and `charges` are by company id, and only an approved addition has payers
// and charges.
data Item {
  price: Cents,
  hours_left: Int,
  stage: Stage = :open,
  answers: Map<Int, Limit> = Map(),
  decliners: Map<Int, Person> = Map(),
  payers: List<Payer> = [],
  charges: Map<Int, Int> = Map(),
  final_cost: Cents? = none,
}

fn Item.afresh(self) -> Item {
  Item { price: @price, hours_left: if @hours_left < 72 { 168 } else { @hours_left } }
}

// Everyone here has an account, so their warnings all go out together.
data Waiting { terms: Terms, hours_since_mail: Int = 0, accepted: List<Person> = [] }
data Pending { company: Int, kind: Kind, cents: Int }
data Called { amounts: Map<Int, Int>, hours_left: Int }

// `paid` is a running total for each company id, which the server doesn't keep.
data Model {
  terms: Terms,
  items: List<Item>,
  waiting: Waiting? = none,
  paid: Map<Int, Int> = Map(),
  pending: List<Pending> = [],
  call: Called? = none,
}

fn company_of(terms: Terms, person: Person) -> Int? {
  terms.partners.first_where(it => it.representative == address(person.name))?.id
}

// All of the terms but the title and the representatives.
fn deal(terms: Terms) -> Text { "{terms.budget} for {lineup(terms)}" }

fn lineup(terms: Terms) -> Text {
  terms.partners.map(it => "{it.id} {it.name} {it.percent}").join(", ")
}

fn Model.must_consent(self, terms: Terms) -> List<Person> {
  Person.all.filter(person => {
    company_of(@terms, person) is some(id)
      and (deal(terms) != deal(@terms) or company_of(terms, person) != id)
  })
}

fn Model.loses_a_payer(self, terms: Terms) -> Bool {
  for firm in Firm.all {
    is_involved = @paid_by(firm.id) != 0 or @pending.any(it => it.company == firm.id)
    if is_involved and not terms.partners.any(it => it.id == firm.id) { return true }
  }

  @items.any(item => item.payers.any(payer => not terms.partners.any(it => it.id == payer.id)))
}

fn Model.adopt(edit self, terms: Terms) {
  for edit item in @items {
    if item.stage is :open and lineup(terms) != lineup(@terms) { item = item.afresh() }
  }

  (@terms, @waiting) = (terms, none)
}

fn Model.ask(edit self, terms: Terms) -> Bool {
  if terms == @terms { return true }
  if @loses_a_payer(terms) { return false }
  if @must_consent(terms).is_empty() { @adopt(terms) } else { @waiting = Waiting { terms } }
  true
}

fn Model.let_pass(edit self, span: Span) {
  for edit item in @items { item.hours_left -= span.hours }
  if edit @waiting is some(waiting) { waiting.hours_since_mail += span.hours }
  if edit @call is some(call) { call.hours_left -= span.hours }
}

fn Model.shares(self, item: Item) -> List<Cents> {
  offers = @terms.partners.map(it => Offer {
    weight: it.percent.units,
    limit: limit_in_cents(item.answers.get(it.id) else :declines),
  })

  divide(item.price, offers).shares
}

fn Model.bases(self) -> List<Int> {
  split(@terms.budget.cents, @terms.partners.map(it => it.percent.units)).map(it => Int(it))
}

fn Model.totals(self) -> List<Int> {
  List.filled_by(
    @terms.partners.size,
    i => @bases()[i] + @items.sum(it => it.charges.get(@terms.partners[i].id) else 0),
  )
}

fn Model.paid_by(self, company: Int) -> Int { @paid.get(company) else 0 }

fn Model.is_a_side(self, actor: Actor, pending: Pending) -> Bool {
  person = actor else return true
  company_of(@terms, person) == pending.company
}

// Every company here has a representative with an account.
fn Model.receives(self, actor: Actor, pending: Pending) -> Bool {
  @is_a_side(actor, pending) and (actor is none) == (pending.kind is :payment)
}

fn Model.paid_after(self, pending: Pending) -> Int {
  @paid_by(pending.company) + if pending.kind is :payment { pending.cents } else { -pending.cents }
}

fn Model.take_money_step(edit self, step: Step) -> Bool {
  match step {
    :enter(actor, firm, kind, sum) => {
      pending = Pending { company: firm.id, kind, cents: sum.cents }
      if not @terms.partners.any(it => it.id == firm.id)
          or not @is_a_side(actor, pending)
          or @paid_after(pending) < 0 {
        return false
      }

      if @receives(actor, pending) {
        @paid[firm.id] = @paid_after(pending)
      } else {
        if @pending.count(it => it.company == firm.id) == 10 { return false }
        @pending.push(pending)
      }
    }
    :confirm(actor, age) | :cancel(actor, age) => {
      if @pending.is_empty() { return false }
      position = if age is :oldest { 0 } else { @pending.size - 1 }
      pending = copy @pending[position]
      if not @is_a_side(actor, pending) { return false }
      if step is :confirm(_, _) {
        if not @receives(actor, pending) or @paid_after(pending) < 0 { return false }
        @paid[pending.company] = @paid_after(pending)
      }

      _ = @pending.remove(position)
    }
    :call(part, notice) => {
      if notice.hours < 72 { return false }
      var amounts = Map<Int, Int>()
      for i, total in @totals() {
        amounts[@terms.partners[i].id] = (total * part.percent.units).floor_div(100_00)
      }

      @call = Called { amounts, hours_left: notice.hours }
    }
    :cancel_call => return @call.take() is not none
  }

  true
}

// Returns whether the step is allowed.
fn Model.take_step(edit self, action: Action) -> Bool {
  match action {
    :answer(which, person, limit) => {
      id = company_of(@terms, person) else return false
      edit item = @items[Int(which)]
      if item.stage is not :open or (item.decliners.get(id) else person) != person { return false }
      item.answers[id] = limit
      if limit is :declines {
        item.decliners[id] = person
      } else {
        _ = item.decliners.swap_remove(id)
      }
    }
    :reprice(which, price) => {
      edit item = @items[Int(which)]
      if item.stage is not :open { return false }
      if item.price != price_in_cents(price) { item = item.afresh() }
      (item.price, item.hours_left) = (price_in_cents(price), 96)
    }
    :move_deadline(which, notice) => {
      edit item = @items[Int(which)]
      if item.stage is not :open or notice.hours < min(item.hours_left, 72) { return false }
      item.hours_left = notice.hours
    }
    :approve(which) => {
      shares = @shares(@items[Int(which)])
      edit item = @items[Int(which)]
      has_waited = item.hours_left <= 0 or item.answers.size == @terms.partners.size
      if item.stage is not :open or not has_waited or shares.sum() == 0 { return false }
      item.stage = :approved
      for i, it in @terms.partners {
        item.charges[it.id] = shares[i]
        if shares[i] > 0 {
          item.payers.push(Payer { id: it.id, weight: it.percent.units, cents: shares[i] })
        }
      }
    }
    :set_cost(which, invoice) => {
      edit item = @items[Int(which)]
      if item.stage is not :approved { return false }
      is_price = invoice.cents == item.price
      shares = split(invoice.cents, item.payers.map(it => it.weight))
      var charges = Map<Int, Int>()
      for i, payer in item.payers {
        charges[payer.id] = if is_price { payer.cents } else { shares[i] }
      }

      if item.payers.any(it => (charges.get(it.id) else 0) > it.cents) { return false }
      item.charges = charges
      item.final_cost = if is_price { none } else { invoice.cents }
    }
    :withdraw(which) => {
      if @items[Int(which)].stage is not :open { return false }
      @items[Int(which)].stage = :withdrawn
    }
    :reopen(which) => {
      if @items[Int(which)].stage is :open { return false }
      @items[Int(which)] = @items[Int(which)].afresh()
    }
    :ask(partnership) => return @ask(terms_of(partnership))
    :ask_in_outage(partnership) => {
      is_new = terms_of(partnership) != @terms
      if not @ask(terms_of(partnership)) { return false }
      @let_pass(:eight_days)
      if is_new and edit @waiting is some(waiting) { waiting.hours_since_mail = 0 }
    }
    :accept(person) | :refuse(person) => {
      waiting = copy @waiting else return false
      if not @must_consent(waiting.terms).has(person) { return false }
      accepted = waiting.accepted + [person]
      @waiting = if action is :accept(_) { Waiting { ..waiting, accepted } } else { none }
    }
    :cancel => return @waiting.take() is not none
    :put_into_effect => {
      Waiting { terms, hours_since_mail, accepted } = copy @waiting else return false
      is_accepted = @must_consent(terms).all(person => accepted.has(person))
      only_replaces = deal(terms) == deal(@terms) and terms.title == @terms.title
      if not (is_accepted or (only_replaces and hours_since_mail >= 24 * 30))
          or @loses_a_payer(terms) {
        return false
      }

      @adopt(terms)
    }
    :let_pass(span) => @let_pass(span)
    :money(step) => return @take_money_step(step)
    :all_answer(_, _) | :amend(_) | :restart => {}
  }

  true
}

// ## The server

fn send(cast: Cast, people: [scenarios.TestClient], ids: [Text], action: Action) {
  match action {
    :answer(which, person, limit) => {
      who = people[Int(person)]
      ballot = who.send(Server.answers.ballot(cast.id, ids[Int(which)]))
        else fail calls.invalid("The page has no form for them.")
      if not ballot.may_answer { fail calls.invalid("The page has no form for them.") }
      choice: Choice = if limit_in_cents(limit) is some(cents) {
        :back(Amount { cents })
      } else {
        :decline
      }

      who.send(answering(ballot.question, choice))
    }
    :reprice(which, price) => cast.revise(ids[Int(which)], Proposal {
      ..cast.addition(ids[Int(which)]).proposal,
      price: Amount { cents: price_in_cents(price) },
      deadline: Clock.now() + 24h * 4,
    })
    :approve(which) => cast.approve(ids[Int(which)])
    :set_cost(which, invoice) => cast.set_cost(ids[Int(which)], Amount { cents: invoice.cents })
    :withdraw(which) => cast.withdraw(ids[Int(which)])
    :reopen(which) => cast.reopen(ids[Int(which)])
    :move_deadline(which, notice) => cast.revise(ids[Int(which)], Proposal {
      ..cast.addition(ids[Int(which)]).proposal,
      deadline: Clock.now() + 1h * notice.hours,
    })
    :ask(partnership) => cast.ask(terms_of(partnership))
    :ask_in_outage(partnership) => {
      wait(1s)  // for any earlier warning
      set_peer("smtp", :down, optional: true)
      cast.ask(terms_of(partnership)) catch refusal {
        set_peer("smtp", :ok, optional: true)
        fail refusal
      }

      wait(1h * Span.eight_days.hours - 30m)
      set_peer("smtp", :ok, optional: true)
      wait(30m)
    }
    :accept(_) | :refuse(_) | :cancel | :put_into_effect if cast.waiting() is none =>
      fail calls.invalid("The page has no change to show.")
    :accept(person) => cast.accept(people[Int(person)])
    :refuse(person) => cast.refuse(people[Int(person)])
    :cancel => cast.cancel()
    :put_into_effect => cast.put_into_effect()
    :let_pass(span) => wait(1h * span.hours)
    :restart => {
      kill()
      start([])
    }
    :money(step) => send_money_step(cast, people, step)
    :all_answer(_, _) | :amend(_) => {}
  }
}

fn send_money_step(cast: Cast, people: [scenarios.TestClient], step: Step) {
  match step {
    :enter(actor, firm, kind, sum) => {
      company = Company { id: firm.id, name: firm.title }
      _ = cast.enter(
        client_of(cast, people, actor),
        transfer_of(kind, company, Amount { cents: sum.cents }),
      )
    }
    :confirm(actor, age) => cast.confirm(client_of(cast, people, actor), waiting_id(cast, age))
    :cancel(actor, age) => cast.cancel_entry(client_of(cast, people, actor), waiting_id(cast, age))
    :call(part, notice) => cast.mia.send(
      Server.payment_calls.make(cast.id, part.percent, Clock.now() + 1h * notice.hours)
    )
    :cancel_call if cast.mia.send(Server.payment_calls.current(cast.id)) is none =>
      fail calls.invalid("The page has no call to show.")
    :cancel_call => cast.mia.send(Server.payment_calls.cancel(cast.id, cast.seen_call()))
  }
}

fn client_of(cast: Cast, people: [scenarios.TestClient], actor: Actor) -> scenarios.TestClient {
  if actor is some(person) { people[Int(person)] } else { cast.mia }
}

fn waiting_id(cast: Cast, age: Age) -> Text {
  ids = cast.waiting_ids()
  (if age is :newest { ids.first() } else { ids.last() })
    else fail calls.invalid("The page has no entry to show.")
}

fn expect_same_payments(cast: Cast, model: Model) {
  (totals, shown) = (model.totals(), cast.ann.send(Server.balances.list(cast.id)))
  expect shown.size == totals.size
  for i, it in model.terms.partners {
    paid = model.paid_by(it.id)
    left = max(0, min(model.call?.amounts.get(it.id) else 0, totals[i]) - paid)
    expect (shown[i].paid, shown[i].balance, shown[i].left_to_pay) == (paid, totals[i] - paid, left)
    expect shown[i].is_overdue == (left > 0 and model.call is some(call) and call.hours_left < 0)
  }

  waiting = cast.bo.send(Server.payments.waiting(cast.id)).reversed()
  expect model.pending == waiting.map(it => Pending {
    company: it.transfer.company.id,
    kind: it.transfer.kind,
    cents: it.transfer.amount.cents,
  })

  expect waiting.map(it => it.may_confirm) == model.pending.map(it => model.receives(:bo, it))
}

fn expect_same(cast: Cast, ids: [Text], model: Model) {
  partners = model.terms.partners
  (bases, totals) = (model.bases(), model.totals())
  forecasts = List.filled_by(
    partners.size,
    i => model.items.filter(it => it.stage is :open).sum(it => model.shares(it)[i]),
  )
  listed = cast.ann.send(Server.commitments.list(cast.id))
  expect listed.map(it => it.total) == totals and listed.map(it => it.forecast) == forecasts

  approved = model.items.filter(it => it.stage is :approved)
  lines = approved.map(item => partners.map(it => item.charges.get(it.id) else 0))
  paid = partners.map(it => model.paid_by(it.id))
  owed = List.filled_by(partners.size, i => totals[i] - paid[i])
  ledger = cast.bo.send(Server.ledger.read(cast.id))
  expect ledger.lines.map(it => it.shares) == [bases] + lines + [totals, paid, owed]
  expect ledger.lines[lines.size + 1].cents
    == model.terms.budget.cents + approved.sum(it => it.final_cost else it.price)

  summary = cast.bo.send(Server.productions.list(none)).summaries[0]
  expect summary.total == totals.sum()
    and summary.own_total == partners.find_where(it => it.id == 2).map(i => totals[i])
  expect summary.unconfirmed == model.pending.count(it => model.receives(:bo, it))
  for i, item in model.items {
    shown = cast.addition(ids[i])
    expect shown.stage == item.stage and shown.final_cost?.amount.cents == item.final_cost
    expect (shown.proposal.deadline - Clock.now() - 1h * item.hours_left).abs() < 1h
  }

  expect cast.terms() == model.terms and cast.waiting()?.now == model.waiting?.terms
  expect summary.awaits_consent
    == (model.waiting is some(waiting)
      and model.must_consent(waiting.terms).has(:bo)
      and not waiting.accepted.has(:bo))
}

fn compare(actions: [Action]) {
  play(() => {
    var cast = start_swan_lake(), di = joined("di")
    ids = [cast.propose("Tutus", 1000), cast.propose("Snow", 100)]
    var model = Model {
      terms: swan_lake(),
      items: [1000_00, 100_00].map(price => Item { price, hours_left: 176 }),
    }

    for action in actions.flat_map(single_steps) {
      people = [copy cast.ann, copy cast.bo, copy cast.cy, copy di]
      is_accepted = {
        send(cast, people, ids, action)
        true
      } catch refusal {
        expect refusal.kind is :invalid | :not_found
          or (refusal.kind is :forbidden and action is :accept(_) | :refuse(_) | :money(_))
        false
      }

      // A few such waits outlast a session.
      if action is :let_pass(_) | :ask_in_outage(_) {
        cast = cast.signed_in_again()
        di = signed_in("di")
      }

      expect is_accepted == model.take_step(action)
      expect_same(cast, ids, model)
      expect_same_payments(cast, model)
    }
  })
}

fn single_steps(action: Action) -> List<Action> {
  match action {
    :all_answer(which, limits) => Person.all.map(it => Action.answer(which, it, limits[Int(it)]))
    :amend(partnership) =>
      [Action.ask(partnership)] + Person.all.map(it => Action.accept(it)) + [Action.put_into_effect]
    else => [action]
  }
}

// Random steps seldom reach an approval, so each run starts with one that's made and one that's
// ready.
test "the server agrees with a plain model" (actions: Actions) with scenarios {
  set_time_limit(5m)
  opening: List<Action> = [
    :all_answer(:tutus, [:high, :high, :low, :declines]),
    :approve(:tutus),
    :all_answer(:snow, [:declines, :middling, :high, :declines]),
  ]
  compare(opening + actions)
}

test "the server agrees with the model as a payer is freed to leave, and another joins"
    with scenarios {
  compare([
    :all_answer(:snow, [:high, :low, :high, :declines]),
    :approve(:snow),
    :amend(:reordered),
    :amend(:without_city),
    :reopen(:snow),
    :reprice(:tutus, :large),
    :withdraw(:tutus),
    :amend(:without_city),
    :reopen(:tutus),
    :answer(:tutus, :di, :high),
    :answer(:tutus, :bo, :high),
    :approve(:tutus),
    :let_pass(:eight_days),
    :approve(:tutus),
    :restart,
    :amend(:first),
  ])
}

test "the server agrees with the model after a month with no decision" with scenarios {
  compare(
    List.filled(4, Action.let_pass(:eight_days))
      + [Action.answer(:snow, :cy, :high), :approve(:snow)]
  )
}

test "the server agrees with the model as changes wait, and deadlines move" with scenarios {
  compare([
    :answer(:snow, :cy, :declines),
    :ask(:di_for_city),
    :accept(:ann),
    :move_deadline(:snow, :short),
    :move_deadline(:snow, :fair),
    :let_pass(:two_days),
    :amend(:reordered),
    :amend(:first),
    :answer(:snow, :cy, :declines),
    :ask(:di_for_city),
    :let_pass(:eight_days),
    :put_into_effect,
    :move_deadline(:snow, :short),
    :let_pass(:a_month),
    :put_into_effect,
    :answer(:snow, :di, :high),
    :ask(:new_budget),
    :accept(:cy),
    :refuse(:di),
    :ask(:retitled),
    :let_pass(:a_month),
    :put_into_effect,
    :cancel,
  ])
}

test "the server agrees with the model when the warning is held up" with scenarios {
  compare(
    [Action.ask_in_outage(:di_for_city)]
      + List.filled(4, Action.let_pass(:eight_days)).flat_map(it => [it, Action.put_into_effect])
  )
}

test "the server agrees with the model as final costs are entered, refused and removed"
    with scenarios {
  compare([
    :set_cost(:tutus, :between),
    :all_answer(:tutus, [:high, :high, :high, :declines]),
    :approve(:tutus),
    :money(:enter(none, :boreal, :payment, :part)),
    :money(:call(:whole, :fair)),
    :amend(:reordered),
    :set_cost(:tutus, :between),
    :set_cost(:tutus, :large),
    :restart,
    :set_cost(:tutus, :a_cent),
    :amend(:without_city),
    :money(:call(:whole, :fair)),
    :set_cost(:tutus, :round),
    :set_cost(:tutus, :small),
    :reopen(:tutus),
    :amend(:without_city),
  ])
}

// Each run starts with something paid, an entry of each kind waiting, and a call.
test "the server agrees with the model about payments" (
  before: Steps,
  between: [Action; 2],
  after: Steps,
) with scenarios {
  set_time_limit(5m)
  opening: List<Action> = [
    :all_answer(:tutus, [:high, :high, :low, :declines]),
    :approve(:tutus),
    :money(:enter(none, :boreal, :payment, :most)),
    :money(:enter(none, :boreal, :refund, :most)),
    :money(:enter(:cy, :city, :payment, :part)),
    :money(:call(:whole, :fair)),
  ]
  compare(
    opening + before.map(it => Action.money(it)) + between + after.map(it => Action.money(it))
  )
}

test "the server agrees with the model as a company that has paid is refunded and replaced"
    with scenarios {
  compare([
    :money(:enter(:cy, :city, :payment, :most)),
    :amend(:without_city),
    :money(:confirm(none, :oldest)),
    :money(:call(:whole, :fair)),
    :amend(:new_budget),
    :money(:enter(none, :city, :refund, :most)),
    :money(:enter(none, :city, :refund, :token)),
    :amend(:di_for_city),
    :money(:confirm(:cy, :oldest)),
    :money(:confirm(:di, :oldest)),
    :money(:confirm(:di, :oldest)),
    :amend(:without_city),
    :money(:cancel(:di, :newest)),
    :amend(:without_city),
    :let_pass(:eight_days),
    :money(:enter(:di, :theater, :payment, :part)),
    :money(:enter(none, :city, :payment, :part)),
    :restart,
    :money(:call(:a_third, :short)),
    :money(:call(:a_third, :fair)),
    :money(:confirm(none, :newest)),
    :money(:cancel_call),
  ])
}
