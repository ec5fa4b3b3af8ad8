// Runs the server beside a plain model of NOTES.md. The rules only say what can't be saved, so this
// shows that each fair request succeeds, and saves what was asked for. The model borrows `divide`
// and `split`, which have proofs and a model of their own.
import calls
import server/scenarios { kill, start, wait }
import ../share/money { Amount, Cents }
import ./account { joined, signed_in }
import ./addition { Choice, Proposal }
import ./commitments
import ./division { Offer, divide, split }
import ./ledger
import ./main { play }
import ./productions
import ./samples {
  Cast, answering, dollars, partner, proposal, question, start_swan_lake, swan_lake,
}
import ./shown { Stage }
import ./terms { Terms }
import ./answers

// A company's id is its place here, from 1. It has the same representative under any terms.
type Company = aurora | boreal | city | dance_theater
type Which = tutus | snow
type Partnership = first | new_budget | reordered | without_city
type Limit = declines | low | middling | high
type Price = small | large

type Action =
  | answer(Which, Company, Limit)
  | all_answer(Which, [Limit; 4])
  | reprice(Which, Price)
  | approve(Which)
  | withdraw(Which)
  | reopen(Which)
  | amend(Partnership)
  | let_deadlines_pass
  | restart

type Actions = List<Action> where it.size <= 12

table limit_in_cents(limit: Limit) -> Cents? {
  :declines => none
  :low      => 20_00
  :middling => 333_34
  :high     => 1000_01
}

table price_in_cents(price: Price) -> Cents {
  :small => 100_01
  :large => 1000_01
}

fn terms_of(partnership: Partnership) -> Terms {
  match partnership {
    :first => swan_lake()
    :new_budget => Terms { ..swan_lake(), budget: Amount { cents: 999_99 } }
    :reordered => Terms {
      ..swan_lake(),
      partners: [
        partner(3, "City Dance", 33.33, "cy"),
        partner(1, "Aurora Ballet", 33.34, "ann"),
        partner(2, "Ballet Boreal", 33.33, "bo"),
      ],
    }
    :without_city => Terms {
      ..swan_lake(),
      partners: [
        partner(4, "Dance Theater", 40, "di"),
        partner(1, "Aurora Ballet", 25, "ann"),
        partner(2, "Ballet Boreal", 35, "bo"),
      ],
    }
  }
}

// ## The model

// `answers` and `charges` are by company id, and only an approved addition has charges.
data Item {
  price: Cents,
  stage: Stage = :open,
  answers: Map<Int, Limit> = Map(),
  charges: Map<Int, Int> = Map(),
  is_late: Bool = false,
}

data Model { terms: Terms, items: List<Item> }

fn Model.shares(self, item: Item) -> List<Cents> {
  offers = @terms.partners.map(it => Offer {
    weight: it.percent.units,
    limit: limit_in_cents(item.answers.get(it.id) else :declines),
  })

  divide(item.price, offers).shares
}

// Returns whether the step is allowed.
fn Model.take_step(edit self, action: Action) -> Bool {
  match action {
    :answer(which, company, limit) => {
      (id, at) = (Int(company) + 1, Int(which))
      if @items[at].stage is not :open or not @terms.partners.any(it => it.id == id) {
        return false
      }

      @items[at].answers[id] = limit
    }
    :reprice(which, price) => {
      edit item = @items[Int(which)]
      if item.stage is not :open { return false }
      if item.price != price_in_cents(price) { item.answers.clear() }
      (item.price, item.is_late) = (price_in_cents(price), false)
    }
    :approve(which) => {
      shares = @shares(@items[Int(which)])
      edit item = @items[Int(which)]
      has_waited = item.is_late or item.answers.size == @terms.partners.size
      if item.stage is not :open or not has_waited or shares.sum() == 0 { return false }
      item.stage = :approved
      for i, it in @terms.partners { item.charges[it.id] = shares[i] }
    }
    :withdraw(which) => {
      if @items[Int(which)].stage is not :open { return false }
      @items[Int(which)].stage = :withdrawn
    }
    :reopen(which) => {
      if @items[Int(which)].stage is :open { return false }
      @items[Int(which)] = Item { price: @items[Int(which)].price }
    }
    :amend(partnership) => {
      terms = terms_of(partnership)
      for item in @items {
        if item.charges.any(
          (id, cents) => cents > 0 and not terms.partners.any(it => it.id == id)
        ) {
          return false
        }
      }

      for edit item in @items {
        if item.stage is :open and terms.partners != @terms.partners {
          item = Item { price: item.price }
        }
      }

      @terms = terms
    }
    :let_deadlines_pass => for edit item in @items { item.is_late = true }
    :all_answer(_, _) | :restart => {}
  }

  true
}

// ## The server

fn send(cast: Cast, people: [scenarios.TestClient], ids: [Text], action: Action) {
  match action {
    :answer(which, company, limit) => {
      who = people[Int(company)]
      ballot = who.send(Server.answers.ballot(cast.id, ids[Int(which)]))
        else fail calls.invalid("The page has no form for them.")
      choice: Choice = if limit_in_cents(limit) is some(cents) {
        :back(Amount { cents })
      } else {
        :decline
      }

      who.send(answering(ballot.question, choice))
    }
    :reprice(which, price) => cast.revise(ids[Int(which)], Proposal {
      ..cast.addition(ids[Int(which)]).proposal,
      price: Amount { cents: price_in_cents(price) },
      deadline: Clock.now() + 24h * 4,
    })
    :approve(which) => cast.approve(ids[Int(which)])
    :withdraw(which) => cast.withdraw(ids[Int(which)])
    :reopen(which) => cast.reopen(ids[Int(which)])
    :amend(partnership) => cast.amend(terms_of(partnership))
    :let_deadlines_pass => wait(24h * 8)
    :restart => {
      kill()
      start([])
    }
    :all_answer(_, _) => {}
  }
}

fn expect_same(cast: Cast, ids: [Text], model: Model) {
  partners = model.terms.partners
  bases: List<Int> =
    split(model.terms.budget.cents, partners.map(it => it.percent.units)).map(it => Int(it))
  totals = List.filled_by(
    partners.size,
    i => bases[i] + model.items.sum(it => it.charges.get(partners[i].id) else 0),
  )
  forecasts = List.filled_by(
    partners.size,
    i => model.items.filter(it => it.stage is :open).sum(it => model.shares(it)[i]),
  )
  listed = cast.ann.send(Server.commitments.list(cast.id))
  expect listed.map(it => it.total) == totals and listed.map(it => it.forecast) == forecasts

  approved = model.items.filter(it => it.stage is :approved)
  lines = approved.map(item => partners.map(it => item.charges.get(it.id) else 0))
  ledger = cast.bo.send(Server.ledger.read(cast.id))
  expect ledger.lines.map(it => it.shares) == [bases] + lines + [totals]
  expect ledger.lines.last()?.cents == model.terms.budget.cents + approved.sum(it => it.price)

  summary = cast.bo.send(Server.productions.list(none)).summaries[0]
  expect summary.total == totals.sum()
    and summary.own_total == partners.find_where(it => it.id == 2).map(i => totals[i])
  expect ids.map(id => cast.addition(id).stage) == model.items.map(it => it.stage)
}

fn compare(actions: [Action]) {
  play(() => {
    var cast = start_swan_lake(), di = joined("di")
    ids = [cast.propose("Tutus", 1000), cast.propose("Snow", 100)]
    var model = Model {
      terms: swan_lake(),
      items: [Item { price: 1000_00 }, Item { price: 100_00 }],
    }

    for action in actions.flat_map(single_steps) {
      people = [copy cast.ann, copy cast.bo, copy cast.cy, copy di]
      is_accepted = {
        send(cast, people, ids, action)
        true
      } catch refusal {
        expect refusal.kind is :invalid | :not_found
        false
      }

      // A few such waits outlast a session.
      if action is :let_deadlines_pass {
        cast = cast.signed_in_again()
        di = signed_in("di")
      }

      expect is_accepted == model.take_step(action)
      expect_same(cast, ids, model)
    }
  })
}

fn single_steps(action: Action) -> List<Action> {
  :all_answer(which, limits) = action else return [action]
  Company.all.map(company => Action.answer(which, company, limits[Int(company)]))
}

// Random steps seldom reach an approval, so each run starts with one that's made and one that's
// ready.
test "the server agrees with a plain model" (actions: Actions) with scenarios {
  set_time_limit(5m)
  opening: List<Action> = [
    :all_answer(:tutus, [:high, :high, :low, :declines]),
    :approve(:tutus),
    :all_answer(:snow, [:declines, :middling, :high, :declines]),
  ]
  compare(opening + actions)
}

test "the server agrees with the model as a payer is freed to leave, and another joins"
    with scenarios {
  compare([
    :all_answer(:snow, [:high, :low, :high, :declines]),
    :approve(:snow),
    :amend(:reordered),
    :amend(:without_city),
    :reopen(:snow),
    :reprice(:tutus, :large),
    :withdraw(:tutus),
    :amend(:without_city),
    :reopen(:tutus),
    :answer(:tutus, :dance_theater, :high),
    :answer(:tutus, :boreal, :high),
    :approve(:tutus),
    :let_deadlines_pass,
    :approve(:tutus),
    :restart,
    :amend(:first),
  ])
}

test "the server agrees with the model after a month with no decision" with scenarios {
  compare(
    List.filled(4, Action.let_deadlines_pass)
      + [Action.answer(:snow, :city, :high), :approve(:snow)]
  )
}
