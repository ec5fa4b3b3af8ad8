import calls { Seen }
import tasks
import server/scenarios { checkpoint, kill, start, wait }
import ../share/money { Amount, max_cents }
import ./account { joined }
import ./addition { FinalCost, Proposal }
import ./additions
import ./decisions
import ./event { Deed }
import ./history
import ./ledger
import ./mailboxes { mail_counts }
import ./main { play }
import ./samples {
  Cast, aurora, boreal, dollars, proposal, start_busy_swan_lake, start_swan_lake,
  start_with_approved_tutus, swan_lake, with_percentages,
}

with scenarios

fn in_ledger(cast: Cast, id: Str) -> List<Int>? {
  cast.cy.send(Server.ledger.read(cast.id)).lines.first_where(it => it.id == id)?.shares
}

// The newest comes first.
fn deeds(cast: Cast, id: Str) -> List<Deed> {
  cast.cy.send(Server.history.of_addition(cast.id, id, none)).entries.map(it => it.deed)
}

test "a final cost's shares replace the approved ones, mail nobody, and outlast a restart" {
  play(() => {
    (cast, tutus) = start_with_approved_tutus()
    wait(30s)  // for the mail about the proposal
    (approved, since) = (cast.addition(tutus), checkpoint())
    cast.set_cost(tutus, dollars(7200))
    expect mail_counts(since) == [0, 0, 0, 0]
    kill()
    start([])
    expect in_ledger(cast, tutus) == [4500_00, 2700_00, 0]
    expect cast.totals() == [104_500_00, 62_700_00, 40_000_00]
    expect deeds(cast, tutus)[0] == :set_final_cost(dollars(8000), dollars(7200))

    shown = cast.addition(tutus)
    expect shown.final_cost == FinalCost { amount: dollars(7200), shares: [4500_00, 2700_00, 0] }
    expect shown.stage is :approved
      and shown.proposal == approved.proposal
      and shown.standings == approved.standings
  })
}

test "a new final cost replaces the last, the price removes it, and a repeat does nothing" {
  play(() => {
    (cast, tutus) = start_with_approved_tutus()
    odd = Amount { cents: 6000_01 }
    for amount in [dollars(8000), dollars(7200), dollars(7200), odd] {
      cast.set_cost(tutus, amount)
    }

    expect in_ledger(cast, tutus) == [3750_01, 2250_00, 0]
    cast.set_cost(tutus, dollars(8000))
    expect cast.addition(tutus).final_cost is none
    expect in_ledger(cast, tutus) == [5000_00, 3000_00, 0]
    expect deeds(cast, tutus)[..3] == [
      Deed.removed_final_cost(odd, dollars(8000)),
      :set_final_cost(dollars(7200), odd),
      :set_final_cost(dollars(8000), dollars(7200)),
    ]
    expect deeds(cast, tutus)[3] is :approved(_)
  })
}

// Boreal's limit of $700 would cover its $600 of this.
test "nobody who was dropped comes back" {
  play(() => {
    cast = start_busy_swan_lake()
    snow = cast.addition_ids()[1]
    cast.set_cost(snow, dollars(1000))
    expect cast.outcomes(snow)[1] == :dropped(720_00)
    expect cast.totals() == [105_000_00, 63_000_00, 41_000_00]
  })
}

test "a backer whose approved share came to nothing has no share of a final cost" {
  play(() => {
    cast = start_swan_lake()
    cast.amend(with_percentages([60, 39.99, 0.01]))
    snow = cast.propose("Snow", 49)
    for who in [copy cast.ann, copy cast.bo, copy cast.cy] { cast.back(who, snow, 49) }
    cast.approve(snow)
    expect in_ledger(cast, snow) == [29_40, 19_60, 0]

    // With City Dance in the division, it would get the odd cent.
    cast.set_cost(snow, Amount { cents: 48_97 })
    expect in_ledger(cast, snow) == [29_38, 19_59, 0]
  })
}

test "a final cost goes by the percentages at the approval" {
  play(() => {
    (cast, tutus) = start_with_approved_tutus()
    cast.amend(with_percentages([40, 40, 20]))
    cast.set_cost(tutus, dollars(7200))
    expect in_ledger(cast, tutus) == [4500_00, 2700_00, 0]
    expect cast.totals() == [84_500_00, 82_700_00, 40_000_00]
  })
}

test "a final cost lowers the balances and what's left to pay, but not what was paid" {
  play(() => {
    (cast, tutus) = start_with_approved_tutus()
    cast.pay(aurora, 100_000)
    cast.pay(boreal, 63_000)
    cast.call_for(100)
    expect cast.left_to_pay() == [5000_00, 0, 40_000_00]
    cast.set_cost(tutus, dollars(7200))
    expect cast.left_to_pay() == [4500_00, 0, 40_000_00]
    expect cast.paid() == [100_000_00, 63_000_00, 0]
    expect cast.balances() == [4500_00, -300_00, 40_000_00]
  })
}

test "only the manager can enter a final cost, and only for an approved addition" {
  play(() => {
    (cast, tutus) = start_with_approved_tutus()
    costing = cast.costing(tutus, dollars(7200))
    expect cast.ann.send(costing) fails e and e.kind is :forbidden
    expect joined("mal").send(costing) fails e and e.kind is :not_found

    other = cast.answered_tutus()
    if each(true, false) { cast.withdraw(other) }
    expect cast.set_cost(other, dollars(each(7200, 8000))) fails e
      and e.message == "Only an approved addition can have a final cost."
  })
}

test "a final cost from an out-of-date screen is refused, even if the cost has changed back" {
  play(() => {
    (cast, tutus) = start_with_approved_tutus()
    late = cast.costing(tutus, dollars(7000))
    cast.set_cost(tutus, dollars(7200))
    expect cast.mia.send(late) fails e and e.code == "changed_elsewhere"
    expect in_ledger(cast, tutus) == [4500_00, 2700_00, 0]
    cast.set_cost(tutus, dollars(8000))
    expect cast.mia.send(late) fails e and e.code == "changed_elsewhere"
  })
}

test "if two final costs and a reopening cross, only one of them is saved" {
  play(() => {
    (cast, tutus) = start_with_approved_tutus()
    requests = [
      cast.costing(tutus, dollars(7200)),
      cast.costing(tutus, dollars(7000)),
      Server.decisions.reopen(cast.id, Seen.of(cast.addition(tutus))),
    ]
    first = each(0, 1, 2)
    replies = simulate(
      only: [],
      () => tasks.map_index(3, i => cast.mia.post_call(requests[(first + i) % 3])),
    )
    expect replies.count(reply => reply.status() == 200) == 1
    saved = replies.find_where(reply => reply.status() == 200) else panic("one was saved")
    expect cast.totals().sum() == [207_200_00, 207_000_00, 200_000_00][(first + saved) % 3]
  })
}

test "reopening removes the final cost" {
  play(() => {
    (cast, tutus) = start_with_approved_tutus()
    cast.set_cost(tutus, dollars(7200))
    cast.reopen(tutus)
    shown = cast.addition(tutus)
    expect shown.stage is :open
      and shown.proposal.price == dollars(8000)
      and shown.final_cost is none
    expect cast.outcomes(tutus) == [:waiting, :waiting, :waiting]

    cast.back(cast.ann, tutus, 8000)
    cast.back(cast.bo, tutus, 3000)
    cast.decline(cast.cy, tutus)
    cast.approve(tutus)
    expect in_ledger(cast, tutus) == [5000_00, 3000_00, 0]
  })
}

test "a company whose share of the final cost is zero still can't be replaced" {
  play(() => {
    (cast, tutus) = start_with_approved_tutus()
    cast.set_cost(tutus, Amount { cents: 1 })
    expect in_ledger(cast, tutus) == [1, 0, 0]
    var terms = swan_lake()
    terms.partners[1].name = "Delta Dance"
    expect cast.amend(terms) fails e and e.message.contains("Ballet Boreal pays for")
  })
}

// ## Limits

// Boreal's limit is its approved share.
test "a final cost above the price is refused" {
  play(() => {
    (cast, tutus) = start_with_approved_tutus()
    cast.set_cost(tutus, dollars(7200))
    expect cast.set_cost(tutus, Amount { cents: each(8000_01, 9000_00, max_cents) }) fails e
      and e.message.contains("can't be above the price")
    expect in_ledger(cast, tutus) == [4500_00, 2700_00, 0]
  })
}

test "a lower cost can't move an odd cent onto a company, and so take it past its limit" {
  play(() => {
    cast = start_swan_lake()
    cast.amend(with_percentages([45, 45, 10]))
    snow = cast.mia.send(Server.additions.propose(cast.id, Proposal {
      ..proposal("Snow", 1),
      price: Amount { cents: 1000_06 },
    }))

    cast.back(cast.ann, snow, 1000)
    cast.back(cast.bo, snow, 1000)
    cast.back(cast.cy, snow, 100)
    cast.approve(snow)
    expect in_ledger(cast, snow) == [450_03, 450_03, 100_00]

    // That would be $450.02, $450.02 and $100.01.
    expect cast.set_cost(snow, Amount { cents: 1000_05 }) fails e
      and e.message.contains("would get an odd cent")
    cast.set_cost(snow, Amount { cents: 1000_04 })
    expect in_ledger(cast, snow) == [450_02, 450_02, 100_00]
  })
}
