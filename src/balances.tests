import server/scenarios
import ./ledger
import ./main { play }
import ./samples { aurora, boreal, city, payment, refund, start_with_approved_tutus }

with scenarios

test "a balance is the commitment less the entries that count, and the ledger says the same" {
  play(() => {
    (cast, _) = start_with_approved_tutus()
    expect cast.paid() == [0, 0, 0] and cast.balances() == cast.totals()
    cast.pay(aurora, 50_000)
    id = cast.enter(cast.bo, payment(boreal, 20_000))
    expect cast.balances() == [55_000_00, 63_000_00, 40_000_00]

    cast.confirm(cast.mia, id)
    lines = cast.cy.send(Server.ledger.read(cast.id)).lines
    expect lines[3..].map(it => (it.title[..], it.shares[..], it.cents)) == [
      ("Paid", [50_000_00, 20_000_00, 0][..], 70_000_00),
      ("Balance", [55_000_00, 43_000_00, 40_000_00][..], 138_000_00),
    ]
  })
}

test "reopening an addition moves a balance into credit, and only a refund moves what was paid" {
  play(() => {
    (cast, tutus) = start_with_approved_tutus()
    cast.pay(boreal, 63_000)
    cast.reopen(tutus)
    id = cast.enter(cast.mia, refund(boreal, 3000))
    expect (cast.paid()[1], cast.balances()[1]) == (63_000_00, -3000_00)
    cast.confirm(cast.bo, id)
    expect (cast.paid()[1], cast.balances()[1]) == (60_000_00, 0)
  })
}

test "of two refunds that wait, only the one that's confirmed is owed again" {
  play(() => {
    (cast, _) = start_with_approved_tutus()
    cast.pay(city, 10_000)
    ids = List.filled_by(2, _ => cast.enter(cast.mia, refund(city, 6000)))
    cast.confirm(cast.cy, ids[0])
    expect (cast.paid()[2], cast.balances()[2]) == (4000_00, 36_000_00)
  })
}
