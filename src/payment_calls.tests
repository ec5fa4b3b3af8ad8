import calls { CallError }
import server/saved_state
import server/scenarios { wait }
import ../share/money { Amount }
import ./balances
import ./main { play }
import ./samples {
  Cast, aurora, boreal, city, march, payment, refund, start_swan_lake, start_with_approved_tutus,
  swan_lake, with_delta_for_city, with_ends_swapped,
}
import ./state { sample_state }
import ./terms { Terms }

fn overdue(cast: Cast) -> List<Text> {
  cast.mia.send(Server.balances.list(cast.id)).filter(it => it.is_overdue).map(it => it.company)
}

test "earlier payments count toward a call, later approvals don't raise it, and it falls overdue"
    with scenarios {
  play(() => {
    (first, _) = start_with_approved_tutus()
    first.pay(aurora, 60_000)
    first.pay(boreal, 20_000)
    expect first.left_to_pay() == [0, 0, 0]
    first.call_for(50)
    expect first.left_to_pay() == [0, 11_500_00, 20_000_00]

    snow = first.propose("Snow", 1200)
    first.decline(first.ann, snow)
    first.decline(first.bo, snow)
    first.back(first.cy, snow, 1200)
    first.approve(snow)
    id = first.enter(first.cy, payment(city, 20_000))
    expect (first.balances()[2], first.left_to_pay()[2]) == (41_200_00, 20_000_00)

    wait(march(8, "11:59:00") - Clock.now())
    cast = first.signed_in_again()
    expect overdue(cast).is_empty()
    wait(2m)
    expect overdue(cast) == ["Ballet Boreal", "City Dance"]
    cast.confirm(cast.mia, id)
    expect overdue(cast) == ["Ballet Boreal"]
  })
}

// A scene's clock moves with each request, so this calls the mutation directly.
test "a call needs exactly 72 hours" {
  var db = sample_state(), tx = saved_state.fake_tx("mia", march(1))
  for due in [march(1), march(4, "11:59:00"), march(4) - 1ms] {
    expect make(edit db, edit tx, "swan", 50, due) fails CallError(e)
      and e.message.contains("72 hours")
  }

  make(edit db, edit tx, "swan", 50, march(4))
}

test "a commitment that falls lowers what's left to pay, and a refund raises it" with scenarios {
  play(() => {
    (cast, tutus) = start_with_approved_tutus()
    cast.pay(aurora, 100_000)
    cast.call_for(100)
    expect cast.left_to_pay() == [5000_00, 63_000_00, 40_000_00]
    cast.reopen(tutus)
    expect cast.left_to_pay() == [0, 60_000_00, 40_000_00]
    _ = cast.enter(cast.ann, refund(aurora, 7))
    expect cast.left_to_pay()[0] == 7_00
  })
}

test "each amount is rounded down to the cent" with scenarios {
  play(() => {
    cast = start_swan_lake()
    cast.ask(Terms { ..swan_lake(), budget: Amount { cents: 100_01 } })
    expect cast.totals() == [50_01, 30_00, 20_00]
    cast.call_for(33.33)
    expect cast.left_to_pay() == [16_66, 9_99, 6_66]
    cast.call_for(0.01)
    expect cast.left_to_pay() == [0, 0, 0]
  })
}

test "a company that joins later has nothing to pay, even in another's place" with scenarios {
  play(() => {
    cast = start_swan_lake()
    cast.call_for(10)
    cast.amend(with_delta_for_city(id: each(3, 4), representative: "cy"))
    expect cast.left_to_pay() == [10_000_00, 6000_00, 0]
  })
}

test "companies that are retyped in each other's rows have nothing to pay until the next call"
    with scenarios {
  play(() => {
    cast = start_swan_lake()
    cast.call_for(50)
    cast.ask(with_ends_swapped(20, 50))
    expect cast.owed()
      == [("City Dance", 40_000_00), ("Ballet Boreal", 60_000_00), ("Aurora Ballet", 100_000_00)]
    expect cast.left_to_pay() == [0, 30_000_00, 0]
    cast.call_for(50)
    expect cast.left_to_pay() == [20_000_00, 30_000_00, 50_000_00]
  })
}

test "only the manager makes or cancels a call, and only the one that she saw" with scenarios {
  play(() => {
    cast = start_swan_lake()
    cast.call_for(10)
    first = cast.seen_call()
    expect cast.ann.send(Server.payment_calls.make(cast.id, 5, march(8))) fails e
      and e.kind is :forbidden
    expect cast.ann.send(Server.payment_calls.cancel(cast.id, first)) fails e
      and e.kind is :forbidden

    cast.call_for(20)
    expect cast.mia.send(Server.payment_calls.cancel(cast.id, first)) fails e
      and e.code == "changed_elsewhere"
    expect cast.left_to_pay() == [20_000_00, 12_000_00, 8000_00]
    canceling = Server.payment_calls.cancel(cast.id, cast.seen_call())
    cast.mia.send(canceling)
    expect cast.left_to_pay() == [0, 0, 0]
    expect cast.mia.send(canceling) fails e and e.kind is :invalid
  })
}

test "the largest commitment can be called for" {
  largest = 501 * 1_000_000_000_000
  expect Demand(city, largest, 100).cents == largest
}
