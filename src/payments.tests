import tasks
import server/scenarios { kill, start, wait }
import ../share/money { Amount }
import ./account { joined }
import ./main { play }
import ./productions
import ./samples {
  Cast, aurora, boreal, city, day_in_march, dollars, payment, refund, start_swan_lake,
  start_with_approved_tutus, swan_lake, transfer_of, with_delta_for_city, with_representative,
}
import ./terms { Company, Terms }

with scenarios

test "the manager's payment counts at once, and a representative's waits for her alone" {
  play(() => {
    ((cast, _), di) = (start_with_approved_tutus(), joined("di"))
    cast.pay(aurora, 50_000)
    id = cast.enter(cast.bo, payment(boreal, 20_000))
    expect cast.waiting_ids() == [id] and cast.counted().size == 1
    expect cast.confirm(cast.bo, id) fails e and e.kind is :forbidden
    expect cast.confirm(cast.ann, id) fails e and e.kind is :forbidden
    expect cast.cancel_entry(cast.ann, id) fails e and e.kind is :forbidden
    expect cast.enter(cast.bo, payment(aurora, 1)) fails e and e.kind is :forbidden
    expect cast.confirm(di, id) fails e and e.kind is :not_found

    cast.confirm(cast.mia, id)
    expect cast.confirm(cast.mia, id) fails e and e.message == "That entry already counts."
    expect cast.cancel_entry(cast.mia, id) fails e and e.message == "That entry already counts."
    kill()
    start([])
    expect cast.waiting_ids().is_empty()
    expect cast.counted()
      == ["Ballet Boreal payment 20,000 by bo, mia", "Aurora Ballet payment 50,000 by mia, mia"]
  })
}

test "a refund waits for the representative however long it takes, unless they entered it" {
  play(() => {
    var cast = start_swan_lake()
    cast.pay(boreal, 63_000)
    id = cast.enter(cast.mia, refund(boreal, 3000))
    wait(24h * 31)
    cast = cast.signed_in_again()
    expect cast.confirm(cast.mia, id) fails e and e.kind is :forbidden
    expect cast.confirm(cast.ann, id) fails e and e.kind is :forbidden
    cast.confirm(cast.bo, id)
    _ = cast.enter(cast.bo, refund(boreal, 5))
    expect cast.counted() == [
      "Ballet Boreal refund 5 by bo, bo",
      "Ballet Boreal refund 3,000 by mia, bo",
      "Ballet Boreal payment 63,000 by mia, mia",
    ]
  })
}

test "either side can cancel an entry that waits, and it then can't be confirmed" {
  play(() => {
    cast = start_swan_lake()
    cast.pay(city, 100)
    for side in [copy cast.mia, copy cast.cy] {
      (paid_in, paid_out) =
        (cast.enter(cast.cy, payment(city, 5)), cast.enter(cast.mia, refund(city, 5)))
      expect cast.waiting_ids() == [paid_out, paid_in]
      cast.cancel_entry(side, paid_in)
      cast.cancel_entry(side, paid_out)
      expect cast.confirm(cast.mia, paid_in) fails e and e.message.contains("no longer waiting")
    }

    expect cast.waiting_ids().is_empty() and cast.counted().size == 1
  })
}

test "a refund can't take what was paid below zero, on making it or on confirming it" {
  play(() => {
    (cast, _) = start_with_approved_tutus()
    cast.pay(city, 10_000)
    cast.pay(aurora, 50_000)
    _ = cast.enter(cast.cy, payment(city, 9000))  // This waits, so it's no help.
    too_much = transfer_of(:refund, city, Amount { cents: 10_000_01 })
    for who in [copy cast.mia, copy cast.cy] {
      expect cast.enter(who, too_much) fails e
        and e.message.contains("more than City Dance has paid")
    }

    tomorrow = Transfer { ..refund(city, 6000), date: day_in_march(2) }
    expect cast.enter(cast.mia, Transfer { ..tomorrow, date: day_in_march(3) }) fails e
      and e.message == "The date can't be later than tomorrow."
    (first, second) = (cast.enter(cast.mia, tomorrow), cast.enter(cast.mia, tomorrow))
    cast.confirm(cast.cy, first)
    expect cast.confirm(cast.cy, second) fails e and e.kind is :invalid
    expect cast.waiting_ids().has(second)
    cast.cancel_entry(cast.cy, second)
    expect cast.enter(cast.cy, refund(city, 4000)) succeeds
  })
}

test "the manager stands in for a representative only while there's none with an account" {
  play(() => {
    (cast, is_named) = (start_swan_lake(), each(true, false))
    var terms = with_representative(swan_lake(), city, "di")
    if not is_named { terms.partners[2].representative = none }
    cast.pay(city, 100)
    id = cast.enter(cast.mia, refund(city, 10))
    cast.amend(terms)
    cast.confirm(cast.mia, id)
    _ = cast.enter(cast.mia, refund(city, 20))
    _ = joined("di")
    _ = cast.enter(cast.mia, refund(city, 30))
    expect cast.waiting_ids().size == if is_named { 1 } else { 0 }
    expect cast.counted().size == if is_named { 3 } else { 4 }
  })
}

test "an entry from an out-of-date form, or under another production, is refused" {
  play(() => {
    cast = start_swan_lake()
    expect cast.pay(Company { id: 3, name: "Delta Dance" }, 5) fails e and e.kind is :invalid
    expect cast.pay(Company { id: 4, name: "City Dance" }, 5) fails e and e.kind is :invalid
    expect cast.enter(cast.mia, Transfer { ..payment(city, 5), currency: :eur }) fails e
      and e.message.contains("The currency is now USD")

    cast.pay(city, 5)
    id = cast.enter(cast.cy, payment(city, 5))
    other = Cast { ..cast, id: cast.mia.send(Server.productions.start(swan_lake())) }
    expect other.confirm(cast.mia, id) fails e and e.kind is :invalid
    expect other.enter(cast.cy, refund(city, 5)) fails e and e.kind is :invalid
  })
}

test "a company can have 200 entries that count, and ten waiting" {
  set_time_limit(2m)
  play(() => {
    cast = start_swan_lake()
    ids = List.filled_by(10, _ => cast.enter(cast.cy, payment(city, 1)))
    expect cast.enter(cast.cy, payment(city, 1)) fails e
      and e.message == "A company can have at most 10 entries waiting."
    for _ in 0..199 { cast.pay(city, 1) }
    cast.confirm(cast.mia, ids[0])

    full = "A company can have at most 200 entries that count."
    expect cast.confirm(cast.mia, ids[1]) fails e and e.message == full
    expect cast.pay(city, 1) fails e and e.message == full
    expect cast.enter(cast.cy, payment(city, 1)) succeeds
    expect cast.confirm(cast.mia, cast.enter(cast.bo, payment(boreal, 1))) succeeds
  })
}

test "of confirmations and a canceling that are sent together, only what's covered counts, once" {
  simulate(only: [], () => play(() => {
    cast = start_swan_lake()
    cast.pay(city, 10_000)
    ids = List.filled_by(2, _ => cast.enter(cast.mia, refund(city, 6000)))
    replies = tasks.map_index(5, i => if i < 4 {
      cast.cy.post_call(Server.payments.confirm(cast.id, ids[i % 2]))
    } else {
      cast.mia.post_call(Server.payments.cancel(cast.id, ids[0]))
    })

    expect replies.all(it => it.status() < 500) and replies[..4].count(it => it.status() < 300) == 1
    expect cast.counted().size == 2
    expect cast.waiting_ids().size == if replies[4].status() < 300 { 0 } else { 1 }
  }))
}

// ## The terms

test "an entry that waits holds the currency and its company, and one that counts holds the terms" {
  play(() => {
    cast = start_swan_lake()
    id = cast.enter(cast.cy, payment(city, 1000))
    expect cast.ask(Terms { ..swan_lake(), currency: :eur }) fails e
      and e.message.contains("currency")
    expect cast.ask(with_delta_for_city(id: each(3, 4), representative: "cy")) fails e
      and e.message.contains("City Dance has an entry waiting")
    cast.ask(Terms { ..swan_lake(), budget: dollars(210_000) })
    expect cast.waiting() is none

    cast.confirm(cast.mia, id)
    expect cast.balances()[2] == 41_000_00
    cast.ask(Terms { ..swan_lake(), budget: dollars(220_000) })
    expect cast.waiting()?.consents.map(it => it.partner_id) == [1, 2, 3]
    expect cast.balances()[2] == 41_000_00

    cast.accept_all()
    cast.put_into_effect()
    expect (cast.paid()[2], cast.balances()[2]) == (1000_00, 43_000_00)
  })
}

test "a canceled entry frees the currency, but a refunded one doesn't" {
  play(() => {
    cast = start_swan_lake()
    cast.cancel_entry(cast.cy, cast.enter(cast.cy, payment(city, 5)))
    cast.ask(Terms { ..swan_lake(), currency: :eur })
    expect cast.terms().currency is :eur
    cast.ask(swan_lake())
    cast.pay(city, 5)
    _ = cast.enter(cast.cy, refund(city, 5))
    expect cast.ask(Terms { ..swan_lake(), currency: :eur }) fails e
      and e.message.contains("currency")
  })
}

test "a company is only replaced once it's refunded, and its entries pass to no other" {
  play(() => {
    ((cast, _), delta_id) = (start_with_approved_tutus(), each(3, 4))
    cast.ask(with_delta_for_city(id: delta_id, representative: "cy"))
    cast.accept_all()
    cast.pay(city, 1000)
    expect cast.put_into_effect() fails e and e.message.contains("City Dance has paid")
    expect cast.ask(with_delta_for_city(id: 5, representative: "cy")) fails e
      and e.message.contains("City Dance has paid")
    cast.confirm(cast.cy, cast.enter(cast.mia, refund(city, 1000)))

    id = cast.enter(cast.cy, payment(city, 5))
    expect cast.put_into_effect() fails e and e.message.contains("has an entry waiting")
    cast.cancel_entry(cast.mia, id)
    cast.put_into_effect()
    expect (cast.paid()[2], cast.balances()[2]) == (0, 40_000_00)
    expect cast.counted()
      == ["City Dance refund 1,000 by mia, cy", "City Dance payment 1,000 by mia, mia"]
  })
}

test "a refund that waits is for the present representative to confirm" {
  play(() => {
    ((cast, _), di) = (start_with_approved_tutus(), joined("di"))
    cast.pay(boreal, 20_000)
    id = cast.enter(cast.mia, refund(boreal, 1000))
    cast.ask(with_representative(swan_lake(), boreal, "di"))
    expect cast.confirm(di, id) fails e and e.kind is :not_found
    cast.accept(cast.bo)
    cast.put_into_effect()
    expect cast.confirm(cast.bo, id) fails e and e.kind is :not_found
    cast.confirm(di, id)
    expect cast.paid()[1] == 19_000_00
  })
}

test "the manager can't take a paid-up representative's place to confirm a refund herself" {
  play(() => {
    cast = start_swan_lake()
    cast.pay(boreal, 20_000)
    id = cast.enter(cast.mia, refund(boreal, 20_000))
    cast.ask(with_representative(swan_lake(), boreal, each("mia", "nobody")))
    expect cast.put_into_effect() fails e and e.kind is :invalid
    expect cast.confirm(cast.mia, id) fails e and e.kind is :forbidden
  })
}
