import server/jobs { Queue }
import server/saved_state
import server/scenarios { checkpoint, wait }
import ./account { joined }
import ./mailboxes { last_mail, mail_counts }
import ./main { play }
import ./productions
import ./samples {
  Cast, aurora, boreal, city, payment, refund, start_swan_lake, start_with_approved_tutus,
  swan_lake, with_representative,
}
import ./state { sample_state }
import ./answer_mail

with scenarios

// How many entries the list of productions says are waiting for each of Mia, Ann, Bo and Cy.
fn to_confirm(cast: Cast) -> List<Int> {
  [copy cast.mia, copy cast.ann, copy cast.bo, copy cast.cy].map(who => {
    who.send(Server.productions.list(none)).summaries[0].unconfirmed
  })
}

test "only the receiver of an entry that waits is mailed, and has it in their list of productions" {
  play(() => {
    (cast, since) = (start_swan_lake(), checkpoint())
    cast.pay(aurora, 50_000)
    id = cast.enter(cast.bo, payment(boreal, 20_000))
    expect mail_counts(since) == [1, 0, 0, 0] and to_confirm(cast) == [1, 0, 0, 0]
    text = last_mail("mia", since)
    expect text.contains("A payment from Ballet Boreal for Swan Lake")
      and text.contains("USD 20,000")
    expect text.contains("https://app.example/productions/{cast.id}/payments")

    cast.confirm(cast.mia, id)
    _ = cast.enter(cast.ann, refund(aurora, 5))
    _ = cast.enter(cast.mia, refund(boreal, 1000))
    expect mail_counts(since) == [1, 0, 1, 0] and to_confirm(cast) == [0, 0, 1, 0]
    expect last_mail("bo", since).contains("A refund to Ballet Boreal")
  })
}

test "a call is mailed to just those who have something left to pay, with how much" {
  play(() => {
    (cast, _) = start_with_approved_tutus()
    cast.pay(aurora, 60_000)
    cast.pay(boreal, 20_000)
    wait(30s)
    since = checkpoint()
    cast.call_for(50)
    expect mail_counts(since) == [0, 0, 1, 1]
    expect last_mail("bo", since).contains("50.00% of their commitments by 2027-03-08 at 12:00 UTC")
    expect last_mail("bo", since).contains("That leaves Ballet Boreal USD 11,500.00 to pay.")
  })
}

test "a manager who represents a company is mailed about her own call" {
  play(() => {
    (cast, since) = (start_swan_lake(), checkpoint())
    cast.ask(with_representative(swan_lake(), aurora, "mia"))
    cast.call_for(50)
    expect mail_counts(since) == [1, 0, 1, 1]
    expect last_mail("mia", since).contains("That leaves Aurora Ballet USD 50,000.00 to pay.")
  })
}

test "held-up mail isn't sent about what has since been canceled, replaced, paid or handed over" {
  play(() => {
    (cast, _) = (start_swan_lake(), joined("di"))
    scenarios.set_peer("smtp", :down)
    cast.cancel_entry(cast.cy, cast.enter(cast.cy, payment(city, 5)))
    cast.pay(boreal, 10)
    _ = cast.enter(cast.mia, refund(boreal, 5))
    cast.call_for(10)
    cast.call_for(20)
    cast.pay(aurora, 20_000)
    cast.amend(with_representative(swan_lake(), boreal, "di"))
    since = checkpoint()
    scenarios.set_peer("smtp", :ok)
    wait(10m)
    expect mail_counts(since) == [0, 0, 0, 1]
  })
}

test "this mail shares the manager's allowance, and one company can't use up another's" {
  play(() => {
    (cast, since) = (start_swan_lake(), checkpoint())
    for _ in 0..50 { _ = cast.propose("Tutus", 8000) }
    expect mail_counts(since) == [0, 50, 50, 50]
    cast.pay(boreal, 20_000)
    _ = cast.enter(cast.mia, refund(boreal, 1000))
    cast.call_for(100)
    for _ in 0..55 {
      id = cast.enter(cast.cy, payment(city, 5))
      wait(5s)
      cast.cancel_entry(cast.cy, id)
    }

    expect mail_counts(since) == [50, 50, 50, 50]
    _ = cast.enter(cast.ann, payment(aurora, 5))
    cast.ask(with_representative(swan_lake(), boreal, "di"))
    expect mail_counts(since) == [51, 50, 51, 50]
  })
}

test "this mail shares the queue's limit" {
  db = sample_state()
  var tx = saved_state.fake_tx("mal", Moment.epoch())
  for number in 1..=2000 {
    answer_mail.queue(db, edit tx, "swan", swan_lake(), "tutus", number)
    queue(edit tx, "ann", "swan", :call("{number}"))
  }

  expect Notices {}.count_for(tx, "mal") == 1500
}
