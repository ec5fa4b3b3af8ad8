// The tests that take in every kind of mail about a production.
import server/scenarios { Checkpoint, checkpoint, kill, set_peer, start, wait }
import ../share/money { Amount }
import ./mailboxes { mail_counts, mail_to }
import ./main { play }
import ./productions
import ./samples {
  Cast, boreal, city, dollars, payment, start_swan_lake, swan_lake, transfer_of,
  with_representative,
}
import ./terms { Terms }

with scenarios

// Each mail's subject, and then its paragraphs.
fn letters_to(name: Str, since: Checkpoint) -> List<List<Text>> {
  mail_to(name, since).map(mail => {
    [mail.header("subject")] + mail.body.lines().filter(it => it != "").map(it => Text(it))
  })
}

test "each kind of mail has its own words, and a warning has the subject of a request for consent" {
  play(() => {
    (cast, since) = (start_swan_lake(), checkpoint())
    tutus = cast.propose("Tutus", 8000)
    wait(5s)
    cast.call_for(33.33)
    wait(5s)
    cast.ask(Terms { ..swan_lake(), budget: dollars(210_000) })
    _ = cast.enter(cast.cy, transfer_of(:payment, city, Amount { cents: 1000_50 }))
    expect mail_counts(since) == [1, 3, 3, 3]
    cast.ask(with_representative(swan_lake(), city, "di"))
    expect mail_counts(since) == [1, 3, 3, 4]

    manager = "This production's manager signs in as mia@example.com"
    link = "https://app.example/productions/{cast.id}"
    asking: List<Text> = [
      "A change of terms needs your consent",
      manager,
      "A change to the terms of Swan Lake needs your consent.",
      "See what would change, and accept it or refuse it, at {link}/partners",
    ]
    to_cy = letters_to("cy", since)
    expect to_cy[0] == [
      "An addition needs your answer",
      manager,
      "A new addition to Swan Lake needs your company's answer.",
      "Tutus: USD 8,000",
      "Back it or decline it at {link}/additions/{tutus}",
      "If you don't answer, your company pays nothing for it.",
    ]
    expect to_cy[1] == [
      "A call for payment",
      manager,
      "The companies in Swan Lake are asked to have paid 33.33% of their commitments by 2027-03-08 at 12:00 UTC.",
      "That leaves City Dance USD 13,332.00 to pay.",
      "See its balance, and enter your payment, at {link}/payments",
    ]
    expect to_cy[2] == asking + ["If you don't answer, the terms stay as they are."]
    expect to_cy[3]
      == asking + [
        "If you don't answer, you can be replaced as your company's representative from 2027-03-31 at 09:00 UTC.",
      ]
    expect letters_to("mia", since)[0] == [
      "A payment needs your confirmation",
      manager,
      "A payment from City Dance for Swan Lake is waiting for you to confirm it.",
      "USD 1,000.50, dated 2027-03-01",
      "If you've received it, confirm it at {link}/payments",
      "It doesn't count until you do.",
    ]
  })
}

test "every kind of mail that's waiting at a restart still goes out" {
  play(() => {
    (cast, since) = (start_swan_lake(), checkpoint())
    set_peer("smtp", :down)
    _ = cast.propose("Tutus", 8000)
    cast.call_for(50)
    cast.ask(Terms { ..swan_lake(), budget: dollars(210_000) })
    _ = cast.enter(cast.cy, payment(city, 5))
    second = Cast { ..cast, id: cast.mia.send(Server.productions.start(swan_lake())) }
    second.pay(city, 5)
    second.ask(with_representative(swan_lake(), boreal, "di"))
    expect mail_counts(since) == [0, 0, 0, 0] and second.waiting()?.passes_at is none

    kill()
    set_peer("smtp", :ok)
    start([])
    wait(10m)
    expect mail_counts(since) == [1, 3, 4, 3] and second.waiting()?.passes_at is not none
  })
}
