import server/jobs { Queue }
import server/saved_state
import server/scenarios { checkpoint, wait }
import ./account { joined, signed_in }
import ./addition { Proposal }
import ./additions
import ./mailboxes { last_mail, mail_counts }
import ./main { play }
import ./people { invited }
import ./productions
import ./samples { answering, proposal, question, start_swan_lake, swan_lake }
import ./state { sample_state }

with scenarios

test "each representative is mailed about a new addition, with its price and a link" {
  play(() => {
    (cast, since) = (start_swan_lake(), checkpoint())
    tutus = cast.propose("Tutus", 8000)
    expect mail_counts(since) == [0, 1, 1, 1]
    text = last_mail("bo", since)
    expect text.contains("A new addition to Swan Lake") and text.contains("Tutus: USD 8,000")
    expect text.contains("https://app.example/productions/{cast.id}/additions/{tutus}")
  })
}

test "they're mailed again whenever their answers are cleared, but not for a later deadline" {
  play(() => {
    cast = start_swan_lake()
    tutus = cast.answered_tutus()
    wait(30s)
    (since, repriced) = (checkpoint(), proposal("Tutus", 9000))
    cast.revise(tutus, repriced)
    expect mail_counts(since) == [0, 1, 1, 1]
    cast.revise(tutus, Proposal { ..repriced, deadline: repriced.deadline + 24h })
    expect mail_counts(since) == [0, 1, 1, 1]
    cast.withdraw(tutus)
    cast.reopen(tutus)
    expect mail_counts(since) == [0, 2, 2, 2]

    var terms = swan_lake()
    terms.partners[0].name = "Aurora"
    cast.ask(terms)
    expect mail_counts(since) == [0, 3, 3, 3]  // These ask for their consent.
    cast.accept_all()
    cast.put_into_effect()
    expect mail_counts(since) == [0, 4, 4, 4]
  })
}

test "those who haven't answered are mailed once if the deadline is brought forward" {
  play(() => {
    cast = start_swan_lake()
    tutus = cast.propose("Tutus", 8000)
    cast.back(cast.ann, tutus, 8000)
    wait(30s)
    (since, is_repriced) = (checkpoint(), each(false, true))
    revised = proposal("Tutus", if is_repriced { 9000 } else { 8000 })
    cast.revise(tutus, Proposal { ..revised, deadline: revised.deadline - 77h })
    expect mail_counts(since) == [0, if is_repriced { 1 } else { 0 }, 1, 1]
    expect last_mail("cy", since)
      .contains(if is_repriced { "answers were cleared" } else { "is now 2027-03-05 at 12:00 UTC" })
  })
}

test "no mail goes to an address with no account, or to the person who proposed" {
  play(() => {
    (ann, _) = (joined("ann"), joined("bo"))
    (id, since) = (ann.send(Server.productions.start(swan_lake())), checkpoint())
    _ = ann.send(Server.additions.propose(id, proposal("Tutus", 8000)))
    expect mail_counts(since) == [0, 0, 1, 0]
  })
}

test "mail that's held up isn't sent to someone who has since answered, or been disabled" {
  play(() => {
    (mia, ann, (_, bo_id), _) = (joined("mia"), joined("ann"), invited("bo"), joined("cy"))
    id = mia.send(Server.productions.start(swan_lake()))
    scenarios.set_peer("smtp", :down)
    tutus = mia.send(Server.additions.propose(id, proposal("Tutus", 8000)))
    ann.send(answering(question(ann, id, tutus), :decline))
    signed_in("admin").send(Server.people.set_disabled(bo_id, true))
    since = checkpoint()
    scenarios.set_peer("smtp", :ok)
    wait(10m)
    expect mail_counts(since) == [0, 0, 0, 1]
  })
}

test "a stranger can't flood someone with mail, or use up what their real manager may send" {
  play(() => {
    (cast, mal) = (start_swan_lake(), joined("mal"))
    (own_id, since) = (mal.send(Server.productions.start(swan_lake())), checkpoint())
    for _ in 0..80 {
      _ = mal.send(Server.additions.propose(own_id, proposal("Cheap pills", 1)))
    }

    expect mail_counts(since) == [0, 50, 50, 50]
    _ = cast.propose("Tutus", 8000)
    expect mail_counts(since) == [0, 51, 51, 51]
  })
}

test "a day's allowance isn't used up by an outage, and comes back the next day" {
  set_time_limit(2m)
  play(() => {
    cast = start_swan_lake()
    scenarios.set_peer("smtp", :down)
    for _ in 0..50 { _ = cast.propose("Tutus", 8000) }
    wait(2h)
    since = checkpoint()
    scenarios.set_peer("smtp", :ok)
    wait(24h)
    expect mail_counts(since) == [0, 50, 50, 50]
    _ = cast.propose("Snow", 100)
    expect mail_counts(since) == [0, 51, 51, 51]
  })
}

// New terms put every open addition to the partners again, far faster than the mail can be sent.
test "one manager can't fill the queue, however many productions they use" {
  db = sample_state()
  var tx = saved_state.fake_tx("mal", Moment.epoch())
  for ballot in 1..=1500 {
    for id in ["first", "second"] { queue(db, edit tx, id, swan_lake(), "tutus", ballot) }
  }

  expect ["mal", "first", "second"].sum(owner => Requests {}.count_for(tx, owner)) == 6000
}
