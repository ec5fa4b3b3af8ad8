// Anyone can join, start a production and name anyone in it, and nothing is ever deleted. So no
// screen may grow for as long as someone keeps sending requests.
import time
import server/scenarios { checkpoint, wait }
import ./account { joined }
import ./addition { Proposal }
import ./history
import ./mailboxes { all_mail, mail_to }
import ./main { play }
import ./payment_calls
import ./productions
import ./samples {
  Cast, aurora, city, dollars, payment, proposal, read_everything, refund, start_swan_lake,
  swan_lake, with_representative,
}
import ./terms { Company, Terms }
import ./turn { Turn }
import ./turns

with scenarios

test "a stranger can't pile productions onto someone's first screen" {
  play(() => {
    (cast, mal) = (start_swan_lake(), joined("mal"))
    for _ in 0..100 { _ = mal.send(Server.productions.start(swan_lake())) }
    expect cast.ann.post_call(Server.productions.list(none)).body.size < 10_000
  })
}

// The first screen adds up every addition of each production that it lists.
test "a production can't be given additions without end" {
  set_time_limit(5m)
  play(() => {
    cast = start_swan_lake()
    for _ in 0..500 { _ = cast.propose("Tutus", 8000) }
    expect cast.propose("Tutus", 8000) fails e and e.kind is :invalid
  })
}

test "a full production's additions can still be decided, and its manager can start another" {
  set_time_limit(5m)
  play(() => {
    cast = start_swan_lake()
    for _ in 1..500 { _ = cast.propose("Snow", 100) }
    tutus = cast.answered_tutus()
    cast.approve(tutus)
    cast.reopen(tutus)
    cast.revise(tutus, proposal("Tutus", 9000))
    cast.amend(Terms { ..swan_lake(), title: "Le Lac des cygnes" })
    another = Cast { ..cast, id: cast.mia.send(Server.productions.start(swan_lake())) }
    expect another.propose("Tutus", 8000) succeeds
  })
}

test "a manager can start 200 productions, which takes nothing from those who are named in them" {
  set_time_limit(5m)
  play(() => {
    (mia, ann, starting) = (joined("mia"), joined("ann"), Server.productions.start(swan_lake()))
    for _ in 0..200 { _ = mia.send(starting) }
    expect mia.send(starting) fails e and e.message == "A manager can have at most 200 productions."
    expect ann.send(starting) succeeds
  })
}

test "a production can have 500 turns, and removing one makes room for another" {
  set_time_limit(5m)
  play(() => {
    cast = start_swan_lake()
    for number in 0..500 { cast.add_turn(one_day_turn(number)) }
    expect cast.add_turn(one_day_turn(500)) fails e and e.message.contains("at most 500 turns")
    cast.mia.send(Server.turns.remove(cast.id, one_day_turn(0)))
    cast.add_turn(one_day_turn(500))
  })
}

fn one_day_turn(number: Int) -> Turn {
  day = time.date(Moment.epoch() + 24h * number)
  Turn { partner_id: 1, venue: "", first_day: day, last_day: day }
}

test "one company can't swamp an addition's screen by answering over and over" {
  play(() => {
    cast = start_swan_lake()
    tutus = cast.propose("Tutus", 8000)
    for _ in 0..100 { cast.decline(cast.cy, tutus) }
    expect cast.ann.post_call(Server.history.of_addition(cast.id, tutus, none)).body.size < 15_000
  })
}

// Add a case for each new mutation that can be sent again and again.
type Write =
  | start
  | propose
  | revise
  | hurry
  | answer
  | reopen
  | set_cost
  | amend
  | ask
  | drop_change
  | add_turn
  | pay
  | drop_entry
  | replace_payer
  | call

fn send(cast: Cast, tutus: Str, write: Write, number: Int) {
  match write {
    :start => _ = cast.mia.send(Server.productions.start(swan_lake()))
    :propose => _ = cast.propose("Snow", 100)
    :revise => cast.revise(tutus, proposal("Tutus", 1000 + number))
    :hurry => {
      first = proposal("Tutus", 8000)
      cast.revise(tutus, Proposal { ..first, deadline: first.deadline - 1m * number })
    }
    :answer => cast.decline(cast.cy, tutus)
    :reopen => {
      cast.withdraw(tutus)
      cast.reopen(tutus)
    }
    :set_cost => {
      if number == 1 {
        for who in [copy cast.ann, copy cast.bo, copy cast.cy] { cast.back(who, tutus, 8000) }
        cast.approve(tutus)
      }

      cast.set_cost(tutus, dollars(1000 + number))
    }
    :amend => {
      var terms = swan_lake()
      terms.partners[0].name = "Aurora {1000 + number}"
      cast.amend(terms)
    }
    :ask => cast.ask(with_representative(swan_lake(), aurora, "ann{1000 + number}"))
    :drop_change => {
      cast.ask(with_representative(swan_lake(), aurora, "di"))
      if number % 2 == 0 { cast.cancel() } else { cast.refuse(cast.ann) }
    }
    :add_turn => cast.add_turn(one_day_turn(number))
    :pay => cast.pay(aurora, 1)
    :drop_entry => {
      if number == 1 { cast.pay(aurora, 1) }
      _ = cast.enter(cast.mia, refund(aurora, 1))
      if number >= 10 { cast.cancel_entry(cast.ann, cast.waiting_ids()[0]) }
    }
    // Each new name is another company, with 200 entries of its own.
    :replace_payer => {
      var terms = swan_lake()
      terms.partners[2].name = "City {1000 + number}"
      cast.amend(terms)
      cast.pay(terms.partners[2].company(), 1)
      _ = cast.enter(cast.cy, refund(terms.partners[2].company(), 1))
    }
    :call => {
      cast.call_for(50)
      if number % 2 == 0 {
        cast.mia.send(Server.payment_calls.cancel(cast.id, cast.seen_call()))
      }
    }
  }
}

// The bytes in all that Ann's screens ask for.
fn size_of_screens(cast: Cast, tutus: Text) -> Int {
  replies =
    read_everything(cast.ann, cast.id, tutus) + [cast.ann.post_call(Server.productions.list(none))]
  expect replies.all(reply => reply.status() == 200)
  replies.sum(reply => reply.body.size)
}

test "whichever request is repeated, every screen stops growing" {
  set_time_limit(5m)
  write = Write.all[each(0..Write.all.size)]
  play(() => {
    cast = start_swan_lake()
    tutus = cast.propose("Tutus", 8000)
    var sizes = List<Int>()
    for number in 1..=600 {
      send(cast, tutus, write, number) catch refusal { expect refusal.kind is :invalid }
      if number is 500 | 600 { sizes.push(size_of_screens(cast, tutus)) }
    }

    // The last hundred requests added less than a byte each.
    expect sizes[1] < sizes[0] + 100
  })
}

test "whichever request is repeated, nobody gets more than 50 mails of a kind at once" {
  set_time_limit(5m)
  write = Write.all[each(0..Write.all.size)]
  play(() => {
    (cast, since) = (start_swan_lake(), checkpoint())
    tutus = cast.propose("Tutus", 8000)
    for number in 1..=60 {
      send(cast, tutus, write, number)
      wait(5s)  // A mail that's overtaken by the next change isn't sent anyway.
    }

    mails = mail_to("ann", since)
    warnings = mails.count(mail => mail.contains("you can be replaced"))
    expect warnings <= 50 and mails.size - warnings <= 50
  })
}

// It comes first, so that nothing that the manager types can stand in front of it.
test "whichever request causes a mail, that begins with the manager's address" {
  write = Write.all[each(0..Write.all.size)]
  play(() => {
    (cast, since) = (start_swan_lake(), checkpoint())
    send(cast, cast.propose("Tutus", 8000), write, 1)
    wait(30s)
    mails = all_mail(since)
    expect not mails.is_empty()
    for mail in mails {
      expect mail.body.starts_with("This production's manager signs in as mia@example.com\n")
    }
  })
}

// Otherwise a few small requests could fill the server's memory.
test "what a request adds to an addition's history doesn't grow with the other additions" {
  write = Write.all[each(0..Write.all.size)]
  play(() => {
    first = start_swan_lake()
    var sizes = List<Int>()
    for others in [0, 30] {
      cast = Cast { ..first, id: first.mia.send(Server.productions.start(swan_lake())) }
      for _ in 0..others { _ = cast.propose("Snow", 100) }
      tutus = cast.answered_tutus()
      send(cast, tutus, write, 1)
      sizes.push(cast.ann.post_call(Server.history.of_addition(cast.id, tutus, none)).body.size)
    }

    expect sizes[1] < sizes[0] + 30
  })
}
