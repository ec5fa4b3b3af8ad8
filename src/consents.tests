import tasks
import server/scenarios { kill, move_clock, start, wait }
import ./account { joined, signed_in }
import ./amendments
import ./answers
import ./main { play }
import ./productions
import ./samples {
  Cast, address, aurora, boreal, city, dollars, partner, start_swan_lake, start_with_proposed_tutus,
  swan_lake, turn_of, with_percentages, with_representative,
}

with scenarios

// Each company that's asked, and whether it has accepted.
fn consents(cast: Cast) -> List<(Text, Bool)> {
  (cast.waiting()?.consents else []).map(it => (it.company, it.has_accepted))
}

fn after(cast: Cast, time: Duration) -> Cast {
  move_clock(time)
  cast.signed_in_again()
}

fn can_see(who: scenarios.TestClient, cast: Cast) -> Bool {
  who.post_call(Server.productions.one(cast.id)).status() == 200
}

const as_agreed: List<Int> = [100_000_00, 60_000_00, 40_000_00]

// ## Representatives

test "the manager can't take a representative's place, and their refusal ends the change" {
  play(() => {
    (cast, tutus) = start_with_proposed_tutus()
    cast.decline(cast.cy, tutus)
    cast.ask(with_representative(swan_lake(), city, "mia"))
    expect consents(cast) == [("City Dance", false)] and cast.terms() == swan_lake()
    expect cast.put_into_effect() fails e and e.message.contains("has accepted")
    expect cast.accept(cast.mia) fails e and e.kind is :forbidden
    cast.withdraw(tutus)
    cast.reopen(tutus)
    expect cast.mia.send(Server.answers.ballot(cast.id, tutus)) is none
    expect cast.totals() == as_agreed

    adopting = Server.amendments.put_into_effect(cast.id, cast.seen_change())
    cast.refuse(cast.cy)
    later = after(cast, 24h * 31)
    expect later.mia.send(adopting) fails e and e.message == "That change is no longer waiting."
    expect later.waiting() is none and later.terms() == swan_lake() and later.totals() == as_agreed
  })
}

test "only the representative who is replaced is asked, and the old one has access until then" {
  play(() => {
    ((cast, _), di) = (start_with_proposed_tutus(), joined("di"))
    var terms = with_representative(swan_lake(), boreal, "di")
    is_blanked = each(false, true)
    if is_blanked { terms.partners[1].representative = none }
    cast.ask(terms)
    expect consents(cast) == [("Ballet Boreal", false)]
    expect cast.accept(cast.ann) fails e and e.kind is :forbidden
    expect cast.refuse(cast.ann) fails e and e.kind is :forbidden
    expect cast.accept(di) fails e and e.kind is :not_found

    cast.accept(cast.bo)
    expect consents(cast) == [("Ballet Boreal", true)]
    expect can_see(cast.bo, cast) and not can_see(di, cast)
    cast.put_into_effect()
    expect not can_see(cast.bo, cast) and can_see(di, cast) == not is_blanked
    expect cast.terms() == terms and cast.waiting() is none
  })
}

test "30 days' silence passes a change of representatives, even across a restart" {
  play(() => {
    ((cast, _), _) = (start_with_proposed_tutus(), joined("di"))
    cast.ask(with_representative(swan_lake(), boreal, "di"))
    wait(1s)  // for the warning
    change = cast.waiting() else panic("it waits")
    passes_at = change.passes_at else panic("Bo has been warned")
    expect change.asked_at + 24h * 30 <= passes_at <= Clock.now() + 24h * 30
    kill()
    start([])
    later = after(cast, 24h * 30 - 1m)
    move_clock(passes_at - 1s - Clock.now())
    expect later.put_into_effect() fails e and e.message.contains("30 days")
    move_clock(1s)
    later.put_into_effect()
    expect can_see(signed_in("di"), cast) and not can_see(later.bo, cast)
  })
}

test "silence doesn't pass a new representative that comes with anything else" {
  play(() => {
    (cast, _) = start_with_proposed_tutus()
    reseated = with_representative(swan_lake(), boreal, "di")
    cast.ask(
      each(Terms { ..reseated, title: "Giselle" }, Terms { ..reseated, budget: dollars(208_000) })
    )
    for who in [copy cast.ann, copy cast.cy] {
      _ = who.post_call(Server.consents.accept(cast.id, cast.seen_change()))
    }

    later = after(cast, 24h * 31)
    expect later.put_into_effect() fails e and e.message.ends_with("has accepted.")
  })
}

// ## Money

test "a new budget waits for every representative, however long, and then for the manager" {
  play(() => {
    (first, tutus) = start_with_proposed_tutus()
    first.decline(first.cy, tutus)
    first.ask(Terms { ..swan_lake(), budget: dollars(208_000) })
    for who in [copy first.ann, copy first.bo] { first.accept(who) }
    expect first.put_into_effect() fails e and e.message.ends_with("has accepted.")
    cast = after(first, 24h * 31)
    expect cast.put_into_effect() fails e and e.message.ends_with("has accepted.")
    cast.accept(cast.cy)
    expect cast.totals() == as_agreed
    cast.put_into_effect()
    expect cast.totals() == [104_000_00, 62_400_00, 41_600_00]
    expect cast.outcomes(tutus) == [:waiting, :waiting, :declined]
  })
}

test "an acceptance only counts for the percentages that were shown" {
  play(() => {
    (cast, tutus) = start_with_proposed_tutus()
    cast.back(cast.ann, tutus, 8000)
    cast.ask(with_percentages([40, 30, 30]))
    for who in [copy cast.ann, copy cast.bo] { cast.accept(who) }
    expect cast.outcomes(tutus) == [:pays(8000_00), :waiting, :waiting]
    from_old_screen = Server.consents.accept(cast.id, cast.seen_change())
    cast.ask(with_percentages([40, 20, 40]))
    expect cast.cy.send(from_old_screen) fails e and e.code == "changed_elsewhere"
    expect consents(cast).map(it => it.1) == [false, false, false]

    cast.accept_all()
    cast.put_into_effect()
    expect cast.totals() == [80_000_00, 40_000_00, 80_000_00]
    expect cast.outcomes(tutus) == [:waiting, :waiting, :waiting]
  })
}

test "a manager who represents a company has to accept too, and an empty place has no say" {
  play(() => {
    cast = start_swan_lake()
    var terms = with_representative(swan_lake(), aurora, "mia")
    terms.partners[1].representative = each(none, some(address("nobody")))
    cast.ask(terms)
    _ = cast.propose("Tutus", 8000)
    cast.ask(Terms { ..terms, budget: dollars(1000) })
    cast.accept(cast.cy)
    expect consents(cast) == [("Aurora Ballet", false), ("City Dance", true)]
    expect cast.put_into_effect() fails e and e.message.contains("has accepted")
    cast.accept(cast.mia)
    cast.put_into_effect()
    expect cast.totals() == [500_00, 300_00, 200_00]
  })
}

test "a company that has come to pay, or to have a turn, can't be removed even if it accepted" {
  play(() => {
    (cast, tutus) = start_with_proposed_tutus()
    var terms = swan_lake()
    terms.partners[2] = partner(4, "Dance Theater", 20, "di")
    cast.ask(terms)
    expect consents(cast).map(it => it.0) == ["Aurora Ballet", "Ballet Boreal", "City Dance"]
    cast.accept_all()
    reason = each("City Dance pays for “Tutus”", "City Dance has a turn")
    if reason.contains("pays") {
      for who in [copy cast.ann, copy cast.bo, copy cast.cy] { cast.back(who, tutus, 8000) }
      cast.approve(tutus)
      expect cast.outcomes(tutus) == [:pays(4000_00), :pays(2400_00), :pays(1600_00)]
    } else {
      cast.add_turn(turn_of(3, "2027-10-01", "2027-10-09"))
    }

    expect cast.put_into_effect() fails e and e.message.contains(reason)

    // Asking again is refused too, which leaves the first change waiting.
    expect cast.ask(terms) fails e and e.message.contains(reason)
    expect cast.terms() == swan_lake() and consents(cast).map(it => it.1) == [true, true, true]
  })
}

test "three representatives accept at once, and no acceptance is lost" {
  play(() => {
    (cast, _) = start_with_proposed_tutus()
    cast.ask(with_percentages([40, 30, 30]))
    people = [copy cast.ann, copy cast.bo, copy cast.cy]
    accepting = Server.consents.accept(cast.id, cast.seen_change())
    replies = simulate(only: [], () => tasks.map_index(3, i => people[i].post_call(accepting)))
    expect replies.all(reply => reply.status() == 200)
    cast.put_into_effect()
  })
}

// ## Changes that need nobody

test "a mistyped address is mended at once, and so is the title" {
  play(() => {
    cast = start_swan_lake()
    cast.ask(with_representative(swan_lake(), city, "cyy"))
    _ = cast.propose("Tutus", 8000)
    cast.ask(swan_lake())
    expect cast.terms() == swan_lake() and can_see(cast.cy, cast)
    cast.ask(Terms { ..swan_lake(), title: "Le Lac des cygnes" })
    expect cast.terms().title == "Le Lac des cygnes" and cast.waiting() is none
  })
}

test "before its own first addition, a production's terms change at once" {
  play(() => {
    (first, _) = start_with_proposed_tutus()
    cast = Cast { ..first, id: first.mia.send(Server.productions.start(swan_lake())) }
    terms = Terms { ..with_representative(swan_lake(), boreal, "di"), budget: dollars(900) }
    cast.ask(terms)
    expect cast.terms() == terms and cast.waiting() is none
  })
}

test "an address that gets an account while a change waits has a say in it" {
  play(() => {
    cast = start_swan_lake()
    cast.appoint(["ann", "bo", "di"])
    _ = cast.propose("Tutus", 8000)
    cast.ask(with_representative(swan_lake(), boreal, "mia"))
    cast.accept(cast.bo)
    expect consents(cast) == [("Ballet Boreal", true)]
    di = joined("di")
    expect cast.put_into_effect() fails e and e.message.contains("has accepted")
    cast.accept(di)
    cast.put_into_effect()
  })
}

// ## One change at a time

test "saving another change ends the one that waits, with its acceptances" {
  play(() => {
    (cast, _) = start_with_proposed_tutus()
    reseated = with_representative(swan_lake(), boreal, "di")
    cast.ask(reseated)
    old_screen = cast.seen_change()
    cast.accept(cast.bo)
    cast.ask(swan_lake())  // This changes nothing.
    expect consents(cast) == [("Ballet Boreal", true)]

    cast.ask(Terms { ..swan_lake(), title: "Giselle" })
    expect cast.waiting() is none
    cast.ask(swan_lake())
    cast.ask(reseated)
    for (who, late) in [
      (copy cast.bo, Server.consents.accept(cast.id, old_screen)),
      (copy cast.bo, Server.consents.refuse(cast.id, old_screen)),
      (copy cast.mia, Server.amendments.cancel(cast.id, old_screen)),
      (copy cast.mia, Server.amendments.put_into_effect(cast.id, old_screen)),
    ] {
      expect who.send(late) fails e and e.code == "changed_elsewhere"
    }

    expect consents(cast) == [("Ballet Boreal", false)]
  })
}

test "only the manager can cancel a change, or put it into effect" {
  play(() => {
    (cast, _) = start_with_proposed_tutus()
    cast.ask(with_representative(swan_lake(), boreal, "di"))
    cast.accept(cast.bo)
    for deciding in [
      Server.amendments.cancel(cast.id, cast.seen_change()),
      Server.amendments.put_into_effect(cast.id, cast.seen_change()),
    ] {
      expect cast.bo.send(deciding) fails e and e.kind is :forbidden
    }

    cast.cancel()
    expect cast.waiting() is none and cast.terms() == swan_lake()
  })
}

test "if a refusal crosses putting a change into effect, only one of them is saved" {
  play(() => {
    (cast, _) = start_with_proposed_tutus()
    reseated = with_representative(swan_lake(), boreal, "di")
    cast.ask(reseated)
    cast.accept(cast.bo)
    adopting = Server.amendments.put_into_effect(cast.id, cast.seen_change())
    refusing = Server.consents.refuse(cast.id, cast.seen_change())
    manager = each(0, 1)
    replies = simulate(only: [], () => tasks.map_index(2, i => {
      if i == manager { cast.mia.post_call(adopting) } else { cast.bo.post_call(refusing) }
    }))

    expect replies.count(reply => reply.status() == 200) == 1 and cast.waiting() is none
    expect cast.terms() == if replies[manager].status() == 200 { reseated } else { swan_lake() }
  })
}
