import calls { Seen }
import server/scenarios
import ./account { joined }
import ./answers { Question }
import ./decisions
import ./history
import ./main { play }
import ./productions
import ./samples {
  address, answering, dollars, partner, proposal, question, start_swan_lake, swan_lake, boreal,
  city, payment, refund, turn_of, with_delta_for_city,
}
import ./turns

with scenarios

// City Dance leaves, and Dance Theater joins at the head of the list.
fn new_partnership() -> Terms {
  partners = [
    partner(4, "Dance Theater", 40, "di"),
    partner(1, "Aurora Ballet", 25, "ann"),
    partner(2, "Ballet Boreal", 35, "bo"),
  ]
  Terms { ..swan_lake(), partners }
}

test "new percentages move the base shares, and leave an approved addition as it was" {
  play(() => {
    cast = start_swan_lake()
    tutus = cast.answered_tutus()
    cast.approve(tutus)
    cast.amend(new_partnership())
    expect cast.totals() == [80_000_00, 55_000_00, 73_000_00]
    expect cast.outcomes(tutus) == [:pays(5000_00), :pays(3000_00), :declined]
    expect cast.cy.send(Server.productions.one(cast.id)) fails e and e.kind is :not_found
    expect joined("di").send(Server.answers.ballot(cast.id, tutus)) is none
  })
}

test "new percentages or a new name clear the open additions' answers, and refuse a late one" {
  play(() => {
    cast = start_swan_lake()
    (tutus, snow) = (cast.answered_tutus(), cast.propose("Snow", 100))
    late = answering(question(cast.ann, cast.id, snow), :back(dollars(100)))
    var renamed = swan_lake()
    renamed.partners[1].name = "Dance Theater"
    cast.amend(each(new_partnership(), renamed))
    expect cast.outcomes(tutus) == [:waiting, :waiting, :waiting]
    expect cast.ann.send(late) fails e and e.message.contains("your answer wasn't saved")
  })
}

test "if new terms clear the answers after the deadline, the companies get another week" {
  play(() => {
    cast = start_swan_lake()
    tutus = cast.answered_tutus()
    scenarios.wait(24h * 8)
    cast.amend(new_partnership())
    cast.back(cast.ann, tutus, 8000)
    expect cast.approve(tutus) fails e and e.message.contains("every company has answered")
  })
}

test "a new base budget keeps the answers" {
  play(() => {
    cast = start_swan_lake()
    tutus = cast.answered_tutus()
    cast.amend(Terms { ..swan_lake(), budget: dollars(1000) })
    expect cast.totals() == [500_00, 300_00, 200_00]
    expect cast.outcomes(tutus) == [:pays(5000_00), :pays(3000_00), :declined]
  })
}

test "a company that pays for an approved addition can't be removed or renamed" {
  play(() => {
    cast = start_swan_lake()
    cast.approve(cast.answered_tutus())
    var terms = swan_lake()
    terms.partners[1] =
      each(partner(2, "Dance Theater", 30, "di"), partner(9, "Ballet Boreal", 30, "bo"))
    expect cast.amend(terms) fails e and e.message.contains("Ballet Boreal pays for “Tutus”")
  })
}

test "the currency is fixed by the first addition" {
  play(() => {
    cast = start_swan_lake()
    cast.amend(Terms { ..swan_lake(), currency: :sek })
    _ = cast.propose("Tutus", 8000)
    expect cast.amend(swan_lake()) fails e and e.message.contains("currency can't change")
  })
}

test "impossible terms are refused for the currency, then entries, then turns, then additions" {
  play(() => {
    (cast, may) = (start_swan_lake(), turn_of(3, "2027-05-01", "2027-05-20"))
    tutus = cast.propose("Tutus", 8000)
    for who in [copy cast.ann, copy cast.bo, copy cast.cy] { cast.back(who, tutus, 8000) }
    cast.approve(tutus)
    cast.add_turn(may)
    cast.pay(city, 100)
    waiting = cast.enter(cast.cy, payment(city, 5))

    terms = with_delta_for_city()
    expect cast.ask(Terms { ..terms, currency: :eur }) fails e
      and e.message == "The currency can't change once an addition has been proposed."
    expect cast.ask(terms) fails e and e.message.starts_with("City Dance has an entry waiting")
    cast.cancel_entry(cast.mia, waiting)
    expect cast.ask(terms) fails e and e.message.starts_with("City Dance has paid something")
    _ = cast.enter(cast.cy, refund(city, 100))
    expect cast.ask(terms) fails e and e.message.starts_with("City Dance has a turn")
    cast.mia.send(Server.turns.remove(cast.id, may))
    expect cast.ask(terms) fails e and e.message.starts_with("City Dance pays for “Tutus”")
    cast.reopen(tutus)
    cast.ask(terms)
    expect cast.waiting()?.now == terms and cast.terms() == swan_lake()
  })
}

test "if several companies would leave, all their entries are looked at before any turn" {
  play(() => {
    cast = start_swan_lake()
    cast.add_turn(turn_of(1, "2027-05-01", "2027-05-20"))
    cast.pay(boreal, 100)
    _ = cast.enter(cast.cy, payment(city, 5))
    partners = [partner(4, "Delta Dance", 50, "di"), partner(5, "Etoile", 50, "eve")]
    expect cast.ask(Terms { ..swan_lake(), partners }) fails e
      and e.message.starts_with("Ballet Boreal has paid something")
  })
}

test "a replaced representative is shut out, and their successor can't read their limit" {
  play(() => {
    cast = start_swan_lake()
    tutus = cast.answered_tutus()
    late = answering(question(cast.bo, cast.id, tutus), :decline)
    revising = cast.revising(tutus, proposal("Tutus", 1))
    var terms = swan_lake()
    terms.partners[1].representative = address("mia")
    cast.amend(terms)
    expect cast.bo.send(late) fails e and e.kind is :not_found
    expect cast.bo.send(revising) fails e and e.kind is :not_found
    expect cast.bo.send(Server.productions.list(none)).summaries.is_empty()
    expect question(cast.mia, cast.id, tutus).reply is none
    expect cast.outcomes(tutus)[1] == :pays(3000_00)
  })
}

test "only the manager can change the terms, and not from a screen that's out of date" {
  play(() => {
    cast = start_swan_lake()
    amending = Server.amendments.save(cast.id, Edit.of(swan_lake(), new_partnership()))
    expect cast.ann.send(amending) fails e and e.kind is :forbidden
    cast.amend(Terms { ..swan_lake(), budget: dollars(1000) })
    expect cast.mia.send(amending) fails e and e.code == "changed_elsewhere"
  })
}

test "the history only says that an addition's answers were cleared if it had some" {
  play(() => {
    cast = start_swan_lake()
    (snow, tutus) = (cast.propose("Snow", 100), cast.answered_tutus())
    cast.amend(new_partnership())
    newest = copy cast.ann.send(Server.history.page(cast.id, none)).entries[0]
    expect newest.deed is :amended(amendment) and amendment.cleared.map(it => it.id) == [tutus]
    expect cast.addition(snow).standings[0].company == "Dance Theater"
  })
}

// ## Charging a company without its say

test "the manager can't back what a company declined by taking its representative's place" {
  play(() => {
    cast = start_swan_lake()
    tutus = cast.propose("Tutus", 8000)
    cast.decline(cast.cy, tutus)
    var terms = swan_lake()
    terms.partners[2].representative = address("mia")
    _ = cast.mia.send(Server.amendments.save(cast.id, Edit.of(swan_lake(), terms)))
    cast.withdraw(tutus)
    cast.reopen(tutus)
    for_city = question(cast.ann, cast.id, tutus)
    _ = cast.mia.post_call(answering(Question { ..for_city, partner_id: 3 }, :back(dollars(8000))))
    scenarios.wait(24h * 8)
    _ = cast.mia.post_call(Server.decisions.approve(cast.id, Seen.of(cast.addition(tutus))))
    expect cast.totals() == [100_000_00, 60_000_00, 40_000_00]
  })
}

test "the manager can't move what a company declined into the base budget" {
  play(() => {
    cast = start_swan_lake()
    cast.decline(cast.cy, cast.propose("Tutus", 8000))
    cast.ask(Terms { ..swan_lake(), budget: dollars(208_000) })
    expect cast.totals() == [100_000_00, 60_000_00, 40_000_00]
  })
}
