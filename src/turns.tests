import calls { Edit }
import tasks
import server/scenarios
import ./amendments
import ./main { play }
import ./samples {
  Cast, Retyping, partner, start_swan_lake, swan_lake, turn_of, with_delta_for_city,
  with_ends_swapped,
}

with scenarios

test "turns are listed by date, and may follow on the next day but not share one" {
  play(() => {
    cast = start_swan_lake()
    cast.add_turn(turn_of(2, "2027-10-10", "2027-10-20"))
    cast.add_turn(turn_of(1, "2027-10-01", "2027-10-09"))
    cast.add_turn(turn_of(3, "2027-11-01", "2027-11-01"))
    (first, last) =
      each(("2027-10-20", "2027-10-25"), ("2027-10-12", "2027-10-13"), ("2027-10-10", "2027-12-01"))
    expect cast.add_turn(turn_of(3, first, last)) fails e
      and e.message.contains("Ballet Boreal already has")
    expect cast.ann.send(Server.turns.list(cast.id)).map(it => it.company)
      == ["Aurora Ballet", "Ballet Boreal", "City Dance"]
  })
}

test "only the manager can add or remove a turn, and only for a partner" {
  play(() => {
    (cast, october) = (start_swan_lake(), turn_of(1, "2027-10-01", "2027-10-09"))
    expect cast.ann.send(Server.turns.add(cast.id, october)) fails e and e.kind is :forbidden
    expect cast.add_turn(Turn { ..october, partner_id: 9 }) fails e
      and e.message.contains("no longer a partner")
    cast.add_turn(october)
    removing = Server.turns.remove(cast.id, october)
    expect cast.ann.send(removing) fails e and e.kind is :forbidden
    cast.mia.send(removing)
    expect cast.mia.send(removing) fails e and e.message.contains("already been removed")
  })
}

test "new terms keep the turns, and can't remove a company that has one" {
  play(() => {
    cast = start_swan_lake()
    cast.add_turn(turn_of(3, "2027-10-01", "2027-10-09"))
    var terms = swan_lake()
    terms.partners[2] = partner(4, "Dance Theater", 20, "di")
    expect cast.mia.send(Server.amendments.save(cast.id, Edit.of(swan_lake(), terms))) fails e
      and e.message.contains("City Dance has a turn")
    retitled = Terms { ..swan_lake(), title: "Le Lac des cygnes" }
    _ = cast.mia.send(Server.amendments.save(cast.id, Edit.of(swan_lake(), retitled)))
    expect cast.mia.send(Server.turns.list(cast.id)).size == 1
  })
}

test "of three turns that are added at once for the same days, one is saved" {
  play(() => {
    cast = start_swan_lake()
    replies = tasks.map_index(3, i => {
      cast.mia.post_call(Server.turns.add(cast.id, turn_of(i + 1, "2027-10-01", "2027-10-09")))
    })

    expect replies.map(reply => reply.status()).sorted() == [200, 400, 400]
  })
}

// ## A turn stays with its company

fn performers(cast: Cast) -> List<Text> {
  cast.mia.send(Server.turns.list(cast.id)).map(it => it.company)
}

test "a company that has a turn can't be renamed or typed over, even before it's under way" {
  play(() => {
    cast = start_swan_lake()
    if each(true, false) { _ = cast.propose("Tutus", 8000) }
    cast.add_turn(turn_of(3, "2027-05-01", "2027-05-20"))
    for terms in [with_ends_swapped(50, 20), with_delta_for_city()] {
      expect cast.ask(terms) fails e and e.message.contains("City Dance has a turn")
    }

    expect cast.waiting() is none and cast.terms() == swan_lake()
  })
}

test "a change that types over a company goes on waiting if that has since been given a turn" {
  play(() => {
    (cast, may) = (start_swan_lake(), turn_of(3, "2027-05-01", "2027-05-20"))
    _ = cast.propose("Tutus", 8000)
    cast.add_turn(may)
    cast.mia.send(Server.turns.remove(cast.id, may))
    cast.ask(with_delta_for_city())
    cast.accept_all()
    cast.add_turn(may)
    expect cast.put_into_effect() fails e and e.message.contains("City Dance has a turn")
    expect cast.waiting()?.now == with_delta_for_city() and performers(cast) == ["City Dance"]
  })
}

test "whatever is typed where, the terms are saved just if the turn's company keeps its row" (
  typed: Retyping,
) {
  set_time_limit(2m)
  (terms, performer) = (typed.terms(), copy swan_lake().partners[each(0..3)])
  play(() => {
    cast = start_swan_lake()
    cast.add_turn(turn_of(performer.id, "2027-05-01", "2027-05-20"))
    if terms.partners.any(it => it.id == performer.id and it.name == performer.name) {
      cast.ask(terms)
      expect cast.terms() == terms
    } else {
      expect cast.ask(terms) fails e and e.message.contains("{performer.name} has a turn")
    }

    expect performers(cast) == [Text(performer.name)]
  })
}
