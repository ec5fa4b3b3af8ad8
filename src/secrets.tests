// These play a scene twice, changing only a secret, and fail if any route then sends an outsider
// something different.
import calls { Edit, Seen }
import server/scenarios { Reply, TestClient }
import server/two_worlds
import server/two_worlds { Worlds }
import ./account { joined, signed_in }
import ./addition
import ./additions
import ./amendments
import ./answers
import ./answers { Question }
import ./consents
import ./decisions
import ./main { play }
import ./payment_calls
import ./payments
import ./productions
import ./samples {
  Cast, address, answering, city, dollars, march, partner, payment, proposal, question,
  read_everything, refund, start_swan_lake, swan_lake, turn_of, with_representative,
}
import ./shown { ShownAddition }
import ./terms { Company, Terms }
import ./turn { Turn }
import ./turns

with scenarios

// ## Productions

// Signing in is left out, since its cookie is random, and the two worlds have by then drawn
// different amounts from the simulated random source.
test "neither a stranger nor an admin can tell that a production exists" {
  set_time_limit(5m)
  two_worlds.run(
    play,
    worlds => {
      (mia, mal) = (joined("mia"), joined("mal"))
      outsiders = [mal, signed_in("admin")]
      ballot = worlds.secretly(owner: mia, outsiders, () => start_own_production(mia))
      (id, tutus) =
        (ballot.text_at("question.production_id"), ballot.text_at("question.addition_id"))
      for outsider in outsiders {
        expect try_everything(outsider, id, tutus).all(reply => reply.status() == 404)
      }
    },
    except: ["POST /_calls/account/sign_in"],
  )
}

// Otherwise the test above could be sending arguments that find nothing.
test "each of the stranger's calls finds the production if its manager sends it" {
  play(() => {
    mia = joined("mia")
    ballot = start_own_production(mia)
    (id, tutus) = (ballot.text_at("question.production_id"), ballot.text_at("question.addition_id"))
    expect try_everything(mia, id, tutus).all(reply => reply.status() != 404)
  })
}

fn own_terms() -> Terms {
  Terms { ..swan_lake(), partners: [partner(1, "North", 60, "mia"), partner(2, "South", 40, "bo")] }
}

fn first_turn() -> Turn { turn_of(1, "2027-10-01", "2027-10-09") }

// Mia manages this one and represents a company, and a change of its terms waits for her. It
// returns her ballot on its one addition.
fn start_own_production(mia: TestClient) -> Reply {
  id = mia.send(Server.productions.start(own_terms()))
  mia.send(Server.turns.add(id, first_turn()))
  tutus = mia.send(Server.additions.propose(id, proposal("Tutus", 8000)))
  north = own_terms().partners[0].company()
  reseating = Edit.of(own_terms(), with_representative(own_terms(), north, "di"))
  _ = mia.send(Server.amendments.save(id, reseating))
  mia.post_call(Server.answers.ballot(id, tutus))
}

// Calls each export that takes a production's id, with arguments that fit the production above.
fn try_everything(who: TestClient, id: Text, tutus: Text) -> List<Reply> {
  (terms, asked) = (own_terms(), proposal("Tutus", 8000))
  seen = Seen.of(ShownAddition {
    id: tutus,
    ballot: 1,
    proposal: asked,
    stage: :open,
    standings: [],
    rounds: [],
    is_funded: false,
    final_cost: none,
    cost_changes: 0,
  })

  ballot = Question {
    production_id: id,
    addition_id: tutus,
    partner_id: 1,
    ballot: 1,
    title: "Tutus",
    details: "",
    price: 8000_00,
    reply: none,
    answered_at: none,
  }

  seen_change = Seen.of(Text("another change"))
  read_everything(who, id, tutus) + [
    who.post_call(Server.consents.accept(id, seen_change)),
    who.post_call(Server.consents.refuse(id, seen_change)),
    who.post_call(Server.amendments.put_into_effect(id, seen_change)),
    who.post_call(Server.amendments.cancel(id, seen_change)),
    who.post_call(answering(ballot, :decline)),
    who.post_call(Server.decisions.approve(id, seen)),
    who.post_call(Server.decisions.withdraw(id, seen)),
    who.post_call(Server.decisions.reopen(id, seen)),
    who.post_call(Server.decisions.set_final_cost(id, seen, dollars(7200))),
    who.post_call(Server.additions.propose(id, proposal("Snow", 100))),
    who.post_call(Server.additions.revise(id, tutus, Edit.of(asked, proposal("Tutus", 9000)))),
    who.post_call(Server.amendments.save(id, Edit.of(terms, Terms {
      ..terms,
      budget: dollars(900),
    }))),
    who.post_call(Server.turns.add(id, first_turn())),
    who.post_call(Server.turns.remove(id, first_turn())),
    who.post_call(Server.payments.enter(id, payment(Company { id: 1, name: "North" }, 10))),
    who.post_call(Server.payments.confirm(id, "an entry")),
    who.post_call(Server.payments.cancel(id, "an entry")),
    who.post_call(Server.payment_calls.make(id, 50, march(8))),
    who.post_call(Server.payment_calls.cancel(id, Seen.of(Text("another call")))),
  ]
}

test "a refund that waits doesn't give away the name of someone who has done nothing" {
  play(() => {
    cast = start_swan_lake()
    tutus = cast.propose("Tutus", 8000)
    cast.pay(city, 5)
    _ = cast.enter(cast.mia, refund(city, 5))
    expect read_everything(cast.mia, cast.id, tutus)
      .all(reply => reply.status() == 200 and not reply.contains(`"cy"`))
  })
}

// ## Limits
// Boreal's share of the tutus is $2,400 if everyone backs them, and $3,000 without City Dance.

// Bo backs the tutus up to `limit` in one world, and a dollar more in the other. He looks at his
// answer, so that there's something to see.
fn back_in_secret(
  edit worlds: Worlds,
  cast: Cast,
  tutus: Text,
  limit: Int,
  outsiders: [TestClient],
) {
  seen = question(cast.bo, cast.id, tutus)
  _ = worlds.secretly_either(
    owner: cast.bo,
    outsiders,
    () => cast.bo.post_call(answering(seen, :back(dollars(limit)))),
    () => cast.bo.post_call(answering(seen, :back(dollars(limit + 1)))),
  )
  _ = question(cast.bo, cast.id, tutus)
}

fn look(outsiders: [TestClient], cast: Cast, tutus: Text) {
  for outsider in outsiders {
    expect read_everything(outsider, cast.id, tutus).all(reply => reply.status() == 200)
  }
}

test "neither the manager nor another company can tell what a limit is, if it isn't passed" {
  set_time_limit(5m)
  two_worlds.run(play, worlds => {
    cast = start_swan_lake()
    (tutus, outsiders) = (cast.propose("Tutus", 8000), [copy cast.mia, copy cast.ann])
    back_in_secret(edit worlds, cast, tutus, 8111, outsiders)
    cast.back(cast.ann, tutus, 5000)
    look(outsiders, cast, tutus)
  })
}

// They see that it's dropped and at what share, and that's the same for both limits.
test "nobody learns more of a dropped backer's limit, even once the addition is approved" {
  set_time_limit(5m)
  two_worlds.run(play, worlds => {
    cast = start_swan_lake()
    (tutus, outsiders) = (cast.propose("Tutus", 8000), [copy cast.mia, copy cast.ann])
    back_in_secret(edit worlds, cast, tutus, 2511, outsiders)
    expect cast.outcomes(tutus) == [:waiting, :dropped(8000_00), :waiting]
    look(outsiders, cast, tutus)

    // Boreal comes back, and is then dropped in a second round.
    cast.back(cast.ann, tutus, 8000)
    cast.back(cast.cy, tutus, 1600)
    expect cast.outcomes(tutus)[1] == :pays(2400_00)
    look(outsiders, cast, tutus)
    cast.back(cast.cy, tutus, 1000)
    expect cast.outcomes(tutus) == [:pays(8000_00), :dropped(3000_00), :dropped(1600_00)]
    look(outsiders, cast, tutus)

    cast.approve(tutus)
    look(outsiders, cast, tutus)
  })
}

test "the limit of a company that pays stays hidden once the addition is approved" {
  set_time_limit(5m)
  two_worlds.run(play, worlds => {
    cast = start_swan_lake()
    (tutus, outsiders) = (cast.propose("Tutus", 8000), [copy cast.mia, copy cast.cy])
    back_in_secret(edit worlds, cast, tutus, 3111, outsiders)
    cast.back(cast.ann, tutus, 8000)
    cast.decline(cast.cy, tutus)
    cast.approve(tutus)
    expect cast.outcomes(tutus) == [:pays(5000_00), :pays(3000_00), :declined]
    look(outsiders, cast, tutus)
  })
}

// Boreal's share of $8,297 would be between its two limits, and its share of $8,100 under both.
test "the manager can't find a limit by trying final costs" {
  set_time_limit(5m)
  two_worlds.run(play, worlds => {
    cast = start_swan_lake()
    (tutus, outsiders) = (cast.propose("Tutus", 8000), [copy cast.mia, copy cast.cy])
    back_in_secret(edit worlds, cast, tutus, 3111, outsiders)
    cast.back(cast.ann, tutus, 8000)
    cast.decline(cast.cy, tutus)
    cast.approve(tutus)
    statuses = [9000, 8297, 8100, 7200].map(
      cost => cast.mia.post_call(cast.costing(tutus, dollars(cost))).status()
    )
    expect statuses.map(status => status == 200) == [false, false, false, true]
    look(outsiders, cast, tutus)
  })
}

test "a representative's successor can't read or guess their limit, even if it's the manager" {
  set_time_limit(5m)
  two_worlds.run(play, worlds => {
    (cast, di) = (start_swan_lake(), joined("di"))
    tutus = cast.propose("Tutus", 8000)
    back_in_secret(edit worlds, cast, tutus, 3111, [copy di, copy cast.mia])
    cast.back(cast.ann, tutus, 8000)
    for (name, successor) in [("di", di), ("mia", copy cast.mia)] {
      cast.appoint(["ann", name, "cy"])
      look([copy successor], cast, tutus)

      // An answer says which reply it replaces. This guess at that is right in one world.
      guess = Question {
        ..question(successor, cast.id, tutus),
        reply: addition.Reply { choice: :back(dollars(3111)), comment: "" },
      }

      expect successor.send(answering(guess, :decline)) fails e and e.code == "changed_elsewhere"
    }

    expect cast.outcomes(tutus)[1] == :pays(3000_00)
  })
}

test "a representative who has been replaced can't tell what their successor answers" {
  set_time_limit(5m)
  two_worlds.run(play, worlds => {
    (cast, di) = (start_swan_lake(), joined("di"))
    tutus = cast.answered_tutus()
    cast.appoint(["ann", "di", "cy"])
    seen = question(di, cast.id, tutus)
    _ = worlds.secretly_either(
      owner: di,
      outsiders: [copy cast.bo],
      () => di.post_call(answering(seen, :back(dollars(3111)))),
      () => di.post_call(answering(seen, :decline)),
    )
    expect try_everything(cast.bo, cast.id, tutus).all(reply => reply.status() == 404)
  })
}
