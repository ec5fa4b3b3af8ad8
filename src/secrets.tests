// These play a scene twice, changing only a secret, and fail if any route then sends an outsider
// something different.
import calls { Edit, Seen }
import server/scenarios { Reply, TestClient }
import server/two_worlds
import ./account { joined, signed_in }
import ./additions
import ./amendments
import ./answers
import ./answers { Question }
import ./commitments
import ./decisions
import ./history
import ./ledger
import ./main { play }
import ./productions
import ./samples {
  answering, dollars, partner, proposal, question, start_swan_lake, swan_lake, turn_of,
}
import ./shown { ShownAddition }
import ./terms { Terms }
import ./turn { Turn }
import ./turns

with scenarios

// Signing in is left out, since its cookie is random, and the two worlds have by then drawn
// different amounts from the simulated random source.
test "neither a stranger nor an admin can tell that a production exists" {
  set_time_limit(5m)
  two_worlds.run(
    play,
    worlds => {
      (mia, mal) = (joined("mia"), joined("mal"))
      outsiders = [mal, signed_in("admin")]
      ballot = worlds.secretly(owner: mia, outsiders, () => start_own_production(mia))
      (id, tutus) =
        (ballot.text_at("question.production_id"), ballot.text_at("question.addition_id"))
      for outsider in outsiders {
        expect try_everything(outsider, id, tutus).all(reply => reply.status() == 404)
      }
    },
    except: ["POST /_calls/account/sign_in"],
  )
}

// Otherwise the test above could be sending arguments that find nothing.
test "each of the stranger's calls finds the production if its manager sends it" {
  play(() => {
    mia = joined("mia")
    ballot = start_own_production(mia)
    (id, tutus) = (ballot.text_at("question.production_id"), ballot.text_at("question.addition_id"))
    expect try_everything(mia, id, tutus).all(reply => reply.status() != 404)
  })
}

fn own_terms() -> Terms {
  Terms { ..swan_lake(), partners: [partner(1, "North", 60, "mia"), partner(2, "South", 40, "bo")] }
}

fn first_turn() -> Turn { turn_of(1, "2027-10-01", "2027-10-09") }

// Mia manages this one and represents a company. It returns her ballot on its one addition.
fn start_own_production(mia: TestClient) -> Reply {
  id = mia.send(Server.productions.start(own_terms()))
  mia.send(Server.turns.add(id, first_turn()))
  tutus = mia.send(Server.additions.propose(id, proposal("Tutus", 8000)))
  mia.post_call(Server.answers.ballot(id, tutus))
}

// Calls each export that takes a production's id, with arguments that fit the production above.
fn try_everything(who: TestClient, id: Text, tutus: Text) -> List<Reply> {
  (terms, asked) = (own_terms(), proposal("Tutus", 8000))
  seen = Seen.of(ShownAddition {
    id: tutus,
    ballot: 1,
    proposal: asked,
    stage: :open,
    standings: [],
    rounds: [],
    is_funded: false,
  })

  ballot = Question {
    production_id: id,
    addition_id: tutus,
    ballot: 1,
    title: "Tutus",
    details: "",
    price: 8000_00,
    reply: none,
    answered_at: none,
  }

  read_everything(who, id, tutus) + [
    who.post_call(answering(ballot, :decline)),
    who.post_call(Server.decisions.approve(id, seen)),
    who.post_call(Server.decisions.withdraw(id, seen)),
    who.post_call(Server.decisions.reopen(id, seen)),
    who.post_call(Server.additions.propose(id, proposal("Snow", 100))),
    who.post_call(Server.additions.revise(id, tutus, Edit.of(asked, proposal("Tutus", 9000)))),
    who.post_call(Server.amendments.save(id, Edit.of(terms, Terms {
      ..terms,
      budget: dollars(900),
    }))),
    who.post_call(Server.turns.add(id, first_turn())),
    who.post_call(Server.turns.remove(id, first_turn())),
  ]
}

fn read_everything(who: TestClient, id: Text, addition_id: Text) -> List<Reply> {
  [
    who.post_call(Server.productions.one(id)),
    who.post_call(Server.additions.list(id)),
    who.post_call(Server.additions.one(id, addition_id)),
    who.post_call(Server.answers.ballot(id, addition_id)),
    who.post_call(Server.decisions.obstacle(id, addition_id)),
    who.post_call(Server.commitments.list(id)),
    who.post_call(Server.ledger.read(id)),
    who.post_call(Server.history.page(id, none)),
    who.post_call(Server.history.of_addition(id, addition_id)),
    who.post_call(Server.turns.list(id)),
  ]
}

test "neither the manager nor another company can tell what a limit is, if it isn't passed" {
  set_time_limit(5m)
  two_worlds.run(play, worlds => {
    cast = start_swan_lake()
    tutus = cast.propose("Tutus", 8000)
    seen = question(cast.bo, cast.id, tutus)
    _ = worlds.secretly_either(
      owner: cast.bo,
      outsiders: [copy cast.mia, copy cast.ann],
      () => cast.bo.post_call(answering(seen, :back(dollars(8111)))),
      () => cast.bo.post_call(answering(seen, :back(dollars(9222)))),
    )
    cast.back(cast.ann, tutus, 5000)
    for outsider in [copy cast.mia, copy cast.ann] {
      _ = outsider.send(Server.answers.ballot(cast.id, tutus))
      _ = outsider.send(Server.additions.one(cast.id, tutus))
      _ = outsider.send(Server.decisions.obstacle(cast.id, tutus))
      _ = outsider.send(Server.history.of_addition(cast.id, tutus))
    }
  })
}
