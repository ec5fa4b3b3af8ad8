import ../share/money { Amount }
import ./addition { Answer, Choice, Reply }
import ./samples { dollars, partner, proposal, swan_lake }

fn answered(price: Int, choices: [Choice]) -> Addition {
  var addition = Addition(proposal("Tutus", price), swan_lake())
  for i, choice in choices {
    reply = Reply { choice, comment: "" }
    addition.stakes[i].answer = Answer { reply, user_id: "", at: Moment.epoch() }
  }

  addition
}

test "a total follows its company to a new place in the list, and leaves out what isn't approved" {
  backs = Choice.back(dollars(9000))
  var tutus = answered(8000, [backs, backs, :decline]), horse = answered(400, [backs])
  tutus.approve(Moment.epoch())
  horse.status = :withdrawn
  partners = [
    partner(4, "Dance Theater", 33.33, "di"),
    partner(2, "Ballet Boreal", 33.33, "bo"),
    partner(1, "Aurora Ballet", 33.34, "ann"),
  ]
  terms = Terms { ..swan_lake(), budget: Amount { cents: 101 }, partners }
  totals = add_up(terms, [horse, tutus, Addition(proposal("Snow", 100), terms)])
  expect totals.map(it => (it.partner_id, it.base, it.total))
    == [(4, 34, 34), (2, 33, 3000_33), (1, 34, 5000_34)]
}

test "an open addition is only in the forecast" {
  backs = Choice.back(dollars(9000))
  totals = add_up(swan_lake(), [answered(7000, [backs, :decline, backs])])
  expect totals.map(it => (it.total, it.forecast))
    == [(100_000_00, 5000_00), (60_000_00, 0), (40_000_00, 2000_00)]
}
