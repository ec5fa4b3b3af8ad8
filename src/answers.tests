import tasks
import server/scenarios { wait }
import ./account { joined }
import ./main { play }
import ./samples { answering, dollars, question, start_swan_lake }

with scenarios

test "each answer divides the price again" {
  play(() => {
    cast = start_swan_lake()
    tutus = cast.propose("Tutus", 8000)
    cast.back(cast.bo, tutus, 3000)
    expect cast.outcomes(tutus) == [:waiting, :dropped(8000_00), :waiting]
    cast.back(cast.ann, tutus, 8000)
    expect cast.outcomes(tutus) == [:pays(5000_00), :pays(3000_00), :waiting]
    cast.back(cast.cy, tutus, 1599)
    expect cast.outcomes(tutus) == [:pays(5000_00), :pays(3000_00), :dropped(1600_00)]
    cast.decline(cast.bo, tutus)
    expect cast.outcomes(tutus) == [:pays(8000_00), :declined, :dropped(2285_71)]
  })
}

test "a representative is told their share, with and without those who declined" {
  play(() => {
    cast = start_swan_lake()
    tutus = cast.propose("Tutus", 8000)
    cast.decline(cast.cy, tutus)
    cast.decline(cast.bo, tutus)
    for_bo = cast.bo.send(Server.answers.ballot(cast.id, tutus))
    expect for_bo?.share_among_all == 2400_00 and for_bo?.share_among_willing == 3000_00
    expect cast.mia.send(Server.answers.ballot(cast.id, tutus)) is none
  })
}

test "neither the manager nor a stranger can answer" {
  play(() => {
    cast = start_swan_lake()
    tutus = cast.propose("Tutus", 8000)
    backing = answering(question(cast.ann, cast.id, tutus), :back(dollars(8000)))
    expect cast.mia.send(backing) fails e and e.kind is :forbidden
    expect joined("mal").send(backing) fails e and e.kind is :not_found
    expect cast.outcomes(tutus) == [:waiting, :waiting, :waiting]
  })
}

test "a backing that arrives late doesn't replace the decline that followed it" {
  play(() => {
    cast = start_swan_lake()
    tutus = cast.propose("Tutus", 8000)
    late = answering(question(cast.ann, cast.id, tutus), :back(dollars(8000)))
    cast.decline(cast.ann, tutus)
    expect cast.ann.send(late) fails e and e.message.contains("your answer wasn't saved")
    expect cast.outcomes(tutus)[0] is :declined
  })
}

test "an answer still counts after the deadline, while the addition is open" {
  play(() => {
    cast = start_swan_lake()
    tutus = cast.propose("Tutus", 8000)
    wait(24h * 8)
    cast.back(cast.ann, tutus, 8000)
    expect cast.outcomes(tutus)[0] == :pays(8000_00)
  })
}

test "three companies answer at once, and no answer is lost" {
  play(() => {
    cast = start_swan_lake()
    tutus = cast.propose("Tutus", 8000)
    people = [copy cast.ann, copy cast.bo, copy cast.cy]
    backings = people.map(who => answering(question(who, cast.id, tutus), :back(dollars(4000))))
    replies = simulate(only: [], () => tasks.map_index(3, i => people[i].post_call(backings[i])))
    expect replies.all(reply => reply.status() == 200)
    expect cast.outcomes(tutus) == [:pays(4000_00), :pays(2400_00), :pays(1600_00)]
  })
}

test "an answer is saved once, even if the server crashes or its disk fails" {
  play(() => {
    cast = start_swan_lake()
    tutus = cast.propose("Tutus", 8000)
    backing = answering(question(cast.ann, cast.id, tutus), :back(dollars(8000)))
    same_call = cast.ann.with_header("idempotency-key", "k1")
    _ = simulate(() => same_call.post_call(backing))
    same_call.send(backing)
    expect cast.outcomes(tutus) == [:pays(8000_00), :waiting, :waiting]
  })
}

test "an answer for one company isn't saved for another that its giver has been moved to" {
  play(() => {
    cast = start_swan_lake()
    tutus = cast.propose("Tutus", 8000)
    for_city = answering(question(cast.cy, cast.id, tutus), :back(dollars(8000)))
    cast.appoint(["cy", "bo", "ann"])
    expect cast.cy.send(for_city) fails e and e.message.contains("your answer wasn't saved")
    expect cast.outcomes(tutus) == [:waiting, :waiting, :waiting]
  })
}
