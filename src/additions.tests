import server/scenarios { kill, start, wait }
import ./account { joined }
import ./main { play }
import ./productions
import ./samples { answering, dollars, proposal, question, start_swan_lake, swan_lake }

with scenarios

test "every partner sees a new addition, which waits for their answers" {
  play(() => {
    cast = start_swan_lake()
    _ = (cast.propose("Tutus", 8000), cast.propose("Backdrop", 500))
    listed = cast.cy.send(Server.additions.list(cast.id))
    expect listed.map(it => it.proposal) == [proposal("Tutus", 8000), proposal("Backdrop", 500)]
    expect listed[0].standings.map(it => it.outcome) == [:waiting, :waiting, :waiting]
    expect listed[0].stage is :open and not listed[0].is_funded
  })
}

test "only the manager can propose, and a stranger can't even read" {
  play(() => {
    (cast, mal) = (start_swan_lake(), joined("mal"))
    tutus = cast.propose("Tutus", 8000)
    proposing = Server.additions.propose(cast.id, proposal("Tiaras", 10))
    expect cast.ann.send(proposing) fails e and e.kind is :forbidden
    expect mal.send(proposing) fails e and e.kind is :not_found
    expect mal.send(Server.additions.list(cast.id)) fails e and e.kind is :not_found

    own_id = mal.send(Server.productions.start(swan_lake()))
    expect mal.send(Server.additions.one(each(cast.id, own_id), tutus)) fails e
      and e.kind is :not_found
  })
}

test "a deadline can't be in the past" {
  play(() => {
    cast = start_swan_lake()
    wait(24h * 8)
    expect cast.propose("Tutus", 8000) fails e and e.message.contains("already passed")
  })
}

test "an addition is proposed once, even if it's sent again after the server is killed" {
  play(() => {
    cast = start_swan_lake()
    same_call = cast.mia.with_header("idempotency-key", "k1")
    proposing = Server.additions.propose(cast.id, proposal("Tutus", 8000))
    id = same_call.send(proposing)
    kill()
    start([])
    expect same_call.send(proposing) == id
    expect cast.mia.send(Server.additions.list(cast.id)).size == 1
  })
}

test "a new price, whether higher or lower, or new wording clears every answer" {
  play(() => {
    cast = start_swan_lake()
    (tutus, backdrop) = (cast.propose("Tutus", 8000), cast.propose("Backdrop", 500))
    cast.back(cast.ann, tutus, 10_000)
    cast.decline(cast.bo, tutus)
    cast.decline(cast.bo, backdrop)
    cast.revise(
      tutus,
      each(proposal("Tutus", 8001), proposal("Tutus", 10), proposal("Tiaras", 8000)),
    )
    expect cast.outcomes(tutus) == [:waiting, :waiting, :waiting]
    expect cast.outcomes(backdrop) == [:waiting, :declined, :waiting]
  })
}

test "a new deadline, or saving with no change, keeps the answers" {
  play(() => {
    cast = start_swan_lake()
    (tutus, saved) = (cast.propose("Tutus", 8000), proposal("Tutus", 8000))
    cast.decline(cast.bo, tutus)
    cast.revise(tutus, Proposal { ..saved, deadline: saved.deadline + each(0h, 24h) })
    expect cast.outcomes(tutus) == [:waiting, :declined, :waiting]
  })
}

test "an answer to an old price is refused, even if the price has since been put back" {
  play(() => {
    cast = start_swan_lake()
    tutus = cast.propose("Tutus", 8000)
    late = answering(question(cast.ann, cast.id, tutus), :back(dollars(10_000)))
    cast.revise(tutus, proposal("Tutus", 9000))
    if each(false, true) { cast.revise(tutus, proposal("Tutus", 8000)) }
    expect cast.ann.send(late) fails e and e.message.contains("your answer wasn't saved")
    expect cast.outcomes(tutus) == [:waiting, :waiting, :waiting]
  })
}

test "a new price needs a deadline that leaves time to answer, and has to come from the manager" {
  play(() => {
    cast = start_swan_lake()
    repricing = cast.revising(cast.propose("Tutus", 8000), proposal("Tutus", 9000))
    expect cast.ann.send(repricing) fails e and e.kind is :forbidden
    wait(24h * 8)
    expect cast.mia.send(repricing) fails e and e.message.contains("already passed")
  })
}
