import tasks
import server/scenarios { kill, start, wait }
import ./account { joined }
import ./addition { Proposal }
import ./main { play }
import ./samples { answering, dollars, proposal, question, start_swan_lake }

with scenarios

test "an approved addition takes no more answers or edits, and outlasts a restart" {
  play(() => {
    cast = start_swan_lake()
    tutus = cast.answered_tutus()
    cast.approve(tutus)
    kill()
    start([])
    expect cast.decline(cast.ann, tutus) fails e and e.message.contains("already been approved")
    expect cast.revise(tutus, proposal("Tutus", 9000)) fails e
      and e.message.contains("already been approved")
    expect cast.withdraw(tutus) fails e and e.message.contains("already been approved")
    expect cast.addition(tutus).stage is :approved
    expect cast.outcomes(tutus) == [:pays(5000_00), :pays(3000_00), :declined]
  })
}

test "a missing answer holds up an approval until the deadline, and then that company pays nothing" {
  play(() => {
    cast = start_swan_lake()
    tutus = cast.propose("Tutus", 8000)
    cast.back(cast.ann, tutus, 8000)
    cast.decline(cast.bo, tutus)
    wait(24h * 7 + 7h + 55m)
    expect cast.approve(tutus) fails e and e.message.contains("every company has answered")
    wait(5m)
    cast.approve(tutus)
    expect cast.outcomes(tutus) == [:pays(8000_00), :declined, :waiting]
    expect cast.addition(tutus).proposal == proposal("Tutus", 8000)
  })
}

test "an addition can't be approved if nobody remains to pay" {
  play(() => {
    cast = start_swan_lake()
    tutus = cast.answered_tutus()
    cast.back(cast.ann, tutus, 4999)
    expect cast.outcomes(tutus) == [:dropped(5000_00), :dropped(8000_00), :declined]
    expect cast.approve(tutus) fails e and e.message.contains("no backer")
  })
}

test "only the manager can approve, withdraw or reopen" {
  play(() => {
    cast = start_swan_lake()
    seen = Seen.of(cast.addition(cast.answered_tutus()))
    mal = joined("mal")
    for deciding in [
      Server.decisions.approve(cast.id, seen),
      Server.decisions.withdraw(cast.id, seen),
      Server.decisions.reopen(cast.id, seen),
    ] {
      expect cast.ann.send(deciding) fails e and e.kind is :forbidden
      expect mal.send(deciding) fails e and e.kind is :not_found
    }
  })
}

test "a withdrawn addition takes no answers, and can't be approved" {
  play(() => {
    cast = start_swan_lake()
    tutus = cast.answered_tutus()
    cast.withdraw(tutus)
    expect cast.back(cast.cy, tutus, 8000) fails e and e.message.contains("been withdrawn")
    expect cast.approve(tutus) fails e and e.message.contains("been withdrawn")
  })
}

test "reopening clears every answer, and gives another week if the deadline has passed" {
  play(() => {
    cast = start_swan_lake()
    tutus = cast.answered_tutus()
    expect cast.reopen(tutus) fails e and e.message.contains("already open")
    if each(true, false) { cast.approve(tutus) } else { cast.withdraw(tutus) }
    wait(24h * 8)
    cast.reopen(tutus)
    expect cast.outcomes(tutus) == [:waiting, :waiting, :waiting]
    expect "{cast.addition(tutus).proposal.deadline}".starts_with("2027-03-16T09:00:00")
  })
}

test "if an approval and a decline cross, only one of them is saved" {
  play(() => {
    cast = start_swan_lake()
    tutus = cast.answered_tutus()
    approving = Server.decisions.approve(cast.id, Seen.of(cast.addition(tutus)))
    declining = answering(question(cast.bo, cast.id, tutus), :decline)
    approver = each(0, 1)
    replies = simulate(only: [], () => tasks.map_index(2, i => {
      if i == approver { cast.mia.post_call(approving) } else { cast.bo.post_call(declining) }
    }))

    expect replies.count(reply => reply.status() == 200) == 1
    (shown, is_approved) = (cast.addition(tutus), replies[approver].status() == 200)
    expect (shown.stage, shown.standings[1].outcome)
      == if is_approved { (:approved, :pays(3000_00)) } else { (:open, :declined) }
  })
}

test "the manager can't shut the other companies out by bringing the deadline forward" {
  play(() => {
    cast = start_swan_lake()
    tutus = cast.propose("Tutus", 8000)
    cast.back(cast.ann, tutus, 8000)
    hurried = Proposal { ..proposal("Tutus", 8000), deadline: Clock.now() + 1s }
    _ = cast.mia.post_call(cast.revising(tutus, hurried))
    wait(2s)
    _ = cast.mia.post_call(Server.decisions.approve(cast.id, Seen.of(cast.addition(tutus))))
    expect cast.totals() == [100_000_00, 60_000_00, 40_000_00]
  })
}
