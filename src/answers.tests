import tasks
import server/scenarios { wait }
import ../share/money { Amount }
import ./account { joined }
import ./addition { Proposal }
import ./main { play }
import ./samples { Cast, address, answering, dollars, question, start_swan_lake }

with scenarios

test "each answer divides the price again" {
  play(() => {
    cast = start_swan_lake()
    tutus = cast.propose("Tutus", 8000)
    cast.back(cast.bo, tutus, 3000)
    expect cast.outcomes(tutus) == [:waiting, :dropped(8000_00), :waiting]
    cast.back(cast.ann, tutus, 8000)
    expect cast.outcomes(tutus) == [:pays(5000_00), :pays(3000_00), :waiting]
    cast.back(cast.cy, tutus, 1599)
    expect cast.outcomes(tutus) == [:pays(5000_00), :pays(3000_00), :dropped(1600_00)]
    cast.decline(cast.bo, tutus)
    expect cast.outcomes(tutus) == [:pays(8000_00), :declined, :dropped(2285_71)]
  })
}

test "a representative is told their share, with and without those who declined" {
  play(() => {
    cast = start_swan_lake()
    tutus = cast.propose("Tutus", 8000)
    cast.decline(cast.cy, tutus)
    cast.decline(cast.bo, tutus)
    for_bo = cast.bo.send(Server.answers.ballot(cast.id, tutus))
    expect for_bo?.share_among_all == 2400_00 and for_bo?.share_among_willing == 3000_00
    expect cast.mia.send(Server.answers.ballot(cast.id, tutus)) is none
  })
}

test "neither the manager nor a stranger can answer" {
  play(() => {
    cast = start_swan_lake()
    tutus = cast.propose("Tutus", 8000)
    backing = answering(question(cast.ann, cast.id, tutus), :back(dollars(8000)))
    expect cast.mia.send(backing) fails e and e.kind is :forbidden
    expect joined("mal").send(backing) fails e and e.kind is :not_found
    expect cast.outcomes(tutus) == [:waiting, :waiting, :waiting]
  })
}

test "a backing that arrives late doesn't replace the decline that followed it" {
  play(() => {
    cast = start_swan_lake()
    tutus = cast.propose("Tutus", 8000)
    late = answering(question(cast.ann, cast.id, tutus), :back(dollars(8000)))
    cast.decline(cast.ann, tutus)
    expect cast.ann.send(late) fails e and e.message.contains("your answer wasn't saved")
    expect cast.outcomes(tutus)[0] is :declined
  })
}

test "an answer still counts after the deadline, while the addition is open" {
  play(() => {
    cast = start_swan_lake()
    tutus = cast.propose("Tutus", 8000)
    wait(24h * 8)
    cast.back(cast.ann, tutus, 8000)
    expect cast.outcomes(tutus)[0] == :pays(8000_00)
  })
}

test "three companies answer at once, and no answer is lost" {
  play(() => {
    cast = start_swan_lake()
    tutus = cast.propose("Tutus", 8000)
    people = [copy cast.ann, copy cast.bo, copy cast.cy]
    backings = people.map(who => answering(question(who, cast.id, tutus), :back(dollars(4000))))
    replies = simulate(only: [], () => tasks.map_index(3, i => people[i].post_call(backings[i])))
    expect replies.all(reply => reply.status() == 200)
    expect cast.outcomes(tutus) == [:pays(4000_00), :pays(2400_00), :pays(1600_00)]
  })
}

test "an answer is saved once, even if the server crashes or its disk fails" {
  play(() => {
    cast = start_swan_lake()
    tutus = cast.propose("Tutus", 8000)
    backing = answering(question(cast.ann, cast.id, tutus), :back(dollars(8000)))
    same_call = cast.ann.with_header("idempotency-key", "k1")
    _ = simulate(() => same_call.post_call(backing))
    same_call.send(backing)
    expect cast.outcomes(tutus) == [:pays(8000_00), :waiting, :waiting]
  })
}

test "an answer for one company isn't saved for another that its giver has been moved to" {
  play(() => {
    cast = start_swan_lake()
    tutus = cast.propose("Tutus", 8000)
    for_city = answering(question(cast.cy, cast.id, tutus), :back(dollars(8000)))
    cast.appoint(["cy", "bo", "ann"])
    expect cast.cy.send(for_city) fails e and e.message.contains("your answer wasn't saved")
    expect cast.outcomes(tutus) == [:waiting, :waiting, :waiting]
  })
}

test "the manager can't take back a company's decline by naming a new representative" {
  play(() => {
    (cast, di) = (start_swan_lake(), joined("di"))
    tutus = cast.answered_tutus()
    (name, successor) = if each(true, false) { ("mia", copy cast.mia) } else { ("di", di) }
    cast.appoint(["ann", "bo", name])
    expect cast.back(successor, tutus, 8000) fails e and e.kind is :forbidden

    // Nor by first making the decline their own.
    expect cast.decline(successor, tutus) fails e and e.kind is :forbidden
    cast.appoint(["ann", "bo", "cy"])
    cast.approve(tutus)
    expect cast.outcomes(tutus) == [:pays(5000_00), :pays(3000_00), :declined]
  })
}

// ## Late answers

type Seats = as_agreed | cy_at_aurora | cy_at_boreal | others_swapped | cy_replaced

table representatives(seats: Seats) -> List<Text> {
  :as_agreed      => ["ann", "bo", "cy"]
  :cy_at_aurora   => ["cy", "bo", "ann"]
  :cy_at_boreal   => ["ann", "cy", "bo"]
  :others_swapped => ["bo", "ann", "cy"]
  :cy_replaced    => ["ann", "bo", "di"]
}

// What the manager can change while an answer is on its way.
type Change =
  | appoint(Seats)
  | price
  | title
  | details
  | deadline
  | budget
  | company_name
  | percentages
  | reopening

type Changes = List<Change> where it.size <= 3

fn make(cast: Cast, id: Str, change: Change) {
  var terms = cast.terms(), proposal = cast.addition(id).proposal
  match change {
    :appoint(seats) => return cast.appoint(representatives(seats).map(name => name[..]))
    :price => proposal.price = Amount { cents: proposal.price.cents + 1 }
    :title => proposal.title = "More {proposal.title}"
    :details => proposal.details = "{proposal.details}!"
    :deadline => proposal.deadline += 1h
    :budget => terms.budget = Amount { cents: terms.budget.cents + 1 }
    :company_name => terms.partners[2].name = "New {terms.partners[2].name}"
    :percentages => {
      var partners = copy terms.partners
      partners[0].percent -= 1
      partners[1].percent += 1
      terms.partners = partners
    }
    :reopening => {
      cast.withdraw(id)
      cast.reopen(id)
    }
  }

  cast.revise(id, proposal)
  cast.amend(terms)
}

// What Cy's screen says that an answer is for. This doesn't use a Question, which is what's tested.
fn shown_to_cy(cast: Cast, id: Str) -> Text {
  partners = cast.terms().partners
  addition = cast.addition(id)
  Proposal { title, details, price, .. } = addition.proposal
  company = partners.first_where(it => it.representative == address("cy"))?.name else "nobody"
  among = partners.map(it => "{it.name} at {it.percent}").join(", ")
  "For {company}, among {among}: ballot {addition.ballot} on {title} ({details}) at {price}"
}

test "a late answer is saved just if it's for all that its giver was shown" (changes: Changes) {
  set_time_limit(5m)
  play(() => {
    cast = start_swan_lake()
    tutus = cast.propose("Tutus", 8000)
    shown = shown_to_cy(cast, tutus)
    late = answering(question(cast.cy, cast.id, tutus), :back(dollars(9000)))
    for change in changes { make(cast, tutus, change) }

    is_saved = cast.cy.post_call(late).status() == 200
    expect is_saved == (shown_to_cy(cast, tutus) == shown)
    expect cast.addition(tutus).standings.map(it => it.answered_by is not none)
      == [false, false, is_saved]
  })
}
