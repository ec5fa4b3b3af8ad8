// A scene's clock moves with each request, so these call the mutations directly, at exact times.
import calls { CallError, Edit, Seen }
import server/saved_state { Tx }
import ./access
import ./addition { Addition, Proposal, Reply }
import ./additions
import ./amendments
import ./answers { Question }
import ./consents
import ./decisions
import ./productions
import ./samples {
  address, boreal, dollars, march, proposal, swan_lake, with_percentages, with_representative,
}
import ./shown { ShownAddition }
import ./state { State, sample_state }
import ./terms { Terms }

fn tutus_due(deadline: Moment, price: Int = 8000) -> Proposal {
  Proposal { ..proposal("Tutus", price), deadline }
}

data Office { db: State, now: Moment, id: Text = "", tutus: Text = "" }

// At noon on March 1, Mia proposes the tutus for noon on March 8, and Ann backs them.
fn Office.new() -> Office {
  var office = Office { db: sample_state(), now: march(1) }
  office.id = office.run("mia", (db, tx) => productions.start(edit db, edit tx, swan_lake()))
  office.tutus = office.propose(tutus_due(march(8)))
  office.back("ann", 1)
  office
}

// As the server does, this saves nothing if the mutation fails, and tests the rules if it doesn't.
fn Office.run<T, E>(edit self, user_id: Str, mutate: fn(edit State, edit Tx) -> T fails E) -> T {
  var after = copy @db, tx = saved_state.fake_tx(user_id, @now)

  // Each fake starts with the same ids, so this skips those that may be in use.
  for _ in 0..@db.history.size() * 20 { _ = tx.new_id() }
  outcome = mutate(edit after, edit tx)
  saved_state.run_rules(@db, after, edit tx)
  expect tx.broken_rule is none
  @db = after
  outcome
}

fn Office.viewer(self) -> access.Viewer {
  access.find_viewer(@db, "mia", @id) else panic("she manages it")
}

fn Office.saved(self) -> Addition {
  @viewer().addition(@db, @tutus) catch _ { panic("they were proposed") }
}

fn Office.answered(self) -> List<Bool> { @saved().stakes.map(stake => stake.answer is not none) }

fn Office.propose(edit self, asked: Proposal) -> Text {
  id = copy @id
  @run("mia", (db, tx) => additions.propose(edit db, edit tx, id, asked))
}

fn Office.revise(edit self, revised: Proposal) {
  (id, tutus, change) = (copy @id, copy @tutus, Edit.of(@saved().proposal, revised))
  _ = @run("mia", (db, tx) => additions.revise(edit db, edit tx, id, tutus, change))
}

fn Office.back(edit self, user_id: Str, partner_id: Int) {
  seen = Seen.of(Question {
    production_id: @id,
    addition_id: @tutus,
    partner_id,
    ballot: @saved().ballot,
    title: "Tutus",
    details: "",
    price: 8000_00,
    reply: none,
    answered_at: none,
  })

  reply = Reply { choice: :back(dollars(8000)), comment: "" }
  @run(user_id, (db, tx) => answers.give(edit db, edit tx, seen, reply))
}

type Decision = approve | withdraw | reopen

fn Office.decide(edit self, decision: Decision) {
  (id, seen) = (copy @id, Seen.of(ShownAddition(@db, @tutus, @saved())))
  @run("mia", (db, tx) => match decision {
    :approve => decisions.approve(edit db, edit tx, id, seen)
    :withdraw => decisions.withdraw(edit db, edit tx, id, seen)
    :reopen => decisions.reopen(edit db, edit tx, id, seen)
  })
}

// Asks for these terms, which these people accept. It returns the change's id.
fn Office.ask(edit self, terms: Terms, accepted_by: [Str]) -> Seen<Text> {
  (id, change) = (copy @id, Edit.of(swan_lake(), terms))
  _ = @run("mia", (db, tx) => amendments.save(edit db, edit tx, id, change))
  seen = Seen.of((@viewer().waiting_change(@db) else panic("it waits")).id)
  for user_id in accepted_by {
    @run(user_id, (db, tx) => consents.accept(edit db, edit tx, id, seen))
  }

  seen
}

fn Office.put_into_effect(edit self, seen: Seen<Text>) {
  id = copy @id
  @run("mia", (db, tx) => amendments.put_into_effect(edit db, edit tx, id, seen))
}

const too_soon = "The companies need at least 72 hours to answer. Choose a later deadline."

test "a deadline can be brought forward to exactly 72 hours away, which keeps the answers" {
  var office = Office()
  office.now = march(2)
  for deadline in [march(2, "12:00:01"), march(5, "11:59:00"), march(5) - 1ms] {
    expect office.revise(tutus_due(deadline)) fails CallError(e) and e.message == too_soon
  }

  office.revise(tutus_due(march(5)))
  expect office.saved().proposal.deadline == march(5) and office.answered() == [true, false, false]
}

test "a new addition needs 72 hours" {
  var office = Office()
  office.now = march(2)
  expect office.propose(tutus_due(march(5, "11:59:00"))) fails CallError(e)
    and e.message == too_soon
  expect office.propose(tutus_due(march(5))) succeeds
}

test "a new price or wording needs 72 hours, and a later deadline alone doesn't" {
  var office = Office()
  office.now = march(7)
  deadline = each(march(8), march(10, "11:59:00"))
  for revised in [
    tutus_due(deadline, price: 9000),
    Proposal { ..tutus_due(deadline), title: "Tiaras" },
    Proposal { ..tutus_due(deadline), details: "In white" },
  ] {
    expect office.revise(revised) fails CallError(e) and e.message == too_soon
  }

  office.revise(tutus_due(march(8, "13:00:00")))
  expect office.answered() == [true, false, false]
  office.revise(tutus_due(march(10), price: 9000))
  expect office.answered() == [false, false, false]
}

test "a deadline that has passed can only be moved to one that's still to come" {
  var office = Office()
  office.now = march(9)
  expect office.revise(tutus_due(march(9))) fails CallError(e)
    and e.message.contains("already passed")
  office.revise(tutus_due(march(9, "12:00:01")))
}

test "reopening with under 72 hours left gives a week, and everyone's answers still end the wait" {
  (now, deadline) =
    each((march(5), march(8)), (march(5, "12:00:01"), march(12)), (march(7), march(14)))
  var office = Office()
  office.now = now
  office.decide(:withdraw)
  office.decide(:reopen)
  expect office.saved().proposal.deadline == deadline
  for i, user_id in ["ann", "bo", "cy"] { office.back(user_id, i + 1) }
  office.decide(:approve)
}

test "new percentages with under 72 hours left give a week, and a new budget leaves the deadline" {
  (terms, now, deadline) = each(
    (with_percentages([40, 20, 40]), march(5), march(8)),
    (with_percentages([40, 20, 40]), march(6), march(13)),
    (Terms { ..swan_lake(), budget: dollars(208_000) }, march(6), march(8)),
  )
  var office = Office()
  seen = office.ask(terms, ["ann", "bo", "cy"])
  office.now = now
  office.put_into_effect(seen)
  expect office.saved().proposal.deadline == deadline
}

test "silence passes a new representative at exactly 30 days from their warning" {
  var office = Office()
  seen = office.ask(with_representative(swan_lake(), boreal, "di"), [])
  change = office.viewer().waiting_change(office.db) else panic("it waits")
  office.now = march(5)
  office.run("", (db, tx) => db.record_warning(tx, change.id, address("bo")))
  office.now = march(5) + 24h * 30 - each(1s, 1ms)
  expect office.put_into_effect(seen) fails CallError(e) and e.message.contains("30 days")
  office.now = march(5) + 24h * 30
  office.put_into_effect(seen)
}
