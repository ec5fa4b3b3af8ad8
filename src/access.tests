import calls { Edit }
import server/access_test { Customer }
import server/request_search
import server/scenarios { TestClient, anonymous }
import server/two_worlds
import ./account { joined, signed_in }
import ./amendments
import ./entry { Transfer }
import ./main { play }
import ./people { invited }
import ./payment_calls
import ./productions
import ./samples {
  Cast, answering, dollars, partner, payment, proposal, question, swan_lake, turn_of,
  with_representative,
}
import ./terms { Terms }
import ./turn { Turn }
import ./turns

// This fails if a user can see or change what's another's, or use what's only for staff. It finds
// each export by itself.
test "each route keeps users apart" with scenarios {
  set_time_limit(5m)
  access_test.run(play, set_up_users, [
    :shared("/_calls/account/join"),
    :shared("/_calls/reset/*"),
  ])
}

// secrets.tests has more tests of this kind, for productions and limits.
test "only staff can tell what a member's email address is" with scenarios {
  set_time_limit(5m)
  two_worlds.run(play, worlds => {
    (admin, (bo, _)) = (signed_in("admin"), invited("bo"))
    set_up_production(bo, joined("left-bo"), "bo")
    _ = worlds.secretly_either(
      owner: admin,
      outsiders: [bo, anonymous()],
      () => admin.post_call(Server.people.invite("Ann", "ann@example.com", :member)),
      () => admin.post_call(Server.people.invite("Ann", "amy@example.com", :member)),
    )
  })
}

// This looks for a mutation that lacks a refusal, and so runs into a rule or a panic instead.
test "no request breaks a rule" (seed: request_search.Seed) with scenarios {
  set_time_limit(20m)
  request_search.run(play, seed, set_up_users, requests: 300)
}

// List what a lower role may use after `except`, so that a route that's added later is refused too.
const only_for_admins = """
  /_calls/people/* except /_calls/people/list /_calls/people/invite /_calls/people/withdraw
  /_calls/people/set_disabled
  """

// This is called for each of two users, on one server. If the test can't make an export work, it
// prints a line to add here, and a release waits for that.
fn set_up_users(name: Str) -> Customer {
  (user, signed_out, admin) = (joined(name), joined("old-{name}"), signed_in("admin"))
  expect signed_out.post("/_calls/sign_out", "").status() == 204
  ((clerk, _), (leaver, leaver_id)) =
    (invited("clerk-{name}", :staff), invited("left-{name}", :staff))
  set_up_production(user, leaver, name)
  Customer {
    people: [user],
    staff: [copy admin, copy clerk],  // A test above keeps them out of productions.
    staff_only: ["/_calls/people/*"],
    refused: [(signed_out, "/_calls/account/my_name"), (clerk, only_for_admins)],
    leavers: [(leaver, admin.new_call(Server.people.set_disabled(leaver_id, true)))],
  }
}

// The user manages it, and represents one of its companies. The leaver represents the other, and
// declines. It's left with an addition that has a final cost, one that's ready to be, a change of
// terms that's ready to be put into effect, entries that count and wait, and a call.
fn set_up_production(user: TestClient, leaver: TestClient, name: Str) {
  partners = [partner(1, "{name} north", 60, name), partner(2, "{name} south", 40, "left-{name}")]
  terms = Terms { ..swan_lake(), title: "{name} lake", partners }
  id = user.send(Server.productions.start(terms))
  _ = user.send(Server.amendments.save(id, Edit.of(terms, Terms { ..terms, budget: dollars(900) })))
  cast = Cast { id, mia: copy user, ann: copy user, bo: copy user, cy: copy user }
  (tutus, wings) = (cast.propose("{name} tutus", 8000), cast.propose("{name} wings", 500))
  cast.revise(wings, proposal("{name} wings", 600))
  cast.decline(user, tutus)
  cast.withdraw(tutus)
  cast.reopen(tutus)
  for addition in [copy tutus, wings] {
    user.send(answering(question(user, id, addition), :back(dollars(9000)), "{name} loves them"))
    cast.decline(leaver, addition)
  }

  seated = cast.terms()
  reseated = with_representative(seated, partners[0].company(), "next-{name}")
  cast.ask(reseated)
  cast.accept(user)
  cast.put_into_effect()
  cast.ask(seated)
  cast.ask(reseated)
  cast.refuse(user)
  cast.ask(reseated)
  cast.cancel()
  cast.ask(reseated)
  cast.accept(user)
  turn = Turn { ..turn_of(1, "2027-10-01", "2027-10-09"), venue: "{name} opera" }
  cast.add_turn(turn)
  user.send(Server.turns.remove(id, turn))
  cast.add_turn(turn)
  cast.approve(tutus)
  cast.set_cost(tutus, dollars(7200))

  installment = Transfer { ..payment(partners[1].company(), 100), note: "{name} installment" }
  _ = cast.enter(user, installment)
  cast.confirm(user, cast.enter(leaver, installment))
  cast.cancel_entry(user, cast.enter(leaver, installment))
  for _ in 0..2 { _ = cast.enter(leaver, installment) }
  cast.call_for(25)
  user.send(Server.payment_calls.cancel(id, cast.seen_call()))
  cast.call_for(50)
}
