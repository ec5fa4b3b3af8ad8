// These tests break each rule in `State.rules` on purpose. The mutations never do, so nothing else
// would notice if a rule were weakened or removed.
import tasks
import ../share/money { Amount, Cents }
import ./addition { Answer, Choice, FinalCost, Proposal, Reply }
import ./division { Division, Portion }
import ./entry { Transfer }
import ./samples {
  address, boreal, city, dollars, payment, proposal, refund, swan_lake, turn_of, with_percentages,
}

fn managed_by(manager_id: Str) -> Private<Production> {
  Private("swan", Production { manager_id, terms: swan_lake() })
}

// Ann backs these, Bo has declined them, and Cy hasn't answered.
fn tutus() -> Addition {
  answered(answered(unanswered(), 0, "ann", :back(dollars(8000))), 1, "bo", :decline)
}

fn all_answered() -> Addition { answered(tutus(), 2, "cy", :back(dollars(1000))) }

fn approved(addition: Addition, shares: List<Cents>) -> Addition {
  Addition { ..addition, status: :approved(Division { shares, rounds: [] }) }
}

fn put(edit db: State, id: Str, take addition: Addition) {
  db.additions.put(("swan", id), Private("swan", addition))
}

fn amend(edit db: State, terms: Terms) {
  db.productions.put("swan", Private("swan", Production { manager_id: "mia", terms }))
}

fn event_by(user_id: Str) -> Private<Event> {
  Private("swan", Event { at: Moment.epoch(), user_id, deed: :started, subject: none })
}

fn unanswered() -> Addition { Addition(proposal("Tutus", 8000), swan_lake()) }

fn answered(take addition: Addition, position: Int, user_id: Str, choice: Choice) -> Addition {
  var changed = addition
  changed.stakes[position].answer = Answer {
    reply: Reply { choice, comment: "" },
    user_id,
    at: Moment.epoch(),
  }

  changed
}

// Mia manages Swan Lake. Each user's id is their name.
pub fn sample_state() -> State {
  var sample = State {}
  for id in ["mia", "ann", "bo", "cy"] { sample.addresses.put(id, address(id)) }
  sample.history.put(("swan", "1"), event_by("mia"))
  sample.productions.put("swan", managed_by("mia"))
  put(edit sample, "tutus", tutus())
  put(edit sample, "wings", all_answered())
  put(edit sample, "tiaras", approved(all_answered(), [8000_00, 0, 0]))
  sample
}

// Returns the name of the first rule that this edit breaks. It's recorded in the history, as
// event 2.
fn broken_rule(user_id: Str, role: Int = 0, make_edit: fn(edit State)) -> Text? {
  broken_rule_from(sample_state(), user_id, role, make_edit)
}

fn broken_rule_from(
  before: State,
  user_id: Str,
  role: Int = 0,
  make_edit: fn(edit State),
) -> Text? {
  var after = copy before, tx = saved_state.fake_tx(user_id, Moment.epoch(), role)
  after.history.put(("swan", "2"), event_by(user_id))
  make_edit(edit after)
  saved_state.run_rules(before, after, edit tx)
  tx.broken_rule.map(rule => "{rule.text()}")
}

fn broken_by_saving(user_id: Str, addition: Addition) -> Text? {
  broken_rule(user_id, db => put(edit db, "tutus", addition))
}

test "only staff can set someone else's name" {
  expect broken_rule("ann", db => db.names.put("ann", "Ann")) is none
  expect broken_rule("bo", db => db.names.put("ann", "Ann")) is not none
  expect broken_rule("bo", Role.staff.rank(), db => db.names.put("ann", "Ann")) is none
}

test "nobody can take a representative's address" {
  expect broken_rule("mal", db => db.addresses.put("mal", address("ann")))
    == "someone's address is the one that they sign in with"
}

test "only its manager can change a production" {
  rule = "only its manager can change a production"
  expect broken_rule("ann", db => db.productions.put("swan", managed_by("ann"))) == rule
  expect broken_rule("mia", db => db.productions.put("swan", managed_by("ann"))) == rule
  expect broken_rule("ann", db => db.productions.remove("swan")) == rule
}

test "only the manager can propose, edit or decide on an addition" {
  rule = "only the manager can propose, edit or decide on an addition"
  expect broken_rule("mia", db => put(edit db, "more", unanswered())) is none
  expect broken_rule("ann", db => put(edit db, "more", unanswered())) == rule
  changed = each(
    Addition { ..tutus(), proposal: proposal("Tiaras", 8000) },
    Addition { ..tutus(), status: :withdrawn },
  )
  expect broken_by_saving("ann", changed) == rule
}

test "only a company's representative can answer for it" {
  rule = "only a company's representative can answer for it"
  backing = Choice.back(dollars(5000))
  expect broken_by_saving("bo", answered(tutus(), 1, "bo", backing)) is none
  expect broken_by_saving("bo", answered(tutus(), 1, "cy", backing)) == rule

  other = each("mia", "ann", "mal")
  expect broken_by_saving(other, answered(tutus(), 1, each(other, "bo"), backing)) == rule
}

test "nobody can remove one company's answer, or change their own percentage" {
  var without_ann = tutus(), cheaper = answered(tutus(), 1, "bo", :back(dollars(5000)))
  without_ann.stakes[0].answer = none
  cheaper.stakes[1].percent = 1
  expect broken_by_saving(each("mia", "bo"), without_ann) is not none
  expect broken_by_saving("bo", cheaper) is not none
  expect broken_by_saving("bo", unanswered()) is not none
}

test "only its giver can take back a decline" {
  // Di declined for Boreal, and Bo has since taken over.
  var before = sample_state()
  put(edit before, "tutus", answered(tutus(), 1, "di", :decline))
  replaced = answered(tutus(), 1, "bo", each(Choice.back(dollars(5000)), :decline))
  expect broken_by_saving("bo", replaced) is none
  expect broken_rule_from(before, "bo", db => put(edit db, "tutus", replaced))
    == "only its giver can take back a decline"
  expect broken_rule_from(before, "mia", db => put(edit db, "tutus", unanswered())) is none
}

test "changing the price or the wording clears every answer" {
  changed = each(proposal("Tutus", 7999), proposal("Tiaras", 8000), Proposal {
    ..proposal("Tutus", 8000),
    details: "Half as many",
  })

  expect broken_by_saving("mia", Addition { ..unanswered(), proposal: changed }) is none
  expect broken_by_saving("mia", Addition { ..tutus(), proposal: changed })
    == "changing the price or the wording clears every answer"
}

fn broken_by_approving(shares: List<Cents>) -> Text? {
  broken_rule("mia", db => put(edit db, "wings", approved(all_answered(), shares)))
}

const divided_by_percentages = "an approved addition is divided by its backers' percentages"

test "a company only pays for what it backed, and within its limit" {
  rule = "a company only pays for what it backed, and within its limit"
  expect broken_by_approving([7000_00, 0, 1000_00]) == divided_by_percentages
  expect broken_by_approving([7999_99, 1, 0]) == rule
  expect broken_by_approving([6999_99, 0, 1000_01]) == rule
  expect broken_by_saving("mia", approved(tutus(), [7999_99, 0, 1])) == rule
}

test "an approved addition is paid for in full" {
  expect broken_by_approving([each(0, 7999_99), 0, 0]) == "an approved addition is paid for in full"
  expect broken_by_approving([8000_00, 0, 1]) == "an approved addition is paid for in full"
}

// All three back the same $8,000, and City Dance has this limit.
fn all_backing(limit: Int) -> Addition {
  answered(answered(tutus(), 1, "bo", :back(dollars(8000))), 2, "cy", :back(dollars(limit)))
}

fn broken_by_dividing(
  addition: Addition,
  shares: List<Cents>,
  rounds: List<List<Portion>>,
) -> Text? {
  var before = sample_state()
  put(edit before, "tutus", addition)
  decided = Addition { ..addition, status: :approved(Division { shares, rounds }) }
  broken_rule_from(before, "mia", db => put(edit db, "tutus", decided))
}

test "an approved addition is divided by its backers' percentages" {
  (roomy, tight) = (all_backing(1600), all_backing(1599))
  all_fit: List<Portion> = [:fits(4000_00), :fits(2400_00), :fits(1600_00)]
  cy_over: List<Portion> = [:fits(4000_00), :fits(2400_00), :over(1600_00)]
  without_cy: List<Portion> = [:fits(5000_00), :fits(3000_00), :out]
  expect broken_by_dividing(roomy, [4000_00, 2400_00, 1600_00], [all_fit]) is none
  expect broken_by_dividing(tight, [5000_00, 3000_00, 0], [cy_over, without_cy]) is none

  // Each of these is within the limits, and adds up to the price.
  a_cent_off: List<Portion> = [:fits(4000_01), :fits(2399_99), :fits(1600_00)]
  rule = divided_by_percentages
  expect broken_by_dividing(roomy, [4000_01, 2399_99, 1600_00], [a_cent_off]) == rule
  expect broken_by_dividing(roomy, [2400_00, 4000_00, 1600_00], [all_fit]) == rule
  expect broken_by_dividing(roomy, [5000_00, 3000_00, 0], [cy_over, without_cy]) == rule
  expect broken_by_dividing(tight, [5000_00, 3000_00, 0], [without_cy]) == rule
}

test "an approval waits for every answer, or for the deadline" {
  expect broken_by_saving("mia", approved(tutus(), [8000_00, 0, 0]))
    == "an approval waits for every answer, or for the deadline"
}

fn due_in(time: Duration, addition: Addition) -> Addition {
  Addition {
    ..addition,
    proposal: Proposal { ..addition.proposal, deadline: Moment.epoch() + time },
  }
}

fn broken_by_replacing(was: Addition, now: Addition) -> Text? {
  var before = sample_state()
  put(edit before, "tutus", was)
  broken_rule_from(before, "mia", db => put(edit db, "tutus", now))
}

const has_72_hours = "a company has at least 72 hours to answer"

test "a new addition, or a deadline that's brought forward, leaves 72 hours" {
  (time, broken) = each<(Duration, Str?)>((72h, none), (72h - 1us, some(has_72_hours)))
  expect broken_rule("mia", db => put(edit db, "more", due_in(time, unanswered()))) == broken
  expect broken_by_saving("mia", due_in(time, tutus())) == broken
  expect broken_by_replacing(due_in(1h, tutus()), due_in(2h, tutus())) is none
}

test "whatever asks the companies afresh leaves them 72 hours" {
  earlier = each(
    tutus(),
    Addition { ..unanswered(), status: :withdrawn },
    Addition(proposal("Tutus", 9000), swan_lake()),
    Addition(proposal("Tiaras", 8000), swan_lake()),
    Addition(proposal("Tutus", 8000), with_percentages([40, 30, 30])),
  )
  expect broken_by_replacing(due_in(1h, earlier), due_in(72h, unanswered())) is none
  expect broken_by_replacing(due_in(1h, earlier), due_in(71h, unanswered())) == has_72_hours
}

test "an approved addition can only be reopened, or have its final cost changed" {
  expect broken_rule("mia", db => put(edit db, "tiaras", unanswered())) is none
  changed = each(all_answered(), approved(all_answered(), [7000_00, 0, 1000_00]))
  expect broken_rule("mia", db => put(edit db, "tiaras", changed))
    == "an approved addition can only be reopened, or have its final cost changed"
}

test "a withdrawn addition can only be reopened" {
  var before = sample_state(), approval = all_answered()
  put(edit before, "wings", Addition { ..all_answered(), status: :withdrawn })
  approval.approve(Moment.epoch())
  expect broken_rule("mia", db => put(edit db, "wings", approval)) is none
  expect broken_rule_from(before, "mia", db => put(edit db, "wings", unanswered())) is none

  changed = each(all_answered(), approval)
  expect broken_rule_from(before, "mia", db => put(edit db, "wings", changed))
    == "a withdrawn addition can only be reopened"
}

test "every change is in the history" {
  (is_addition, retitled) = (each(true, false), Terms { ..swan_lake(), title: "Giselle" })
  expect broken_rule("mia", db => {
    db.history.remove(("swan", "2"))
    if is_addition { put(edit db, "more", unanswered()) } else { amend(edit db, retitled) }
  }) == "every change is in the history"
}

test "nobody can edit the history, or add to it in another's name" {
  rule = "nobody can edit the history, or add to it in another's name"
  expect broken_rule("mia", db => db.history.remove(("swan", "1"))) == rule
  expect broken_rule("ann", db => db.history.put(("swan", "1"), event_by("ann"))) == rule
  expect broken_rule("mia", db => db.history.put(("swan", "3"), event_by("ann"))) == rule
}

test "every share belongs to one of today's partners" {
  rule = "every share belongs to one of today's partners"
  var terms = swan_lake()
  position = each(0, 2)  // Aurora pays for the tiaras, and City Dance doesn't.
  terms.partners[position].name = "Dance Theater"
  expect broken_rule_from(agreed_to(terms), "mia", db => adopt(edit db, terms)) == rule

  asked_again = Addition(proposal("Tutus", 8000), terms)
  expect broken_by_saving("mia", asked_again) == rule
  expect broken_rule_from(agreed_to(terms), "mia", db => {
    adopt(edit db, terms)
    for id in ["tutus", "wings"] { put(edit db, id, asked_again) }
  }) == if position == 0 { some(rule) } else { none }
}

test "a release's first test of its rows finds an addition whose payer or production has gone" {
  var terms = swan_lake(), rows = sample_state()
  terms.partners[0].id = 9
  for id in ["tutus", "wings"] { rows.additions.remove(("swan", id)) }
  expect rows.has_valid_rows()

  if each(true, false) { amend(edit rows, terms) } else { rows.productions.remove("swan") }
  expect not rows.has_valid_rows()
}

test "a release's first test of its rows finds an approval that's underpaid, or over a limit" {
  var rows = sample_state()
  put(edit rows, "tiaras", approved(all_answered(), each([7999_99, 0, 0], [6999_99, 0, 1000_01])))
  expect not rows.has_valid_rows()
}

test "a release's first test of its rows doesn't need memory for a second copy of them" {
  var rows = sample_state(), long = tutus()
  long.proposal.details = "x".repeat(2000)
  for number in 0..2000 { put(edit rows, "{number}", long) }
  expect tasks.isolated(limits: tasks.Limits { memory: 1 << 20 }, () => rows.has_valid_rows())
}

const fixes_currency = "the currency is fixed while there's an addition or an entry"

test "the currency is fixed once there's an addition" {
  in_euros = Terms { ..swan_lake(), currency: :eur }
  expect broken_rule_from(agreed_to(in_euros), "mia", db => adopt(edit db, in_euros))
    == fixes_currency
}

test "each turn is a partner's, and no two share a day" {
  first = turn_of(1, "2027-10-01", "2027-10-09")
  (second, is_allowed) = each(
    (turn_of(2, "2027-10-10", "2027-10-11"), true),
    (turn_of(2, "2027-10-09", "2027-10-11"), false),
    (turn_of(9, "2027-10-10", "2027-10-11"), false),
  )
  production = Production { manager_id: "mia", terms: swan_lake(), turns: [first, second] }
  broken = broken_rule("mia", db => db.productions.put("swan", Private("swan", production)))
  expect (broken is none) == is_allowed
}

test "a turn never passes to another company" {
  var before = without_additions(), terms = swan_lake()
  was = Production { manager_id: "mia", terms, turns: [turn_of(3, "2027-05-01", "2027-05-20")] }
  before.productions.put("swan", Private("swan", was))
  position = each(1, 2)
  terms.partners[position].name = "Delta Dance"
  now = Private("swan", Production { ..was, terms })
  expect broken_rule_from(before, "mia", db => db.productions.put("swan", now))
    == if position == 2 { some("a turn never passes to another company") } else { none }
}

// ## Final costs

// Aurora was charged $5,000 for these and Boreal $3,000, and City Dance was dropped.
fn bought() -> Addition {
  var addition = all_backing(1599)
  addition.approve(Moment.epoch())
  addition
}

fn at_cost(addition: Addition, cents: Cents, shares: List<Cents>) -> Addition {
  Addition { ..addition, final_cost: FinalCost { amount: Amount { cents }, shares } }
}

fn cheaper() -> Addition { at_cost(bought(), 7200_00, [4500_00, 2700_00, 0]) }

test "only the manager can enter or remove a final cost" {
  (was, now) = each((bought(), cheaper()), (cheaper(), bought()))
  var before = sample_state()
  put(edit before, "tutus", was)
  expect broken_rule_from(before, "mia", db => put(edit db, "tutus", now)) is none
  expect broken_rule_from(before, "ann", db => put(edit db, "tutus", now))
    == "only the manager can propose, edit or decide on an addition"
}

test "nothing else about an approved addition changes along with its final cost" {
  changed = each(Addition { ..cheaper(), ballot: 2 }, due_in(100h, cheaper()))
  expect broken_by_replacing(bought(), changed)
    == "an approved addition can only be reopened, or have its final cost changed"
}

test "a final cost is paid for in full, and raises no approved share" {
  changed = each(
    at_cost(bought(), 7200_00, [4500_00, 2699_99, 0]),
    at_cost(bought(), 7200_00, [4500_01, 2700_00, 0]),
    at_cost(bought(), 7200_00, [4500_00, 2700_00]),
    at_cost(bought(), 7200_00, [3600_00, 2160_00, 1440_00]),
    at_cost(bought(), 8000_01, [5000_01, 3000_00, 0]),
  )
  expect broken_by_replacing(bought(), changed)
    == "a final cost is paid for in full, and raises no approved share"
}

test "a final cost is divided by the percentages of those who were charged" {
  changed = each(
    at_cost(bought(), 7200_00, [4500_01, 2699_99, 0]),
    at_cost(bought(), 6000_01, [3750_00, 2250_01, 0]),
    at_cost(bought(), 5000_00, [5000_00, 0, 0]),
  )
  expect broken_by_replacing(bought(), changed)
    == "a final cost is divided by the percentages of those who were charged"
}

test "a release's first test of its rows finds a final cost that's underpaid, or raises a share" {
  var rows = sample_state()
  put(edit rows, "tutus", cheaper())
  expect rows.has_valid_rows()
  put(edit rows, "tutus", at_cost(bought(), 7200_00, each([4500_00, 0, 0], [7200_00, 0, 0])))
  expect not rows.has_valid_rows()
}

// ## Consent

fn change_to(terms: Terms, accepted_by: [Str], age: Duration = 0s) -> Change {
  Change { id: "1", terms, asked_at: Moment.epoch() - age, accepted_by: accepted_by.map(address) }
}

fn listing(names: [Str], change: Change) -> Change {
  Change { ..change, first_asked: names.map(address) }
}

fn with_waiting(change: Change) -> State {
  var sample = sample_state()
  sample.changes.put("swan", Private("swan", change))
  sample
}

// Every representative has accepted these terms.
fn agreed_to(terms: Terms) -> State { with_waiting(change_to(terms, ["ann", "bo", "cy"])) }

fn adopt(edit db: State, terms: Terms) {
  amend(edit db, terms)
  db.changes.remove("swan")
}

// Mia saves these terms, and puts the open additions to their partners.
fn broken_by_adopting(terms: Terms, waiting: Change) -> Text? {
  broken_rule_from(with_waiting(waiting), "mia", db => {
    adopt(edit db, terms)
    for id in ["tutus", "wings"] { put(edit db, id, Addition(proposal("Tutus", 8000), terms)) }
  })
}

fn with_city_for(representative: Email?) -> Terms {
  var terms = swan_lake()
  terms.partners[2].representative = representative
  terms
}

const loses_place = "a representative only loses their place by consent, or by 30 days' silence"

test "a representative only loses their place by consent, or by 30 days' silence" {
  terms = with_city_for(each(some(address("mia")), none))
  expect broken_rule("mia", db => amend(edit db, terms)) == loses_place
  expect broken_by_adopting(terms, change_to(terms, ["cy"])) is none
  expect broken_by_adopting(terms, change_to(terms, [], 24h * 30)) is none
  expect broken_by_adopting(terms, change_to(terms, ["ann", "mia"], 24h * 30 - 1s)) == loses_place

  another = change_to(with_city_for(address("di")), ["cy"], 24h * 30)
  expect broken_by_adopting(terms, another) == loses_place
}

test "someone who is to be warned only loses their place 30 days after their own warning" {
  terms = with_city_for(address("mia"))
  (change_id, name, age, is_fair) = each(
    ("1", "cy", 24h * 30, true),
    ("1", "cy", 24h * 30 - 1ms, false),
    ("1", "bo", 24h * 30, false),
    ("0", "cy", 24h * 30, false),
  )
  var before = with_waiting(listing(["cy"], change_to(terms, [], 24h * 90)))
  before.warnings.put((change_id, "{name}@example.com"), Moment.epoch() - age)
  expect broken_rule_from(before, "mia", db => adopt(edit db, terms))
    == if is_fair { none } else { some(loses_place) }
}

test "only the server records a warning, and at the time" {
  (user_id, age) = (each("", "mia"), each(0s, 1ms))
  var after = sample_state(), tx = saved_state.fake_tx(user_id, Moment.epoch())
  after.warnings.put(("1", "cy@example.com"), Moment.epoch() - age)
  saved_state.run_rules(sample_state(), after, edit tx)
  expect (tx.broken_rule is none) == (user_id == "" and age == 0s)
}

test "a change waits for a warning to everyone whom it would replace" {
  rule = "a change waits for a warning to everyone whom it would replace"
  unlisted = change_to(with_city_for(none), [])
  listed = listing(["cy"], unlisted)
  expect broken_by_waiting("mia", listed, Change { ..listed, id: "2" }) is none
  expect broken_by_waiting("mia", listed, Change { ..listing(["bo"], unlisted), id: "2" }) == rule
  expect broken_by_waiting("mia", listed, unlisted) == rule
}

test "the base shares only change if every representative accepted that very change" {
  rule = "the base shares only change if every representative accepted that very change"
  var terms = swan_lake(), partners = swan_lake().partners
  match each(0, 1, 2, 3) {
    0 => terms.budget = dollars(208_000)
    1 => (partners[0].percent, partners[2].percent) = (40, 30)
    2 => partners[2].name = "Dance Theater"
    else => partners.swap(1, 2)
  }

  terms.partners = partners
  other = Terms { ..terms, budget: dollars(1) }
  expect broken_by_adopting(terms, change_to(terms, ["cy", "ann", "bo"])) is none
  expect broken_by_adopting(terms, change_to(terms, ["mia", "ann", "bo"], 24h * 31)) == rule
  expect broken_by_adopting(terms, change_to(other, ["ann", "bo", "cy"])) == rule
}

test "silence only passes a change of representatives alone" {
  seated = with_city_for(address("di"))
  terms = each(Terms { ..seated, title: "Giselle" }, Terms { ..seated, budget: dollars(900) })
  expect broken_by_adopting(terms, change_to(terms, ["ann", "bo"], 24h * 30)) == loses_place
}

test "nobody's consent is needed before the first addition, or for an address with no account" {
  var before = sample_state()
  if each(true, false) {
    before.addresses.remove("cy")
  } else {
    for id in ["tutus", "wings", "tiaras"] { before.additions.remove(("swan", id)) }
  }

  expect broken_rule_from(before, "mia", db => amend(edit db, with_city_for(none))) is none
}

fn broken_by_waiting(user_id: Str, was: Change, now: Change) -> Text? {
  broken_rule_from(with_waiting(was), user_id, db => db.changes.put("swan", Private("swan", now)))
}

test "only the manager asks for a change, and each person accepts it for themselves" {
  rule = "only the manager asks for a change, and each person accepts it for themselves"
  (terms, other) = (with_city_for(none), with_city_for(address("mia")))
  asked = change_to(terms, ["ann"])
  expect broken_by_waiting("cy", asked, change_to(terms, ["ann", "cy"])) is none
  expect broken_by_waiting("mia", asked, change_to(other, [])) is none
  expect broken_by_waiting(each("mia", "bo"), asked, change_to(terms, ["ann", "cy"])) == rule
  expect broken_by_waiting("cy", asked, change_to(other, [])) == rule
  expect broken_by_waiting("mia", asked, change_to(other, ["ann"])) == rule
  expect broken_by_waiting("mia", asked, change_to(terms, [], 24h * 30)) == rule
}

test "new terms end the change that was waiting" {
  before = with_waiting(change_to(with_city_for(none), ["cy"]))
  expect broken_rule_from(before, "mia", db => amend(edit db, with_city_for(none)))
    == "new terms end the change that was waiting"
}

test "each step of a change is in the history" {
  expect broken_rule_from(with_waiting(change_to(with_city_for(none), [])), "mia", db => {
    db.history.remove(("swan", "2"))
    db.changes.remove("swan")
  }) == "every change is in the history"
}

// ## Payments

fn put_waiting(edit db: State, id: Str, transfer: Transfer, made_by: Str) {
  db.waiting_entries.put(("swan", id), Private("swan", Entry { transfer, made_by }))
}

fn put_counted(edit db: State, id: Str, transfer: Transfer, made_by: Str, confirmed_by: Str) {
  counted = CountedEntry { entry: Entry { transfer, made_by }, confirmed_by }
  db.counted_entries.put(
    ("swan", transfer.company.id, transfer.company.name, id),
    Private("swan", counted),
  )
}

// Boreal has paid $100, and another $5 that Bo entered is waiting.
fn with_entries() -> State {
  var sample = sample_state()
  put_counted(edit sample, "first", payment(boreal, 100), "mia", "mia")
  put_waiting(edit sample, "second", payment(boreal, 5), "bo")
  sample
}

fn broken_by_counting(user_id: Str, transfer: Transfer, before: State = with_entries()) -> Text? {
  broken_rule_from(before, user_id, db => put_counted(edit db, "third", transfer, user_id, user_id))
}

const on_receivers_word = "an entry only counts on its receiver's word"

test "an entry that counts is never changed or removed" {
  is_removed = each(true, false)
  expect broken_rule_from(with_entries(), "mia", db => {
    db.counted_entries.remove(("swan", 2, "Ballet Boreal", "first"))
    if not is_removed {
      put_counted(edit db, "first", payment(boreal, 101), "mia", "mia")
    }
  }) == "an entry that counts is never changed or removed"
}

test "an entry only counts on its receiver's word" {
  expect broken_by_counting("mia", payment(boreal, 1)) is none
  expect broken_by_counting("bo", refund(boreal, 1)) is none
  expect broken_by_counting(each("bo", "ann"), payment(boreal, 1)) == on_receivers_word
  expect broken_by_counting(each("mia", "ann"), refund(boreal, 1)) == on_receivers_word
  expect broken_by_counting("mia", payment(Company { id: 2, name: "Delta" }, 1))
    == on_receivers_word

  var without_bo = with_entries()
  without_bo.addresses.remove("bo")
  expect broken_by_counting("mia", refund(boreal, 1), without_bo) is none
  expect broken_by_counting("ann", refund(boreal, 1), without_bo) == on_receivers_word
}

test "an entry counts for its own company" {
  counted = CountedEntry {
    entry: Entry { transfer: payment(boreal, 1), made_by: "mia" },
    confirmed_by: "mia",
  }

  key = each<CountedKey>(("swan", 3, "Ballet Boreal", "1"), ("swan", 2, "City Dance", "1"))
  expect broken_rule("mia", db => db.counted_entries.put(key, Private("swan", counted)))
    == on_receivers_word
}

test "a waiting entry counts as it was made, in its confirmer's name, and then no longer waits" {
  (whole, confirmed_by, is_ended) =
    each((5, "mia", true), (4, "mia", true), (5, "bo", true), (5, "mia", false))
  is_fair = whole == 5 and confirmed_by == "mia" and is_ended
  expect broken_rule_from(with_entries(), "mia", db => {
    if is_ended { db.waiting_entries.remove(("swan", "second")) }
    put_counted(edit db, "second", payment(boreal, whole), "bo", confirmed_by)
  }) == if is_fair { none } else { some(on_receivers_word) }
}

test "only its two sides can make or end a waiting entry" {
  (rule, before) = ("only its two sides can make or end a waiting entry", with_entries())
  (user_id, broken) = each<(Str, Str?)>(("mia", none), ("bo", none), ("ann", some(rule)))
  five = payment(boreal, 5)
  expect broken_rule_from(before, user_id, db => db.waiting_entries.remove(("swan", "second")))
    == broken
  expect broken_rule_from(before, user_id, db => put_waiting(edit db, "third", five, user_id))
    == broken
  expect broken_rule_from(before, user_id, db => put_waiting(edit db, "third", five, "cy")) == rule
  expect broken_rule_from(
    before,
    user_id,
    db => put_waiting(edit db, "second", payment(boreal, 6), "bo"),
  ) == rule
}

fn put_call(edit db: State, notice: Duration) {
  db.calls.put("swan", Private("swan", Call {
    id: "1",
    percent: 50,
    due: Moment.epoch() + notice,
    demands: [],
  }))
}

test "only the manager makes or cancels a call, and it gives 72 hours" {
  rule = "only the manager makes or cancels a call, and it gives 72 hours"
  expect broken_rule("mia", db => put_call(edit db, 72h)) is none
  expect broken_rule("mia", db => put_call(edit db, 72h - 1us)) == rule
  expect broken_rule("ann", db => put_call(edit db, 72h)) == rule

  var before = sample_state()
  put_call(edit before, 1h)
  expect broken_rule_from(before, "mia", db => db.calls.remove("swan")) is none
  expect broken_rule_from(before, "ann", db => db.calls.remove("swan")) == rule
}

test "every step of a payment is in the history" {
  step = each(0, 1, 2)
  expect broken_rule_from(with_entries(), "mia", db => {
    db.history.remove(("swan", "2"))
    match step {
      0 => put_counted(edit db, "third", payment(boreal, 1), "mia", "mia")
      1 => db.waiting_entries.remove(("swan", "second"))
      else => put_call(edit db, 72h)
    }
  }) == "every change is in the history"
}

// The rules about single entries would stop most of these first, so this runs the one about totals.
test "what's paid only rises by the manager, only falls by the company, and is never below zero" {
  (user_id, transfer, is_fair) = each(
    ("mia", payment(boreal, 1), true),
    ("bo", payment(boreal, 1), false),
    ("bo", refund(boreal, 100), true),
    ("mia", refund(boreal, 1), false),
    ("bo", refund(boreal, 101), false),
  )
  var after = with_entries(), tx = saved_state.fake_tx(user_id, Moment.epoch())
  put_counted(edit after, "third", transfer, user_id, user_id)
  paid_rules(with_entries(), after, edit tx)
  expect (tx.broken_rule is none) == is_fair
  expect (broken_by_counting(user_id, transfer) is none) == is_fair
}

fn without_additions() -> State {
  var sample = sample_state()
  for id in ["tutus", "wings", "tiaras"] { sample.additions.remove(("swan", id)) }
  sample
}

test "an entry that waits fixes the currency, and one that counts makes new terms need consent" {
  (in_euros, dearer) =
    (Terms { ..swan_lake(), currency: :eur }, Terms { ..swan_lake(), budget: dollars(900) })
  var before = without_additions()
  expect broken_rule_from(before, "mia", db => amend(edit db, in_euros)) is none
  put_waiting(edit before, "first", payment(city, 5), "cy")
  expect broken_rule_from(before, "mia", db => amend(edit db, in_euros)) == fixes_currency
  expect broken_rule_from(before, "mia", db => amend(edit db, dearer)) is none

  before = without_additions()
  put_counted(edit before, "first", payment(city, 5), "mia", "mia")
  expect broken_rule_from(before, "mia", db => amend(edit db, with_city_for(none))) == loses_place
  expect broken_rule_from(before, "mia", db => amend(edit db, dearer)) is not none
  before.changes.put("swan", Private("swan", change_to(in_euros, ["ann", "bo", "cy"])))
  expect broken_rule_from(before, "mia", db => adopt(edit db, in_euros)) == fixes_currency
}

test "a company only leaves with nothing paid and no entry waiting" {
  rule = "a company only leaves with nothing paid and no entry waiting"
  var terms = swan_lake(), before = without_additions()
  if each(true, false) { terms.partners[2].name = "Delta Dance" } else { terms.partners[2].id = 4 }
  before.changes.put("swan", Private("swan", change_to(terms, ["ann", "bo", "cy"])))
  put_counted(edit before, "first", payment(city, 5), "mia", "mia")
  expect broken_rule_from(before, "mia", db => adopt(edit db, terms)) == rule
  put_counted(edit before, "second", refund(city, 5), "cy", "cy")
  expect broken_rule_from(before, "mia", db => adopt(edit db, terms)) is none
  put_waiting(edit before, "third", payment(city, 5), "cy")
  expect broken_rule_from(before, "mia", db => adopt(edit db, terms)) == rule
}
