// The production that most tests start from.
import calls { Edit, ExportCall, Seen }
import email { Email }
import time
import server/scenarios { TestClient, wait }
import ../share/money { Amount }
import ./account { joined, signed_in }
import ./addition { Choice, Proposal, Reply }
import ./additions
import ./amendments
import ./answers { Question }
import ./balances
import ./commitments
import ./consents { ShownChange }
import ./decisions
import ./entry { Kind, Transfer }
import ./history
import ./ledger
import ./payment_calls
import ./payments
import ./productions
import ./shown { Outcome, ShownAddition }
import ./terms { Company, CompanyName, Hundredths, Partner, Percent, Terms, Title }
import ./turn { Turn }
import ./turns

pub fn dollars(whole: Int) -> Amount { Amount { cents: whole * 100 } }

pub fn address(name: Str) -> Email {
  Email.read("{name}@example.com") else panic("that's an address")
}

pub fn partner(id: Int, name: CompanyName, percent: Percent, representative: Str) -> Partner {
  Partner { id, name, percent, representative: address(representative) }
}

pub fn swan_lake() -> Terms {
  Terms {
    title: "Swan Lake",
    currency: :usd,
    budget: dollars(200_000),
    partners: [
      partner(1, "Aurora Ballet", 50, "ann"),
      partner(2, "Ballet Boreal", 30, "bo"),
      partner(3, "City Dance", 20, "cy"),
    ],
  }
}

pub const aurora = Company { id: 1, name: "Aurora Ballet" }
pub const boreal = Company { id: 2, name: "Ballet Boreal" }
pub const city = Company { id: 3, name: "City Dance" }

// A scene starts on March 1, so this leaves a week to answer.
pub fn proposal(title: Title, price: Int) -> Proposal {
  deadline = time.parse("2027-03-08T17:00:00Z") else panic("that's a time")
  Proposal { title, details: "", price: dollars(price), deadline }
}

pub fn march(day: Int, clock: Str = "12:00:00") -> Moment {
  time.parse("2027-03-{day.zero_pad(2)}T{clock}Z") else panic("that's a time")
}

pub fn turn_of(partner_id: Int, first: Str, last: Str) -> Turn {
  (some(first_day), some(last_day)) =
    (time.Date.read(first), time.Date.read(last)) else panic("those are dates")
  Turn { partner_id, venue: "", first_day, last_day }
}

// Mia manages Swan Lake, and the others represent the companies that share their initials.
pub data Cast { id: Text, mia: TestClient, ann: TestClient, bo: TestClient, cy: TestClient }

pub fn start_swan_lake() -> Cast {
  mia = joined("mia")
  id = mia.send(Server.productions.start(swan_lake()))
  Cast { id, mia, ann: joined("ann"), bo: joined("bo"), cy: joined("cy") }
}

// Someone else starts a Swan Lake with the same partners, and takes Mia's place in the cast.
pub fn Cast.copied_by(self, impostor: TestClient) -> Cast {
  Cast { ..self, mia: impostor, id: impostor.send(Server.productions.start(swan_lake())) }
}

// Returns the addition's id.
pub fn Cast.propose(self, title: Title, price: Int) -> Text {
  @mia.send(Server.additions.propose(@id, proposal(title, price)))
}

pub fn Cast.addition(self, id: Str) -> ShownAddition { @mia.send(Server.additions.one(@id, id)) }

// The oldest comes first.
pub fn Cast.addition_ids(self) -> List<Text> {
  @mia.send(Server.additions.list(@id)).map(it => it.id)
}

pub fn question(who: TestClient, production_id: Str, id: Str) -> Question {
  (who.send(Server.answers.ballot(production_id, id)) else panic("they have no company")).question
}

pub fn answering(seen: Question, choice: Choice, comment: Str = "") -> ExportCall<()> {
  Server.answers.give(Seen.of(seen), Reply { choice, comment })
}

pub fn Cast.back(self, who: TestClient, id: Str, limit: Int) {
  who.send(answering(question(who, @id, id), :back(dollars(limit))))
}

pub fn Cast.decline(self, who: TestClient, id: Str) {
  who.send(answering(question(who, @id, id), :decline))
}

pub fn Cast.outcomes(self, id: Str) -> List<Outcome> {
  @addition(id).standings.map(it => it.outcome)
}

pub fn Cast.revising(self, id: Str, revised: Proposal) -> ExportCall<Proposal> {
  Server.additions.revise(@id, id, Edit.of(@addition(id).proposal, revised))
}

pub fn Cast.revise(self, id: Str, revised: Proposal) { _ = @mia.send(@revising(id, revised)) }

pub fn Cast.terms(self) -> Terms { @mia.send(Server.productions.one(@id)).terms }

pub fn Cast.totals(self) -> List<Int> {
  @mia.send(Server.commitments.list(@id)).map(commitment => commitment.total)
}

// Each company's name, and its total commitment.
pub fn Cast.owed(self) -> List<(Text, Int)> {
  @mia.send(Server.commitments.list(@id)).map(it => (it.company, it.total))
}

pub fn Cast.base_share_of(self, company: Str) -> Int? {
  Int(try @mia.send(Server.commitments.list(@id)).first_where(it => it.company == company)?.base)
}

// Saves these terms, which may then have to wait.
pub fn Cast.ask(self, terms: Terms) {
  _ = @mia.send(Server.amendments.save(@id, Edit.of(@terms(), terms)))
}

pub fn Cast.waiting(self) -> ShownChange? { @mia.send(Server.consents.waiting(@id)) }

pub fn Cast.seen_change(self) -> Seen<Text> {
  Seen.of((@waiting() else panic("no change is waiting")).id)
}

pub fn Cast.accept(self, who: TestClient) { who.send(Server.consents.accept(@id, @seen_change())) }
pub fn Cast.refuse(self, who: TestClient) { who.send(Server.consents.refuse(@id, @seen_change())) }
pub fn Cast.cancel(self) { @mia.send(Server.amendments.cancel(@id, @seen_change())) }

pub fn Cast.put_into_effect(self) {
  @mia.send(Server.amendments.put_into_effect(@id, @seen_change()))
}

// Changes the terms, with the acceptance of everyone who is asked.
pub fn Cast.amend(self, terms: Terms) {
  @ask(terms)
  if @waiting() is none { return }
  @accept_all()
  @put_into_effect()
}

pub fn Cast.accept_all(self) {
  change = @waiting() else panic("no change is waiting")
  for partner in change.was.partners {
    if partner.representative is some(email)
        and change.consents.any(it => it.partner_id == partner.id) {
      @client(email.local_part).send(Server.consents.accept(@id, Seen.of(change.id)))
    }
  }
}

fn Cast.client(self, name: Str) -> TestClient {
  match name {
    "mia" => @mia
    "ann" => @ann
    "bo" => @bo
    "cy" => @cy
    else => signed_in(name)
  }
}

// A long wait outlasts a session.
pub fn Cast.signed_in_again(self) -> Cast {
  Cast {
    id: @id,
    mia: signed_in("mia"),
    ann: signed_in("ann"),
    bo: signed_in("bo"),
    cy: signed_in("cy"),
  }
}

pub fn with_percentages(percents: [Percent]) -> Terms {
  terms = swan_lake()
  partners = List.filled_by(3, i => Partner { ..terms.partners[i], percent: percents[i] })
  Terms { ..terms, partners }
}

pub fn with_representative(terms: Terms, company: Company, name: Str) -> Terms {
  position = terms.partners.find_where(it => it.company() == company) else panic("it's a partner")
  var changed = copy terms
  changed.partners[position].representative = address(name)
  changed
}

// City Dance is typed over the form's first row, and Aurora Ballet over its third.
pub fn with_ends_swapped(first: Percent, third: Percent) -> Terms {
  partners = [
    partner(1, "City Dance", first, "cy"),
    partner(2, "Ballet Boreal", 30, "bo"),
    partner(3, "Aurora Ballet", third, "ann"),
  ]
  Terms { ..swan_lake(), partners }
}

// Delta Dance is typed over City Dance's row. With another id, it has a new row in its place.
pub fn with_delta_for_city(id: Int = city.id, representative: Str = "di") -> Terms {
  var terms = swan_lake()
  terms.partners[2] = partner(id, "Delta Dance", 20, representative)
  terms
}

pub table Troupe | title: CompanyName | representative: Str {
  aurora         | "Aurora Ballet"    | "ann"
  boreal         | "Ballet Boreal"    | "bo"
  city           | "City Dance"       | "cy"
  delta          | "Delta Dance"      | "di"
}

pub type RowId = Int where 1 <= it <= 4
pub type SmallPercent = Percent where it <= 33.33

// The form for the terms, with any company typed into any row, whether that's new or was another's.
pub data Retyping { rows: [(RowId, Troupe, SmallPercent); 6], budget: Amount }

// A row that repeats an id or a name is left out, and the first takes what the others leave.
pub fn Retyping.terms(self) -> Terms {
  var partners = List<Partner>()
  for (id, troupe, percent) in @rows {
    if partners.any(it => it.id == id or it.name == troupe.title) { continue }
    partners.push(partner(id, troupe.title, percent, troupe.representative))
  }

  if partners.size == 1 { partners.push(partner(5, "Etoile", 10, "eve")) }
  partners[0].percent = Hundredths.units(100_00 - partners[1..].sum(it => it.percent.units))
  Terms { ..swan_lake(), budget: @budget, partners }
}

// Names the companies' representatives, in order.
pub fn Cast.appoint(self, names: [Str]) {
  terms = @terms()
  partners = List.filled_by(names.size, i => Partner {
    ..terms.partners[i],
    representative: address(names[i]),
  })

  @amend(Terms { ..terms, partners })
}

pub fn Cast.add_turn(self, turn: Turn) { @mia.send(Server.turns.add(@id, turn)) }

// Aurora would pay $5,000 of these and Boreal $3,000, and City Dance has declined.
pub fn Cast.answered_tutus(self) -> Text {
  tutus = @propose("Tutus", 8000)
  @back(@ann, tutus, 8000)
  @back(@bo, tutus, 3000)
  @decline(@cy, tutus)
  tutus
}

pub fn Cast.approve(self, id: Str) {
  @mia.send(Server.decisions.approve(@id, Seen.of(@addition(id))))
}

pub fn Cast.withdraw(self, id: Str) {
  @mia.send(Server.decisions.withdraw(@id, Seen.of(@addition(id))))
}

pub fn Cast.reopen(self, id: Str) {
  @mia.send(Server.decisions.reopen(@id, Seen.of(@addition(id))))
}

pub fn Cast.costing(self, id: Str, amount: Amount) -> ExportCall<()> {
  Server.decisions.set_final_cost(@id, Seen.of(@addition(id)), amount)
}

pub fn Cast.set_cost(self, id: Str, amount: Amount) { @mia.send(@costing(id, amount)) }

// Proposes the tutus, which puts the production under way, and waits for the mail about them to go.
// Returns their id.
pub fn Cast.get_under_way(self) -> Text {
  tutus = @propose("Tutus", 8000)
  wait(30s)
  tutus
}

// Nobody has answered yet. This also gives the id of the tutus.
pub fn start_with_proposed_tutus() -> (Cast, Text) {
  cast = start_swan_lake()
  tutus = cast.get_under_way()
  (cast, tutus)
}

// The commitments are $105,000, $63,000 and $40,000. This also gives the id of the tutus.
pub fn start_with_approved_tutus() -> (Cast, Text) {
  cast = start_swan_lake()
  tutus = cast.answered_tutus()
  cast.approve(tutus)
  (cast, tutus)
}

// The tutus and the snow are approved, the backdrop is waiting for Ann, and the horse is withdrawn.
pub fn start_busy_swan_lake() -> Cast {
  cast = start_swan_lake()
  cast.approve(cast.answered_tutus())

  snow = cast.propose("Snow", 1200)
  cast.decline(cast.ann, snow)
  cast.back(cast.bo, snow, 700)
  cast.back(cast.cy, snow, 1200)
  cast.approve(snow)

  backdrop = cast.propose("Backdrop", 3000)
  cast.back(cast.bo, backdrop, 2000)
  cast.back(cast.cy, backdrop, 2000)

  horse = cast.propose("Horse", 400)
  cast.back(cast.ann, horse, 400)
  cast.withdraw(horse)
  cast
}

// ## Payments

pub fn day_in_march(day: Int) -> time.Date { time.date(march(day)) }

pub fn transfer_of(kind: Kind, company: Company, amount: Amount) -> Transfer {
  Transfer { company, kind, amount, currency: :usd, date: day_in_march(1), note: "" }
}

pub fn payment(company: Company, whole: Int) -> Transfer {
  transfer_of(:payment, company, dollars(whole))
}

pub fn refund(company: Company, whole: Int) -> Transfer {
  transfer_of(:refund, company, dollars(whole))
}

// Returns the entry's id.
pub fn Cast.enter(self, who: TestClient, transfer: Transfer) -> Text {
  who.send(Server.payments.enter(@id, transfer))
}

// Mia enters it, so it counts at once.
pub fn Cast.pay(self, company: Company, whole: Int) { _ = @enter(@mia, payment(company, whole)) }

pub fn Cast.confirm(self, who: TestClient, id: Str) { who.send(Server.payments.confirm(@id, id)) }

pub fn Cast.cancel_entry(self, who: TestClient, id: Str) {
  who.send(Server.payments.cancel(@id, id))
}

pub fn Cast.waiting_ids(self) -> List<Text> {
  @mia.send(Server.payments.waiting(@id)).map(it => it.id)
}

pub fn Cast.paid(self) -> List<Int> { @mia.send(Server.balances.list(@id)).map(it => it.paid) }

pub fn Cast.balances(self) -> List<Int> {
  @mia.send(Server.balances.list(@id)).map(it => it.balance)
}

// It's due at noon on March 8.
pub fn Cast.call_for(self, percent: Percent) {
  @mia.send(Server.payment_calls.make(@id, percent, march(8)))
}

pub fn Cast.seen_call(self) -> Seen<Text> {
  Seen.of((@mia.send(Server.payment_calls.current(@id)) else panic("there's no call")).id)
}

pub fn Cast.left_to_pay(self) -> List<Int> {
  @mia.send(Server.balances.list(@id)).map(it => it.left_to_pay)
}

// The first page of the entries that count, in words.
pub fn Cast.counted(self) -> List<Text> {
  @mia.send(Server.payments.counted(@id, none)).rows.map(it => {
    "{it.company} {it.kind.name} {Amount { cents: it.cents }} by {it.made_by}, {it.confirmed_by}"
  })
}

// Calls each query that takes a production's id.
pub fn read_everything(who: TestClient, id: Text, addition_id: Text) -> List<scenarios.Reply> {
  [
    who.post_call(Server.productions.one(id)),
    who.post_call(Server.consents.waiting(id)),
    who.post_call(Server.additions.list(id)),
    who.post_call(Server.additions.one(id, addition_id)),
    who.post_call(Server.answers.ballot(id, addition_id)),
    who.post_call(Server.decisions.obstacle(id, addition_id)),
    who.post_call(Server.commitments.list(id)),
    who.post_call(Server.ledger.read(id)),
    who.post_call(Server.history.page(id, none)),
    who.post_call(Server.history.of_addition(id, addition_id, none)),
    who.post_call(Server.turns.list(id)),
    who.post_call(Server.balances.list(id)),
    who.post_call(Server.payment_calls.current(id)),
    who.post_call(Server.payments.waiting(id)),
    who.post_call(Server.payments.counted(id, none)),
  ]
}
