// An addition to a production, with each company's answer to it.
import calls
import ../share/deadlines { a_week_after, is_fair_notice }
import ../share/money { Amount, Cents }
import ./division
import ./division { Division, Offer, Weight }
import ./fair_additions
import ./fair_totals
import ./terms { CompanyName, Partner, Percent, Terms, Title }

pub type Details = Text where it.char_count() <= 2000, "Keep the details to 2,000 characters."
pub type Comment = Text where it.char_count() <= 300, "Keep the comment to 300 characters."

// The part of an addition that the manager writes.
pub data Proposal { title: Title, details: Details, price: Amount, deadline: Moment }

// Whether an answer to one of these would also do for the other.
pub fn Proposal.asks_the_same_as(self, other: Proposal) -> Bool {
  @price == other.price and @title == other.title and @details == other.details
}

// A company that backs an addition states its limit.
pub type Choice = back(Amount) | decline

pub data Reply { choice: Choice, comment: Comment }
pub data Answer { reply: Reply, user_id: Text, at: Moment }

// A company's place in an addition. It keeps the name and the percentage that the company had when
// it was asked, so that a later change to the terms can't alter what was decided.
pub data Stake { partner_id: Int, company: CompanyName, percent: Percent, answer: Answer? }

// An approved addition keeps its division, so that not even a new release can change who pays what.
pub type Status = open | approved(Division) | withdrawn

// What an approved addition really cost. It keeps its shares too, in the order of the stakes.
pub data FinalCost { amount: Amount, shares: List<Cents> }

// `ballot` goes up each time that the companies are asked afresh, and `cost_changes` each time that
// the manager enters or removes a final cost.
pub data Addition {
  proposal: Proposal,
  stakes: List<Stake>,
  status: Status,
  ballot: Int,
  final_cost: FinalCost? = none,
  cost_changes: Int = 0,
} where final_cost is none or status is :approved(_)

pub fn Addition.new(proposal: Proposal, terms: Terms) -> Addition {
  Addition { proposal, stakes: blank_stakes(terms), status: :open, ballot: 1 }
}

// Clears every answer and any final cost, and puts the addition to the partners as they are now.
pub fn Addition.ask_again(edit self, terms: Terms) {
  @stakes = blank_stakes(terms)
  @final_cost = none
  @status = :open
  @ballot += 1
}

pub fn Addition.is_unanswered(self) -> Bool {
  @status is :open and @stakes.all(stake => stake.answer is none)
}

// Whether the companies were asked with these names and percentages.
pub fn Addition.was_put_to(self, terms: Terms) -> Bool {
  claim if @status is :open { result == fair_additions.fits_partners(self, terms.partners) }

  @stakes.map(stake => Stake { ..stake, answer: none }) == blank_stakes(terms)
}

// Gives the companies another week if the deadline is too near, or has passed.
pub fn Addition.allow_time_to_answer(edit self, now: Moment) {
  if not is_fair_notice(@proposal.deadline, now) { @proposal.deadline = a_week_after(now) }
}

fn blank_stakes(terms: Terms) -> List<Stake> {
  terms.partners.map(partner => Stake {
    partner_id: partner.id,
    company: partner.name,
    percent: partner.percent,
    answer: none,
  })
}

pub fn Stake.belongs_to(self, partner: Partner) -> Bool {
  partner.is_company(@partner_id, @company)
}

// The most that the company would pay, or none if it has declined or hasn't answered.
pub fn Stake.limit(self) -> Cents? {
  if @answer?.reply.choice is some(:back(limit)) { limit.cents } else { none }
}

pub fn Stake.has_declined(self) -> Bool { @answer?.reply.choice is some(:decline) }

pub fn Addition.check_open(self) {
  match @status {
    :open => {}
    :approved(_) => fail calls.invalid("This addition has already been approved.")
    :withdrawn => fail calls.invalid("This addition has been withdrawn.")
  }
}

// How the price is divided. Until it's approved, that's only a forecast from the answers so far.
pub fn Addition.division(self) -> Division {
  claim if @status is :approved(agreed) {
    identical(result, agreed)
  } else {
    identical(result, division.divide(@proposal.price.cents, fair_additions.offers_in(@stakes)))
  }

  if @status is :approved(agreed) { return agreed }
  offers = @stakes.map(stake => Offer { weight: stake.percent.units, limit: stake.limit() })
  prove identical(offers, fair_additions.offers_in(@stakes))
  division.divide(@proposal.price.cents, offers)
}

// A company that joined after this was decided has no stake in it, and pays nothing.
pub fn Addition.share_of(self, partner_id: Int) -> Int {
  claim if @status is :approved(_) { result == fair_totals.charge(self, partner_id) }

  shares = @final_cost?.shares else @division().shares
  var share = 0
  for i, stake in @stakes {
    invariant if @status is :approved(_) {
      share == range_list(0, i).sum(k => fair_totals.charge_at(self, k, partner_id))
    }

    if stake.partner_id == partner_id { share += shares[i] }
  }

  share
}

// Why this can't be approved yet, or none if it can.
pub fn Addition.obstacle(self, now: Moment) -> Str? {
  if now < @proposal.deadline and @stakes.any(stake => stake.answer is none) {
    return "It can't be approved until every company has answered, or the deadline has passed."
  }

  if not @division().is_funded() {
    return "It can't be approved while no backer can pay for it."
  }

  none
}

pub fn Addition.approve(edit self, now: Moment) {
  claim if succeeds {
    fair_additions.is_divided(self) and fair_additions.has_fair_cost(self)
  }

  claim if succeeds {
    fair_additions.only_backers_pay(self) and fair_totals.is_paid_by_backers(self)
  }

  claim every terms: Terms {
    if fair_additions.fits_partners(old self, terms.partners) {
      fair_additions.fits_partners(self, terms.partners)
    }
  }

  @check_open()
  if @obstacle(now) is some(reason) { fail calls.invalid(reason) }
  @status = :approved(@division())
}

// ## Final costs

pub fn Addition.cost(self) -> Amount { @final_cost?.amount else @proposal.price }

// Gives an approved addition this final cost, or none if it's the price.
pub fn Addition.set_cost(edit self, amount: Amount) {
  claim if succeeds {
    @cost() == amount and (@final_cost is none) == (amount == @proposal.price)
  }

  claim if succeeds { fair_additions.has_fair_cost(self) }

  :approved(agreed) =
    @status else fail calls.invalid("Only an approved addition can have a final cost.")
  @final_cost = if amount == @proposal.price {
    none
  } else {
    FinalCost(amount, weights_of_charged(@stakes, agreed.shares), agreed.shares)
  }

  @cost_changes += 1
}

fn weights_of_charged(stakes: [Stake], approved: [Cents]) -> List<Weight> {
  claim identical(result, fair_additions.payers_weights(stakes, approved))

  if approved.size != stakes.size { panic("every stake has a share") }
  List.filled_by(stakes.size, i => if approved[i] > 0 { stakes[i].percent.units } else { 0 })
}

// No share may rise, even within its limit. If the limits decided what's refused, the manager could
// find one by trying amounts.
fn FinalCost.new(amount: Amount, weights: [Weight], approved: [Cents]) -> FinalCost {
  if amount.cents > approved.sum() {
    fail calls.invalid(
      "A final cost can't be above the price, since that could pass a company's private limit. To ask for more, reopen the addition and change its price.",
      field: "amount",
    )
  }

  shares = division.split(amount.cents, weights)
  if any i in 0..shares.size { shares[i] > approved[i] } {
    fail calls.invalid(
      "At that amount, a company would get an odd cent on top of its approved share, which could pass its private limit. Enter a slightly different amount.",
      field: "amount",
    )
  }

  FinalCost { amount, shares }
}
