import decimal

fn backs(percent: Int, limit: Cents) -> Offer { Offer { weight: percent * 100, limit } }
fn declines(percent: Int) -> Offer { Offer { weight: percent * 100, limit: none } }

test "the backers divide the price by their percentages, and a company that declined pays nothing" {
  division = divide(7000, [backs(50, 9000), declines(30), backs(20, 9000)])
  expect division.shares == [5000, 0, 2000]
  expect division.rounds == [[:fits(5000), :out, :fits(2000)]]
}

test "a share may reach a limit, but not pass it" {
  expect divide(1000, [backs(60, 1000), backs(40, 400)]).shares == [600, 400]
  expect divide(1000, [backs(60, 1000), backs(40, 399)]).shares == [1000, 0]
}

test "dropping one backer can push the next one over its limit" {
  division = divide(8000, [backs(50, 8000), backs(30, 2500), backs(20, 1000)])
  expect division.rounds == [
    [:fits(4000), :fits(2400), :over(1600)],
    [:fits(5000), :over(3000), :out],
    [:fits(8000), :out, :out],
  ]
  expect division.shares == [8000, 0, 0] and division.is_funded()
}

test "nobody pays if nobody remains, even when the limits add up to the price" {
  division = divide(1000, [backs(50, 900), backs(50, 400)])
  expect division.shares == [0, 0] and not division.is_funded()
  expect divide(1000, [declines(50), declines(50)]) == Division { shares: [0, 0], rounds: [] }
  expect not divide(1000, []).is_funded()
}

test "the odd cent goes to the earlier company, and counts against its limit" {
  expect divide(100, [backs(25, 34), backs(25, 33), backs(25, 33)]).shares == [34, 33, 33]
  expect divide(100, [backs(25, 33), backs(25, 50), backs(25, 50)]).shares == [0, 50, 50]
}

test "an odd cent goes to the share that lost most by rounding, wherever it's listed" {
  expect split(100, [5000, 3000, 1000]) == [56, 33, 11]
  expect split(100, [1000, 3000, 5000]) == [11, 33, 56]
  expect split(2, [0, 3333, 3333, 3334]) == [0, 1, 0, 1]
  expect split(1_000_000_000_000, [1, 9998]) == [100_010_001, 999_899_989_999]
}

test "a split agrees with std's" (amount: Cents, weights: List<Weight>) {
  if weights.sum() == 0 { return }
  expect decimal.split_by_weights(amount, weights.map(weight => Int(weight)))
    == split(amount, weights).map(share => Int(share))
}

// NOTES.md asks the owner about this. If the third company went first, the odd cent would move off
// the first one, which could then stay.
test "a backer that's only over its limit by an odd cent is dropped along with the others" {
  (first, large) = (backs(1, 25), backs(49, 2539))
  expect divide(2539, [first, large, backs(1, 1), large]).rounds
    == [[:over(26), :fits(1244), :over(25), :fits(1244)], [:out, :fits(1270), :out, :fits(1269)]]
  expect divide(2539, [first, large, declines(1), large]).shares == [25, 1257, 0, 1257]
}

// ## Slow models

fn range_of(size: Size) -> List<Int> { List.filled_by(size, i => i) }

// Rounds each backer's share down, and queues them for the odd cents.
fn split_slowly(price: Int, offers: [Offer], backers: [Int]) -> List<Int> {
  var shares: List<Int> = List.filled(offers.size, 0)
  if backers.is_empty() { return shares }
  whole = backers.sum(i => offers[i].weight)
  for i in backers { shares[i] = price * offers[i].weight / whole }
  queue = backers.sorted_by(i => (-(price * offers[i].weight % whole), i))
  for i in queue[..price - shares.sum()] { shares[i] += 1 }
  shares
}

// The brief drops one backer at a time, here always the last that's over. NOTES.md drops together
// all that are over.
type Dropping = one_at_a_time | together

fn divide_slowly(price: Int, offers: [Offer], dropping: Dropping) -> List<Int> {
  var backers = range_of(offers.size).filter(i => offers[i].limit is not none)
  loop {
    shares = split_slowly(price, offers, backers)
    over = backers.filter(i => shares[i] > (offers[i].limit else 0))
    last = over.last() else return shares
    backers = backers.filter(i => if dropping is :together { not over.has(i) } else { i != last })
  }
}

type SmallWeight = Int where 1 <= it <= 4
type Tenths = Int where 0 <= it <= 10
data SmallOffer { weight: SmallWeight, tenths_of_price: Tenths? }
type SmallOffers = List<SmallOffer> where it.size <= 6

// Any sum of up to six small weights divides this, so no share is rounded.
const even_price = 5_354_228_880

test "if no share is rounded, it agrees with dropping one backer at a time" (drawn: SmallOffers) {
  offers = drawn.map(offer => Offer {
    weight: offer.weight,
    limit: offer.tenths_of_price.map(tenths => even_price / 10 * tenths),
  })

  expect divide(even_price, offers).shares == divide_slowly(even_price, offers, :one_at_a_time)
}

type Companies = Int where 2 <= it <= 12
type Nudge = Int where -1 <= it <= 1
type RealWeight = Int where 1 <= it <= 10_000

// Rounding only decides who's dropped if a limit is within a cent of a share. So `near` is the
// company's share if it split the price with the first few, give or take a cent.
type DrawnLimit = declines | any_price | near(sharers: Companies, nudge: Nudge)
data DrawnOffer { weight: RealWeight, limit: DrawnLimit }

test "it agrees with the model for any price, and from 2 to 12 companies" (
  price: Cents,
  companies: Companies,
  twelve: [DrawnOffer; 12],
) {
  drawn = twelve[..companies]
  offers = List.filled_by(companies, i => Offer {
    weight: drawn[i].weight,
    limit: match drawn[i].limit {
      :declines => none
      :any_price => price
      :near(sharers, nudge) => {
        backers = range_of(companies)
          .filter(j => j == i or (j < sharers and drawn[j].limit is not :declines))
        share = price * drawn[i].weight / backers.sum(j => drawn[j].weight)
        (share + nudge).clamp(0, price)
      }
    },
  })

  expect divide(price, offers).shares == divide_slowly(price, offers, :together)
}

test "it agrees with the model on every way for three companies to divide a few cents" {
  var choices = List<Offer>()
  for percent in 1..=3 {
    choices.push(declines(percent))
    for limit in 1..=3 { choices.push(backs(percent, limit)) }
  }

  price = each(1..=8)
  for first in choices {
    for second in choices {
      for third in choices {
        offers = [first, second, third]
        expect divide(price, offers).shares == divide_slowly(price, offers, :together)
      }
    }
  }
}
