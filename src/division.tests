import decimal

fn backs(percent: Int, limit: Cents) -> Offer { Offer { weight: percent * 100, limit } }
fn declines(percent: Int) -> Offer { Offer { weight: percent * 100, limit: none } }

test "the backers divide the price by their percentages, and a company that declined pays nothing" {
  division = divide(7000, [backs(50, 9000), declines(30), backs(20, 9000)])
  expect division.shares == [5000, 0, 2000]
  expect division.rounds == [[:fits(5000), :out, :fits(2000)]]
}

test "a share may reach a limit, but not pass it" {
  expect divide(1000, [backs(60, 1000), backs(40, 400)]).shares == [600, 400]
  expect divide(1000, [backs(60, 1000), backs(40, 399)]).shares == [1000, 0]
}

test "dropping one backer can push the next one over its limit" {
  division = divide(8000, [backs(50, 8000), backs(30, 2500), backs(20, 1000)])
  expect division.rounds == [
    [:fits(4000), :fits(2400), :over(1600)],
    [:fits(5000), :over(3000), :out],
    [:fits(8000), :out, :out],
  ]
  expect division.shares == [8000, 0, 0] and division.is_funded()
}

test "nobody pays if nobody remains, even when the limits add up to the price" {
  division = divide(1000, [backs(50, 900), backs(50, 400)])
  expect division.shares == [0, 0] and not division.is_funded()
  expect divide(1000, [declines(50), declines(50)]) == Division { shares: [0, 0], rounds: [] }
  expect not divide(1000, []).is_funded()
}

test "the odd cent goes to the earlier company, and counts against its limit" {
  expect divide(100, [backs(25, 34), backs(25, 33), backs(25, 33)]).shares == [34, 33, 33]
  expect divide(100, [backs(25, 33), backs(25, 50), backs(25, 50)]).shares == [0, 50, 50]
}

test "an odd cent goes to the share that lost most by rounding, wherever it's listed" {
  expect split(100, [5000, 3000, 1000]) == [56, 33, 11]
  expect split(100, [1000, 3000, 5000]) == [11, 33, 56]
  expect split(2, [0, 3333, 3333, 3334]) == [0, 1, 0, 1]
  expect split(1_000_000_000_000, [1, 9998]) == [100_010_001, 999_899_989_999]
}

test "a split agrees with std's" (amount: Cents, weights: List<Weight>) {
  if weights.sum() == 0 { return }
  expect decimal.split_by_weights(amount, weights.map(weight => Int(weight)))
    == split(amount, weights).map(share => Int(share))
}

type SmallWeight = Int where 1 <= it <= 4
type Tenths = Int where 0 <= it <= 10
data SmallOffer { weight: SmallWeight, tenths_of_price: Tenths? }

// Any sum of four small weights divides this, so no share is rounded.
const even_price = 7_207_200

// The brief's rule, word for word: it drops one backer at a time, here always the last that's over.
fn divide_slowly(offers: [Offer]) -> List<Int> {
  var backers = range_of(offers.size).filter(i => offers[i].limit is not none)
  loop {
    whole = backers.sum(i => offers[i].weight)
    shares = range_of(offers.size)
      .map(i => if backers.has(i) { even_price * offers[i].weight / whole } else { 0 })
    dropped = backers.last_where(i => shares[i] > (offers[i].limit else 0)) else return shares
    backers = backers.filter(i => i != dropped)
  }
}

fn range_of(size: Size) -> List<Int> { List.filled_by(size, i => i) }

test "it agrees with dropping one backer at a time" (drawn: [SmallOffer; 4]) {
  offers = drawn.map(offer => Offer {
    weight: offer.weight,
    limit: offer.tenths_of_price.map(tenths => even_price / 10 * tenths),
  })

  expect divide(even_price, offers).shares == divide_slowly(offers)
}
