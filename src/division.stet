// How a price is divided among the companies that back it. These are plain functions of numbers,
// and every list has an item for each company, in the order of the production's partners.
part division_proofs

import ../share/money { Cents }
import ./fair_division { are_fair_rounds, has_fair_odd_cents, is_backer, is_fair, is_split }
import ./fair_division

// A percentage, in hundredths of a percent.
pub type Weight = Int where 0 <= it <= 10_000

// `limit` is the most that a company would pay. It's none for one that isn't a backer.
pub data Offer { weight: Weight, limit: Cents? }

// What a company was asked to pay in one round.
pub type Portion =
  | out  // It isn't a backer, or was dropped in an earlier round.
  | fits(Cents)
  | over(Cents)  // This would pass its limit, so it's dropped.

// `shares` is what each company pays. They're all zero if nobody remains.
pub data Division { shares: List<Cents>, rounds: List<List<Portion>> }

// Every backer that's over its limit is dropped in the same round, so that none is picked to go
// first. Dropping one of them would only raise the others' shares, though it could move an odd
// cent.
pub fn divide(price: Cents, offers: [Offer]) -> Division {
  claim is_fair(result, price, offers)
  claim result.shares.size == offers.size

  // Only a backer pays, and never more than its limit.
  claim every i in 0..offers.size { result.shares[i] <= (offers[i].limit else 0) }

  // Those who remain pay the whole price, by their percentages. If nobody remains, nobody pays.
  claim if result.rounds.last() is some(last) and kept_weights(offers, last).sum() > 0 {
    is_split(result.shares, price, kept_weights(offers, last))
  } else {
    result.shares.all(share => share == 0)
  }

  // Nobody is dropped from a group of backers who could have paid the price between them.
  claim every group: List<Weight> {
    if can_pay_together(price, offers, group) {
      result.rounds.last() is some(last) and includes(kept_weights(offers, last), group)
    }
  }

  var weights = offers.map(offer => offer.backing_weight())
  var rounds = List<List<Portion>>()
  while weights.sum() > 0 {
    invariant weights.size == offers.size
    invariant every i in 0..offers.size {
      weights[i] == 0 or (weights[i] == offers[i].weight and is_backer(offers[i]))
    }

    invariant are_fair_rounds(rounds, price, offers) and are_left(weights, rounds, offers)
    invariant if rounds.last() is some(last) { weights == kept_weights(offers, last) }
    invariant every group: List<Weight> {
      if can_pay_together(price, offers, group) { includes(weights, group) }
    }

    shares = split(price, weights)
    round = List.filled_by(offers.size, i => portion(offers[i], weights[i], shares[i]))
    proof round_is_fair(price, offers, weights, shares, round)
    proof next_round_is_fair(price, offers, weights, rounds, round)
    rounds.push(round)
    prove every group: List<Weight> {
      if can_pay_together(price, offers, group) { includes(kept_weights(offers, round), group) }
    } by {
      group_is_kept(price, offers, group, weights, shares)
    }

    if not round.any(it => it is :over(_)) { return Division { shares, rounds } }
    weights = kept_weights(offers, round)
  }

  prove weights.all(weight => weight == 0)
  Division { shares: List.filled(offers.size, 0), rounds }
}

fn Offer.backing_weight(self) -> Weight {
  if @limit is none { 0 } else { @weight }
}

// The weights of the backers that a round didn't drop. The others' are zero.
fn kept_weights(offers: [Offer], round: [Portion]) -> List<Weight> {
  List.filled_by(offers.size, i => if round.get(i) is some(:fits(_)) {
    offers[i].weight
  } else {
    0
  })
}

fn portion(offer: Offer, weight: Weight, share: Cents) -> Portion {
  if weight == 0 { return :out }
  if share <= (offer.limit else 0) { :fits(share) } else { :over(share) }
}

pub fn Division.is_funded(self) -> Bool { @shares.any(share => share > 0) }

// Divides an amount in proportion to the weights. std's `split_by_weights` gives the same shares,
// but doesn't claim who gets an odd cent.
pub fn split(amount: Cents, weights: [Weight]) -> List<Cents> {
  require weights.sum() > 0
  claim is_split(result, amount, weights)
  claim has_fair_odd_cents(result, amount, weights)

  whole = weights.sum()
  var shares: List<Cents> = weights.map(weight => amount * weight / whole)

  // How far each share is below its exact proportion, where a cent is `whole`.
  var shortfalls = weights.map(weight => amount * weight % whole)
  proof sum_of_shortfalls(amount, whole, weights, shares, shortfalls)
  while shares.sum() < amount {
    invariant shares.size == weights.size and shortfalls.size == weights.size
    invariant shares.sum() <= amount
    invariant every i in 0..weights.size {
      shortfalls[i] == amount * weights[i] - shares[i] * whole and -whole < shortfalls[i] < whole
    }

    invariant every i in 0..weights.size {
      every j in 0..weights.size {
        if shortfalls[i] < 0 and shortfalls[j] >= 0 {
          (shortfalls[i] + whole, j) > (shortfalls[j], i)
        }
      }
    }

    proof sum_of_shortfalls(amount, whole, weights, shares, shortfalls)
    neediest = shortfalls.find_max_by(it => it) else panic("some weight is positive")
    prove shortfalls[neediest] > 0
    shares[neediest] += 1
    shortfalls[neediest] -= whole
  }

  shares
}

// ## What the claims mean

// A group is given by its members' weights, with zero for every other company. This says that they
// are backers, and that each one's exact part of the price is within its limit.
spec fn can_pay_together(price: Int, offers: [Offer], group: [Weight]) -> Bool {
  group.size == offers.size and group.sum() > 0 and every i in 0..offers.size {
    group[i] == 0
      or (offers[i].limit is some(limit)
        and group[i] == offers[i].weight
        and price * group[i] <= limit * group.sum())
  }
}

spec fn includes(weights: [Weight], group: [Weight]) -> Bool {
  weights.size == group.size
    and every i in 0..group.size { group[i] == 0 or weights[i] == group[i] }
}
