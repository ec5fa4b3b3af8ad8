// The lemmas that division.stet's proofs use.
part of division

// Whether just those who belong in the next round have a weight.
spec fn are_left(weights: [Weight], rounds: [List<Portion>], offers: [Offer]) -> Bool {
  weights.size == offers.size
    and if rounds.last() is some(last) {
      fair_division.drops_someone(last)
        and last.size == offers.size
        and every i in 0..offers.size { (weights[i] > 0) == (last[i] is :fits(_)) }
    } else {
      every i in 0..offers.size { (weights[i] > 0) == is_backer(offers[i]) }
    }
}

proof fn round_is_fair(
  price: Cents,
  offers: [Offer],
  weights: [Weight],
  shares: [Cents],
  round: [Portion],
) {
  require weights.size == offers.size and round.size == offers.size and weights.sum() > 0
  require is_split(shares, price, weights) and has_fair_odd_cents(shares, price, weights)
  require every i in 0..offers.size {
    round[i] == portion(offers[i], weights[i], shares[i])
      and (weights[i] == 0 or (weights[i] == offers[i].weight and is_backer(offers[i])))
  }

  claim fair_division.is_fair_round(round, price, offers)
  claim identical(fair_division.amounts_asked(round), shares)
  claim if not fair_division.drops_someone(round) {
    identical(kept_weights(offers, round), weights)
  }

  prove identical(fair_division.amounts_asked(round), shares)
  prove identical(fair_division.weights_in(round, offers), weights)
}

proof fn next_round_is_fair(
  price: Cents,
  offers: [Offer],
  weights: [Weight],
  rounds: [List<Portion>],
  round: List<Portion>,
) {
  require are_fair_rounds(rounds, price, offers) and are_left(weights, rounds, offers)
  require fair_division.is_fair_round(round, price, offers) and round.size == offers.size
  require every i in 0..offers.size { (round[i] is :out) == (weights[i] == 0) }
  claim are_fair_rounds(rounds + [round], price, offers)

  prove if rounds.last() is some(last) {
    fair_division.follows(round, last)
  } else {
    fair_division.has_every_backer(round, offers)
  }
}

// A share can only be smaller when more companies split the price.
proof fn group_is_kept(
  price: Cents,
  offers: [Offer],
  group: [Weight],
  weights: [Weight],
  shares: [Cents],
) {
  require is_split(shares, price, weights)
  claim if can_pay_together(price, offers, group) and includes(weights, group) {
    every i in 0..offers.size { group[i] == 0 or shares[i] <= (offers[i].limit else 0) }
  }

  if includes(weights, group) { sum_of_included(weights, group) }
}

proof fn sum_of_included(weights: [Weight], group: [Weight]) {
  require includes(weights, group)
  claim group.sum() <= weights.sum()

  if group.size > 0 { sum_of_included(weights[1..], group[1..]) }
}

proof fn sum_of_shortfalls(
  amount: Int,
  whole: Int,
  weights: [Weight],
  shares: [Cents],
  shortfalls: [Int],
) {
  require shares.size == weights.size and shortfalls.size == weights.size
  require every i in 0..weights.size { shortfalls[i] == amount * weights[i] - shares[i] * whole }
  claim shortfalls.sum() == amount * weights.sum() - shares.sum() * whole

  if weights.size > 0 {
    sum_of_shortfalls(amount, whole, weights[1..], shares[1..], shortfalls[1..])
  }
}
