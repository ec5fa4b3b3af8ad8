// What it means for a price to be divided by the rules, for the claims in division.stet. This calls
// none of the code that divides, so that one slip can't be in both.
import ../share/money { Cents }
import ./division { Division, Offer, Portion, Weight }

// The rounds go on until everyone left can pay, or nobody remains.
pub spec fn is_fair(division: Division, price: Int, offers: [Offer]) -> Bool {
  opaque

  Division { shares, rounds } = division
  is_unpaid = shares.size == offers.size and shares.all(share => share == 0)
  last = rounds.last() else return is_unpaid and not offers.any(offer => is_backer(offer))
  are_fair_rounds(rounds, price, offers)
    and if drops_someone(last) {
      is_unpaid and not last.any(it => it is :fits(_))
    } else {
      shares == amounts_asked(last)
    }
}

// The first round has every backer. Each later one follows a drop, and has those who were left.
pub spec fn are_fair_rounds(rounds: [List<Portion>], price: Int, offers: [Offer]) -> Bool {
  every k in 0..rounds.size {
    is_fair_round(rounds[k], price, offers)
      and if k == 0 {
        has_every_backer(rounds[k], offers)
      } else {
        follows(rounds[k], rounds[k - 1])
      }
  }
}

pub spec fn has_every_backer(round: [Portion], offers: [Offer]) -> Bool {
  round.size == offers.size
    and every i in 0..round.size { (round[i] is not :out) == is_backer(offers[i]) }
}

pub spec fn follows(round: [Portion], previous: [Portion]) -> Bool {
  drops_someone(previous)
    and round.size == previous.size
    and every i in 0..round.size { (round[i] is not :out) == (previous[i] is :fits(_)) }
}

// Those in a round split the price by their percentages, and just those over their limits drop out.
pub spec fn is_fair_round(round: [Portion], price: Int, offers: [Offer]) -> Bool {
  opaque

  round.size == offers.size
    and is_split(amounts_asked(round), price, weights_in(round, offers))
    and has_fair_odd_cents(amounts_asked(round), price, weights_in(round, offers))
    and every i in 0..offers.size {
      match round[i] {
        :out => true
        :fits(share) => offers[i].limit is some(limit) and share <= limit
        :over(share) => offers[i].limit is some(limit) and share > limit
      }
    }
}

// The shares add up to the amount, and each is less than a cent from its exact proportion.
pub spec fn is_split(shares: [Cents], amount: Int, weights: [Weight]) -> Bool {
  whole = weights.sum()
  shares.size == weights.size and shares.sum() == amount and every i in 0..weights.size {
    (shares[i] - 1) * whole < amount * weights[i] < (shares[i] + 1) * whole
  }
}

// The odd cents go to the shares that would lose the most by rounding down, and in a tie to the
// earlier one.
pub spec fn has_fair_odd_cents(shares: [Cents], amount: Int, weights: [Weight]) -> Bool {
  opaque

  whole = weights.sum()
  shares.size == weights.size and every up in 0..weights.size {
    every down in 0..weights.size {
      if shares[up] * whole > amount * weights[up]
          and shares[down] * whole <= amount * weights[down] {
        would_lose = amount * weights[up] - (shares[up] - 1) * whole
        loses = amount * weights[down] - shares[down] * whole
        would_lose > loses or (would_lose == loses and up < down)
      }
    }
  }
}

// ## Helpers

pub spec fn is_backer(offer: Offer) -> Bool { offer.limit is not none and offer.weight > 0 }

pub spec fn drops_someone(round: [Portion]) -> Bool {
  any portion in round { portion is :over(_) }
}

pub spec fn amounts_asked(round: [Portion]) -> [Cents] {
  round.map(portion => match portion {
    :out => 0
    :fits(share) | :over(share) => share
  })
}

pub spec fn weights_in(round: [Portion], offers: [Offer]) -> [Weight] {
  List.filled_by(offers.size, i => if round.get(i) is some(:out) { 0 } else { offers[i].weight })
}
