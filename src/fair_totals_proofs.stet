// Shows that totals which are each right also add up, and stay within the limits.
part of fair_totals

pub proof fn own_shares_are_fair(totals: [Commitment], terms: Terms, additions: [Addition]) {
  require are_own_shares(totals, terms, additions)
  claim if every addition in additions { is_sound(addition, terms) } {
    are_fair(totals, terms, additions)
  }

  if every addition in additions { is_sound(addition, terms) } {
    totals_cover_the_cost(totals, terms, additions)
    prove every it in totals {
      0
        <= additions.sum(addition => charge(addition, it.partner_id))
        <= additions.sum(addition => offer(addition, it.partner_id))
    } by {
      charges_are_offered(additions, terms, it.partner_id)
    }
  }
}

proof fn totals_cover_the_cost(totals: [Commitment], terms: Terms, additions: [Addition]) {
  require are_own_shares(totals, terms, additions)
  require every addition in additions { is_sound(addition, terms) }
  claim cover_the_cost(totals, terms, additions)

  prove terms.partners.map(it => it.id).size == totals.size
  prove totals.all_distinct(it => it.partner_id)
  prove every addition in additions {
    approved_cost(addition) == totals.sum(it => charge(addition, it.partner_id))
  } by {
    charges_make_the_cost(totals, terms, addition)
  }

  sum_by_rows_or_columns(
    totals,
    additions,
    (it, addition) => charge(addition, it.partner_id),
    it => it.approved,
    addition => approved_cost(addition),
  )
  prove totals.sum(it => it.total) == totals.sum(it => it.base) + totals.sum(it => it.approved)
}

proof fn charges_make_the_cost(totals: [Commitment], terms: Terms, addition: Addition) {
  require is_sound(addition, terms) and totals.all_distinct(it => it.partner_id)
  require totals.size == terms.partners.size
  require every i, partner in terms.partners { totals[i].partner_id == partner.id }
  claim approved_cost(addition) == totals.sum(it => charge(addition, it.partner_id))

  if addition.status is :approved(_) {
    shares = shares_in_force(addition)
    positions = range_list(0, addition.stakes.size)
    prove every i in positions {
      (shares.get(i) else 0) == totals.sum(it => charge_at(addition, i, it.partner_id))
    } by {
      share_is_charged_once(totals, addition, i)
    }

    sum_by_rows_or_columns(
      totals,
      positions,
      (it, i) => charge_at(addition, i, it.partner_id),
      it => charge(addition, it.partner_id),
      i => shares.get(i) else 0,
    )
    prove positions.sum(i => shares.get(i) else 0) == shares.sum()
  } else {
    prove every it in totals { charge(addition, it.partner_id) == 0 }
  }
}

proof fn share_is_charged_once(totals: [Commitment], addition: Addition, position: Int) {
  require totals.all_distinct(it => it.partner_id) and 0 <= position < addition.stakes.size

  spec id = addition.stakes[position].partner_id
  claim totals.sum(it => charge_at(addition, position, it.partner_id))
    == if totals.any(it => it.partner_id == id) { charge_at(addition, position, id) } else { 0 }

  if totals.size > 0 { share_is_charged_once(totals[1..], addition, position) }
}

proof fn charges_are_offered(additions: [Addition], terms: Terms, partner_id: Int) {
  require every addition in additions { is_sound(addition, terms) }
  claim 0
    <= additions.sum(addition => charge(addition, partner_id))
    <= additions.sum(addition => offer(addition, partner_id))

  prove every addition in additions {
    0 <= charge(addition, partner_id) <= offer(addition, partner_id)
  } by {
    charge_is_offered(addition, terms, partner_id, addition.stakes.size)
  }
}

proof fn charge_is_offered(addition: Addition, terms: Terms, partner_id: Int, count: Int) {
  require is_sound(addition, terms) and 0 <= count <= addition.stakes.size
  claim 0
    <= range_list(0, count).sum(i => charge_at(addition, i, partner_id))
    <= if addition.status is :approved(_) {
      addition.stakes[..count].sum(stake => if stake.partner_id == partner_id {
        limit_of(stake)
      } else {
        0
      })
    } else {
      0
    }

  if count > 0 { charge_is_offered(addition, terms, partner_id, count - 1) }
}
