// What's always true of the saved rows. A release tests it as it starts, and rules.stet proves that
// every mutation keeps it.
part of state

// Every addition has a production, and is in step with its partners.
pub spec fn State.is_valid(self) -> Bool {
  opaque

  every key: (Text, Text) {
    if @addition_at(key) is some(addition) {
      @production_at(key.0) is some(production)
        and fair_additions.fits_partners(addition, production.terms.partners)
    }
  }
}

// Every approved addition is paid in full, by backers who are within their limits.
pub spec fn State.is_paid_for(self) -> Bool {
  every key: (Text, Text) {
    if @addition_at(key) is some(addition) { is_paid_by_backers(addition) }
  }
}

pub proof fn new_state_is_valid() { claim State {}.is_valid() and State {}.is_paid_for() }

fn State.has_valid_rows(self) -> Bool {
  claim if result { @is_valid() and @is_paid_for() }

  // There may not be room for a copy of every row, so this gets one at a time.
  keys = @additions.all().keys()
  keys.all(
    key => fair_additions.fits_terms(opened(@additions.get(key)), opened(@productions.get(key.0)))
  ) and keys.all(key => has_valid_shares(opened(@additions.get(key))))
}

fn has_valid_shares(addition: Addition?) -> Bool {
  claim if result and addition is some(it) { is_paid_by_backers(it) }

  fair_additions.only_backers_pay(addition)
    and fair_additions.is_paid_in_full(addition)
    and fair_additions.final_cost_fits(addition)
}

// ## For proofs

pub spec fn State.addition_at(self, key: (Text, Text)) -> Addition? {
  contents(@additions.row(key))
}

// Whether these are the production's saved additions, with none left out or listed twice.
pub spec fn State.has_just(self, production_id: Text, listed: [(Text, Addition)]) -> Bool {
  listed.all_distinct(pair => pair.0)
    and every pair in listed {
      identical(@addition_at((production_id, pair.0)), some(pair.1))
    }
    and every id: Text {
      if @addition_at((production_id, id)) is not none {
        any pair in listed { pair.0 == id }
      }
    }
}

pub spec fn State.production_at(self, id: Text) -> Production? { contents(@productions.row(id)) }

pub spec fn State.change_at(self, id: Text) -> Change? { contents(@changes.row(id)) }

// Whether these are the company's entries that count, with none left out or listed twice.
pub spec fn State.has_just_counted(
  self,
  production_id: Text,
  company: Company,
  listed: [(Text, CountedEntry)],
) -> Bool {
  listed.all_distinct(pair => pair.0)
    and every pair in listed {
      identical(
        contents(@counted_entries.row((production_id, company.id, company.name, pair.0))),
        some(pair.1),
      )
    }
    and every id: Text {
      if @counted_entries.row((production_id, company.id, company.name, id)) is not none {
        any pair in listed { pair.0 == id }
      }
    }
}

// Whether this is the company's payments less its refunds.
pub spec fn State.has_paid(self, production_id: Text, company: Company, cents: Int) -> Bool {
  opaque

  any listed: List<(Text, CountedEntry)> {
    @has_just_counted(production_id, company, listed)
      and cents == listed.sum(pair => fair_payments.worth(pair.1))
  }
}

spec fn contents<T: Copy>(stored: Private<T>?) -> T? {
  row = try stored
  row.read(private_rows.read_as(row.owner))
}

// Whether the state would be valid if this production had these terms.
pub spec fn State.would_fit(self, production_id: Text, terms: Terms) -> Bool {
  opaque

  every key: (Text, Text) {
    if @addition_at(key) is some(addition) {
      if key.0 == production_id {
        fair_additions.fits_partners(addition, terms.partners)
      } else {
        @production_at(key.0) is some(production)
          and fair_additions.fits_partners(addition, production.terms.partners)
      }
    }
  }
}

// Whether the production's terms may change from `was` to `now`. Once it's under way, each
// representative keeps their place and their company's share, or has accepted, or has been silent.
pub spec fn State.may_adopt(self, id: Text, was: Terms, now: Terms, time: Moment) -> Bool {
  opaque

  not fair_terms.is_under_way(self, id) or every partner in was.partners {
    if partner.representative is some(address) and @has_account(address) {
      (fair_terms.has_same_shares(was, now) and fair_terms.represents(now, address, partner.id))
        or fair_terms.has_accepted(address, now, @change_at(id))
        or fair_terms.passes_by_silence(self, address, was, now, @change_at(id), time)
    }
  }
}

// Saving a production keeps the state valid, if its terms fit its additions.
proof fn stays_valid(before: State, after: State, id: Text, production: Production) {
  require identical(after.additions, before.additions)
  require identical(after.productions.row(id), some(Private(id, production)))
  require after.productions.differs_only_at(before.productions, id)
  claim if before.would_fit(id, production.terms) { after.is_valid() }
}

// Without this, the rules' proofs spend their search on finding what a row that was just saved
// holds.
proof fn reads_back<T: Copy>(owner: Text, row: T) {
  claim identical(contents(some(Private(owner, row))), some(row))
}
