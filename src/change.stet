// A change of a production's terms that's waiting for consent.
import email { Email }
import ./fair_terms
import ./terms { Partner, Terms }

// `terms` is what they would become. Each change has its own id, even if it repeats an earlier one.
pub data Change { id: Text, terms: Terms, asked_at: Moment, accepted_by: List<Email> }

pub fn Change.is_accepted_for(self, partner: Partner) -> Bool {
  partner.representative is some(address) and @accepted_by.has(address)
}

// When it can take effect without those who haven't answered. People do leave, so a change of
// representatives alone has such a time. No other has.
pub fn Change.passes_at(self, was: Terms) -> Moment? {
  if @terms.title == was.title and @terms.costs_the_same_as(was) {
    @asked_at + 24h * 30
  } else {
    none
  }
}

// Why this can't be put into effect yet, or none if it can. `asked` has the companies whose
// representatives have a say in it.
pub fn Change.obstacle(self, was: Terms, asked: [Partner], now: Moment) -> Str? {
  claim if result is none {
    fair_terms.passes_by_silence(was, @terms, self, now) or every partner in asked {
      partner.representative is some(address) and @accepted_by.has(address)
    }
  }

  if asked.all(partner => @is_accepted_for(partner)) { return none }
  time = @passes_at(was)
    else return "It can't be put into effect until everyone who is asked has accepted."
  if time <= now { return none }
  "It can't be put into effect until everyone who is asked has accepted, or 30 days have passed."
}
