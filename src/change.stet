// A change of a production's terms that's waiting for consent.
import email { Email }
import ./fair_terms
import ./state { State }
import ./terms { Partner, Terms }

// `terms` is what they would become. Each change has its own id, even if it repeats an earlier one.
// `first_asked` has those who had a say when it was asked for. It leaves out anyone who had no
// account then, and is empty if an earlier release saved the change.
pub data Change {
  id: Text,
  terms: Terms,
  asked_at: Moment,
  accepted_by: List<Email>,
  first_asked: List<Email> = [],
}

pub fn Change.is_accepted_for(self, partner: Partner) -> Bool {
  partner.representative is some(address) and @accepted_by.has(address)
}

// People do leave, so silence can pass a change of representatives alone. It passes no other.
pub fn Change.only_reseats(self, was: Terms) -> Bool {
  @terms.title == was.title and @terms.costs_the_same_as(was)
}

// When this person will have had their 30 days, or none if those are waiting for their warning.
pub fn Change.silence_ends(self, address: Email, warned_at: Moment?) -> Moment? {
  start = if @first_asked.has(address) { try warned_at } else { @asked_at }
  start + 24h * 30
}

fn Change.silence_ends_for(self, db: State, partner: Partner) -> Moment? {
  address = try partner.representative
  @silence_ends(address, db.warned_at(@id, address))
}

// Below, `asked` has the companies whose representatives have a say in it.
pub fn Change.unanswered(self, asked: [Partner]) -> List<Partner> {
  asked.filter(partner => not @is_accepted_for(partner))
}

// When it can take effect without those who haven't answered. This is none if it never can, and
// until each of them has been warned.
pub fn Change.passes_at(self, db: State, was: Terms, asked: [Partner]) -> Moment? {
  claim if result is some(time) {
    @only_reseats(was) and every partner in asked {
      @is_accepted_for(partner) or (@silence_ends_for(db, partner) is some(end) and end <= time)
    }
  }

  if not @only_reseats(was) or not @unwarned(db, asked).is_empty() { return none }
  @unanswered(asked).filter_map(partner => @silence_ends_for(db, partner)).max()
}

fn Change.unwarned(self, db: State, asked: [Partner]) -> List<Partner> {
  @unanswered(asked).filter(partner => @silence_ends_for(db, partner) is none)
}

// Why this can't be put into effect yet, or none if it can.
pub fn Change.obstacle(self, db: State, was: Terms, asked: [Partner], now: Moment) -> Text? {
  claim if result is none {
    every partner in asked {
      partner.representative is some(address)
        and (@accepted_by.has(address)
          or fair_terms.passes_by_silence(db, address, was, @terms, self, now))
    }
  }

  if @unanswered(asked).is_empty() { return none }
  if not @only_reseats(was) {
    return "It can't be put into effect until everyone who is asked has accepted."
  }

  time = @passes_at(db, was, asked) else return not_yet_sent(@unwarned(db, asked))
  if time <= now { return none }
  "It can't be put into effect until everyone who is asked has accepted, or has had 30 days."
}

fn not_yet_sent(unwarned: [Partner]) -> Text {
  people = if unwarned.size == 1 { "representative" } else { "representatives" }
  companies = unwarned.map(partner => Text(partner.name)).join(" and ")
  "The warning to the {people} of {companies} hasn't been sent yet. Their 30 days start when it is, though they can accept or refuse now."
}
