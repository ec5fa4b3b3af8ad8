// A change of a production's terms that's waiting for consent.
import email { Email }
import ./terms { Terms }

// `terms` is what they would become. Each change has its own id, even if it repeats an earlier one.
pub data Change { id: Text, terms: Terms, asked_at: Moment, accepted_by: List<Email> }
