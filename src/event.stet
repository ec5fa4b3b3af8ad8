// An event in a production's history. Every partner reads these, so none has a limit in it.
import ../share/money { Amount, Cents }
import ./addition { Addition, Proposal }
import ./entry { Transfer }
import ./terms { Percent, Terms }
import ./turn { Turn }

// `cleared` has the open additions that lost their answers, and `silent` the companies whose
// representatives were replaced without having answered.
pub data Amendment { was: Terms, now: Terms, cleared: List<Subject>, silent: List<Text> = [] }

pub data AskedChange { was: Terms, now: Terms }

pub data Revision { was: Proposal, now: Proposal }
pub data PublicAnswer { company: Text, is_backing: Bool, comment: Text }
pub data NamedTurn { company: Text, turn: Turn }
pub data Charge { company: Text, cents: Cents }

// What somebody did.
pub type Deed =
  | started
  | amended(Amendment)
  | added_turn(NamedTurn)
  | removed_turn(NamedTurn)
  | proposed(Amount)
  | revised(Revision)
  | answered(PublicAnswer)
  | approved(List<Charge>)
  | withdrew
  | reopened
  | asked_for_change(AskedChange)
  | accepted_change(company: Text)
  | refused_change(company: Text)
  | canceled_change
  | replaced_change  // by saving another
  | entered(transfer: Transfer, counts_at_once: Bool)
  | confirmed_entry(Transfer)
  | canceled_entry(Transfer)
  | called(percent: Percent, due: Moment)
  | canceled_call
  | set_final_cost(was: Amount, now: Amount)
  | removed_final_cost(was: Amount, price: Amount)

// The addition that a deed was done to, with the title that it had then.
pub data Subject { id: Text, title: Text }

pub data Event { at: Moment, user_id: Text, deed: Deed, subject: Subject? }

pub fn approval_of(addition: Addition) -> Deed {
  shares = addition.division().shares
  charges = List.filled_by(shares.size, i => Charge {
    company: addition.stakes[i].company,
    cents: shares[i],
  })

  :approved(charges.filter(charge => charge.cents > 0))
}

pub fn costing_of(addition: Addition, was: Amount) -> Deed {
  final_cost = addition.final_cost else return :removed_final_cost(was, addition.proposal.price)
  :set_final_cost(was, final_cost.amount)
}
