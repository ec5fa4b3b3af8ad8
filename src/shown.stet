// An addition as every partner may see it. None of these types has room for a limit.
import ../share/money { Cents }
import ./account
import ./addition { Addition, FinalCost, Proposal, Stake }
import ./division { Division, Portion }
import ./state { State }

pub type Stage = open | approved | withdrawn

// `dropped` has the share that passed the company's limit.
pub type Outcome = waiting | declined | pays(Cents) | dropped(Cents)

pub data Standing {
  key partner_id: Int,
  company: Text,
  weight: Int,
  outcome: Outcome,
  answered_by: Text?,
  comment: Text,
}

// With `cost_changes`, a screen is out of date even if the cost has changed and then changed back.
pub data ShownAddition {
  key id: Text,
  ballot: Int,
  proposal: Proposal,
  stage: Stage,
  standings: List<Standing>,
  rounds: List<List<Portion>>,
  is_funded: Bool,
  final_cost: FinalCost?,
  cost_changes: Int,
}

pub fn ShownAddition.new(db: State, id: Str, addition: Addition) -> ShownAddition {
  division = addition.division()
  ShownAddition {
    id,
    ballot: addition.ballot,
    proposal: addition.proposal,
    stage: stage_of(addition),
    standings: List.filled_by(
      addition.stakes.size,
      i => standing(db, addition.stakes[i], division, i),
    ),
    rounds: division.rounds,
    is_funded: division.is_funded(),
    final_cost: addition.final_cost,
    cost_changes: addition.cost_changes,
  }
}

pub fn stage_of(addition: Addition) -> Stage {
  match addition.status {
    :open => :open
    :approved(_) => :approved
    :withdrawn => :withdrawn
  }
}

fn standing(db: State, stake: Stake, division: Division, position: Int) -> Standing {
  Standing {
    partner_id: stake.partner_id,
    company: stake.company,
    weight: stake.percent.units,
    outcome: outcome(stake, division, position),
    answered_by: stake.answer.map(answer => account.name_of(db, answer.user_id)),
    comment: stake.answer?.reply.comment else "",
  }
}

fn outcome(stake: Stake, division: Division, position: Int) -> Outcome {
  if stake.answer is none { return :waiting }
  if stake.has_declined() { return :declined }
  for round in division.rounds {
    if round[position] is :over(share) { return :dropped(share) }
  }

  :pays(division.shares[position])
}
