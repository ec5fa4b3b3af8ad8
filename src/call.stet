// A call on the companies to have paid a percentage of their commitments.
import ./terms { Company, Percent }

pub data Demand { company: Company, cents: Int }

// The demands are fixed when the call is made. Each call has its own id, even if it repeats
// another.
pub data Call { id: Text, percent: Percent, due: Moment, demands: List<Demand> }

pub fn Demand.new(company: Company, commitment: Int, percent: Percent) -> Demand {
  // It's that percentage of the commitment, rounded down to the cent.
  claim result.company == company
  claim if commitment >= 0 {
    0 <= commitment * percent.units - result.cents * 10_000 < 10_000
  }

  Demand { company, cents: commitment * percent.units / 10_000 }
}

// A company that joined after the call has nothing to pay for it.
pub fn Call.left_to_pay(self, company: Company, commitment: Int, paid: Int) -> Int {
  // It never asks for more than the company owes.
  claim 0 <= result <= max(commitment - paid, 0)

  // Paying it would just meet the lesser of the company's demand and its commitment.
  claim if @demands.first_where(it => it.company == company) is some(own) {
    paid + result == max(paid, min(own.cents, commitment))
  } else {
    result == 0
  }

  demand = @demands.first_where(it => it.company == company) else return 0
  max(min(demand.cents, commitment) - paid, 0)
}
