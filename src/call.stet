// A call on the companies to have paid a percentage of their commitments.
import ./terms { Company, Percent }

pub data Demand { company: Company, cents: Int }

// The demands are fixed when the call is made. Each call has its own id, even if it repeats
// another.
pub data Call { id: Text, percent: Percent, due: Moment, demands: List<Demand> }

pub fn Demand.new(company: Company, commitment: Int, percent: Percent) -> Demand {
  Demand { company, cents: commitment * percent.units / 10_000 }
}

// A company that joined after the call has nothing to pay for it.
pub fn Call.left_to_pay(self, company: Company, commitment: Int, paid: Int) -> Int {
  demand = @demands.first_where(it => it.company == company) else return 0
  max(min(demand.cents, commitment) - paid, 0)
}
