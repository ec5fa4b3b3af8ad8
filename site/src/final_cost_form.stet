// Where the manager enters what an approved addition really cost.
import calls
import widgets/toasts
import ../../share/money { Currency }
import ../../src/decisions
import ../../src/shown { ShownAddition }
import ./figures { amount }
import ./layout { Field }

pub view FinalCostForm(id: Text, addition: ShownAddition, currency: Currency) {
  live decision = calls.deciding_on(addition)

  <form
    class="card final-cost"
    on.submit={
      await Server.decisions.set_final_cost(id, @decision.seen, form)
      form.reset()
      toasts.show("The cost is saved.", kind: :success)
    }
  >
    <hgroup>
      <h2>"Final cost"</h2>
      <p>
        "If it cost less than its price, enter what it came to. The companies' shares change at once."
        if addition.final_cost is not none {
          " To remove the final cost, enter the price, {amount(addition.proposal.price.cents, currency)}."
        }
      </p>
    </hgroup>
    <Field label="Final cost, in {currency.code}" name="amount" inputmode="decimal" required/>
    <button>"Save the final cost"</button>
  </form>
}
