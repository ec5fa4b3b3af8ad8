// The call for payment that stands, and the manager's form for making one.
import calls
import locale
import widgets/dialog
import widgets/toasts
import ../../share/deadlines { a_week_after }
import ../../src/payment_calls { ShownCall }
import ./figures { percent }
import ./layout { Field }

pub view CallNotice(id: Text, call: ShownCall, is_manager: Bool) {
  live decision = calls.deciding_on(call.id)

  action cancel() {
    skip if running

    if await dialog.confirm(
      "Cancel this call?",
      detail: "Nothing will be left to pay for it. The balances stay as they are.",
      accept: "Yes, cancel it",
      is_destructive: true,
    ) {
      await Server.payment_calls.cancel(id, @decision.seen)
    }
  }

  <div class="alert call">
    <p>
      "The companies are called on to have paid {percent(call.percent.units)} of their commitments by {locale.date_time(call.due)}."
    </p>
    if is_manager {
      <button class="ghost small" on.click={cancel()}>"Cancel the call"</button>
    }
  </div>
}

pub view CallForm(id: Text, has_call: Bool) {
  var suggested = a_week_after(Clock.now())

  // allow(unchecked-edit): It shows nothing of the call that it replaces.
  <form
    class="card calling"
    on.submit={
      await Server.payment_calls.make(id, form)
      form.reset()
      toasts.show("The call is made.", kind: :success)
    }
  >
    <hgroup>
      <h2>"Call for payment"</h2>
      <p>
        "Each company's amount is fixed now, and what it has already paid counts toward it."
        if has_call { " This replaces the call above." }
      </p>
    </hgroup>
    <div class="columns">
      <Field label="Percentage of each commitment" name="percent" inputmode="decimal" required/>
      <Field
        label="To be paid by"
        hint="In your own time zone. The companies need at least 72 hours."
        name="due"
        type="datetime-local"
        value={@suggested}
        required
      />
    </div>
    <button>"Make the call"</button>
  </form>
}
