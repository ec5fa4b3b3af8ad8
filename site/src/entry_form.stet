// Where the manager or a representative enters a payment or a refund.
import calls
import locale
import time
import widgets/dialog
import widgets/toasts
import ../../share/money { Amount }
import ../../src/entry { Kind, Note, Transfer }
import ../../src/payments
import ../../src/productions { ShownProduction }
import ./company { company_of, is_own_id }
import ./figures { transfer_in_words }
import ./layout { Field }

pub view EntryForm(id: Text, production: ShownProduction) {
  var today = locale.local_date(Clock.now())
  live currency = production.terms.currency
  live partners =
    production.terms.partners.filter(it => production.is_manager or is_own_id(production, it.id))

  // Returns whether they went ahead. It asks first, since an entry that counts is there for good.
  fn enter(partner_id: Int, kind: Kind, amount: Amount, date: time.Date, note: Note) -> Bool {
    partner =
      @partners.first_where(it => it.id == partner_id) else fail calls.invalid("Choose a company.")
    company = company_of(partner)
    transfer = Transfer { company, kind, amount, currency: @currency, date, note }
    detail =
      "Once it counts, it can't be changed or removed. A mistake is mended by an opposite entry."
    if not await dialog.confirm(
      "Enter {transfer_in_words(transfer)}?",
      detail: detail,
      accept: "Enter it",
    ) {
      return false
    }

    _ = await Server.payments.enter(id, transfer)
    true
  }

  // allow(unchecked-edit): It only adds an entry, and suggests today's date.
  <form
    class="card entry"
    on.submit={
      if await enter(form) {
        form.reset()
        toasts.show("The entry is saved.", kind: :success)
      }
    }
  >
    <hgroup>
      <h2>"Make an entry"</h2>
      <p>"If you received the money, it counts at once. Otherwise it waits for whoever did."</p>
    </hgroup>
    <div class="columns">
      <label>
        "Company"
        <select name="partner_id">
          for partner in @partners { <option value={partner.id}>{partner.name}</option> }
        </select>
      </label>
      <label>
        "Kind"
        <select name="kind" value="payment">
          <option value="payment">"Payment from it"</option>
          <option value="refund">"Refund to it"</option>
        </select>
      </label>
      <Field label="Amount, in {@currency.code}" name="amount" inputmode="decimal" required/>
      <Field label="Date" name="date" type="date" value={@today} required/>
    </div>
    <Field label="Note (optional)" name="note"/>
    <button class="primary">"Make the entry"</button>
  </form>
}
