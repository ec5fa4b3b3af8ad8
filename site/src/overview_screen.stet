// A production's first screen, with its totals.
import ../../share/money { Currency }
import ../../src/commitments { Commitment }
import ../../src/productions
import ./commitments_table { CommitmentsTable }
import ./figures { amount }
import ./production_layout { ProductionLayout }

view OverviewScreen(id: Text) at "/productions/{id}" in ProductionLayout {
  live production = await Server.productions.one(id)
  live rows = await Server.commitments.list(id)
  live currency = @production.terms.currency
  live own_id = @production.own_company?.id

  <Totals rows={@rows} currency={@currency} own_id={@own_id}/>
  <section>
    <h2>"Commitments"</h2>
    <CommitmentsTable commitments={@rows} currency={@currency} own_id={@own_id}/>
  </section>
}

view Totals(rows: List<Commitment>, currency: Currency, own_id: Int?) {
  <dl class="stats">
    if rows.first_where(row => row.partner_id == own_id) is some(own) {
      <Total label="Your commitment" cents={own.total} currency={currency} class="own-total"/>
    }
    <Total label="Base budget" cents={rows.sum(row => row.base)} currency={currency}/>
    <Total label="Approved additions" cents={rows.sum(row => row.approved)} currency={currency}/>
    <Total label="Whole production" cents={rows.sum(row => row.total)} currency={currency}/>
  </dl>
}

view Total(label: Str, cents: Int, currency: Currency, ...div) {
  <div ...><dt>{label}</dt><dd>{amount(cents, currency)}</dd></div>
}
