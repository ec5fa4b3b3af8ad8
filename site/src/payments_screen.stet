// What each company has paid and still owes, with the entries behind that.
import extra/data_table
import ../../src/balances { Balance }
import ../../src/payment_calls
import ../../src/payments
import ../../src/productions { ShownProduction }
import ./call_card { CallForm, CallNotice }
import ./company { CompanyName }
import ./counted_entries { CountedEntries }
import ./entry_form { EntryForm }
import ./figures { OwingOrCredit, amount }
import ./production_layout { ProductionLayout }
import ./waiting_entries { WaitingEntries }

view PaymentsScreen(
  id: Text,
  before: Text? = none,
) at "/productions/{id}/payments" in ProductionLayout {
  live production = await Server.productions.one(id)
  live balance_rows = await Server.balances.list(id)
  live call = await Server.payment_calls.current(id)
  live waiting = await Server.payments.waiting(id)
  live page = await Server.payments.counted(id, before)

  <title>"Payments · {@production.terms.title}"</title>
  <hgroup>
    <h2>"Payments"</h2>
    <p>"A payment or a refund counts once whoever receives it has confirmed it."</p>
  </hgroup>
  if @call is some(call) {
    <CallNotice id={id} call={call} is_manager={@production.is_manager}/>
  }
  <Balances production={@production} rows={@balance_rows}/>
  if not @waiting.is_empty() { <WaitingEntries id={id} rows={@waiting}/> }
  <EntryForm id={id} production={@production}/>
  if @production.is_manager { <CallForm id={id} has_call={@call is not none}/> }
  <CountedEntries id={id} production={@production} page={@page} before={before}/>
}

view Balances(production: ShownProduction, rows: List<Balance>) {
  live currency = production.terms.currency
  live columns = [
    data_table.column("company", "Company", cell_class: "wrap"),
    data_table.column("commitment", "Commitment"),
    data_table.column("paid", "Paid"),
    data_table.column("balance", "Balance"),
    data_table.column("left_to_pay", "Left to pay"),
  ]
  live table = data_table.table(rows, row => "{row.partner_id}", @columns)

  <data_table.Table table={@table} label="Balances" class="balances">
    view cell(row, field) {
      match field {
        "company" => <CompanyName production={production} name={row.company}/>
        "commitment" => "{amount(row.commitment, @currency)}"
        "paid" => "{amount(row.paid, @currency)}"
        "balance" => <b><OwingOrCredit cents={row.balance} currency={@currency}/></b>
        _ if row.left_to_pay == 0 => "–"
        else => <span>
          if row.is_overdue { <span class="badge danger">"Overdue"</span> " " }
          {amount(row.left_to_pay, @currency)}
        </span>
      }
    }
  </data_table.Table>
}
