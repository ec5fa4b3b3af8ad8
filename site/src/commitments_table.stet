// Each company's total commitment, and what it's made of.
import extra/data_table
import ../../src/commitments { Commitment }
import ../../src/productions { ShownProduction }
import ./company { CompanyName }
import ./figures { amount, percent }

pub view CommitmentsTable(production: ShownProduction, commitments: List<Commitment>) {
  live currency = production.terms.currency
  live columns = [
    data_table.column("company", "Company", cell_class: "wrap"),
    data_table.column("weight", "Percentage"),
    data_table.column("base", "Base budget"),
    data_table.column("approved", "Approved additions"),
    data_table.column("total", "Total commitment"),
    data_table.column("forecast", "Open, as forecast"),
  ]
  live table = data_table.table(commitments, row => "{row.partner_id}", @columns)

  <data_table.Table table={@table} label="Commitments" class="commitments">
    view cell(row, field) {
      match field {
        "company" => <CompanyName production={production} name={row.company}/>
        "weight" => "{percent(row.weight)}"
        "base" => "{amount(row.base, @currency)}"
        "approved" => "{amount(row.approved, @currency)}"
        "total" => <b>{amount(row.total, @currency)}</b>
        else => <span class="muted">"+ {amount(row.forecast, @currency)}"</span>
      }
    }
  </data_table.Table>
}
