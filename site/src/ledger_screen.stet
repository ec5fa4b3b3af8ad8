// What each company pays, line by line, on the screen and as a spreadsheet.
import browser
import csv
import icons { Icon }
import extra/data_table
import ../../share/money { Currency }
import ../../src/ledger { Ledger, Line }
import ../../src/productions
import ./figures { amount, plain_amount }
import ./production_layout { ProductionLayout }

view LedgerScreen(id: Text) at "/productions/{id}/ledger" in ProductionLayout {
  live production = await Server.productions.one(id)
  live book = await Server.ledger.read(id)
  live currency = @production.terms.currency
  live table = data_table.table(@book.lines, line => line.id, columns_of(@book), is_paged: false)

  <title>"Ledger · {@production.terms.title}"</title>
  <header>
    <hgroup>
      <h2>"Ledger"</h2>
      <p>
        "The base budget and every approved addition, with what each company pays and has paid. A balance below zero is in credit."
      </p>
    </hgroup>
    <button
      on.click={Files.download(
        File([as_csv(@book, @currency)], "{@production.terms.title} ledger.csv")
      )}
    >
      <Icon name={icons.download}/>
      "Download as CSV"
    </button>
  </header>
  <data_table.Table table={@table} label="Ledger" class="ledger pin-first">
    view cell(line, field) {
      <span class.total={line.kind is :total | :balance}>
        match field {
          "title" if line.kind is :addition => <a href="/productions/{id}/additions/{line.id}">
            {line.title}
          </a>
          "title" => "{line.title}"
          "cents" => "{amount(line.cents, @currency)}"
          else => "{share_in_words(line, field, @currency)}"
        }
      </span>
    }
  </data_table.Table>
}

// A company's column is named by its position.
fn columns_of(book: Ledger) -> List<data_table.Column> {
  var columns: List<data_table.Column> = [
    data_table.column("title", "Item", sortable: false, cell_class: "wrap"),
  ]
  for position, company in book.companies {
    columns.push(data_table.column("{position}", company, numeric: true, has_data: false))
  }

  columns.push(data_table.column("cents", "All partners", sortable: false))
  columns
}

fn share_in_words(line: Line, column: Str, currency: Currency) -> Text {
  share = line.shares[column.to_int() else panic("the other columns are named")]
  if share == 0 { "–" } else { amount(share, currency) }
}

fn as_csv(book: Ledger, currency: Currency) -> Text {
  var sheet = csv.Writer.for_people(',', [:words])
  sheet.write_row(["Item ({currency.code})"] + book.companies + ["All partners"])
  for line in book.lines {
    sheet.write_cell(line.title)
    for cents in line.shares + [line.cents] { sheet.write_cell(plain_amount(cents)) }
    sheet.end_row()
  }

  "\u{feff}{sheet.take_text()}"  // Excel needs this mark to read it as UTF-8.
}
