// The entries that count, on the screen and as a spreadsheet.
import browser
import csv
import icons { Icon }
import locale
import extra/data_table
import ../../share/money { Currency }
import ../../src/payments { CountedPage, CountedRow }
import ../../src/productions { ShownProduction }
import ./company { CompanyName, has_company }
import ./figures { amount, plain_amount }
import ./page_links { PageLinks }

pub view CountedEntries(id: Text, production: ShownProduction, page: CountedPage, before: Text?) {
  live currency = production.terms.currency
  live columns = [
    data_table.column("date", "Date", sortable: false),
    data_table.column("company", "Company", sortable: false, cell_class: "wrap"),
    data_table.column("kind", "Kind", sortable: false),
    data_table.column("cents", "Amount", sortable: false),
    data_table.column("note", "Note", sortable: false, width: 300, cell_class: "wrap"),
    data_table.column("made_by", "Entered by", sortable: false, cell_class: "wrap"),
    data_table.column("confirmed_by", "Confirmed by", sortable: false, cell_class: "wrap"),
  ]
  live table = data_table.table(page.rows, row => row.id, @columns, is_paged: false)

  fn download() {
    sheet = as_csv(await every_row(id), @currency)
    Files.download(File([sheet], "{production.terms.title} payments.csv"))
  }

  <section>
    <header>
      <h2>"Entries that count"</h2>
      <button on.click={await download()}><Icon name={icons.download}/>"Download as CSV"</button>
    </header>
    <data_table.Table
      table={@table}
      label="Entries that count"
      class="entries"
      empty="Nothing has been paid yet."
    >
      view cell(row, field) {
        match field {
          "date" => "{locale.date(row.date)}"
          "company" if has_company(production.terms, row.partner_id, row.company) => <CompanyName
            production={production}
            name={row.company}
          />
          "company" => <span class="company">{row.company}</span>
          "kind" => "{kind_in_words(row)}"
          "cents" => "{amount(signed_cents(row), @currency)}"
          else => "{@table.cell_text(row, field)}"
        }
      }
    </data_table.Table>
    <PageLinks address="/productions/{id}/payments" before={before} next={page.next}/>
  </section>
}

fn kind_in_words(row: CountedRow) -> Str {
  if row.kind is :payment { "Payment" } else { "Refund" }
}

// A refund is below zero, so that a company's amounts add up to what it has paid.
fn signed_cents(row: CountedRow) -> Int {
  if row.kind is :payment { row.cents } else { -row.cents }
}

fn every_row(id: Text) -> List<CountedRow> {
  var rows = List<CountedRow>(), before: Text? = none
  loop {
    page = await Server.payments.counted(id, before)
    rows.extend(page.rows)
    if page.next is none { return rows }
    before = page.next
  }
}

fn as_csv(rows: [CountedRow], currency: Currency) -> Text {
  var sheet =
    csv.Writer.for_people(',', [:general, :words, :words, :general, :words, :words, :words])
  sheet.write_row([
    "Date",
    "Company",
    "Kind",
    "Amount ({currency.code})",
    "Note",
    "Entered by",
    "Confirmed by",
  ])
  for row in rows {
    sum = plain_amount(signed_cents(row))
    sheet.write_row([
      "{row.date}",
      row.company,
      kind_in_words(row),
      sum,
      row.note,
      row.made_by,
      row.confirmed_by,
    ])
  }

  "\u{feff}{sheet.take_text()}"  // Excel needs this mark to read it as UTF-8.
}
