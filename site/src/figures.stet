// How figures are written.
import locale
import ../../share/money { Currency }
import ../../src/entry { Transfer }
import ../../src/turn { Turn }

pub fn amount(cents: Int, currency: Currency) -> Text { locale.money_minor(cents, currency.code) }

type Plain = Decimal(2)

// For a spreadsheet, which can then add it up.
pub fn plain_amount(cents: Int) -> Text { "{Plain.units(cents)}" }

pub view OwingOrCredit(cents: Int, currency: Currency) {
  <span class="balance">
    "{amount(cents.abs(), currency)} "
    <small>
      if cents < 0 { "in credit" } else { "owing" }
    </small>
  </span>
}

pub fn percent(hundredths: Int) -> Text {
  locale.percent(F64(hundredths) / 10_000.0, max_decimals: 2)
}

pub fn dates_of(turn: Turn) -> Text {
  first = locale.date(turn.first_day)
  if turn.first_day == turn.last_day { first } else { "{first} to {locale.date(turn.last_day)}" }
}

pub fn transfer_in_words(transfer: Transfer) -> Text {
  sum = amount(transfer.amount.cents, transfer.currency)
  match transfer.kind {
    :payment => "a payment of {sum} from {transfer.company.name}"
    :refund => "a refund of {sum} to {transfer.company.name}"
  }
}
