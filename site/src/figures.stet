// How figures are written.
import locale
import ../../share/money { Currency }

pub fn amount(cents: Int, currency: Currency) -> Text { locale.money_minor(cents, currency.code) }

pub fn percent(hundredths: Int) -> Text {
  locale.percent(F64(hundredths) / 10_000.0, max_decimals: 2)
}
