// How figures are written.
import locale

pub fn percent(hundredths: Int) -> Text {
  locale.percent(F64(hundredths) / 10_000.0, max_decimals: 2)
}
