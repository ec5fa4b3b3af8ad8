// Amounts of money. They're kept in whole cents, so that shares can add up exactly.

// Every currency here has a hundred cents, or pence or øre, to its unit.
pub table Currency | code: Str | label: Str {
  usd              | "USD"     | "US dollars"
  eur              | "EUR"     | "Euros"
  gbp              | "GBP"     | "Pounds sterling"
  aud              | "AUD"     | "Australian dollars"
  cad              | "CAD"     | "Canadian dollars"
  chf              | "CHF"     | "Swiss francs"
  dkk              | "DKK"     | "Danish kroner"
  nok              | "NOK"     | "Norwegian kroner"
  nzd              | "NZD"     | "New Zealand dollars"
  sek              | "SEK"     | "Swedish kronor"
}

// Ten billion is far above any ballet's budget, and keeps every sum and product within an Int.
pub const max_cents = 1_000_000_000_000

pub type Cents = Int where 0 <= it <= max_cents

// An amount that someone enters, such as a budget, a price or a limit.
pub data Amount { cents: Cents } where cents > 0

pub Amount is Shown {
  fn text(self) -> Text {
    whole = (@cents / 100).with_commas()
    if @cents % 100 == 0 { "{whole}" } else { "{whole}.{(@cents % 100).zero_pad(2)}" }
  }
}

pub Amount is FromText {
  misfit = "must be an amount above zero, such as 12,500 or 99.95"

  fn read(text: Str) -> Amount? {
    (whole, fraction) = text.trim().cut('.')
    if not has_valid_commas(whole) { return none }
    units = try whole.replace(",", "").parse_digits(10)
    if units > max_cents / 100 { return none }
    cents = try Cents.of(units * 100 + try read_fraction(fraction else "0"))
    if cents == 0 { none } else { Amount { cents } }
  }
}

// Commas may only set off thousands. Someone who writes "12,50" means twelve and a half, so reading
// that as 1,250 would commit them to a hundred times too much.
fn has_valid_commas(whole: Str) -> Bool {
  groups = whole.split(',').list()
  groups.size <= 1 or (1 <= groups[0].size <= 3 and groups[1..].all(group => group.size == 3))
}

fn read_fraction(digits: Str) -> Int? {
  if digits.size > 2 { return none }
  digits.pad_end(2, '0').parse_digits(10)
}
