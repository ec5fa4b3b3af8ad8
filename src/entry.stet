// A payment from a company, or a refund to it.
import time
import ../share/money { Amount, Currency }
import ./terms { Company }

pub type Kind = payment | refund
pub type Note = Text where it.char_count() <= 300, "Keep the note to 300 characters."

// The part of an entry that its maker writes. The currency is the one that they were shown, which
// can still change if the entry is canceled.
pub data Transfer {
  company: Company,
  kind: Kind,
  amount: Amount,
  currency: Currency,
  date: time.Date,
  note: Note,
}

// What this adds to what the company has paid, once it counts.
pub fn Transfer.signed_cents(self) -> Int {
  match @kind {
    :payment => @amount.cents
    :refund => -@amount.cents
  }
}

// `made_by` and `confirmed_by` are user ids.
pub data Entry { transfer: Transfer, made_by: Text }
pub data CountedEntry { entry: Entry, confirmed_by: Text }
