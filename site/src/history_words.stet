// The history, in words.
import locale
import ../../share/money { Currency }
import ../../src/event { Deed, Revision }
import ./figures { amount }

// This follows the person's name, and comes before the addition's title if there is one.
pub fn headline(deed: Deed) -> Text {
  match deed {
    :started => "started the production"
    :proposed(_) => "proposed"
    :revised(_) => "edited"
    :answered(answer) if answer.is_backing => "of {answer.company} backed"
    :answered(answer) => "of {answer.company} declined"
    :approved(_) => "approved"
    :withdrew => "withdrew"
    :reopened => "reopened"
  }
}

const cleared = "Every answer was cleared."

pub fn particulars(deed: Deed, currency: Currency) -> List<Text> {
  match deed {
    :proposed(price) => ["Price: {amount(price.cents, currency)}"]
    :revised(revision) => revision_in_words(revision, currency)
    :answered(answer) if not answer.comment.is_blank() => ["“{answer.comment}”"]
    :approved(charges) => charges.map(it => "{it.company} pays {amount(it.cents, currency)}")
    :reopened => [cleared]
    :started | :answered(_) | :withdrew => []
  }
}

fn revision_in_words(revision: Revision, currency: Currency) -> List<Text> {
  Revision { was, now } = revision
  var lines = [
    difference("Price", amount(was.price.cents, currency), amount(now.price.cents, currency)),
    difference("Title", was.title, now.title),
    difference("Details", "“{was.details}”", "“{now.details}”"),
  ].filter_map(line => line)
  if not lines.is_empty() { lines.push(cleared) }
  deadline = difference("Deadline", locale.date_time(was.deadline), locale.date_time(now.deadline))
  if deadline is some(line) { lines.push(line) }
  lines
}

fn difference(label: Str, was: Str, now: Str) -> Text? {
  if was == now { none } else { "{label}: {was} → {now}" }
}
