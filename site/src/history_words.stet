// The history, in words.
import locale
import ../../share/money { Currency }
import ../../src/entry { Transfer }
import ../../src/event { Amendment, Deed, Revision }
import ../../src/terms { Partner, Terms }
import ./company { partner_named }
import ./figures { amount, dates_of, percent, transfer_in_words }

// This follows the person's name, and comes before the addition's title if there is one.
pub fn headline(deed: Deed) -> Text {
  match deed {
    :started => "started the production"
    :amended(_) => "changed the terms"
    :added_turn(_) => "added a turn"
    :removed_turn(_) => "removed a turn"
    :proposed(_) => "proposed"
    :revised(_) => "edited"
    :answered(answer) if answer.is_backing => "of {answer.company} backed"
    :answered(answer) => "of {answer.company} declined"
    :approved(_) => "approved"
    :withdrew => "withdrew"
    :reopened => "reopened"
    :asked_for_change(_) => "asked to change the terms"
    :accepted_change(company) => "of {company} accepted the change of terms"
    :refused_change(company) => "of {company} refused the change of terms"
    :canceled_change => "canceled the change of terms"
    :replaced_change => "ended the waiting change of terms, by saving another"
    :entered(transfer, _) => "entered {transfer_in_words(transfer)}"
    :confirmed_entry(transfer) => "confirmed {transfer_in_words(transfer)}"
    :canceled_entry(transfer) => "canceled {transfer_in_words(transfer)}"
    :called(_, _) => "called for payment"
    :canceled_call => "canceled the call for payment"
    :set_final_cost(_, _) => "entered a final cost for"
    :removed_final_cost(_, _) => "removed the final cost from"
  }
}

const cleared = "Every answer was cleared."

pub fn particulars(deed: Deed, currency: Currency) -> List<Text> {
  match deed {
    :proposed(price) => ["Price: {amount(price.cents, currency)}"]
    :revised(revision) => revision_in_words(revision, currency)
    :answered(answer) if not answer.comment.is_blank() => [quoted(answer.comment)]
    :approved(charges) => charges.map(it => "{it.company} pays {amount(it.cents, currency)}")
    :amended(amendment) => amendment_in_words(amendment)
    :added_turn(named) | :removed_turn(named) => ["{named.company}, {dates_of(named.turn)}"]
    :reopened => [cleared]
    :asked_for_change(asked) => differences(asked.was, asked.now)
    :entered(transfer, true) => date_and_note(transfer) + ["It counted at once."]
    :entered(transfer, false) | :confirmed_entry(transfer) | :canceled_entry(transfer) =>
      date_and_note(transfer)
    :called(part, due) => ["{percent(part.units)} of each commitment, by {locale.date_time(due)}"]
    :set_final_cost(was, now) | :removed_final_cost(was, now) => [
      "Cost: {amount(was.cents, currency)} → {amount(now.cents, currency)}",
    ]
    :started | :answered(_) | :withdrew | :canceled_call => []
    :accepted_change(_) | :refused_change(_) | :canceled_change | :replaced_change => []
  }
}

fn date_and_note(transfer: Transfer) -> List<Text> {
  date = "Dated {locale.date(transfer.date)}"
  if transfer.note.is_blank() { [date] } else { [date, quoted(transfer.note)] }
}

fn revision_in_words(revision: Revision, currency: Currency) -> List<Text> {
  Revision { was, now } = revision
  var lines = [
    difference("Price", amount(was.price.cents, currency), amount(now.price.cents, currency)),
    difference("Title", was.title, now.title),
    difference("Details", quoted(was.details), quoted(now.details)),
  ].filter_map(line => line)
  if not lines.is_empty() { lines.push(cleared) }
  deadline = difference("Deadline", locale.date_time(was.deadline), locale.date_time(now.deadline))
  if deadline is some(line) { lines.push(line) }
  lines
}

fn amendment_in_words(amendment: Amendment) -> List<Text> {
  var lines = differences(amendment.was, amendment.now, is_done: true)
  if not amendment.silent.is_empty() {
    lines.push("No answer came from {locale.list(amendment.silent)} in 30 days.")
  }

  if not amendment.cleared.is_empty() {
    titles = locale.list(amendment.cleared.map(it => quoted(it.title)))
    lines.push("Every answer to {titles} was cleared.")
  }

  lines
}

// This goes by name, so a renamed company is one that leaves and another that joins.
pub fn differences(was: Terms, now: Terms, is_done: Bool = false) -> List<Text> {
  (left, joined) = if is_done { ("left", "joined") } else { ("would leave", "would join") }
  var lines = [
    difference("Title", was.title, now.title),
    difference("Base budget", budget_in_words(was), budget_in_words(now)),
  ].filter_map(line => line)
  for partner in was.partners {
    if partner_named(now, partner.name) is none { lines.push("{partner.name} {left}.") }
  }

  for partner in now.partners {
    lines.extend(partner_in_words(partner_named(was, partner.name), partner, joined))
  }

  // The order decides who gets an odd cent, and a new one clears the answers.
  if order_of(was, now) != order_of(now, was) {
    lines.push("New order: {now.partners.map(it => Text(it.name)).join(", ")}")
  }

  lines
}

// The names that are in both.
fn order_of(terms: Terms, among: Terms) -> List<Text> {
  terms.partners.map(it => Text(it.name)).filter(name => partner_named(among, name) is not none)
}

fn budget_in_words(terms: Terms) -> Text { amount(terms.budget.cents, terms.currency) }

fn partner_in_words(earlier: Partner?, now: Partner, joined: Str) -> List<Text> {
  was = earlier else return [
    "{now.name} {joined} at {percent(now.percent.units)}, represented by {representative(now)}.",
  ]
  [
    difference(now.name, percent(was.percent.units), percent(now.percent.units)),
    difference("Representative of {now.name}", representative(was), representative(now)),
  ].filter_map(line => line)
}

fn representative(partner: Partner) -> Text {
  if partner.representative is some(address) { "{address}" } else { "nobody" }
}

fn quoted(text: Str) -> Text {
  if text.is_empty() { "none" } else { "“{text}”" }
}

fn difference(label: Str, was: Str, now: Str) -> Text? {
  if was == now { none } else { "{label}: {was} → {now}" }
}
