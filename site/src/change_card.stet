// The change of terms that's waiting, with the buttons for answering it and deciding on it.
import calls
import locale
import extra/data_table
import widgets/dialog
import ../../src/amendments
import ../../src/consents { BaseShare, ShownChange }
import ../../src/productions { ShownProduction }
import ./company { CompanyName, is_own_id }
import ./figures { amount }
import ./history_words { differences }

pub view ChangeCard(id: Text, production: ShownProduction, change: ShownChange) {
  live decision = calls.deciding_on(change.id)
  live own_consent = change.consents.first_where(it => is_own_id(production, it.partner_id))

  action refuse() {
    skip if running

    if await dialog.confirm(
      "Refuse this change?",
      detail: "That ends it, and the terms stay as they are.",
      accept: "Refuse it",
      is_destructive: true,
    ) {
      await Server.consents.refuse(id, @decision.seen)
    }
  }

  action cancel() {
    skip if running

    if await dialog.confirm(
      "Cancel this change?",
      detail: "Its acceptances are lost, and the terms stay as they are.",
      accept: "Yes, cancel it",
      is_destructive: true,
    ) {
      await Server.amendments.cancel(id, @decision.seen)
    }
  }

  <div class="card stack change">
    <hgroup>
      <h2>"A change of terms is waiting"</h2>
      <p>
        "{production.manager} asked for it on {locale.date_time(change.asked_at)}. Today's terms hold until it's put into effect."
      </p>
    </hgroup>
    <ul class="differences">
      for i, line in differences(change.was, change.now) key i { <li>{line}</li> }
    </ul>
    <BaseShares production={production} shares={change.shares}/>
    <h3>"Who is asked"</h3>
    <ul class="list consents">
      for consent in change.consents {
        <li>
          <CompanyName production={production} name={consent.company}/>
          <span class="status end" class.success={consent.has_accepted}>
            if consent.has_accepted { "Accepted" } else { "No answer yet" }
          </span>
        </li>
      }
    </ul>
    <p role="status">{next_step(production, change)}</p>
    <div class="row">
      if @own_consent is some(own) {
        if not own.has_accepted {
          <button class="primary" on.click={await Server.consents.accept(id, @decision.seen)}>
            "Accept"
          </button>
        }
        <button on.click={refuse()}>"Refuse"</button>
      }
      if production.is_manager {
        <button
          class.primary={change.obstacle is none}
          disabled={change.obstacle is not none}
          on.click={await Server.amendments.put_into_effect(id, @decision.seen)}
        >
          "Put it into effect"
        </button>
        <button class="ghost" on.click={cancel()}>"Cancel the change"</button>
      }
    </div>
  </div>
}

view BaseShares(production: ShownProduction, shares: List<BaseShare>) {
  live columns = [
    data_table.column("company", "Company", cell_class: "wrap"),
    data_table.column("before", "Base share today"),
    data_table.column("after", "After the change"),
  ]
  live table = data_table.table(shares, row => row.company, @columns)

  <data_table.Table table={@table} label="Base shares" class="base-shares">
    view cell(row, field) {
      match field {
        "company" => <CompanyName production={production} name={row.company}/>
        "before" if row.before is some(cents) => "{amount(cents, production.terms.currency)}"
        "after" if row.after is some(cents) => <b>{amount(cents, production.terms.currency)}</b>
        else => <span class="muted">"Not a partner"</span>
      }
    }
  </data_table.Table>
}

fn next_step(production: ShownProduction, change: ShownChange) -> Text {
  who = if production.is_manager { "you" } else { production.manager[..] }
  reason = change.obstacle else return "It's ready for {who} to put into effect."
  time = change.passes_at else return reason
  "Unless it's refused, {who} can put it into effect from {locale.date_time(time)}, or sooner if everyone who is asked accepts."
}

// For the overview, which shows the totals that would change.
pub view ChangeNotice(id: Text) {
  <p class="alert warning">
    <span>
      "A change of terms is waiting. "
      <a href="/productions/{id}/partners">"See what would change"</a>
    </span>
  </p>
}
