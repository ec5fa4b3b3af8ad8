// What happens to an addition next, with the manager's buttons for deciding.
import calls
import locale
import widgets/dialog
import ../../src/decisions
import ../../src/productions { ShownProduction }
import ../../src/shown { ShownAddition }
import ./figures { amount }

pub view DecisionCard(
  id: Text,
  production: ShownProduction,
  addition: ShownAddition,
  obstacle: Text?,
) {
  live decision = calls.deciding_on(addition)
  live title = addition.proposal.title

  action approve() {
    skip if running

    if await dialog.confirm(
      "Approve “{@title}”?",
      detail: commitments_in_words(production, addition),
      accept: "Approve it",
    ) {
      await Server.decisions.approve(id, @decision.seen)
    }
  }

  action withdraw() {
    skip if running

    detail = "Nobody will pay for it. You can reopen it later."
    if await dialog.confirm(
      "Withdraw “{@title}”?",
      detail: detail,
      accept: "Withdraw it",
      is_destructive: true,
    ) {
      await Server.decisions.withdraw(id, @decision.seen)
    }
  }

  action reopen() {
    skip if running

    detail = "Every answer will be cleared, and nobody will pay for it unless it's backed and approved afresh."
    if await dialog.confirm("Reopen “{@title}”?", detail: detail, accept: "Reopen it") {
      await Server.decisions.reopen(id, @decision.seen)
    }
  }

  <div class="card stack decision">
    <h2>
      if addition.stage is :open { "Approval" } else { "Decided" }
    </h2>
    <p>{next_step(production, addition, obstacle)}</p>
    if production.is_manager {
      <div class="row">
        if addition.stage is :open {
          <button class="primary" disabled={obstacle is not none} on.click={approve()}>
            "Approve"
          </button>
          <a class="button" href="/productions/{id}/additions/{addition.id}/edit">"Edit"</a>
          <button class="ghost" on.click={withdraw()}>"Withdraw"</button>
        } else {
          <button on.click={reopen()}>"Reopen"</button>
        }
      </div>
    }
  </div>
}

fn next_step(production: ShownProduction, addition: ShownAddition, obstacle: Text?) -> Text {
  match addition.stage {
    :approved =>
      "{production.manager} approved this. Its shares are part of the companies' commitments."
    :withdrawn => "{production.manager} withdrew this, so nobody pays for it."
    :open if obstacle is some(reason) => reason
    :open if production.is_manager => "Approving it makes these shares final."
    :open => "These shares become final if {production.manager} approves it."
  }
}

fn commitments_in_words(production: ShownProduction, addition: ShownAddition) -> Text {
  var parts = List<Text>()
  for standing in addition.standings {
    if standing.outcome is :pays(share) {
      parts.push("{standing.company} to {amount(share, production.terms.currency)}")
    }
  }

  "This commits {locale.list(parts)}."
}
