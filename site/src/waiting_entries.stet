// The entries that don't count yet, with the buttons for confirming and canceling them.
import locale
import widgets/dialog
import ../../src/payments { WaitingRow }
import ./figures { amount, transfer_in_words }

pub view WaitingEntries(id: Text, rows: List<WaitingRow>) {
  <section>
    <h2>"Waiting to be confirmed"</h2>
    <ul class="list waiting">
      for row in rows { <WaitingEntry id={id} row={row}/> }
    </ul>
  </section>
}

view WaitingEntry(id: Text, row: WaitingRow) {
  live transfer = row.transfer
  live words = transfer_in_words(@transfer)
  live receiver = if row.awaits_manager { "the manager" } else { "its representative" }

  action confirm() {
    skip if running

    detail = "Only do so if you've received it. It will count, and can't be changed or removed."
    if await dialog.confirm("Confirm {@words}?", detail: detail, accept: "Confirm it") {
      await Server.payments.confirm(id, row.id)
    }
  }

  action cancel() {
    skip if running

    detail = "It won't count, and will only be in the history."
    if await dialog.confirm(
      "Cancel {@words}?",
      detail: detail,
      accept: "Yes, cancel it",
      is_destructive: true,
    ) {
      await Server.payments.cancel(id, row.id)
    }
  }

  <li>
    <div>
      <b>{amount(@transfer.amount.cents, @transfer.currency)}</b>
      if @transfer.kind is :payment { " payment from " } else { " refund to " }
      {@transfer.company.name}
      if not @transfer.note.is_blank() { <small>{@transfer.note}</small> }
      <small>
        "{locale.date(@transfer.date)} · Entered by {row.made_by} · Waiting for {@receiver}"
      </small>
    </div>
    <span class="row">
      if row.may_confirm {
        <button class="primary small" aria-label="Confirm {@words}" on.click={confirm()}>
          "Confirm"
        </button>
      }
      if row.may_cancel {
        <button class="ghost small" aria-label="Cancel {@words}" on.click={cancel()}>
          "Cancel"
        </button>
      }
    </span>
  </li>
}
