// The mail that asks a representative for their consent to a change of terms. If their silence
// would pass it, warnings.stet mails them instead.
import server/backend { Tx }
import server/jobs { Queue }
import ./access { Viewer }
import ./mail_queues { ConsentRequest, ConsentRequests }
import ./production_mail { Letter, Outbox, consent_letter }
import ./state { database, State }
import ./terms { Partner }
import ./warnings

// Call this in the manager's change that asks these companies' representatives for their consent.
pub fn queue(db: State, edit tx: Tx, production_id: Str, asked: [Partner], change_id: Str) {
  manager_id = copy tx.user_id
  for partner in asked {
    address = partner.representative else continue
    user_id = db.user_with(address) else continue
    if mail_queues.is_full(tx, manager_id) { return }
    request = ConsentRequest { user_id, production_id, change_id }
    ConsentRequests {}.add(edit tx, manager_id, request)
  }
}

pub fn send_all(outbox: Outbox) {
  ConsentRequests {}.run_calls(database, :one_peer, job => {
    outbox.send(job.value.user_id, job.value.production_id, (db, viewer) => {
      compose(db, viewer, outbox.site_url, job.value)
    })
  })
}

fn compose(db: State, viewer: Viewer, site_url: Href, request: ConsentRequest) -> Letter? {
  change = try viewer.waiting_change(db)
  if change.id != request.change_id or not viewer.owes_consent(db, change) { return none }

  // An earlier release queued its warnings here, and one may still be waiting.
  if change.only_reseats(viewer.production.terms) {
    return warnings.compose(viewer, site_url, change, try viewer.company?.representative)
  }

  consent_letter(viewer, site_url, "If you don't answer, the terms stay as they are.")
}
