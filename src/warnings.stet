// The mail that warns a representative that silence would replace them. It has a queue and an
// allowance of its own, so that other mail can't crowd it out, and it's never dropped while it's
// still wanted.
import email { Email }
import json { Json }
import smtp
import server/backend { Tx }
import server/jobs
import server/mail
import server/rate
import ./access
import ./access { Viewer }
import ./change { Change }
import ./production_mail { Letter, Outbox, consent_letter, in_words, usual_allowance }
import ./state { database, State }

// Each try reads the production as `user_id`, who is its manager, and mails whoever then has
// `address`. An earlier release gave no address, and its `user_id` is the warning's reader.
data Warning { user_id: Text, production_id: Text, change_id: Text, address: Email? = none }
Warning is Json { is_saved = true }

data Warnings {}

Warnings is jobs.Queue {
  name = "silence_warnings"
  Value = Warning
}

// Call this in the manager's change that asks to replace these people. It ends the warnings about
// the production's last change, so there are never more than 12, and the queue needs no limit.
pub fn queue(edit tx: Tx, production_id: Str, change_id: Str, addresses: [Email]) {
  Warnings {}.remove_for(edit tx, production_id)
  for address in addresses {
    warning = Warning { user_id: tx.user_id, production_id, change_id, address }
    Warnings {}.add(edit tx, production_id, warning)
  }
}

pub fn send_all(outbox: Outbox) {
  Warnings {}.run(
    database,
    :one_peer,
    job => send(outbox, job.value),
    start_30_days,
    options: jobs.Options { give_up: :not_ever },
  )
}

fn start_30_days(edit db: State, edit tx: Tx, warning: Warning, warned: Email?) {
  if warned is some(address) { db.record_warning(tx, warning.change_id, address) }
}

// What one person can send another. The rest wait their turn, so that warnings about one production
// can't hide another's.
const allowance = rate.Rate { ..usual_allowance, name: "silence_warnings" }

// Gives the address that was warned, or none if the warning is no longer wanted. If this fails,
// it's called again later.
fn send(outbox: Outbox, warning: Warning) -> Email? {
  // It only counts as sent once the relay has taken it, or refused it for good.
  claim if succeeds and result is not none {
    any mail.try_send(_, _) returned verdict { verdict is :done(_) | :give_up(_, _) }
  }

  db = database.state()
  viewer = try access.find_viewer(db, warning.user_id, warning.production_id)
  address = warning.address else try db.address_of(warning.user_id)
  change = try viewer.waiting_change(db)
  if change.id != warning.change_id or change.accepted_by.has(address) { return none }

  // If their invitation was withdrawn, they may yet join, and would then have a say again.
  reader_id = db.user_with(address) else fail jobs.again_in(10m)
  letter = compose(viewer, outbox.site_url, change, address)
  to = smtp.Address.parse("{address}") else panic("mail can be sent to every Email")
  pair = "{viewer.production.manager_id} {reader_id}"
  verdict = outbox.offer(viewer, to, letter, allowance, pair) else fail jobs.again_in(10m)

  // People who leave lose their mailboxes, so a refusal for good counts too.
  if verdict is not :give_up(_, _) { jobs.require_sent(verdict) }
  address
}

// The warning to this address, with the date from which its reader can be replaced.
pub fn compose(viewer: Viewer, site_url: Href, change: Change, address: Email) -> Letter {
  // The 30 days start when the relay takes this very letter, so that time isn't known yet. The
  // present stands in for it, which can make the date a little early, but never late.
  warned_at = Clock.now()
  end = change.silence_ends(address, warned_at) else panic("it's only unknown before a warning")
  consent_letter(
    viewer,
    site_url,
    "If you don't answer, you can be replaced as your company's representative from {in_words(end)}.",
  )
}
