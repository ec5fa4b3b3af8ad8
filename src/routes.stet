// The server's routes.
import server/backend
import server/http
import ./account
import ./account_mail
import ./additions
import ./amendments
import ./answer_mail
import ./answers
import ./balances
import ./commitments
import ./consent_mail
import ./consents
import ./decisions
import ./history
import ./ledger
import ./payment_calls
import ./payment_mail
import ./payments
import ./people
import ./production_mail { keep_sending }
import ./productions
import ./reset
import ./state { database }
import ./turns
import ./warnings

// To keep one user from filling the server, add `calls_per_tenant` (`stet doc OVERLOAD`).
pub fn config() -> http.Config {
  http.Config {
    logged_params: ["id"],  // The log shows each mutation's id, so it mustn't be a secret.
  }
}

// A file's add_routes serves its queries and mutations.
pub fn add(edit router: backend.Router) {
  account.add_routes(edit router)
  additions.add_routes(edit router)
  amendments.add_routes(edit router)
  answers.add_routes(edit router)
  balances.add_routes(edit router)
  commitments.add_routes(edit router)
  consents.add_routes(edit router)
  decisions.add_routes(edit router)
  history.add_routes(edit router)
  ledger.add_routes(edit router)
  payment_calls.add_routes(edit router)
  payments.add_routes(edit router)
  people.add_routes(edit router)
  productions.add_routes(edit router)
  reset.add_routes(edit router)
  turns.add_routes(edit router)
  backend.add_sign_out(edit router, database)
  router.background(() => account_mail.send_codes(database))
  router.background(() => account_mail.send_links(database))
  router.background(() => keep_sending(answer_mail.send_all))
  router.background(() => keep_sending(consent_mail.send_all))
  router.background(() => keep_sending(warnings.send_all))
  router.background(() => keep_sending(payment_mail.send_all))
}

// Says who sent each request.
pub fn identify(request: backend.Credentials) -> backend.Identity {
  backend.identify(request, database.members())
}
