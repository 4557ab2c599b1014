// The server's routes.
import server/backend
import server/http
import server/verbs { Verbs }
import ./account
import ./account_mail
import ./bulk_vouching
import ./entries
import ./history
import ./inbox
import ./ledger
import ./owed
import ./ownership
import ./payouts
import ./people
import ./periods
import ./receipts
import ./repayments
import ./reset
import ./state { database }
import ./vouching
import ./workspace

// To keep one user from filling the server, add `calls_per_tenant` (`stet doc OVERLOAD`).
pub fn config() -> http.Config {
  http.Config {
    logged_params: ["id"],  // The log shows each mutation's id, so it mustn't be a secret.
  }
}

// A file's add_routes serves its queries and mutations.
pub fn add(edit router: backend.Router) {
  account.add_routes(edit router)
  bulk_vouching.add_routes(edit router)
  entries.add_routes(edit router)
  history.add_routes(edit router)
  inbox.add_routes(edit router)
  ledger.add_routes(edit router)
  owed.add_routes(edit router)
  ownership.add_routes(edit router)
  payouts.add_routes(edit router)
  people.add_routes(edit router)
  periods.add_routes(edit router)
  receipts.add_routes(edit router)
  router.stream("GET /receipts/:id", receipts.send)
  repayments.add_routes(edit router)
  reset.add_routes(edit router)
  vouching.add_routes(edit router)
  workspace.add_routes(edit router)
  backend.add_sign_out(edit router, database)
  router.background(() => account_mail.send_links(database))
}

// Says who sent each request.
pub fn identify(request: backend.Credentials) -> backend.Identity {
  backend.identify(request, database.members())
}
