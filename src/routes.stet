// The server's routes.
import server/backend
import server/http
import ./account
import ./account_mail
import ./advisers
import ./answers
import ./conversations
import ./drafts
import ./groups
import ./inbox
import ./nudges
import ./people
import ./reset
import ./state { database }

// To keep one user from filling the server, add `calls_per_tenant` (`stet doc OVERLOAD`).
pub fn config() -> http.Config {
  http.Config {
    logged_params: ["id"],  // The log shows each mutation's id, so it mustn't be a secret.
  }
}

// A file's add_routes serves its queries and mutations.
pub fn add(edit router: backend.Router) {
  account.add_routes(edit router)
  advisers.add_routes(edit router)
  answers.add_routes(edit router)
  conversations.add_routes(edit router)
  drafts.add_routes(edit router)
  groups.add_routes(edit router)
  inbox.add_routes(edit router)
  people.add_routes(edit router)
  reset.add_routes(edit router)
  backend.add_sign_out(edit router, database)
  router.background(() => account_mail.send_codes(database))
  router.background(() => account_mail.send_links(database))
  router.background(() => nudges.send_all())
  router.background(() => answers.forget_retired_when_due())
}

// Says who sent each request.
pub fn identify(request: backend.Credentials) -> backend.Identity {
  backend.identify(request, database.members())
}
