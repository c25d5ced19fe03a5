// The server's routes.
import server/backend
import server/http
import ./account
import ./account_mail
import ./cover
import ./decisions
import ./hours
import ./impact
import ./links
import ./moves
import ./people
import ./proposals
import ./reservations
import ./reset
import ./state { database }
import ./substitutes
import ./what_if
import ./workload

// To keep one user from filling the server, add `calls_per_tenant`.
pub fn config() -> http.Config {
  http.Config {
    logged_params: ["id"],  // The log shows each mutation's id, so it mustn't be a secret.
  }
}

// A file's add_routes serves its queries and mutations.
pub fn add(edit router: backend.Router) {
  account.add_routes(edit router)
  cover.add_routes(edit router)
  decisions.add_routes(edit router)
  hours.add_routes(edit router)
  impact.add_routes(edit router)
  links.add_routes(edit router)
  moves.add_routes(edit router)
  people.add_routes(edit router)
  proposals.add_routes(edit router)
  reservations.add_routes(edit router)
  reset.add_routes(edit router)
  substitutes.add_routes(edit router)
  what_if.add_routes(edit router)
  workload.add_routes(edit router)
  backend.add_sign_out(edit router, database)
  router.background(() => account_mail.send_links(database))
}

// Says who sent each request.
pub fn identify(request: backend.Credentials) -> backend.Identity {
  backend.identify(request, database.members())
}
