// The server's routes.
import server/backend
import server/http
import ./account
import ./account_mail
import ./basics
import ./chores
import ./clients
import ./history
import ./homes
import ./next_visit
import ./overview
import ./pins
import ./reset
import ./sample
import ./state { database }
import ./visits

// To keep one user from filling the server, add `calls_per_tenant` (`stet doc OVERLOAD`).
pub fn config() -> http.Config {
  http.Config {
    logged_params: ["home_id"],  // The log shows which home each mutation was for.
  }
}

// A file's add_routes serves its queries and mutations.
pub fn add(edit router: backend.Router) {
  account.add_routes(edit router)
  basics.add_routes(edit router)
  chores.add_routes(edit router)
  clients.add_routes(edit router)
  history.add_routes(edit router)
  homes.add_routes(edit router)
  next_visit.add_routes(edit router)
  overview.add_routes(edit router)
  pins.add_routes(edit router)
  reset.add_routes(edit router)
  sample.add_routes(edit router)
  visits.add_routes(edit router)
  backend.add_sign_out(edit router, database)
  router.background(() => account_mail.send_codes(database))
  router.background(() => account_mail.send_links(database))
}

// Says who sent each request.
pub fn identify(request: backend.Credentials) -> backend.Identity {
  backend.identify(request, database.members())
}
