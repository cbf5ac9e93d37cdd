// The server's routes.
import server/backend
import server/http
import ./account
import ./account_mail
import ./checks
import ./corrections
import ./gauges
import ./overview
import ./people
import ./reset
import ./retests
import ./reviews
import ./state { database }
import ./test_log
import ./valve_tests
import ./valves

// To keep one user from filling the server, add `calls_per_tenant` (`stet doc OVERLOAD`).
pub fn config() -> http.Config {
  http.Config {
    logged_params: ["id"],  // The log shows each mutation's id, so it mustn't be a secret.
  }
}

// A file's add_routes serves its queries and mutations.
pub fn add(edit router: backend.Router) {
  account.add_routes(edit router)
  checks.add_routes(edit router)
  corrections.add_routes(edit router)
  gauges.add_routes(edit router)
  overview.add_routes(edit router)
  people.add_routes(edit router)
  reset.add_routes(edit router)
  retests.add_routes(edit router)
  retests.add_download(edit router)
  reviews.add_routes(edit router)
  test_log.add_routes(edit router)
  valve_tests.add_routes(edit router)
  valves.add_routes(edit router)
  backend.add_sign_out(edit router, database)
  router.background(() => account_mail.send_links(database))
}

// Says who sent each request.
pub fn identify(request: backend.Credentials) -> backend.Identity {
  backend.identify(request, database.members())
}
