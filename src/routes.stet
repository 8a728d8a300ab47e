// The server's routes.
import server/backend
import server/http
import ./account
import ./account_mail
import ./exercises
import ./people
import ./plans
import ./reset
import ./results
import ./roster
import ./stages
import ./state { database }
import ./targets
import ./trees

pub fn config() -> http.Config {
  http.Config {
    // So that one account can't fill the disk. A page that's over this waits, and tries again.
    calls_per_tenant_per_second: 50,
    logged_params: ["id"],  // The log shows each mutation's id, so it mustn't be a secret.
  }
}

// A file's add_routes serves its queries and mutations.
pub fn add(edit router: backend.Router) {
  account.add_routes(edit router)
  exercises.add_routes(edit router)
  people.add_routes(edit router)
  plans.add_routes(edit router)
  reset.add_routes(edit router)
  results.add_routes(edit router)
  roster.add_routes(edit router)
  stages.add_routes(edit router)
  targets.add_routes(edit router)
  trees.add_routes(edit router)
  backend.add_sign_out(edit router, database)
  router.background(() => account_mail.send_codes(database))
  router.background(() => account_mail.send_links(database))
}

// Says who sent each request.
pub fn identify(request: backend.Credentials) -> backend.Identity {
  backend.identify(request, database.members())
}
