// The server's routes.
import server/backend
import server/http
import server/verbs { Verbs }
import ./absences
import ./account
import ./account_mail
import ./children
import ./days
import ./feed
import ./households
import ./matches
import ./notices
import ./parents
import ./people
import ./plans
import ./requests
import ./reset
import ./rides
import ./state { database }
import ./teams
import ./week

// To keep one user from filling the server, add `calls_per_tenant` (`stet doc OVERLOAD`).
pub fn config() -> http.Config {
  http.Config {
    logged_params: ["id"],  // The log shows each mutation's id, so it mustn't be a secret.
  }
}

// A file's add_routes serves its queries and mutations.
pub fn add(edit router: backend.Router) {
  absences.add_routes(edit router)
  account.add_routes(edit router)
  children.add_routes(edit router)
  days.add_routes(edit router)
  feed.add_routes(edit router)
  households.add_routes(edit router)
  matches.add_routes(edit router)
  notices.add_routes(edit router)
  parents.add_routes(edit router)
  people.add_routes(edit router)
  plans.add_routes(edit router)
  requests.add_routes(edit router)
  reset.add_routes(edit router)
  rides.add_routes(edit router)
  teams.add_routes(edit router)
  week.add_routes(edit router)
  router.read("GET /calendar/:secret", feed.serve)
  backend.add_sign_out(edit router, database)
  router.background(() => account_mail.send_codes(database))
  router.background(() => account_mail.send_links(database))
}

// Says who sent each request.
pub fn identify(request: backend.Credentials) -> backend.Identity {
  backend.identify(request, database.members())
}
