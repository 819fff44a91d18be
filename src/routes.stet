// The server's routes.
import server/backend
import server/http
import ./account
import ./account_mail
import ./approvals
import ./benches
import ./curation
import ./grow_outs
import ./hand_overs
import ./labs
import ./ledger
import ./lines
import ./people
import ./reading
import ./requests
import ./reset
import ./sample
import ./shipping
import ./state { database }
import ./testing

// To keep one user from filling the server, add `calls_per_tenant` (`stet doc OVERLOAD`).
pub fn config() -> http.Config {
  http.Config {
    logged_params: ["id"],  // The log shows each mutation's id, so it mustn't be a secret.
  }
}

// A file's add_routes serves its queries and mutations.
pub fn add(edit router: backend.Router) {
  account.add_routes(edit router)
  approvals.add_routes(edit router)
  benches.add_routes(edit router)
  curation.add_routes(edit router)
  grow_outs.add_routes(edit router)
  hand_overs.add_routes(edit router)
  labs.add_routes(edit router)
  ledger.add_routes(edit router)
  lines.add_routes(edit router)
  people.add_routes(edit router)
  reading.add_routes(edit router)
  requests.add_routes(edit router)
  reset.add_routes(edit router)
  sample.add_routes(edit router)
  shipping.add_routes(edit router)
  testing.add_routes(edit router)
  backend.add_sign_out(edit router, database)
  router.background(() => account_mail.send_links(database))
  database.background(edit router, operator => sample.act_out(operator))
}

// Says who sent each request.
pub fn identify(request: backend.Credentials) -> backend.Identity {
  backend.identify(request, database.members())
}
