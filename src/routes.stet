// The server's routes.
import server/backend
import server/http
import ./account
import ./account_mail
import ./chair
import ./debates
import ./envelopes
import ./floor
import ./motions
import ./order_paper
import ./people
import ./reset
import ./seats
import ./state { database }

// To keep one user from filling the server, add `calls_per_tenant` (`stet doc OVERLOAD`).
pub fn config() -> http.Config {
  http.Config {
    logged_params: ["id"],  // The log shows each mutation's id, so it mustn't be a secret.
  }
}

// A file's add_routes serves its queries and mutations.
pub fn add(edit router: backend.Router) {
  account.add_routes(edit router)
  chair.add_routes(edit router)
  debates.add_routes(edit router)
  envelopes.add_routes(edit router)
  floor.add_routes(edit router)
  motions.add_routes(edit router)
  order_paper.add_routes(edit router)
  people.add_routes(edit router)
  reset.add_routes(edit router)
  seats.add_routes(edit router)
  backend.add_sign_out(edit router, database)
  router.background(() => account_mail.send_codes(database))
  router.background(() => account_mail.send_links(database))
}

// Says who sent each request.
pub fn identify(request: backend.Credentials) -> backend.Identity {
  backend.identify(request, database.members())
}
