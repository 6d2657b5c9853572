// The server's routes.
import server/backend
import server/http
import ./account
import ./account_mail
import ./my_pieces
import ./notices
import ./orders
import ./owners
import ./people
import ./reset
import ./sheets
import ./steward
import ./state { database }
import ./waiting

// To keep one user from filling the server, add `calls_per_tenant` (`stet doc OVERLOAD`).
pub fn config() -> http.Config {
  http.Config {
    logged_params: ["id"],  // The log shows each mutation's id, so it mustn't be a secret.
  }
}

// A file's add_routes serves its queries and mutations.
pub fn add(edit router: backend.Router) {
  account.add_routes(edit router)
  my_pieces.add_routes(edit router)
  owners.add_routes(edit router)
  people.add_routes(edit router)
  reset.add_routes(edit router)
  sheets.add_routes(edit router)

  // Going through a full waiting list can take more than the usual 10 s of computing, if a sheet's
  // pieces have been scattered on purpose. This gives it the time, but such a call is still refused
  // with 503 if someone else makes a change meanwhile (README.md, "Known limits").
  router.with(http.Options { time_limit: 120s }, group => {
    orders.add_routes(edit group)
    steward.add_routes(edit group)
    waiting.add_routes(edit group)
  })

  backend.add_sign_out(edit router, database)
  router.background(() => account_mail.send_codes(database))
  router.background(() => account_mail.send_links(database))
  router.background(() => notices.send_all())
}

// Says who sent each request.
pub fn identify(request: backend.Credentials) -> backend.Identity {
  backend.identify(request, database.members())
}
